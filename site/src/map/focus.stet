// Digits and arrows go to the selected pipe, so the selection has to keep up with the focus.
import browser
import ./gesture { Piece }
import ../game

pub fn id_of(piece: Piece) -> HtmlName {
  match piece {
    :junction(junction) => "junction-{junction}"
    :hydrant(junction) => "hydrant-{junction}"
    :pipe(pipe) => "pipe-{pipe}"
  }
}

pub fn aim_keys(piece: Piece) {
  :pipe(pipe) = piece else return game.deselect()

  // The focus comes back with the window, which mustn't give up a range that's half made.
  if game.stroke is none or game.selected != pipe { game.select(pipe) }
}

// Moves the focus as a browser does for a click, with no outline and no scrolling.
pub fn move_to(piece: Piece) {
  document.get_element_by_id(id_of(piece))?.focus(focus_visible: false, prevent_scroll: true)
}

pub fn drop() { document.active_element?.blur() }
