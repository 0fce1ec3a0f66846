// Digits and arrows go to the selected pipe, so the selection has to keep up with the focus.
import browser
import ./gesture { Piece }
import ../state/highlight

// A piece keeps the focus while the page is left, though it's told that it has lost it, and then
// that it has got it again. Only a piece that didn't have it is one that the player has moved to.
var holder: Piece? = none

pub fn id_of(piece: Piece) -> HtmlName {
  match piece {
    :junction(junction) => "junction-{junction}"
    :hydrant(junction) => "hydrant-{junction}"
    :pipe(pipe) => "pipe-{pipe}"
  }
}

pub fn gain(piece: Piece) {
  if @holder != piece { aim_keys(piece) }
  @holder = piece
}

pub fn lose(piece: Piece) {
  if document.active_element?.id != id_of(piece) { forget() }
}

pub fn forget() { @holder = none }

pub fn aim_keys(piece: Piece) {
  :pipe(pipe) = piece else return highlight.clear()

  // Going back to the pipe from its pad mustn't give up a range that's half made.
  if highlight.stroke is none or highlight.pipe != pipe { highlight.move_to(pipe) }
}

// Moves the focus as a browser does for a click, with no outline and no scrolling.
pub fn move_to(piece: Piece) {
  document.get_element_by_id(id_of(piece))?.focus(focus_visible: false, prevent_scroll: true)
}

pub fn drop() { document.active_element?.blur() }
