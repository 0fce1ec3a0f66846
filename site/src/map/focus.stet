// Which pipe a key goes to. That's the highlighted one, or else the one that has the focus.
//
// The highlight keeps up with the focus, so the two are usually the same. But a hint can highlight
// another pipe, and a hint or Escape can clear the highlight, while the focus stays where it was.
import browser
import ./gesture { Piece }
import ../state/game
import ../state/highlight

pub fn id_of(piece: Piece) -> HtmlName {
  match piece {
    :junction(junction) => "junction-{junction}"
    :hydrant(junction) => "hydrant-{junction}"
    :pipe(pipe) => "pipe-{pipe}"
  }
}

fn has_focus(piece: Piece) -> Bool { document.active_element?.id == id_of(piece) }

// Every key comes here first. If it falls to the pipe that has the focus, that's highlighted again,
// so that its pad shows what the key does.
pub fn aim_key() -> Size? {
  if highlight.pipe is none {
    for pipe in 0..game.street.pipes.size {
      if has_focus(:pipe(pipe)) { highlight.move_to(pipe) }
    }
  }

  highlight.pipe
}

// A piece keeps the focus while the page is left, though it's told that it has lost it, and then
// that it has got it again. Only a piece that didn't have it is one that the player has moved to.
var holder: Piece? = none

// The highlight follows the focus to a pipe, and goes when the focus moves to any other piece.
pub fn gain(piece: Piece) {
  if @holder == piece { return }
  @holder = piece
  :pipe(pipe) = piece else return highlight.clear()

  // Going back to the pipe from its pad mustn't give up a range that's half made.
  if highlight.stroke is none or highlight.pipe != pipe { highlight.move_to(pipe) }
}

pub fn lose(piece: Piece) {
  if not has_focus(piece) { @holder = none }
}

// Another street has pieces of the same names, and none of them has had the focus.
pub fn forget_street() { @holder = none }

// A click, a tap or a pull takes the focus to its piece, with no outline and no scrolling. A press
// that picks no piece takes it away, so that no key goes to the pipe that had it.
pub fn follow_press(picked: Piece?) {
  if picked is some(piece) {
    document.get_element_by_id(id_of(piece))?.focus(focus_visible: false, prevent_scroll: true)
  } else {
    document.active_element?.blur()
  }
}
