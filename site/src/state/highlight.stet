// The pipe that's highlighted, whose pad is open, and the range that's half made on it.
// map/focus.stet says how it keeps up with the focus, and which pipe a key goes to.
import ./game
import ./notes
import ../rules/street { Flow }

// A range that's being pencilled. It has the end that's been given, if any, and the sign that an
// arrow key has chosen for digits.
pub data Stroke { first: Flow? = none, sign: Flow? = none }

pub var pipe: Size? = none
pub var stroke: Stroke? = none

tested claim if @stroke is not none { @pipe is not none }

// A solved street has no pad, so none of its pipes is highlighted.
pub fn move_to(picked: Size) {
  if game.is_solved { return }
  @pipe = picked
  end_stroke()
  notes.show_latest()
}

pub fn clear() {
  @pipe = none
  end_stroke()
}

pub fn toggle_stroke() {
  if @pipe is none { return }
  @stroke = if @stroke is none { Stroke {} } else { none }
  notes.show_latest()
}

pub fn aim_stroke(sign: Flow) {
  if edit @stroke is some(begun) { begun.sign = sign }
}

pub fn give_first_end(flow: Flow) {
  if edit @stroke is some(begun) { begun.first = flow }
}

pub fn end_stroke() { @stroke = none }
