// What the keys do. map/focus.stet says which pipe they do it to.
import widgets/shortcuts { Command }
import ./labels { Heading, heading_of }
import ./map/focus
import ./map/pointer
import ./rules/street { Flow }
import ./state/game
import ./state/highlight { Stroke }
import ./state/hints
import ./state/moves
import ./state/notes

pub type Shortcut = pencil | hint | undo | redo | put_away

// This isn't a const, since the claim in app.stet then can't be proved of `press`.
pub live commands: List<Command<Shortcut>> = [
  Command { id: :pencil, label: "Pencil a range", keys: "p" },
  Command { id: :hint, label: "Ask for a hint", keys: "h" },
  Command { id: :undo, label: "Undo", keys: "mod+z" },
  Command { id: :redo, label: "Redo", keys: "mod+shift+z" },
  Command { id: :put_away, label: "Clear the selection", keys: "escape" },
]

var listener = shortcuts.Listener()

// Whether a range was being made when the latest key went down. The key that ends a range may be
// held, and mustn't go on to write.
var was_pencilling_at_key_down = false

pub fn press(event: KeyEvent) {
  target = focus.aim_key()
  match @listener.press(event, @commands) {
    some(:pencil) => highlight.toggle_stroke()
    some(:hint) => hints.ask()
    some(:undo) => moves.undo()
    some(:redo) => moves.redo()
    some(:put_away) => {
      pointer.cancel()
      notes.put_away()
    }
    none => if target is some(pipe) { press_on(pipe, event) }
  }
}

fn press_on(pipe: Size, event: KeyEvent) {
  if event.ctrl or event.meta or event.alt { return }
  if not event.repeat { @was_pencilling_at_key_down = highlight.stroke is not none }
  if highlight.stroke is some(stroke) {
    if not event.repeat { pencil_by_key(pipe, stroke, event) }
  } else if not @was_pencilling_at_key_down {
    write_by_key(pipe, event)
  }
}

table heading_of_key(key: Str) -> Heading? {
  "ArrowRight" => :east
  "ArrowDown"  => :south
  "ArrowLeft"  => :west
  "ArrowUp"    => :north
  else         => none
}

// Which way an arrow key points along a pipe.
fn sign_of_key(pipe: Size, key: Str) -> Flow? {
  if heading_of_key(key) == heading_of(game.street, pipe, 1) { return 1 }
  if heading_of_key(key) == heading_of(game.street, pipe, -1) { -1 } else { none }
}

fn write_by_key(pipe: Size, event: KeyEvent) {
  if event.key is "Backspace" | "Delete" {
    event.prevent_default()
    moves.write(pipe, none)
  } else if amount_after(pipe, event.key) is some(amount) {
    event.prevent_default()
    moves.write(pipe, Flow.of(amount) else return)
  }
}

// An arrow sends one more unit its way. A digit keeps the pipe's direction, unless it's the digit
// that's already there, which turns the flow round.
fn amount_after(pipe: Size, key: Str) -> Int? {
  flow: Int = game.shown_sheet.flow(pipe)
  if sign_of_key(pipe, key) is some(sign) { return flow + sign }
  digit = try key.to_int()
  if digit == flow.abs() { -flow } else if flow < 0 { -digit } else { digit }
}

// An arrow says which way the digits go, or pencils just that direction if it's pressed twice.
// Without one, they go the way that the pipe's range does.
fn pencil_by_key(pipe: Size, stroke: Stroke, event: KeyEvent) {
  if event.key is "Backspace" | "Delete" {
    event.prevent_default()
    moves.pencil(pipe, none)
  } else if sign_of_key(pipe, event.key) is some(sign) {
    event.prevent_default()
    is_repeated = stroke.sign == sign and stroke.first is none
    if is_repeated { moves.pencil_direction(pipe, sign) } else { highlight.aim_stroke(sign) }
  } else if event.key.to_int() is some(digit) and digit <= game.street.pipes[pipe].capacity {
    event.prevent_default()
    runs_back =
      game.shown_work.range_on(pipe) is some(range) and range.least < 0 and range.most <= 0
    moves.give(pipe, digit * (stroke.sign else if runs_back { -1 } else { 1 }))
  }
}
