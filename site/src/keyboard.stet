// What the keys do.
import widgets/shortcuts { Command }
import ./game
import ./labels { Heading, heading_of }
import ./map/pointer
import ./rules/street { Flow }

pub type Shortcut = hint | undo | redo | put_away

// This isn't a const, since the claim in app.stet then can't be proved of `press`.
pub live commands: List<Command<Shortcut>> = [
  Command { id: :hint, label: "Ask for a hint", keys: "h" },
  Command { id: :undo, label: "Undo", keys: "mod+z" },
  Command { id: :redo, label: "Redo", keys: "mod+shift+z" },
  Command { id: :put_away, label: "Clear the selection", keys: "escape" },
]

var listener = shortcuts.Listener()

pub fn press(event: KeyEvent) {
  match @listener.press(event, @commands) {
    some(:hint) => game.ask_for_hint()
    some(:undo) => game.undo()
    some(:redo) => game.redo()
    some(:put_away) => {
      pointer.cancel()
      game.put_away()
    }
    none => if game.selected is some(pipe) { write_by_key(pipe, event) }
  }
}

table heading_of_key(key: Str) -> Heading? {
  "ArrowRight" => :east
  "ArrowDown"  => :south
  "ArrowLeft"  => :west
  "ArrowUp"    => :north
  else         => none
}

fn write_by_key(pipe: Size, event: KeyEvent) {
  if event.ctrl or event.meta or event.alt { return }
  if event.key is "Backspace" | "Delete" {
    event.prevent_default()
    game.write(pipe, none)
  } else if amount_after(pipe, event.key) is some(amount) {
    event.prevent_default()
    game.write(pipe, Flow.of(amount) else return)
  }
}

// An arrow sends one more unit its way. A digit keeps the pipe's direction, unless it's the digit
// that's already there, which turns the flow round.
fn amount_after(pipe: Size, key: Str) -> Int? {
  flow: Int = game.sheet.flow(pipe)
  if heading_of_key(key) == heading_of(game.street, pipe, 1) { return flow + 1 }
  if heading_of_key(key) == heading_of(game.street, pipe, -1) { return flow - 1 }
  digit = try key.to_int()
  if digit == flow.abs() { -flow } else if flow < 0 { -digit } else { digit }
}
