// All that changes the sheet, which is the address, another tab and the player's own moves, and
// what each of those puts away.
import router
import ./game { Move }
import ./highlight
import ./hints
import ./notes
import ../notebook
import ../rules/street { Flow }
import ../rules/worksheet { Range }

task follow_address {
  restart on game.addressed

  next = game.addressed else return router.replace("?street={game.place.slug()}")
  if next != game.place {
    game.go_to(next)
    notes.put_away()
  }
}

task follow_save {
  restart on game.saved_work

  read_save()
}

fn read_save() {
  notebook.read_again()
  if game.is_behind_save() { catch_up() }
  game.tick_earlier_save()
}

// Takes in what another tab has saved. The highlight is kept, or the keys would go to another pipe.
// So is a range that's half made, or its other end would be written on the pipe.
fn catch_up() {
  game.begin_with_saved()
  if game.is_solved { notes.put_away() } else { notes.put_away_all_but_pad() }
}

fn play(move: Move) {
  read_save()
  make(move)
}

fn make(move: Move) {
  if not game.change_and_save(move) { return }
  hints.dismiss()
  highlight.end_stroke()
  if game.is_solved { notes.put_away() }
}

pub fn write(pipe: Size, flow: Flow?) { play(:write(pipe, flow)) }

// The range that was being made is over, even if this changes nothing.
pub fn pencil(pipe: Size, range: Range?) {
  highlight.end_stroke()
  play(:pencil(pipe, range))
}

// A direction by itself means from 1 up to the capacity.
pub fn pencil_direction(pipe: Size, sign: Flow) {
  pencil(pipe, Range.between(sign, sign * game.street.pipes[pipe].capacity))
}

// The player gives an amount for a pipe. That writes it, unless they're giving a range's ends.
pub fn give(pipe: Size, flow: Flow) {
  stroke = highlight.stroke else return write(pipe, flow)
  first = stroke.first else return highlight.give_first_end(flow)
  pencil(pipe, Range.between(first, flow))
}

pub fn turn_hydrant(junction: Size) { play(:turn_hydrant(junction)) }

// Another tab's move puts the hint away, so the save is read before the hint is.
pub fn take_hint() {
  read_save()
  make(:take_hint(hints.shown else return))
  notes.put_away()
}

pub fn start_over() {
  play(:start_over)
  notes.put_away()
}

pub fn undo() { play(:undo) }

pub fn redo() { play(:redo) }
