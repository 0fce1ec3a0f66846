// The hint that's on show.
import ./circle
import ./game
import ./highlight
import ./notes
import ../rules/hint { Hint, find_hint }

pub var shown: Hint? = none
pub var is_explained = false

tested claim if @shown is not none { @shown == find_hint(game.puzzle, game.shown_work) }
tested claim if @shown is some(:step(step) | :wrongly_shut(_, step)) { circle.group == step.group }

// The first call shows where to look, and the second explains it.
pub fn ask() {
  @is_explained = @shown is not none
  found = find_hint(game.puzzle, game.shown_work) else return
  notes.put_away()
  match found {
    :wrong_pipe(pipe) | :wrong_range(pipe) => highlight.move_to(pipe)
    :wrongly_open(_) => {}
    :wrongly_shut(_, step) | :step(step) =>
      circle.draw(game.street.all_junctions().filter(junction => step.group[junction]))
  }

  @shown = found
}

pub fn dismiss() { @shown = none }
