import random { Rng }
import ./puzzle { Puzzle }
import ./sheet { Sheet }

// A sheet on which about so many tenths of the pipes and marks have been guessed, all rightly.
pub fn lucky_guesses(edit rng: Rng, puzzle: Puzzle, tenths: Int) -> Sheet {
  var sheet = Sheet(puzzle.street)
  for pipe, flow in puzzle.answer.flows {
    if rng.below(10) < tenths { sheet.flows[pipe] = flow }
  }

  for junction, mark in puzzle.answer.marks {
    if rng.below(10) < tenths { sheet.marks[junction] = mark }
  }

  sheet
}
