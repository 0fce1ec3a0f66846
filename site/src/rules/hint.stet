// Chooses a hint for a sheet that may have mistakes on it.
import ./deduction { Deduction }
import ./leeway { completes }
import ./puzzle { Puzzle }
import ./search { next_step }
import ./sheet { Mark, Sheet }

pub type Hint = wrong_pipe(Size) | step(Deduction)

// A wrong pipe is pointed out first, so that no reasoning rests on it. A wrong mark is not, since
// "that one isn't shut" would declare a hydrant open with no boundary to show for it. The mark is
// passed over instead, until a boundary settles that hydrant.
pub fn find_hint(puzzle: Puzzle, sheet: Sheet) -> Hint? {
  require sheet.is_sized_for(puzzle.street)
  claim if result is some(:step(step)) {
    step.is_sound(puzzle.street, without_wrong_marks(puzzle, sheet))
  }

  // Whatever the player has written, a hint never misleads them.
  claim if result is some(:step(step)) { puzzle.answer.extends(step.after) }
  claim if result is some(:wrong_pipe(pipe)) {
    sheet.flows[pipe] is not none and sheet.flows[pipe] != puzzle.answer.flows[pipe]
  }

  for pipe, flow in sheet.flows {
    if flow is not none and flow != puzzle.answer.flows[pipe] { return :wrong_pipe(pipe) }
  }

  trusted = without_wrong_marks(puzzle, sheet)
  prove completes(puzzle.street, trusted, puzzle.answer)
  :step(try next_step(puzzle.street, trusted))
}

fn without_wrong_marks(puzzle: Puzzle, sheet: Sheet) -> Sheet {
  marks = List.filled_by(sheet.marks.size, j => {
    if sheet.marks[j] == puzzle.answer.marks[j] { sheet.marks[j] } else { Mark.unmarked }
  })

  Sheet { flows: sheet.flows, marks }
}

// The sheet once the hint has been taken. Marks outside its boundary stay as the player left them.
pub fn Hint.taken(self, sheet: Sheet) -> Sheet {
  var next = sheet
  match self {
    :wrong_pipe(pipe) => next.flows[pipe] = none
    :step(step) => {
      next.flows = step.after.flows
      for junction, is_inside in step.group {
        if is_inside { next.marks[junction] = step.after.marks[junction] }
      }
    }
  }

  next
}
