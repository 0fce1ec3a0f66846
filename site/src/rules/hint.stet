// Chooses a hint for a sheet that may have mistakes on it.
import ./deduction { Deduction, needs_hydrant, step_settles }
import ./leeway { completes }
import ./puzzle { Puzzle }
import ./search { next_step }
import ./sheet { Mark, Sheet }

pub type Hint = wrong_pipe(Size) | step(Deduction)

spec fn is_wrong_pipe(puzzle: Puzzle, sheet: Sheet, pipe: Int) -> Bool {
  sheet.flows[pipe] is not none and sheet.flows[pipe] != puzzle.answer.flows[pipe]
}

// A wrong pipe is pointed out first, so that no reasoning rests on it. A wrong mark is not, since
// "that one isn't shut" would declare a hydrant open with no boundary to show for it. The mark is
// passed over instead, until a boundary settles that hydrant.
pub fn find_hint(puzzle: Puzzle, sheet: Sheet) -> Hint? {
  require sheet.is_sized_for(puzzle.street)
  claim if result is some(:step(step)) {
    step.is_sound(puzzle.street, without_wrong_marks(puzzle, sheet))
  }

  // Whatever the player has written, a hint never misleads them.
  claim if result is some(:step(step)) { puzzle.answer.extends(step.after) }
  claim if result is some(:wrong_pipe(pipe)) {
    pipe < sheet.flows.size and is_wrong_pipe(puzzle, sheet, pipe)
  }

  claim every pipe in 0..sheet.flows.size {
    if is_wrong_pipe(puzzle, sheet, pipe) { result is some(:wrong_pipe(_)) }
  }

  for pipe, flow in sheet.flows {
    if flow is not none and flow != puzzle.answer.flows[pipe] { return :wrong_pipe(pipe) }
  }

  trusted = without_wrong_marks(puzzle, sheet)
  prove completes(puzzle.street, trusted, puzzle.answer)
  :step(try next_step(puzzle.street, trusted))
}

// A hint argues from this sheet, so nothing may get onto it from the answer.
fn without_wrong_marks(puzzle: Puzzle, sheet: Sheet) -> Sheet {
  require sheet.is_sized_for(puzzle.street)
  claim result.flows == sheet.flows and sheet.extends(result)
  claim every j, mark in sheet.marks {
    (result.marks[j] != :unmarked) == (mark == puzzle.answer.marks[j])
  }

  marks = List.filled_by(sheet.marks.size, j => {
    if sheet.marks[j] == puzzle.answer.marks[j] { sheet.marks[j] } else { Mark.unmarked }
  })

  Sheet { flows: sheet.flows, marks }
}

// The sheet once the hint has been taken. Marks outside its boundary stay as the player left them.
pub fn Hint.taken(self, sheet: Sheet) -> Sheet {
  require if self is :step(step) {
    step.group.size == sheet.marks.size and step.after.marks.size == sheet.marks.size
  }

  claim match self {
    :wrong_pipe(pipe) =>
      result.flows == sheet.flows.with_item_at(pipe, none) and result.marks == sheet.marks
    :step(step) => result.flows == step.after.flows
      and result.marks.size == sheet.marks.size
      and every j, mark in result.marks {
        mark == if step.group[j] { step.after.marks[j] } else { sheet.marks[j] }
      }
  }

  var next = sheet
  match self {
    :wrong_pipe(pipe) => next.flows[pipe] = none
    :step(step) => {
      next.flows = step.after.flows
      for junction, is_inside in step.group {
        if is_inside { next.marks[junction] = step.after.marks[junction] }
      }
    }
  }

  next
}

// What asking for a hint and taking it does to the player's own sheet, mistakes and all.
pub proof fn taking_a_hint_helps(puzzle: Puzzle, sheet: Sheet, hint: Hint, next: Sheet) {
  require sheet.fits(puzzle.street), find_hint(puzzle, sheet) == hint, hint.taken(sheet) == next
  claim next.fits(puzzle.street) and next != sheet

  // It fills a blank pipe rightly or erases a wrong one, and any mark that it changes becomes
  // right.
  claim every pipe, flow in next.flows {
    flow == sheet.flows[pipe]
      or (sheet.flows[pipe] is none and flow == puzzle.answer.flows[pipe])
      or (is_wrong_pipe(puzzle, sheet, pipe) and flow is none and hint == :wrong_pipe(pipe))
  }

  claim every j, mark in next.marks { mark == sheet.marks[j] or mark == puzzle.answer.marks[j] }

  // This is rule 4, for a hydrant that was unmarked or was wrongly marked shut.
  claim every j, mark in next.marks {
    if mark == :open and sheet.marks[j] != :open {
      hint is :step(step)
        and step.verdict == :hydrants_open
        and step.group[j]
        and needs_hydrant(puzzle.street, without_wrong_marks(puzzle, sheet), step.group, j)
    }
  }

  if hint is :step(step) {
    step_settles(step, puzzle.street, without_wrong_marks(puzzle, sheet))
  }
}
