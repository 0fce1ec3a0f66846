// Chooses a hint for a sheet that may have mistakes on it.
import ./deduction { Deduction, needs_hydrant, step_settles }
import ./leeway { completes }
import ./overflow { step_that_opens }
import ./puzzle { Puzzle }
import ./search { next_step }
import ./sheet { Mark, Sheet }
import ./worksheet { Worksheet }

pub type Hint =
  | wrong_pipe(Size)
  | wrong_range(Size)
  | wrongly_open(Size)
  // "That one isn't shut" declares a hydrant open, so it comes with the boundary that shows it.
  | wrongly_shut(Size, Deduction)
  | step(Deduction)

// A wrong pipe is pointed out first, so that no reasoning rests on it, then a wrong range, and then
// a wrong mark. A hydrant that's wrongly shut is passed over until some boundary needs it open.
pub fn find_hint(puzzle: Puzzle, work: Worksheet) -> Hint? {
  require work.is_sized_for(puzzle.street)
  claim if result is some(hint) { hint.is_true(puzzle, work) }
  claim keeps_the_order(puzzle, work, result)
  claim is_argued_from_sheet(puzzle, work.sheet, result)

  for pipe, flow in work.sheet.flows {
    if flow is not none and flow != puzzle.answer.flows[pipe] { return :wrong_pipe(pipe) }
  }

  for pipe in 0..work.ranges.size {
    range = work.range_on(pipe) else continue
    if not range.has(puzzle.answer.flow(pipe)) { return :wrong_range(pipe) }
  }

  trusted = without_wrong_marks(puzzle, work.sheet)
  for junction, mark in work.sheet.marks {
    if mark == trusted.marks[junction] { continue }
    if mark == :open { return :wrongly_open(junction) }
    if step_that_opens(puzzle.street, trusted, puzzle.answer, junction) is some(step) {
      return :wrongly_shut(junction, step)
    }
  }

  prove completes(puzzle.street, trusted, puzzle.answer)
  :step(try next_step(puzzle.street, trusted))
}

// A hint argues from this sheet, so nothing may get onto it from the answer.
fn without_wrong_marks(puzzle: Puzzle, sheet: Sheet) -> Sheet {
  require sheet.is_sized_for(puzzle.street)
  claim result.flows == sheet.flows and sheet.extends(result)
  claim every j, mark in sheet.marks {
    (result.marks[j] != :unmarked) == (mark == puzzle.answer.marks[j])
  }

  marks = List.filled_by(sheet.marks.size, j => {
    if sheet.marks[j] == puzzle.answer.marks[j] { sheet.marks[j] } else { Mark.unmarked }
  })

  Sheet { flows: sheet.flows, marks }
}

// The hydrant whose mark the hint calls wrong.
pub fn Hint.hydrant(self) -> Size? {
  if self is :wrongly_open(junction) | :wrongly_shut(junction, _) { junction } else { none }
}

// The worksheet once the hint has been taken. Marks outside its boundary stay as the player left
// them.
pub fn Hint.taken(self, work: Worksheet) -> Worksheet {
  require if self is :step(step) {
    step.group.size == work.sheet.marks.size and step.after.marks.size == work.sheet.marks.size
  }

  spec sheet = work.sheet
  claim match self {
    :wrong_pipe(pipe) => result.sheet.flows == sheet.flows.with_item_at(pipe, none)
      and result.sheet.marks == sheet.marks
    :wrong_range(_) => result.sheet == sheet
    :wrongly_open(junction) | :wrongly_shut(junction, _) => result.sheet.flows == sheet.flows
      and result.sheet.marks == sheet.marks.with_item_at(junction, :unmarked)
    :step(step) => result.sheet.flows == step.after.flows
      and result.sheet.marks.size == sheet.marks.size
      and every j, mark in result.sheet.marks {
        mark == if step.group[j] { step.after.marks[j] } else { sheet.marks[j] }
      }
  }

  claim result.ranges
    == if self is :wrong_range(pipe) { work.ranges.with_item_at(pipe, none) } else { work.ranges }

  var next = work
  match self {
    :wrong_pipe(pipe) => next.sheet.flows[pipe] = none
    :wrong_range(pipe) => next.ranges[pipe] = none
    :wrongly_open(junction) | :wrongly_shut(junction, _) => next.sheet.marks[junction] = :unmarked
    :step(step) => {
      next.sheet.flows = step.after.flows
      for junction, is_inside in step.group {
        if is_inside { next.sheet.marks[junction] = step.after.marks[junction] }
      }
    }
  }

  next
}

// --- What `find_hint` claims ---

// Whatever the player has written, a hint never misleads them.
spec fn Hint.is_true(self, puzzle: Puzzle, work: Worksheet) -> Bool {
  sheet = work.sheet
  match self {
    :wrong_pipe(pipe) => pipe < sheet.flows.size and is_wrong_pipe(puzzle, sheet, pipe)
    :wrong_range(pipe) => pipe < work.ranges.size and is_wrong_range(puzzle, work, pipe)
    :wrongly_open(j) =>
      j < sheet.marks.size and sheet.marks[j] == :open and puzzle.answer.marks[j] == :shut
    :wrongly_shut(j, step) => j < sheet.marks.size
      and sheet.marks[j] == :shut
      and puzzle.answer.marks[j] == :open
      and step.is_sound(puzzle.street, without_wrong_marks(puzzle, sheet))
      and step.verdict == :hydrants_open
      and step.group[j]
    :step(step) => step.is_sound(puzzle.street, without_wrong_marks(puzzle, sheet))
      and puzzle.answer.extends(step.after)
  }
}

// The first wrong pipe comes before a wrong range, and that before the first mark that can be
// pointed out. Junctions are listed row by row, so that's the one with the least index.
spec fn keeps_the_order(puzzle: Puzzle, work: Worksheet, hint: Hint?) -> Bool {
  every pipe in 0..work.sheet.flows.size {
    if is_wrong_pipe(puzzle, work.sheet, pipe) {
      hint is some(:wrong_pipe(named)) and named <= pipe
    }
  }
    and every pipe in 0..work.ranges.size {
      if is_wrong_range(puzzle, work, pipe) { hint is some(:wrong_pipe(_) | :wrong_range(_)) }
    }
    and every j in 0..work.sheet.marks.size {
      if can_point_out(puzzle, work.sheet, j) {
        hint is some(:wrong_pipe(_) | :wrong_range(_))
          or (hint?.hydrant() is some(named) and named <= j)
      }
    }
}

// Which boundary a hint circles, if any, depends on the sheet alone, and so never on a range.
spec fn is_argued_from_sheet(puzzle: Puzzle, sheet: Sheet, hint: Hint?) -> Bool {
  trusted = without_wrong_marks(puzzle, sheet)
  match hint {
    some(:wrong_pipe(_) | :wrong_range(_) | :wrongly_open(_)) => true
    some(:wrongly_shut(j, step)) =>
      step_that_opens(puzzle.street, trusted, puzzle.answer, j) == step
    some(:step(step)) => next_step(puzzle.street, trusted) == step
    none => next_step(puzzle.street, trusted) is none
  }
}

spec fn is_wrong_pipe(puzzle: Puzzle, sheet: Sheet, pipe: Int) -> Bool {
  sheet.flows[pipe] is not none and sheet.flows[pipe] != puzzle.answer.flows[pipe]
}

// A range is wrong if it's showing, and excludes its pipe's true amount.
spec fn is_wrong_range(puzzle: Puzzle, work: Worksheet, pipe: Int) -> Bool {
  work.sheet.flows[pipe] is none
    and work.ranges[pipe] is some(range)
    and puzzle.answer.flows[pipe] is some(amount)
    and (amount < range.least or amount > range.most)
}

spec fn is_wrong_mark(puzzle: Puzzle, sheet: Sheet, junction: Int) -> Bool {
  sheet.marks[junction] != :unmarked and sheet.marks[junction] != puzzle.answer.marks[junction]
}

// Whether a mark is wrong, and a hint could say so without breaking rule 4.
spec fn can_point_out(puzzle: Puzzle, sheet: Sheet, junction: Size) -> Bool {
  trusted = without_wrong_marks(puzzle, sheet)
  is_wrong_mark(puzzle, sheet, junction)
    and (sheet.marks[junction] == :open
      or step_that_opens(puzzle.street, trusted, puzzle.answer, junction) is not none)
}

// --- The promises that follow from that, which README.md cites ---

// Unless a hint calls a range wrong, it's the one that the sheet would get with no ranges.
pub proof fn ranges_change_no_other_hint(
  puzzle: Puzzle,
  work: Worksheet,
  bare: Worksheet,
  hint: Hint?,
  bare_hint: Hint?,
) {
  require work.is_sized_for(puzzle.street), bare == Worksheet(work.sheet)
  require find_hint(puzzle, work) == hint, find_hint(puzzle, bare) == bare_hint
  claim hint is some(:wrong_range(_)) or hint == bare_hint
}

// This is rule 4, for a hint that says that a hydrant can't be shut.
pub proof fn a_shut_mark_needs_a_boundary(
  puzzle: Puzzle,
  work: Worksheet,
  hint: Hint,
  junction: Size,
) {
  require work.is_sized_for(puzzle.street), find_hint(puzzle, work) == hint
  require hint.hydrant() == junction, work.sheet.marks[junction] != :open
  claim hint is :wrongly_shut(_, step)
    and step.group[junction]
    and needs_hydrant(puzzle.street, without_wrong_marks(puzzle, work.sheet), step.group, junction)

  if hint is :wrongly_shut(_, step) {
    step_settles(step, puzzle.street, without_wrong_marks(puzzle, work.sheet))
  }
}

// What asking for a hint and taking it does to the player's own worksheet, mistakes and all.
pub proof fn taking_a_hint_helps(puzzle: Puzzle, work: Worksheet, hint: Hint, next: Worksheet) {
  require work.fits(puzzle.street), find_hint(puzzle, work) == hint, hint.taken(work) == next
  claim next.fits(puzzle.street) and next != work

  // It fills a blank pipe rightly or erases a wrong one, any mark that it changes becomes right
  // or is a wrong one that's unmarked, and any range that it changes is a wrong one that's rubbed
  // out.
  spec sheet = work.sheet
  claim every pipe, flow in next.sheet.flows {
    flow == sheet.flows[pipe]
      or (sheet.flows[pipe] is none and flow == puzzle.answer.flows[pipe])
      or (is_wrong_pipe(puzzle, sheet, pipe) and flow is none and hint == :wrong_pipe(pipe))
  }

  claim every j, mark in next.sheet.marks {
    mark == sheet.marks[j]
      or mark == puzzle.answer.marks[j]
      or (is_wrong_mark(puzzle, sheet, j) and mark == :unmarked and hint.hydrant() == j)
  }

  claim every pipe, range in next.ranges {
    range == work.ranges[pipe]
      or (is_wrong_range(puzzle, work, pipe) and range is none and hint == :wrong_range(pipe))
  }

  // This is rule 4, for a hydrant that was unmarked or was wrongly marked shut.
  claim every j, mark in next.sheet.marks {
    if mark == :open and sheet.marks[j] != :open {
      hint is :step(step)
        and step.verdict == :hydrants_open
        and step.group[j]
        and needs_hydrant(puzzle.street, without_wrong_marks(puzzle, sheet), step.group, j)
    }
  }

  if hint is :step(step) {
    step_settles(step, puzzle.street, without_wrong_marks(puzzle, sheet))
  }
}
