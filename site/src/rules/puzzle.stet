// A puzzle is a street that's known to have exactly one solution, which needs no guessing.
import ./balance { is_solution, is_solved }
import ./search { longest_reach, next_step }
import ./sheet { Sheet }
import ./street { Street }

pub type Puzzle { pub readonly street: Street, pub readonly answer: Sheet }
  claim is_solution(@street, @answer)
  claim every other: Sheet {
    if is_solution(@street, other) { other == @answer }
  }

pub fn Puzzle.of(street: Street) -> Puzzle? {
  answer = work_out(street, longest_reach)
  if not is_solved(street, answer) { return none }
  Puzzle { street, answer }
}

// Writes all that can be deduced by circling up to `reach` junctions at a time.
pub fn work_out(street: Street, reach: Int) -> Sheet {
  claim every answer: Sheet {
    if is_solution(street, answer) { answer.extends(result) }
  }

  var sheet = Sheet(street)
  while next_step(street, sheet, reach: reach) is some(step) { sheet = step.after }

  sheet
}

pub fn Puzzle.is_solved_by(self, sheet: Sheet) -> Bool {
  claim result == is_solution(@street, sheet.with_unmarked_shut())

  // The player has to get every pipe right and find just the open hydrants, and no more than that.
  claim result
    == (sheet.flows == @answer.flows
      and sheet.marks.size == @answer.marks.size
      and every j, mark in sheet.marks { (mark == :open) == (@answer.marks[j] == :open) })

  sheet.with_unmarked_shut() == @answer
}

// A solved street shows its unmarked hydrants as shut.
pub fn Puzzle.as_shown(self, written: Sheet) -> Sheet {
  claim result == if @is_solved_by(written) { @answer } else { written }

  // Nothing is written or opened for the player, and none of their marks is overruled.
  claim result.flows == written.flows and result.extends(written)
  claim every j, mark in result.marks { (mark == :open) == (written.marks[j] == :open) }

  if @is_solved_by(written) { written.with_unmarked_shut() } else { written }
}
