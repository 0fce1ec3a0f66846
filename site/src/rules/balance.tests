import ./plan { read_plan }
import ./sheet { Mark }

// The pipes are the north, west, east and south sides of the block.
const block = read_plan("""
  [8]  9  (1)
  9       9
  (2)  9  (2H)
  """)

fn written(flows: List<Flow?>, hydrant: Mark) -> Sheet {
  Sheet { flows, marks: [:shut, :shut, :shut, hydrant] }
}

fn standings(sheet: Sheet) -> List<Standing> {
  List.filled_by(4, junction => standing_at(block, sheet, junction))
}

test "a street is solved when every junction balances" {
  sheet = written([4, 4, 3, 2], :open)
  expect standings(sheet).all(standing => standing == :balanced)
  expect is_solved(block, sheet)
}

test "a shut hydrant leaves its water over" {
  sheet = written([4, 4, 3, 2], :shut)
  expect standings(sheet) == [:balanced, :balanced, :balanced, :over(3)]
  expect not is_solved(block, sheet)
}

test "a pipe that points the wrong way upsets both of its ends" {
  expect standings(written([4, 4, 3, -2], :open)) == [:balanced, :balanced, :over(4), :short(4)]
}

test "a blank pipe isn't a dry one, and an unmarked hydrant isn't a shut one" {
  expect is_solved(block, written([6, 2, 5, 0], :open))
  expect not is_solved(block, written([6, 2, 5, none], :open))
  expect standings(written([6, 2, 5, none], :open))
    == [:balanced, :balanced, :unfinished, :unfinished]
  expect standing_at(block, written([6, 2, 5, 0], :unmarked), 3) == :unfinished
}

test "water that circles the block is no solution, though it balances" {
  sheet = written([9, -1, 8, -3], :open)
  expect standings(sheet).all(standing => standing == :balanced)
  expect not is_solved(block, sheet)
}
