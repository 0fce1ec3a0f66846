import ./leeway { find_leeways }
import ./plan { read_plan }

fn deduce_at(plan: Str, members: [Int]) -> Deduction? {
  street = read_plan(plan)
  sheet = Sheet(street)
  group = List.filled_by(street.junctions.size, junction => members.has(junction))
  deduce(street, sheet, find_leeways(street, sheet), group)
}

test "a hydrant is open only if the blank pipes can't take the surplus away" {
  step = deduce_at("[7] 9>7 (1H) 5 (3)", [1]) else panic("no deduction")
  expect step.after == Sheet { flows: [7, none], marks: [:shut, :open, :shut] }
  expect deduce_at("[7] 9>7 (1H) 6 (3)", [1]) is none
}

test "a hydrant is shut only if its draw can't get there" {
  step = deduce_at("[1] 3 (1H)", [1]) else panic("no deduction")
  expect step.after.marks == [:shut, :shut]
  expect deduce_at("[1] 4 (1H)", [1]) is none
}

test "when either of two hydrants could be the open one, neither is declared" {
  expect deduce_at("(0H) 9 [3] 9 (0H)", [0, 1, 2]) is none
  expect deduce_at("(0H) 9 [6] 9 (0H)", [0, 1, 2])?.verdict == Verdict.hydrants_open
}

test "the last blank pipe carries the difference, whichever side is circled" {
  for side in 0..2 {
    step = deduce_at("(4) 9 [4]", [side]) else panic("no deduction")
    expect step.after.flows == [-4]
  }
}

test "pipes run full only when there's no room to spare" {
  out = deduce_at("(2) 2 [5] 3 (3)", [1]) else panic("no deduction")
  expect out.verdict == :all_out and out.after.flows == [-2, 3]
  into = deduce_at("[2] 2 (5) 3 [3]", [1]) else panic("no deduction")
  expect into.verdict == :all_in and into.after.flows == [2, -3]
  expect deduce_at("(2) 3 [5] 3 (3)", [1]) is none
  expect deduce_at("[2] 3 (5) 3 [3]", [1]) is none
}
