import random
import ./helpers { lucky_guesses }
import ./outlook { can_balance }
import ./plan { read_plan }
import ./street { Flow }
import ./worksheet { Range }
import ../town/builder { Scale, build }
import ../town/places { Place }
import ../town/round { stops }

fn lane() -> Puzzle {
  Puzzle.of(read_plan("[8] 9 (1H) 9 (2) 9>2 (2H)")) else panic("it wasn't solved")
}

test "a wrong pipe is pointed out before anything else" {
  sheet = Sheet { ..Sheet(lane().street), flows: [none, -4, 2] }
  expect find_hint(lane(), Worksheet(sheet)) == Hint.wrong_pipe(1)
  expect find_hint(lane(), Worksheet { sheet, ranges: [Range.between(0, 1), none, none] })
    == Hint.wrong_pipe(1)
}

test "a range is wrong only if it's showing and excludes the true amount, which is 4" {
  (one, other, is_wrong) =
    each((4, 4, false), (-9, 4, false), (4, 9, false), (5, 9, true), (-4, 3, true))
  var work = Worksheet {
    sheet: Sheet(lane().street),
    ranges: [none, Range.between(one, other), none],
  }

  expect (find_hint(lane(), work) == Hint.wrong_range(1)) == is_wrong
  work.sheet.flows[1] = 4
  expect find_hint(lane(), work) is some(:step(_))
}

test "a hydrant that's wrongly shut has its boundary, and other marks are left alone" {
  work = Worksheet(Sheet { flows: [8, 4, 2], marks: [:shut, :shut, :shut, :open] })
  some(:wrongly_shut(1, step)) = find_hint(lane(), work) else panic("B1 was passed over")
  expect step.verdict == :hydrants_open and step.group == [false, true, false, false]
  expect Hint.wrongly_shut(1, step).taken(work).sheet.marks == [:shut, :unmarked, :shut, :open]
}

test "an earlier mark that's wrongly open comes before one that's wrongly shut" {
  puzzle = Place.stop(6).load()
  var sheet = Sheet(puzzle.street)
  (sheet.marks[2], sheet.marks[9]) = (Mark.open, Mark.shut)
  work = Worksheet(sheet)
  expect find_hint(puzzle, work) == Hint.wrongly_open(2)
  expect find_hint(puzzle, Hint.wrongly_open(2).taken(work)) is some(:wrongly_shut(9, _))
}

test "a hydrant that's wrongly open is unmarked, and all else is kept" {
  work = Worksheet {
    sheet: Sheet { flows: [8, none, 2], marks: [:shut, :open, :shut, :open] },
    ranges: [Range.between(0, 1), Range.between(3, 5), none],
  }

  expect find_hint(lane(), work) == Hint.wrongly_open(3)
  expect Hint.wrongly_open(3).taken(work)
    == Worksheet { ..work, sheet: Sheet { ..work.sheet, marks: [:shut, :open, :shut, :unmarked] } }
}

expect find_hint(lane(), Worksheet(lane().answer)) is none

type Scribble = right(u8) | guess(u8, Flow) | turn(u8) | pencil(u8, Flow, Flow)

test "hints finish any street, whatever is on the sheet" (
  scale: Scale,
  number: u16,
  scribbles: List<Scribble>,
) {
  puzzle = build(scale, number)
  street = puzzle.street
  var work = Worksheet(Sheet(street))
  for scribble in scribbles {
    match scribble {
      :right(n) =>
        work.sheet.write(street, n % street.pipes.size, puzzle.answer.flows[n % street.pipes.size])
      :guess(n, flow) => work.sheet.write(street, n % street.pipes.size, flow)
      :turn(n) => work.sheet.turn_hydrant(street, n % street.junctions.size)
      :pencil(n, one, other) =>
        work.pencil(street, n % street.pipes.size, Range.between(one, other))
    }
  }

  while find_hint(puzzle, work) is some(hint) {
    expect hint is :wrong_range(_) or find_hint(puzzle, Worksheet(work.sheet)) == hint
    expect hint.taken(work) != work

    // The player's own tally bears out a hint about a shut hydrant.
    if hint is :wrongly_shut(_, step) { expect not can_balance(street, work, step.group) }

    // No step is left to correct a mark, since its boundary would have pointed that out first.
    if hint is :step(step) {
      for junction, mark in work.sheet.marks {
        expect not step.group[junction]
          or mark == :unmarked
          or mark == puzzle.answer.marks[junction]
      }
    }

    work = hint.taken(work)
    expect work.fits(street)
  }

  expect work.sheet == puzzle.answer
}

// Writing a pipe changes which groups the search tries, so even a right one might lose a hint.
test "lucky guesses never leave a street of the round without a hint" (seed: u32) {
  var rng = random.new(seed)
  for stop in 0..stops.size {
    puzzle = Place.stop(stop).load()
    tenths = rng.between(1, 9)
    var work = Worksheet(lucky_guesses(edit rng, puzzle, tenths))
    while find_hint(puzzle, work) is some(hint) { work = hint.taken(work) }

    expect work.sheet == puzzle.answer
  }
}
