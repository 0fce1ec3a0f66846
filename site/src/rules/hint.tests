import random
import ./plan { read_plan }
import ./street { Flow }
import ../town/builder { Scale, build }
import ../town/places { Place }
import ../town/round { stops }

fn lane() -> Puzzle {
  Puzzle.of(read_plan("[8] 9 (1H) 9 (2) 9>2 (2H)")) else panic("it wasn't solved")
}

test "a wrong pipe is pointed out before anything else" {
  sheet = Sheet { ..Sheet(lane().street), flows: [none, -4, 2] }
  expect find_hint(lane(), sheet) == Hint.wrong_pipe(1)
}

test "a hydrant that's wrongly shut is opened by its boundary, and other marks are left alone" {
  sheet = Sheet { flows: [8, 4, 2], marks: [:shut, :shut, :shut, :open] }
  some(:step(step)) = find_hint(lane(), sheet) else panic("no step")
  expect step.verdict == :hydrants_open and step.group == [false, true, false, false]
  expect Hint.step(step).taken(sheet).marks == [:shut, :open, :shut, :open]
}

expect find_hint(lane(), lane().answer) is none

type Scribble = right(u8) | guess(u8, Flow) | turn(u8)

test "hints finish any street, whatever is on the sheet" (
  scale: Scale,
  number: u16,
  scribbles: List<Scribble>,
) {
  puzzle = build(scale, number)
  street = puzzle.street
  var sheet = Sheet(street)
  for scribble in scribbles {
    match scribble {
      :right(n) =>
        sheet.write(street, n % street.pipes.size, puzzle.answer.flows[n % street.pipes.size])
      :guess(n, flow) => sheet.write(street, n % street.pipes.size, flow)
      :turn(n) => sheet.turn_hydrant(street, n % street.junctions.size)
    }
  }

  while find_hint(puzzle, sheet) is some(hint) {
    expect hint.taken(sheet) != sheet
    sheet = hint.taken(sheet)
    expect sheet.fits(street)
  }

  expect sheet == puzzle.answer
}

// Writing a pipe changes which groups the search tries, so even a right one might lose a hint.
test "lucky guesses never leave a street of the round without a hint" (seed: u32) {
  var rng = random.new(seed)
  for stop in 0..stops.size {
    puzzle = Place.stop(stop).load()
    tenths = rng.between(1, 9)
    var sheet = Sheet(puzzle.street)
    for pipe, flow in puzzle.answer.flows {
      if rng.below(10) < tenths { sheet.flows[pipe] = flow }
    }

    for junction, mark in puzzle.answer.marks {
      if rng.below(10) < tenths { sheet.marks[junction] = mark }
    }

    while find_hint(puzzle, sheet) is some(hint) { sheet = hint.taken(sheet) }

    expect sheet == puzzle.answer
  }
}
