import random
import ./helpers { lucky_guesses }
import ./ledger { tally }
import ./puzzle { Puzzle }
import ../town/places { Place }

// The hydrants that some boundary can't balance without, found by trying every group there is.
fn needed_hydrants(street: Street, sheet: Sheet) -> List<Bool> {
  (size, leeways) = (street.junctions.size, find_leeways(street, sheet))
  var needed = List.filled(size, false)
  for bits in 0..(1 << size) {
    group = List.filled_by(size, j => ((bits >> j) & 1) == 1)
    totals = tally(street, sheet, leeways, group)
    could_spare_one = List
      .filled_by(totals.unmarked, opened => opened * street.draw)
      .any(drawn => -totals.room_in <= totals.surplus() - drawn <= totals.room_out)
    for j in 0..size {
      if group[j] and sheet.marks[j] == :unmarked and not could_spare_one { needed[j] = true }
    }
  }

  needed
}

fn expect_exact(puzzle: Puzzle, sheet: Sheet) {
  needed = needed_hydrants(puzzle.street, sheet)
  for junction, mark in sheet.marks {
    if mark != :unmarked or puzzle.answer.marks[junction] != :open { continue }
    step = step_that_opens(puzzle.street, sheet, puzzle.answer, junction)
    expect (step is not none) == needed[junction]
  }
}

test "a boundary is found just when any group at all needs the hydrant" (seed: u32) {
  var rng = random.new(seed)
  for stop in 0..6 {
    puzzle = Place.stop(stop).load()
    tenths = rng.below(7)
    expect_exact(puzzle, lucky_guesses(edit rng, puzzle, tenths))
  }
}

test "on each larger street's fresh sheet, a boundary is found just when any group needs one" {
  set_time_limit(120s)
  puzzle = Place.stop(each(6..12)).load()
  expect_exact(puzzle, Sheet(puzzle.street))
}
