// The first rule: at every junction, the units arriving equal those leaving or used.
import ./loops { find_loop, has_no_loop }
import ./sheet { Sheet }
import ./street { Flow, Pipe, Street }

// What a pipe brings to a junction, which is negative if it takes water away.
pub fn delivery(street: Street, sheet: Sheet, pipe: Int, junction: Int) -> Flow {
  if street.pipes[pipe].to == junction { return sheet.flow(pipe) }
  if street.pipes[pipe].from == junction { -sheet.flow(pipe) } else { 0 }
}

// What a junction's house and open hydrant use, less what its tower supplies.
pub fn need(street: Street, sheet: Sheet, junction: Int) -> Int {
  drawn = if sheet.marks[junction] == :open { street.draw } else { 0 }
  street.junctions[junction].demand + drawn - street.junctions[junction].supply
}

pub spec fn delivered(street: Street, sheet: Sheet, junction: Int) -> Int {
  range_list(0, street.pipes.size).sum(pipe => delivery(street, sheet, pipe, junction))
}

// What arrives at a junction and neither leaves nor is used.
pub fn surplus_at(street: Street, sheet: Sheet, junction: Size) -> Int {
  claim result == delivered(street, sheet, junction) - need(street, sheet, junction)

  var total = 0
  for pipe in 0..street.pipes.size { total += delivery(street, sheet, pipe, junction) }

  total - need(street, sheet, junction)
}

// The rules of the puzzle. Every claim about hints and answers is made in these terms.
pub spec fn is_solution(street: Street, sheet: Sheet) -> Bool {
  sheet.fits(street)
    and sheet.is_complete()
    and every j in 0..street.junctions.size {
      delivered(street, sheet, j) == need(street, sheet, j)
    }
    and has_no_loop(street, sheet)
}

pub fn is_solved(street: Street, sheet: Sheet) -> Bool {
  claim result == is_solution(street, sheet)

  if not sheet.fits(street) or not sheet.is_complete() { return false }
  for junction in 0..street.junctions.size {
    if surplus_at(street, sheet, junction) != 0 { return false }
  }

  find_loop(street, sheet) is none
}

pub type Standing = unfinished | balanced | over(Int) | short(Int)

// The first rule in the brief's own words, which shares no helper with the code: the units that
// arrive at a junction, and those that leave it or are used there.
pub spec fn units_arriving(street: Street, sheet: Sheet, junction: Int) -> Int {
  street.junctions[junction].supply + range_list(0, street.pipes.size)
    .sum(i => poured_into(junction, street.pipes[i], sheet.flows[i] else 0))
}

pub spec fn units_going(street: Street, sheet: Sheet, junction: Int) -> Int {
  street.junctions[junction].demand
    + (if sheet.marks[junction] == :open { street.draw } else { 0 })
    + range_list(0, street.pipes.size)
      .sum(i => poured_into(junction, street.pipes[i], -(sheet.flows[i] else 0)))
}

spec fn poured_into(junction: Int, pipe: Pipe, flow: Int) -> Int {
  if junction == (if flow > 0 { pipe.to } else { pipe.from }) { flow.abs() } else { 0 }
}

spec fn is_finished_at(street: Street, sheet: Sheet, junction: Int) -> Bool {
  sheet.marks[junction] != :unmarked and every i, pipe in street.pipes {
    if pipe.from == junction or pipe.to == junction { sheet.flows[i] is not none }
  }
}

// A junction is only judged once all of its pipes are written and its hydrant is marked.
pub fn standing_at(street: Street, sheet: Sheet, junction: Size) -> Standing {
  require sheet.is_sized_for(street), junction < street.junctions.size

  spec arriving = units_arriving(street, sheet, junction)
  spec going = units_going(street, sheet, junction)
  claim (result != :unfinished) == is_finished_at(street, sheet, junction)
  claim match result {
    :unfinished => true
    :balanced => arriving == going
    :over(units) => units > 0 and arriving == going + units
    :short(units) => units > 0 and arriving + units == going
  }

  proof balance_is_as_briefed(street, sheet, junction)
  if sheet.marks[junction] == :unmarked { return :unfinished }
  for i, pipe in street.pipes {
    if (pipe.from == junction or pipe.to == junction) and sheet.flows[i] is none {
      return :unfinished
    }
  }

  surplus = surplus_at(street, sheet, junction)
  if surplus > 0 { :over(surplus) } else if surplus < 0 { :short(-surplus) } else { :balanced }
}

// --- A promise that README.md cites ---

// This holds `delivery` and `need`, and so `is_solution`, to the brief.
pub proof fn balance_is_as_briefed(street: Street, sheet: Sheet, junction: Size) {
  require sheet.is_sized_for(street), junction < street.junctions.size
  claim delivered(street, sheet, junction) - need(street, sheet, junction)
    == units_arriving(street, sheet, junction) - units_going(street, sheet, junction)
}
