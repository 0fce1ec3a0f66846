// What a boundary could still come to, given the ranges. None of this is handed the answer.
import ./ledger { Ledger, balances, inward, is_blank_crossing, net_inflow }
import ./loops { find_route, reaches }
import ./sheet { Sheet }
import ./street { Street }
import ./worksheet { Range, Worksheet }

// The least and the most that some pipes could bring in. What's below 0 goes out.
pub data Inflow { least: Int, most: Int }

// Whether an amount is in a blank pipe's range, or else its capacity, and wouldn't close a loop
// with the written water and the one-way ranges.
pub spec fn is_possible(street: Street, work: Worksheet, pipe: Int, amount: Int) -> Bool {
  ends = street.pipes[pipe]
  is_allowed = match work.ranges[pipe] {
    some(range) => range.least <= amount <= range.most
    none => -ends.capacity <= amount <= ends.capacity
  }

  is_allowed
    and not (amount > 0 and reaches(street, work.currents(), ends.to, ends.from))
    and not (amount < 0 and reaches(street, work.currents(), ends.from, ends.to))
}

// Whether `chosen` fills in the sheet, with a possible amount on each blank pipe that crosses the
// boundary. Each is taken by itself, so together they may close a loop.
pub spec fn is_choice(street: Street, work: Worksheet, group: [Bool], chosen: Sheet) -> Bool {
  chosen.extends(work.sheet) and chosen.is_complete() and every pipe in 0..street.pipes.size {
    if is_blank_crossing(street, work.sheet, group, pipe) {
      is_possible(street, work, pipe, chosen.flow(pipe))
    }
  }
}

fn possible_amounts(street: Street, work: Worksheet, pipe: Size) -> Range? {
  require work.is_sized_for(street), pipe < street.pipes.size

  (ends, currents) = (street.pipes[pipe], work.currents())
  range = work.ranges[pipe] else Range.whole(ends)
  (least, most) = (range.least, range.most)
  high = if find_route(street, currents, ends.to, ends.from) is none { most } else { min(most, 0) }
  low = if find_route(street, currents, ends.from, ends.to) is none { least } else { max(least, 0) }
  if low <= high { Range { least: low, most: high } } else { none }
}

// What the blank pipes across a boundary could bring in all, or none if one has no possible amount.
pub fn possible_inflow(street: Street, work: Worksheet, group: [Bool]) -> Inflow? {
  require work.is_sized_for(street), group.size == street.junctions.size

  var total = Inflow { least: 0, most: 0 }
  for pipe in 0..street.pipes.size {
    if not is_blank_crossing(street, work.sheet, group, pipe) { continue }
    amounts = try possible_amounts(street, work, pipe)
    one = inward(street, group, pipe, amounts.least)
    other = inward(street, group, pipe, amounts.most)
    total.least += min(one, other)
    total.most += max(one, other)
  }

  total
}

// The same, but only where the ranges make a difference to it.
pub fn narrowed_inflow(street: Street, work: Worksheet, group: [Bool]) -> Inflow? {
  require work.is_sized_for(street), group.size == street.junctions.size

  inflow = try possible_inflow(street, work, group)
  if inflow == possible_inflow(street, Worksheet(work.sheet), group) { none } else { inflow }
}

pub fn can_balance(street: Street, work: Worksheet, group: [Bool]) -> Bool {
  require work.is_sized_for(street), group.size == street.junctions.size
  claim result == any chosen: Sheet {
    is_choice(street, work, group, chosen) and balances(street, chosen, group)
  }

  inflow = possible_inflow(street, work, group) else return false
  totals = Ledger.of(street, work.sheet, group)

  // A hydrant draws all or nothing, so an inflow can fall between two that would do.
  for opened in 0..=totals.unmarked {
    if inflow.least <= street.draw * opened - totals.surplus() <= inflow.most { return true }
  }

  false
}
