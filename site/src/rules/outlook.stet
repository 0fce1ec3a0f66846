// What a boundary could still come to, given the ranges. Only the proofs see an answer.
import ./balance { need }
import ./ledger {
  Ledger, balances, inward, is_blank_crossing, is_unmarked_inside, lines_net_out, net_inflow,
  net_need, solution_balances,
}
import ./leeway { completes, find_leeways }
import ./loops { Tour, find_route, has_no_loop, is_loop, leads, reaches }
import ./sheet { Mark, Sheet }
import ./street { Flow, Street }
import ./worksheet { Range, Worksheet }

part proofs/outlook

// The least and the most that some pipes could bring in. What's below 0 goes out.
pub data Inflow { least: Int, most: Int }

// Whether an amount is in a blank pipe's range, or else its capacity, and wouldn't close a loop
// with the written water and the one-way ranges.
pub spec fn is_possible(street: Street, work: Worksheet, pipe: Int, amount: Int) -> Bool {
  ends = street.pipes[pipe]
  is_allowed = match work.ranges[pipe] {
    some(range) => range.least <= amount <= range.most
    none => -ends.capacity <= amount <= ends.capacity
  }

  is_allowed
    and not (amount > 0 and reaches(street, work.currents(), ends.to, ends.from))
    and not (amount < 0 and reaches(street, work.currents(), ends.from, ends.to))
}

// Whether `chosen` fills in the sheet, with a possible amount on each blank pipe that crosses the
// boundary. Each is taken by itself, so together they may close a loop.
pub spec fn is_choice(street: Street, work: Worksheet, group: [Bool], chosen: Sheet) -> Bool {
  chosen.extends(work.sheet) and chosen.is_complete() and every pipe in 0..street.pipes.size {
    if is_blank_crossing(street, work.sheet, group, pipe) {
      is_possible(street, work, pipe, chosen.flow(pipe))
    }
  }
}

// What a choice has the blank pipes bring in.
pub spec fn brought(street: Street, work: Worksheet, group: [Bool], chosen: Sheet) -> Int {
  net_inflow(street, chosen, group) - net_inflow(street, work.sheet, group)
}

fn possible_amounts(street: Street, work: Worksheet, pipe: Size) -> Range? {
  require work.is_sized_for(street), pipe < street.pipes.size
  claim match result {
    some(range) =>
      range.least == lowest(street, work, pipe) and range.most == highest(street, work, pipe)
    none => lowest(street, work, pipe) > highest(street, work, pipe)
  }

  (ends, currents) = (street.pipes[pipe], work.currents())
  range = work.ranges[pipe] else Range.whole(ends)
  (least, most) = (range.least, range.most)
  high = if find_route(street, currents, ends.to, ends.from) is none { most } else { min(most, 0) }
  low = if find_route(street, currents, ends.from, ends.to) is none { least } else { max(least, 0) }
  if low <= high { Range { least: low, most: high } } else { none }
}

// Whether these are the least and the most that any choice brings in.
pub spec fn Inflow.is_exact(self, street: Street, work: Worksheet, group: [Bool]) -> Bool {
  every chosen: Sheet {
    if is_choice(street, work, group, chosen) {
      @least <= brought(street, work, group, chosen) <= @most
    }
  }
    and any chosen: Sheet {
      is_choice(street, work, group, chosen) and brought(street, work, group, chosen) == @least
    }
    and any chosen: Sheet {
      is_choice(street, work, group, chosen) and brought(street, work, group, chosen) == @most
    }
}

// What the blank pipes across a boundary could bring in all, or none if one has no possible amount.
fn possible_inflow(street: Street, work: Worksheet, group: [Bool]) -> Inflow? {
  require work.is_sized_for(street), group.size == street.junctions.size

  claim if result is some(inflow) {
    inflow.is_exact(street, work, group)
  } else {
    every chosen: Sheet { not is_choice(street, work, group, chosen) }
  }

  spec b = Boundary { street, work, group }
  claim (result is not none) == b.has_room(street.pipes.size)
  claim if result is some(inflow) {
    inflow.least == b.least(street.pipes.size) and inflow.most == b.most(street.pipes.size)
  }

  var total = Inflow { least: 0, most: 0 }
  for pipe in 0..street.pipes.size {
    invariant b.has_room(pipe) and total.least == b.least(pipe) and total.most == b.most(pipe)

    if not is_blank_crossing(street, work.sheet, group, pipe) { continue }
    amounts = try possible_amounts(street, work, pipe)
    one = inward(street, group, pipe, amounts.least)
    other = inward(street, group, pipe, amounts.most)
    total.least += min(one, other)
    total.most += max(one, other)
  }

  proof totals_are_exact(b, total)
  total
}

// The same, but only where the ranges make a difference to it.
pub fn narrowed_inflow(street: Street, work: Worksheet, group: [Bool]) -> Inflow? {
  require work.is_sized_for(street), group.size == street.junctions.size
  claim if result is some(inflow) {
    inflow.is_exact(street, work, group)
      and not inflow.is_exact(street, Worksheet(work.sheet), group)
  }

  claim every inflow: Inflow {
    if result is none and inflow.is_exact(street, work, group) {
      inflow.is_exact(street, Worksheet(work.sheet), group)
    }
  }

  inflow = try possible_inflow(street, work, group)
  if inflow == possible_inflow(street, Worksheet(work.sheet), group) { none } else { inflow }
}

pub fn can_balance(street: Street, work: Worksheet, group: [Bool]) -> Bool {
  require work.is_sized_for(street), group.size == street.junctions.size
  claim result == any chosen: Sheet {
    is_choice(street, work, group, chosen) and balances(street, chosen, group)
  }

  spec b = Boundary { street, work, group }
  inflow = possible_inflow(street, work, group) else return false
  totals = Ledger.of(street, work.sheet, group)
  proof lines_net_out(totals, street, work.sheet, find_leeways(street, work.sheet), group)

  // A hydrant draws all or nothing, so an inflow can fall between two that would do.
  for opened in 0..=totals.unmarked {
    invariant every fewer in 0..opened { not inflow.suits(totals, street.draw, fewer) }

    wanted = street.draw * opened - totals.surplus()
    if inflow.least <= wanted <= inflow.most {
      proof choice_is_made(b, wanted - inflow.least, opened)
      return true
    }
  }

  prove every chosen: Sheet {
    if is_choice(street, work, group, chosen) { not balances(street, chosen, group) }
  } by {
    if balances(street, chosen, group) { balancing_is_wanted(b, totals, inflow, chosen) }
  }

  false
}

// --- A promise that README.md cites ---

// Whether all that's written, marked and pencilled agrees with a solution. A covered range needn't.
pub spec fn is_right(street: Street, work: Worksheet, answer: Sheet) -> Bool {
  completes(street, work.sheet, answer) and every pipe, range in work.ranges {
    if work.sheet.flows[pipe] is none and range is some(known) {
      known.least <= answer.flow(pipe) <= known.most
    }
  }
}

// A player who has made no mistake is never told that a boundary can't balance, or shown a loop.
pub proof fn right_work_raises_no_alarm(
  street: Street,
  work: Worksheet,
  answer: Sheet,
  group: [Bool],
) {
  require work.is_sized_for(street),
    group.size == street.junctions.size,
    is_right(street, work, answer)
  claim can_balance(street, work, group)
  claim has_no_loop(street, work.currents())

  prove every pipe in 0..street.pipes.size {
    if work.sheet.flows[pipe] is none { is_possible(street, work, pipe, answer.flow(pipe)) }
  } by {
    answer_is_possible(street, work, answer, pipe)
  }

  solution_balances(street, answer, group)
  prove every tour: Tour {
    if is_loop(street, work.currents(), tour) { is_loop(street, answer, tour) }
  }
}
