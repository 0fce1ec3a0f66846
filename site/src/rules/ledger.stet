// Totals what crosses the boundary of a group of junctions. A group is a list that says, for each
// junction of the street, whether it's inside.
import ./balance { delivered, delivery, need }
import ./leeway { Leeway, Room }
import ./sheet { Sheet }
import ./street { Flow, Street }

pub data Ledger {
  // These are the units on the written pipes that cross the boundary.
  piped_in: Int = 0,
  piped_out: Int = 0,
  // These are the units that the towers, the houses and the open hydrants inside give or take.
  supplied: Int = 0,
  used: Int = 0,
  drawn: Int = 0,
  // These say what's still to be settled, and the most that the blank pipes could carry.
  unmarked: Int = 0,
  blanks: Int = 0,
  room_in: Int = 0,
  room_out: Int = 0,
}

pub fn Ledger.arriving(self) -> Int { @piped_in + @supplied }

pub fn Ledger.leaving(self) -> Int { @piped_out + @used + @drawn }

pub fn Ledger.surplus(self) -> Int { @arriving() - @leaving() }

pub fn crosses(street: Street, group: [Bool], pipe: Int) -> Bool {
  group[street.pipes[pipe].from] != group[street.pipes[pipe].to]
}

// Turns a pipe's flow into what it brings into the group, or such an amount back into a flow.
pub fn inward(street: Street, group: [Bool], pipe: Int, flow: Flow) -> Flow {
  if not crosses(street, group, pipe) { return 0 }
  if group[street.pipes[pipe].to] { flow } else { -flow }
}

pub fn is_blank_crossing(street: Street, sheet: Sheet, group: [Bool], pipe: Int) -> Bool {
  crosses(street, group, pipe) and sheet.flows[pipe] is none
}

pub fn is_unmarked_inside(sheet: Sheet, group: [Bool], junction: Int) -> Bool {
  group[junction] and sheet.marks[junction] == :unmarked
}

pub fn most_in(street: Street, leeways: [Leeway], group: [Bool], pipe: Int) -> Room {
  if not crosses(street, group, pipe) { return 0 }
  if group[street.pipes[pipe].to] { leeways[pipe].forward } else { leeways[pipe].backward }
}

pub fn most_out(street: Street, leeways: [Leeway], group: [Bool], pipe: Int) -> Room {
  if not crosses(street, group, pipe) { return 0 }
  if group[street.pipes[pipe].to] { leeways[pipe].backward } else { leeways[pipe].forward }
}

pub spec fn net_inflow(street: Street, sheet: Sheet, group: [Bool]) -> Int {
  range_list(0, street.pipes.size).sum(pipe => inward(street, group, pipe, sheet.flow(pipe)))
}

pub spec fn net_need(street: Street, sheet: Sheet, group: [Bool]) -> Int {
  range_list(0, group.size).sum(j => if group[j] { need(street, sheet, j) } else { 0 })
}

pub spec fn Ledger.describes(
  self,
  street: Street,
  sheet: Sheet,
  leeways: [Leeway],
  group: [Bool],
) -> Bool {
  pipes = range_list(0, street.pipes.size)
  @piped_in - @piped_out == net_inflow(street, sheet, group)
    and @used + @drawn - @supplied == net_need(street, sheet, group)
    and @unmarked == range_list(0, group.size).count(j => is_unmarked_inside(sheet, group, j))
    and @blanks == pipes.count(pipe => is_blank_crossing(street, sheet, group, pipe))
    and @room_in == pipes.sum(pipe => most_in(street, leeways, group, pipe))
    and @room_out == pipes.sum(pipe => most_out(street, leeways, group, pipe))
}

pub fn tally(street: Street, sheet: Sheet, leeways: [Leeway], group: [Bool]) -> Ledger {
  claim result.describes(street, sheet, leeways, group)

  var ledger = Ledger {}
  for pipe in 0..street.pipes.size {
    invariant ledger.piped_in - ledger.piped_out
      == range_list(0, pipe).sum(i => inward(street, group, i, sheet.flow(i)))

    amount = inward(street, group, pipe, sheet.flow(pipe))
    if amount > 0 { ledger.piped_in += amount } else { ledger.piped_out -= amount }
    if is_blank_crossing(street, sheet, group, pipe) { ledger.blanks += 1 }
    ledger.room_in += most_in(street, leeways, group, pipe)
    ledger.room_out += most_out(street, leeways, group, pipe)
  }

  for junction in 0..group.size {
    invariant ledger.used + ledger.drawn - ledger.supplied
      == range_list(0, junction).sum(j => if group[j] { need(street, sheet, j) } else { 0 })

    if not group[junction] { continue }
    ledger.supplied += street.junctions[junction].supply
    ledger.used += street.junctions[junction].demand
    if sheet.marks[junction] == :open { ledger.drawn += street.draw }
    if sheet.marks[junction] == :unmarked { ledger.unmarked += 1 }
  }

  ledger
}

// The pipes within a group cancel out, since each takes from one member what it gives to another.
// So what crosses the boundary is just what all the pipes deliver to the junctions inside.
pub proof fn inner_pipes_cancel(street: Street, sheet: Sheet, group: [Bool]) {
  require sheet.is_sized_for(street), group.size == street.junctions.size
  claim net_inflow(street, sheet, group)
    == range_list(0, group.size).sum(j => if group[j] { delivered(street, sheet, j) } else { 0 })

  cancel_among_first(street, sheet, group, group.size)
}

// What a pipe brings to those of the first `count` junctions that are in the group.
spec fn share(street: Street, sheet: Sheet, group: [Bool], count: Int, pipe: Int) -> Int {
  ends = street.pipes[pipe]
  (if ends.to < count and group[ends.to] { sheet.flow(pipe) } else { 0 })
    - (if ends.from < count and group[ends.from] { sheet.flow(pipe) } else { 0 })
}

proof fn cancel_among_first(street: Street, sheet: Sheet, group: [Bool], count: Int) {
  require sheet.is_sized_for(street), group.size == street.junctions.size, 0 <= count <= group.size
  claim range_list(0, street.pipes.size).sum(pipe => share(street, sheet, group, count, pipe))
    == range_list(0, count).sum(j => if group[j] { delivered(street, sheet, j) } else { 0 })

  if count > 0 {
    cancel_among_first(street, sheet, group, count - 1)
    add_junction(street, sheet, group, count, street.pipes.size)
  }
}

proof fn add_junction(street: Street, sheet: Sheet, group: [Bool], count: Int, pipes: Int) {
  require sheet.is_sized_for(street), group.size == street.junctions.size
  require 0 < count <= group.size, 0 <= pipes <= street.pipes.size

  spec brought = range_list(0, pipes).sum(pipe => delivery(street, sheet, pipe, count - 1))
  claim range_list(0, pipes).sum(pipe => share(street, sheet, group, count, pipe))
    == range_list(0, pipes).sum(pipe => share(street, sheet, group, count - 1, pipe))
      + (if group[count - 1] { brought } else { 0 })

  if pipes > 0 { add_junction(street, sheet, group, count, pipes - 1) }
}
