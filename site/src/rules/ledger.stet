// Totals what crosses the boundary of a group of junctions. A group is a list that says, for each
// junction of the street, whether it's inside.
import ./balance { delivered, delivery, is_solution, need }
import ./leeway { Leeway, Room, are_exact, find_leeways, room_along }
import ./loops { downstream, upstream }
import ./sheet { Sheet }
import ./street { Flow, Street }

part proofs/ledger

pub data Ledger {
  // These are the units on the written pipes that cross the boundary.
  piped_in: Int = 0,
  piped_out: Int = 0,
  // These are the units that the towers, the houses and the open hydrants inside give or take.
  supplied: Int = 0,
  used: Int = 0,
  drawn: Int = 0,
  // These say what's still to be settled, and the most that the blank pipes could carry.
  unmarked: Size = 0,
  blanks: Size = 0,
  room_in: Int = 0,
  room_out: Int = 0,
}

pub fn Ledger.arriving(self) -> Int { @piped_in + @supplied }

pub fn Ledger.leaving(self) -> Int { @piped_out + @used + @drawn }

pub spec fn Ledger.net(self) -> Int { @piped_in + @supplied - @piped_out - @used - @drawn }

pub fn Ledger.surplus(self) -> Int {
  claim result == @net()

  @arriving() - @leaving()
}

pub fn crosses(street: Street, group: [Bool], pipe: Int) -> Bool {
  group[street.pipes[pipe].from] != group[street.pipes[pipe].to]
}

// Turns a pipe's flow into what it brings into the group, or such an amount back into a flow.
pub fn inward(street: Street, group: [Bool], pipe: Int, flow: Flow) -> Flow {
  if not crosses(street, group, pipe) { return 0 }
  if group[street.pipes[pipe].to] { flow } else { -flow }
}

pub fn is_blank_crossing(street: Street, sheet: Sheet, group: [Bool], pipe: Int) -> Bool {
  crosses(street, group, pipe) and sheet.flows[pipe] is none
}

pub fn is_unmarked_inside(sheet: Sheet, group: [Bool], junction: Int) -> Bool {
  group[junction] and sheet.marks[junction] == :unmarked
}

pub fn most_in(street: Street, leeways: [Leeway], group: [Bool], pipe: Int) -> Room {
  if not crosses(street, group, pipe) { return 0 }
  if group[street.pipes[pipe].to] { leeways[pipe].forward } else { leeways[pipe].backward }
}

pub fn most_out(street: Street, leeways: [Leeway], group: [Bool], pipe: Int) -> Room {
  if not crosses(street, group, pipe) { return 0 }
  if group[street.pipes[pipe].to] { leeways[pipe].backward } else { leeways[pipe].forward }
}

pub spec fn net_inflow(street: Street, sheet: Sheet, group: [Bool]) -> Int {
  range_list(0, street.pipes.size).sum(pipe => inward(street, group, pipe, sheet.flow(pipe)))
}

pub spec fn net_need(street: Street, sheet: Sheet, group: [Bool]) -> Int {
  range_list(0, group.size).sum(j => if group[j] { need(street, sheet, j) } else { 0 })
}

// Whether what crosses a boundary is just what the junctions inside it need.
pub spec fn balances(street: Street, sheet: Sheet, group: [Bool]) -> Bool {
  net_inflow(street, sheet, group) == net_need(street, sheet, group)
}

// Whether every line that the player is shown is the total that its name says. This is worded apart
// from `tally` and its helpers, so that no slip can change both.
pub spec fn Ledger.describes(self, street: Street, sheet: Sheet, group: [Bool]) -> Bool {
  opaque

  sheet.is_sized_for(street)
    and group.size == street.junctions.size
    and @totals_pipes(street, sheet, group, street.pipes.size)
    and @totals_junctions(street, sheet, group, group.size)
}

spec fn Ledger.totals_junctions(
  self,
  street: Street,
  sheet: Sheet,
  group: [Bool],
  count: Int,
) -> Bool {
  junctions = range_list(0, count)
  @supplied == junctions.sum(j => if group[j] { Int(street.junctions[j].supply) } else { 0 })
    and @used == junctions.sum(j => if group[j] { Int(street.junctions[j].demand) } else { 0 })
    and @drawn == street.draw * junctions.count(j => group[j] and sheet.marks[j] == :open)
    and @unmarked == junctions.count(j => group[j] and sheet.marks[j] == :unmarked)
}

spec fn Ledger.totals_pipes(self, street: Street, sheet: Sheet, group: [Bool], count: Int) -> Bool {
  pipes = range_list(0, count)
  @piped_in == pipes.sum(pipe => units_entering(street, sheet, group, pipe))
    and @piped_out == pipes.sum(pipe => units_exiting(street, sheet, group, pipe))
    and @blanks == pipes.count(
      pipe => sheet.flows[pipe] is none and crossing(street, group, pipe) is not none
    )
    and @room_in == pipes.sum(pipe => room_entering(street, sheet, group, pipe))
    and @room_out == pipes.sum(pipe => room_exiting(street, sheet, group, pipe))
}

pub spec data Crossing { inside: Size, outside: Size }

// A pipe's two ends, if just one of them is in the group.
pub spec fn crossing(street: Street, group: [Bool], pipe: Int) -> Crossing? {
  (from, to) = (street.pipes[pipe].from, street.pipes[pipe].to)
  if group[from] and not group[to] { return Crossing { inside: from, outside: to } }
  if group[to] and not group[from] { return Crossing { inside: to, outside: from } }
  none
}

pub spec fn units_entering(street: Street, sheet: Sheet, group: [Bool], pipe: Int) -> Int {
  ends = crossing(street, group, pipe) else return 0
  if downstream(street, sheet, pipe) == ends.inside { sheet.flow(pipe).abs() } else { 0 }
}

pub spec fn units_exiting(street: Street, sheet: Sheet, group: [Bool], pipe: Int) -> Int {
  ends = crossing(street, group, pipe) else return 0
  if upstream(street, sheet, pipe) == ends.inside { sheet.flow(pipe).abs() } else { 0 }
}

pub spec fn room_entering(street: Street, sheet: Sheet, group: [Bool], pipe: Int) -> Int {
  ends = crossing(street, group, pipe) else return 0
  room_along(street, sheet, pipe, ends.outside, ends.inside)
}

pub spec fn room_exiting(street: Street, sheet: Sheet, group: [Bool], pipe: Int) -> Int {
  ends = crossing(street, group, pipe) else return 0
  room_along(street, sheet, pipe, ends.inside, ends.outside)
}

// The ledger of the group that the player has circled.
pub fn Ledger.of(street: Street, sheet: Sheet, group: [Bool]) -> Ledger {
  require sheet.is_sized_for(street), group.size == street.junctions.size
  claim result.describes(street, sheet, group)

  tally(street, sheet, find_leeways(street, sheet), group)
}

// This is handed the leeways, so that a search can share them among its many groups.
pub fn tally(street: Street, sheet: Sheet, leeways: [Leeway], group: [Bool]) -> Ledger {
  require sheet.is_sized_for(street), group.size == street.junctions.size
  proved require are_exact(street, sheet, leeways)
  claim result.describes(street, sheet, group)

  var ledger = Ledger {}
  for pipe in 0..street.pipes.size {
    invariant ledger.totals_pipes(street, sheet, group, pipe)

    proof helpers_agree(street, sheet, leeways, group, pipe)
    amount = inward(street, group, pipe, sheet.flow(pipe))
    if amount > 0 { ledger.piped_in += amount } else { ledger.piped_out -= amount }
    if is_blank_crossing(street, sheet, group, pipe) { ledger.blanks += 1 }
    ledger.room_in += most_in(street, leeways, group, pipe)
    ledger.room_out += most_out(street, leeways, group, pipe)
  }

  for junction in 0..group.size {
    invariant ledger.totals_junctions(street, sheet, group, junction)

    if not group[junction] { continue }
    ledger.supplied += street.junctions[junction].supply
    ledger.used += street.junctions[junction].demand
    if sheet.marks[junction] == :open { ledger.drawn += street.draw }
    if sheet.marks[junction] == :unmarked { ledger.unmarked += 1 }
  }

  ledger
}
