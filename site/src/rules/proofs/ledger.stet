// Lemmas about a ledger, for the proofs of `tally` and of a verdict.
part of ledger

// A ledger in net terms, and in those of the helpers that write a verdict on the sheet.
pub spec fn Ledger.nets_out(
  self,
  street: Street,
  sheet: Sheet,
  leeways: [Leeway],
  group: [Bool],
) -> Bool {
  pipes = range_list(0, street.pipes.size)
  @piped_in - @piped_out == net_inflow(street, sheet, group)
    and @used + @drawn - @supplied == net_need(street, sheet, group)
    and @unmarked == range_list(0, group.size).count(j => is_unmarked_inside(sheet, group, j))
    and @blanks == pipes.count(pipe => is_blank_crossing(street, sheet, group, pipe))
    and @room_in == pipes.sum(pipe => most_in(street, leeways, group, pipe))
    and @room_out == pipes.sum(pipe => most_out(street, leeways, group, pipe))
}

// On each pipe, the helpers of `tally` give what `describes` asks for.
proof fn helpers_agree(street: Street, sheet: Sheet, leeways: [Leeway], group: [Bool], pipe: Size) {
  require are_exact(street, sheet, leeways), group.size == street.junctions.size
  require pipe < street.pipes.size

  spec amount = inward(street, group, pipe, sheet.flow(pipe))
  claim units_entering(street, sheet, group, pipe) == max(amount, 0)
  claim units_exiting(street, sheet, group, pipe) == max(-amount, 0)
  claim crosses(street, group, pipe) == (crossing(street, group, pipe) is not none)
  claim most_in(street, leeways, group, pipe) == room_entering(street, sheet, group, pipe)
  claim most_out(street, leeways, group, pipe) == room_exiting(street, sheet, group, pipe)
}

pub proof fn lines_net_out(
  ledger: Ledger,
  street: Street,
  sheet: Sheet,
  leeways: [Leeway],
  group: [Bool],
) {
  require sheet.is_sized_for(street), group.size == street.junctions.size
  require ledger.describes(street, sheet, group), are_exact(street, sheet, leeways)
  claim ledger.nets_out(street, sheet, leeways, group)

  pipes_net_out(street, sheet, leeways, group, street.pipes.size)
  junctions_net_out(street, sheet, group, group.size)
}

proof fn pipes_net_out(street: Street, sheet: Sheet, leeways: [Leeway], group: [Bool], count: Int) {
  require are_exact(street, sheet, leeways), group.size == street.junctions.size
  require 0 <= count <= street.pipes.size

  spec pipes = range_list(0, count)
  claim pipes.sum(pipe => inward(street, group, pipe, sheet.flow(pipe)))
    == pipes.sum(pipe => units_entering(street, sheet, group, pipe))
      - pipes.sum(pipe => units_exiting(street, sheet, group, pipe))
  claim pipes.count(pipe => is_blank_crossing(street, sheet, group, pipe))
    == pipes.count(pipe => sheet.flows[pipe] is none and crossing(street, group, pipe) is not none)
  claim pipes.sum(pipe => most_in(street, leeways, group, pipe))
    == pipes.sum(pipe => room_entering(street, sheet, group, pipe))
  claim pipes.sum(pipe => most_out(street, leeways, group, pipe))
    == pipes.sum(pipe => room_exiting(street, sheet, group, pipe))

  if count > 0 {
    pipes_net_out(street, sheet, leeways, group, count - 1)
    helpers_agree(street, sheet, leeways, group, count - 1)
  }
}

proof fn junctions_net_out(street: Street, sheet: Sheet, group: [Bool], count: Int) {
  require sheet.is_sized_for(street), group.size == street.junctions.size, 0 <= count <= group.size

  spec junctions = range_list(0, count)
  claim junctions.sum(j => if group[j] { need(street, sheet, j) } else { 0 })
    == junctions.sum(j => if group[j] { Int(street.junctions[j].demand) } else { 0 })
      + street.draw * junctions.count(j => group[j] and sheet.marks[j] == :open)
      - junctions.sum(j => if group[j] { Int(street.junctions[j].supply) } else { 0 })
  claim junctions.count(j => is_unmarked_inside(sheet, group, j))
    == junctions.count(j => group[j] and sheet.marks[j] == :unmarked)

  if count > 0 { junctions_net_out(street, sheet, group, count - 1) }
}

pub proof fn loose_ends_exist(ledger: Ledger, street: Street, sheet: Sheet, group: [Bool]) {
  require sheet.is_sized_for(street), group.size == street.junctions.size
  require ledger.describes(street, sheet, group)
  claim (ledger.unmarked > 0) == any j in 0..group.size { group[j] and sheet.marks[j] == :unmarked }
  claim (ledger.blanks > 0) == any pipe in 0..street.pipes.size {
    sheet.flows[pipe] is none and crossing(street, group, pipe) is not none
  }
}

pub proof fn solution_balances(street: Street, answer: Sheet, group: [Bool]) {
  require is_solution(street, answer), group.size == street.junctions.size
  claim balances(street, answer, group)

  inner_pipes_cancel(street, answer, group)
}

// The pipes within a group cancel out, since each takes from one member what it gives to another.
// So what crosses the boundary is just what all the pipes deliver to the junctions inside.
proof fn inner_pipes_cancel(street: Street, sheet: Sheet, group: [Bool]) {
  require sheet.is_sized_for(street), group.size == street.junctions.size
  claim net_inflow(street, sheet, group)
    == range_list(0, group.size).sum(j => if group[j] { delivered(street, sheet, j) } else { 0 })

  cancel_among_first(street, sheet, group, group.size)
}

// What a pipe brings to those of the first `count` junctions that are in the group.
spec fn share(street: Street, sheet: Sheet, group: [Bool], count: Int, pipe: Int) -> Int {
  ends = street.pipes[pipe]
  (if ends.to < count and group[ends.to] { sheet.flow(pipe) } else { 0 })
    - (if ends.from < count and group[ends.from] { sheet.flow(pipe) } else { 0 })
}

proof fn cancel_among_first(street: Street, sheet: Sheet, group: [Bool], count: Int) {
  require sheet.is_sized_for(street), group.size == street.junctions.size, 0 <= count <= group.size
  claim range_list(0, street.pipes.size).sum(pipe => share(street, sheet, group, count, pipe))
    == range_list(0, count).sum(j => if group[j] { delivered(street, sheet, j) } else { 0 })

  if count > 0 {
    cancel_among_first(street, sheet, group, count - 1)
    add_junction(street, sheet, group, count, street.pipes.size)
  }
}

proof fn add_junction(street: Street, sheet: Sheet, group: [Bool], count: Int, pipes: Int) {
  require sheet.is_sized_for(street), group.size == street.junctions.size
  require 0 < count <= group.size, 0 <= pipes <= street.pipes.size

  spec brought = range_list(0, pipes).sum(pipe => delivery(street, sheet, pipe, count - 1))
  claim range_list(0, pipes).sum(pipe => share(street, sheet, group, count, pipe))
    == range_list(0, pipes).sum(pipe => share(street, sheet, group, count - 1, pipe))
      + (if group[count - 1] { brought } else { 0 })

  if pipes > 0 { add_junction(street, sheet, group, count, pipes - 1) }
}
