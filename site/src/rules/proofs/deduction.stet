// The proof that a verdict is never a guess: every way of filling in the sheet that balances the
// boundary agrees with it.
//
// Where the group balances, the ledger's surplus, plus what the blank pipes turn out to bring in,
// is what the unmarked hydrants turn out to draw. Each verdict is a case where only one choice can
// meet that sum.
part of deduction

// A group on a sheet, and one way of filling the sheet in.
spec data Outcome {
  street: Street,
  sheet: Sheet,
  leeways: List<Leeway>,
  group: List<Bool>,
  filled: Sheet,
}

spec fn Outcome.is_in_bounds(self) -> Bool {
  @sheet.is_sized_for(@street)
    and @group.size == @street.junctions.size
    and @leeways.size == @street.pipes.size
    and @filled.extends(@sheet)
    and every pipe, leeway in @leeways { stays_within(leeway, @sheet, @filled, pipe) }
}

// What a pipe brings into the group once it's filled in, beyond what the sheet has.
spec fn Outcome.gain(self, pipe: Int) -> Int {
  inward(@street, @group, pipe, @filled.flow(pipe))
    - inward(@street, @group, pipe, @sheet.flow(pipe))
}

spec fn Outcome.opens(self, junction: Int) -> Bool {
  is_unmarked_inside(@sheet, @group, junction) and @filled.marks[junction] == :open
}

proof fn verdict_holds(o: Outcome, ledger: Ledger, verdict: Verdict) {
  require o.sheet.is_sized_for(o.street), o.group.size == o.street.junctions.size
  require are_exact(o.street, o.sheet, o.leeways)
  require fills(o.street, o.sheet, o.filled), balances(o.street, o.filled, o.group)
  require ledger.describes(o.street, o.sheet, o.group)
  require judge(ledger, o.street.draw) == verdict
  claim every pipe, flow in o.filled.flows {
    if verdict.flow_after(o.street, o.sheet, o.leeways, o.group, pipe) is some(forced) {
      flow == forced
    }
  }

  claim every junction, mark in o.filled.marks {
    verdict.mark_after(o.sheet, o.group, junction) == :unmarked
      or verdict.mark_after(o.sheet, o.group, junction) == mark
  }

  prove every pipe, leeway in o.leeways { stays_within(leeway, o.sheet, o.filled, pipe) } by {
    leeway_is_safe(o.street, o.sheet, o.filled, leeway, pipe)
  }

  lines_net_out(ledger, o.street, o.sheet, o.leeways, o.group)
  pipes_add_up(o, o.street.pipes.size)
  hydrants_add_up(o, o.group.size)
}

// What the first `count` pipes gain in all. No one pipe is further from full than they all are.
proof fn pipes_add_up(o: Outcome, count: Int) {
  require o.is_in_bounds(), 0 <= count <= o.street.pipes.size

  spec pipes = range_list(0, count)
  spec gained = pipes.sum(pipe => inward(o.street, o.group, pipe, o.filled.flow(pipe)))
    - pipes.sum(pipe => inward(o.street, o.group, pipe, o.sheet.flow(pipe)))
  spec spare_in = pipes.sum(pipe => most_in(o.street, o.leeways, o.group, pipe)) - gained
  spec spare_out = pipes.sum(pipe => most_out(o.street, o.leeways, o.group, pipe)) + gained
  spec blanks = pipes.count(pipe => is_blank_crossing(o.street, o.sheet, o.group, pipe))
  claim spare_in >= 0 and spare_out >= 0
  claim if blanks == 0 { gained == 0 }
  claim every pipe in 0..count {
    0 <= most_in(o.street, o.leeways, o.group, pipe) - o.gain(pipe) <= spare_in
  }

  claim every pipe in 0..count {
    0 <= most_out(o.street, o.leeways, o.group, pipe) + o.gain(pipe) <= spare_out
  }

  claim every pipe in 0..count {
    if is_blank_crossing(o.street, o.sheet, o.group, pipe) {
      blanks > 1 or (blanks == 1 and o.gain(pipe) == gained)
    }
  }

  if count > 0 { pipes_add_up(o, count - 1) }
}

// The first `count` junctions come to need more by just what their opened hydrants draw.
proof fn hydrants_add_up(o: Outcome, count: Int) {
  require o.is_in_bounds(), 0 <= count <= o.group.size

  spec junctions = range_list(0, count)
  spec opened = junctions.count(j => o.opens(j))
  spec unmarked = junctions.count(j => is_unmarked_inside(o.sheet, o.group, j))
  claim junctions.sum(j => if o.group[j] { need(o.street, o.filled, j) } else { 0 })
    == junctions.sum(j => if o.group[j] { need(o.street, o.sheet, j) } else { 0 })
      + o.street.draw * opened
  claim opened <= unmarked
  claim every j in 0..count {
    if is_unmarked_inside(o.sheet, o.group, j) {
      if o.opens(j) { opened > 0 } else { opened < unmarked }
    }
  }

  if count > 0 { hydrants_add_up(o, count - 1) }
}

// A solution balances every boundary, so it has whatever one of them forces.
proof fn solutions_are_forced(street: Street, sheet: Sheet, group: [Bool], after: Sheet) {
  require group.size == street.junctions.size, boundary_forces(street, sheet, group, after)
  claim forces(street, sheet, after)

  prove every answer: Sheet {
    if completes(street, sheet, answer) { answer.extends(after) }
  } by {
    solution_balances(street, answer, group)
  }
}

// A sound step writes something, leaves no hydrant unmarked inside its boundary, and opens only
// those that the boundary needs.
pub proof fn step_settles(step: Deduction, street: Street, sheet: Sheet) {
  require sheet.is_sized_for(street), step.is_sound(street, sheet)
  claim step.after.flows != sheet.flows
    or any j, is_inside in step.group { is_inside and sheet.marks[j] == :unmarked }
  claim every j, is_inside in step.group { not is_inside or step.after.marks[j] != :unmarked }
  claim every j, mark in step.after.marks {
    if mark == :open { needs_hydrant(street, sheet, step.group, j) }
  }

  loose_ends_exist(step.ledger, street, sheet, step.group)
}
