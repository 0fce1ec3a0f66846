// Why an outlook is exact. Each pipe's possible amounts are a run of whole numbers, so their totals
// are one too. No choice falls outside that run, and `choice_for` makes one for each total in it.
part of outlook

data Boundary { street: Street, work: Worksheet, group: List<Bool> }

spec fn Boundary.is_sized(self) -> Bool {
  @work.is_sized_for(@street) and @group.size == @street.junctions.size
}

// The ends of a blank pipe's possible amounts. It has none if they're the wrong way round.
spec fn lowest(street: Street, work: Worksheet, pipe: Int) -> Int {
  ends = street.pipes[pipe]
  least: Int = if work.ranges[pipe] is some(range) { range.least } else { -ends.capacity }
  if reaches(street, work.currents(), ends.from, ends.to) { max(least, 0) } else { least }
}

spec fn highest(street: Street, work: Worksheet, pipe: Int) -> Int {
  ends = street.pipes[pipe]
  most: Int = if work.ranges[pipe] is some(range) { range.most } else { ends.capacity }
  if reaches(street, work.currents(), ends.to, ends.from) { min(most, 0) } else { most }
}

spec fn Boundary.least_by(self, pipe: Int) -> Int {
  if not is_blank_crossing(@street, @work.sheet, @group, pipe) { return 0 }
  if @group[@street.pipes[pipe].to] {
    lowest(@street, @work, pipe)
  } else {
    -highest(@street, @work, pipe)
  }
}

spec fn Boundary.most_by(self, pipe: Int) -> Int {
  if not is_blank_crossing(@street, @work.sheet, @group, pipe) { return 0 }
  if @group[@street.pipes[pipe].to] {
    highest(@street, @work, pipe)
  } else {
    -lowest(@street, @work, pipe)
  }
}

// These are totals over the first `count` pipes or junctions.
spec fn Boundary.least(self, count: Int) -> Int {
  range_list(0, count).sum(pipe => @least_by(pipe))
}

spec fn Boundary.most(self, count: Int) -> Int { range_list(0, count).sum(pipe => @most_by(pipe)) }

spec fn Boundary.inflow(self, sheet: Sheet, count: Int) -> Int {
  range_list(0, count).sum(pipe => inward(@street, @group, pipe, sheet.flow(pipe)))
}

spec fn Boundary.needed(self, sheet: Sheet, count: Int) -> Int {
  range_list(0, count).sum(j => if @group[j] { need(@street, sheet, j) } else { 0 })
}

spec fn Boundary.unmarked(self, count: Int) -> Int {
  range_list(0, count).count(j => is_unmarked_inside(@work.sheet, @group, j))
}

spec fn Boundary.opened(self, chosen: Sheet, count: Int) -> Int {
  range_list(0, count)
    .count(j => is_unmarked_inside(@work.sheet, @group, j) and chosen.marks[j] == :open)
}

spec fn Boundary.has_room(self, count: Int) -> Bool {
  every pipe in 0..count { @least_by(pipe) <= @most_by(pipe) }
}

proof fn room_adds_up(b: Boundary, count: Int) {
  require b.is_sized(), 0 <= count <= b.street.pipes.size, b.has_room(count)
  claim b.least(count) <= b.most(count)

  if count > 0 { room_adds_up(b, count - 1) }
}

proof fn pipes_stay_within(b: Boundary, chosen: Sheet, count: Int) {
  require b.is_sized(),
    is_choice(b.street, b.work, b.group, chosen),
    0 <= count <= b.street.pipes.size
  claim b.least(count) <= b.inflow(chosen, count) - b.inflow(b.work.sheet, count) <= b.most(count)

  if count > 0 { pipes_stay_within(b, chosen, count - 1) }
}

proof fn hydrants_draw_whole(b: Boundary, chosen: Sheet, count: Int) {
  require b.is_sized(), chosen.extends(b.work.sheet), 0 <= count <= b.group.size
  claim b.needed(chosen, count)
    == b.needed(b.work.sheet, count) + b.street.draw * b.opened(chosen, count)
  claim 0 <= b.opened(chosen, count) <= b.unmarked(count)

  if count > 0 { hydrants_draw_whole(b, chosen, count - 1) }
}

// The pipes bring in their least, and take turns to add all that they can until `extra` is used up.
spec fn Boundary.added(self, extra: Int, count: Int) -> Int {
  min(extra, @most(count) - @least(count))
}

spec fn Boundary.flow_for(self, extra: Int, pipe: Int) -> Flow? {
  opaque

  require @is_sized(), 0 <= pipe < @street.pipes.size

  if @work.sheet.flows[pipe] is not none { return @work.sheet.flows[pipe] }
  share = @least_by(pipe) + @added(extra, pipe + 1) - @added(extra, pipe)
  Flow.of(if @group[@street.pipes[pipe].to] { share } else { -share })
}

// The first `opened` of the unmarked hydrants are open.
spec fn Boundary.mark_for(self, opened: Int, junction: Int) -> Mark {
  require @is_sized(), 0 <= junction < @group.size

  if @work.sheet.marks[junction] != :unmarked { return @work.sheet.marks[junction] }
  if @unmarked(junction) < opened { :open } else { :shut }
}

spec fn Boundary.choice_for(self, extra: Int, opened: Int) -> Sheet {
  require @is_sized()

  Sheet {
    flows: List.filled_by(@street.pipes.size, pipe => @flow_for(extra, pipe)),
    marks: List.filled_by(@street.junctions.size, junction => @mark_for(opened, junction)),
  }
}

// Whether a pipe carries a possible amount, which is its share.
spec fn Boundary.has_share(self, chosen: Sheet, extra: Int, pipe: Int) -> Bool {
  gain = inward(@street, @group, pipe, chosen.flow(pipe))
    - inward(@street, @group, pipe, @work.sheet.flow(pipe))
  gain == @least_by(pipe) + @added(extra, pipe + 1) - @added(extra, pipe)
}

proof fn flow_is_possible(b: Boundary, chosen: Sheet, extra: Int, pipe: Int) {
  require b.is_sized(), 0 <= pipe < b.street.pipes.size, b.least_by(pipe) <= b.most_by(pipe)
  require chosen.is_sized_for(b.street), chosen.flows[pipe] == b.flow_for(extra, pipe)
  claim chosen.flows[pipe] is not none and b.has_share(chosen, extra, pipe)
  claim b.work.sheet.flows[pipe] is none or chosen.flows[pipe] == b.work.sheet.flows[pipe]
  claim if is_blank_crossing(b.street, b.work.sheet, b.group, pipe) {
    is_possible(b.street, b.work, pipe, chosen.flow(pipe))
  }
}

proof fn shares_add_up(b: Boundary, chosen: Sheet, extra: Int, count: Int) {
  require b.is_sized(), chosen.is_sized_for(b.street), extra >= 0, 0 <= count <= b.street.pipes.size
  require every pipe in 0..count { b.has_share(chosen, extra, pipe) }
  claim b.inflow(chosen, count) - b.inflow(b.work.sheet, count)
    == b.least(count) + b.added(extra, count)

  if count > 0 {
    shares_add_up(b, chosen, extra, count - 1)
    prove b.has_share(chosen, extra, count - 1)
  }
}

proof fn marks_add_up(b: Boundary, chosen: Sheet, opened: Int, count: Int) {
  require b.is_sized(), opened >= 0, 0 <= count <= b.group.size
  require chosen.is_sized_for(b.street),
    every j, mark in chosen.marks { mark == b.mark_for(opened, j) }
  claim b.opened(chosen, count) == min(opened, b.unmarked(count))

  if count > 0 { marks_add_up(b, chosen, opened, count - 1) }
}

proof fn choice_is_made(b: Boundary, extra: Int, opened: Int) {
  require b.is_sized(), b.has_room(b.street.pipes.size), 0 <= opened <= b.unmarked(b.group.size)
  require 0 <= extra <= b.most(b.street.pipes.size) - b.least(b.street.pipes.size)
  claim any chosen: Sheet { b.is_met_by(chosen, extra, opened) }

  choice_is_right(b, b.choice_for(extra, opened), extra, opened)
}

spec fn Boundary.is_met_by(self, chosen: Sheet, extra: Int, opened: Int) -> Bool {
  is_choice(@street, @work, @group, chosen)
    and brought(@street, @work, @group, chosen) == @least(@street.pipes.size) + extra
    and net_need(@street, chosen, @group)
      == net_need(@street, @work.sheet, @group) + @street.draw * opened
}

proof fn choice_is_right(b: Boundary, chosen: Sheet, extra: Int, opened: Int) {
  require b.is_sized(), b.has_room(b.street.pipes.size), 0 <= opened <= b.unmarked(b.group.size)
  require 0 <= extra <= b.most(b.street.pipes.size) - b.least(b.street.pipes.size)
  require chosen.is_sized_for(b.street),
    every pipe, flow in chosen.flows { flow == b.flow_for(extra, pipe) }
  require every j, mark in chosen.marks { mark == b.mark_for(opened, j) }
  claim b.is_met_by(chosen, extra, opened)

  prove every pipe in 0..b.street.pipes.size {
    chosen.flows[pipe] is not none
      and b.has_share(chosen, extra, pipe)
      and (b.work.sheet.flows[pipe] is none or chosen.flows[pipe] == b.work.sheet.flows[pipe])
      and if is_blank_crossing(b.street, b.work.sheet, b.group, pipe) {
        is_possible(b.street, b.work, pipe, chosen.flow(pipe))
      }
  } by {
    flow_is_possible(b, chosen, extra, pipe)
  }

  shares_add_up(b, chosen, extra, b.street.pipes.size)
  marks_add_up(b, chosen, opened, b.group.size)
  hydrants_draw_whole(b, chosen, b.group.size)
}

proof fn totals_are_exact(b: Boundary, inflow: Inflow) {
  require b.is_sized(), b.has_room(b.street.pipes.size)
  require inflow.least == b.least(b.street.pipes.size), inflow.most == b.most(b.street.pipes.size)
  claim inflow.is_exact(b.street, b.work, b.group)

  prove every chosen: Sheet {
    if is_choice(b.street, b.work, b.group, chosen) {
      inflow.least <= brought(b.street, b.work, b.group, chosen) <= inflow.most
    }
  } by {
    pipes_stay_within(b, chosen, b.street.pipes.size)
  }

  room_adds_up(b, b.street.pipes.size)
  choice_is_made(b, 0, 0)
  choice_is_made(b, inflow.most - inflow.least, 0)
}

// Whatever the ranges and the written water send somewhere, the answer does too, if they're right.
proof fn answer_is_possible(street: Street, work: Worksheet, answer: Sheet, pipe: Size) {
  require work.is_sized_for(street), is_right(street, work, answer)
  require pipe < street.pipes.size, work.sheet.flows[pipe] is none
  claim is_possible(street, work, pipe, answer.flow(pipe))

  (from, to) = (street.pipes[pipe].from, street.pipes[pipe].to)
  prove every tour: Tour {
    if leads(street, work.currents(), tour.pipes, to, from) { answer.flow(pipe) <= 0 }
  } by {
    answer_never_runs_back(street, work, answer, tour.pipes, to, from, pipe)
  }

  prove every tour: Tour {
    if leads(street, work.currents(), tour.pipes, from, to) { answer.flow(pipe) >= 0 }
  } by {
    answer_never_runs_back(street, work, answer, tour.pipes, from, to, pipe)
  }
}

proof fn answer_never_runs_back(
  street: Street,
  work: Worksheet,
  answer: Sheet,
  route: [Size],
  start: Size,
  end: Size,
  pipe: Size,
) {
  require work.is_sized_for(street), is_right(street, work, answer)
  require leads(street, work.currents(), route, start, end)
  claim not leads(street, answer, [pipe], end, start)

  prove leads(street, answer, route, start, end)

  if leads(street, answer, [pipe], end, start) {
    prove is_loop(street, answer, Tour { pipes: route + [pipe], start })
  }
}

// A choice that balances opens some number of hydrants, and brings in just what's then wanted.
proof fn balancing_is_wanted(b: Boundary, totals: Ledger, inflow: Inflow, chosen: Sheet) {
  require b.is_sized(), totals.unmarked == b.unmarked(b.group.size)
  require totals.net()
    == net_inflow(b.street, b.work.sheet, b.group) - net_need(b.street, b.work.sheet, b.group)
  require inflow.least == b.least(b.street.pipes.size), inflow.most == b.most(b.street.pipes.size)
  require is_choice(b.street, b.work, b.group, chosen), balances(b.street, chosen, b.group)

  spec opened = b.opened(chosen, b.group.size)
  claim 0 <= opened <= totals.unmarked and inflow.suits(totals, b.street.draw, opened)

  pipes_stay_within(b, chosen, b.street.pipes.size)
  hydrants_draw_whole(b, chosen, b.group.size)
}

spec fn Inflow.suits(self, totals: Ledger, draw: Int, opened: Int) -> Bool {
  opaque

  @least <= draw * opened - totals.net() <= @most
}
