// What one boundary's ledger forces, and how that's written on the sheet.
import ./ledger { Ledger, inward, is_blank_crossing, is_unmarked_inside, most_in, most_out }
import ./leeway { Leeway }
import ./sheet { Mark, Sheet }
import ./street { Capacity, Flow, Street }

pub type Verdict =
  // Every unmarked hydrant inside is open, or every one is shut.
  | hydrants_open
  | hydrants_shut
  // The one blank pipe brings this much in, which is negative if it takes water out.
  | last_pipe(Flow)
  // Every blank pipe brings in, or takes out, all that it can.
  | all_in
  | all_out

// Whether the boundary fails to balance with any of its unmarked hydrants shut, whatever its blank
// pipes carry.
pub spec fn needs_every_hydrant(ledger: Ledger, draw: Capacity) -> Bool {
  surplus = ledger.piped_in + ledger.supplied - ledger.piped_out - ledger.used - ledger.drawn
  every gained in -ledger.room_out..=ledger.room_in {
    every opened in 0..ledger.unmarked { surplus + gained != draw * opened }
  }
}

pub fn judge(ledger: Ledger, draw: Capacity) -> Verdict? {
  claim if result == Verdict.hydrants_open { needs_every_hydrant(ledger, draw) }

  surplus = ledger.surplus()
  if ledger.unmarked > 0 {
    if surplus - ledger.room_out > draw * (ledger.unmarked - 1) { return :hydrants_open }
    if surplus + ledger.room_in < draw { return :hydrants_shut }
    return none
  }

  if ledger.blanks == 0 { return none }
  if ledger.blanks == 1 { return :last_pipe(try Flow.of(-surplus)) }
  if surplus + ledger.room_in == 0 { return :all_in }
  if surplus - ledger.room_out == 0 { return :all_out }
  none
}

// What the verdict has a blank pipe on the boundary bring in, if it's about pipes.
pub fn Verdict.inflow(self, street: Street, leeways: [Leeway], group: [Bool], pipe: Int) -> Flow? {
  match self {
    :hydrants_open | :hydrants_shut => none
    :last_pipe(amount) => amount
    :all_in => most_in(street, leeways, group, pipe)
    :all_out => -most_out(street, leeways, group, pipe)
  }
}

pub fn Verdict.flow_after(
  self,
  street: Street,
  sheet: Sheet,
  leeways: [Leeway],
  group: [Bool],
  pipe: Int,
) -> Flow? {
  if not is_blank_crossing(street, sheet, group, pipe) { return sheet.flows[pipe] }
  inward(street, group, pipe, try @inflow(street, leeways, group, pipe))
}

pub fn Verdict.mark_after(self, sheet: Sheet, group: [Bool], junction: Int) -> Mark {
  if not is_unmarked_inside(sheet, group, junction) { return sheet.marks[junction] }
  match self {
    :hydrants_open => :open
    :hydrants_shut => :shut
    else => :unmarked
  }
}

pub fn Verdict.apply(
  self,
  street: Street,
  sheet: Sheet,
  leeways: [Leeway],
  group: [Bool],
) -> Sheet {
  Sheet {
    flows: List.filled_by(
      sheet.flows.size,
      pipe => @flow_after(street, sheet, leeways, group, pipe),
    ),
    marks: List.filled_by(sheet.marks.size, junction => @mark_after(sheet, group, junction)),
  }
}
