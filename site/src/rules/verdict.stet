// What one boundary's ledger forces, and how that's written on the sheet.
import ./ledger {
  Ledger, crossing, inward, is_blank_crossing, is_unmarked_inside, most_in, most_out, room_entering,
  room_exiting, units_entering, units_exiting,
}
import ./leeway { Leeway, are_exact }
import ./sheet { Mark, Sheet }
import ./street { Capacity, Flow, Street }

pub type Verdict =
  // Every unmarked hydrant inside is open, or every one is shut.
  | hydrants_open
  | hydrants_shut
  // The one blank pipe brings this much in, which is negative if it takes water out.
  | last_pipe(Flow)
  // Every blank pipe brings in, or takes out, all that it can.
  | all_in
  | all_out

// Whether the boundary fails to balance with any of its unmarked hydrants shut, whatever its blank
// pipes carry.
pub spec fn needs_every_hydrant(ledger: Ledger, draw: Capacity) -> Bool {
  every gained in -ledger.room_out..=ledger.room_in {
    every opened in 0..ledger.unmarked { ledger.net() + gained != draw * opened }
  }
}

// Whether the ledger has the figures that a hint quotes in arguing for this verdict.
pub spec fn Verdict.is_argued_by(self, ledger: Ledger, draw: Capacity) -> Bool {
  (least, most) = (ledger.net() - ledger.room_out, ledger.net() + ledger.room_in)
  match self {
    :hydrants_open => ledger.unmarked > 0 and least > draw * (ledger.unmarked - 1)
    :hydrants_shut => ledger.unmarked > 0 and most < draw
    :last_pipe(amount) => ledger.unmarked == 0 and ledger.blanks == 1 and ledger.net() + amount == 0
    :all_in => ledger.unmarked == 0 and ledger.blanks > 0 and most == 0
    :all_out => ledger.unmarked == 0 and ledger.blanks > 0 and least == 0
  }
}

pub fn judge(ledger: Ledger, draw: Capacity) -> Verdict? {
  claim if result is some(verdict) { verdict.is_argued_by(ledger, draw) }
  claim if result == Verdict.hydrants_open { needs_every_hydrant(ledger, draw) }

  surplus = ledger.surplus()
  if ledger.unmarked > 0 {
    if surplus - ledger.room_out > draw * (ledger.unmarked - 1) { return :hydrants_open }
    if surplus + ledger.room_in < draw { return :hydrants_shut }
    return none
  }

  if ledger.blanks == 0 { return none }
  if ledger.blanks == 1 { return :last_pipe(try Flow.of(-surplus)) }
  if surplus + ledger.room_in == 0 { return :all_in }
  if surplus - ledger.room_out == 0 { return :all_out }
  none
}

// Whether `after` is the sheet with what this verdict says written on it, and nothing else.
pub spec fn Verdict.is_written(
  self,
  street: Street,
  sheet: Sheet,
  group: [Bool],
  after: Sheet,
) -> Bool {
  sheet.is_sized_for(street)
    and after.is_sized_for(street)
    and group.size == street.junctions.size
    and every pipe, flow in after.flows {
      if sheet.flows[pipe] is none and crossing(street, group, pipe) is not none {
        @is_written_on(street, sheet, group, after, pipe)
      } else {
        flow == sheet.flows[pipe]
      }
    }
    and every junction, mark in after.marks {
      is_suspect = group[junction] and sheet.marks[junction] == :unmarked
      match self {
        :hydrants_open if is_suspect => mark == :open
        :hydrants_shut if is_suspect => mark == :shut
        else => mark == sheet.marks[junction]
      }
    }
}

spec fn Verdict.is_written_on(
  self,
  street: Street,
  sheet: Sheet,
  group: [Bool],
  after: Sheet,
  pipe: Int,
) -> Bool {
  is_filled = after.flows[pipe] is not none
  gained = units_entering(street, after, group, pipe) - units_exiting(street, after, group, pipe)
  match self {
    :hydrants_open | :hydrants_shut => not is_filled
    :last_pipe(amount) => is_filled and gained == amount
    :all_in => is_filled and gained == room_entering(street, sheet, group, pipe)
    :all_out => is_filled and gained == -room_exiting(street, sheet, group, pipe)
  }
}

// What the verdict has a blank pipe on the boundary bring in, if it's about pipes.
pub fn Verdict.inflow(self, street: Street, leeways: [Leeway], group: [Bool], pipe: Int) -> Flow? {
  match self {
    :hydrants_open | :hydrants_shut => none
    :last_pipe(amount) => amount
    :all_in => most_in(street, leeways, group, pipe)
    :all_out => -most_out(street, leeways, group, pipe)
  }
}

pub fn Verdict.flow_after(
  self,
  street: Street,
  sheet: Sheet,
  leeways: [Leeway],
  group: [Bool],
  pipe: Int,
) -> Flow? {
  if not is_blank_crossing(street, sheet, group, pipe) { return sheet.flows[pipe] }
  inward(street, group, pipe, try @inflow(street, leeways, group, pipe))
}

pub fn Verdict.mark_after(self, sheet: Sheet, group: [Bool], junction: Int) -> Mark {
  if not is_unmarked_inside(sheet, group, junction) { return sheet.marks[junction] }
  match self {
    :hydrants_open => :open
    :hydrants_shut => :shut
    else => :unmarked
  }
}

pub fn Verdict.apply(
  self,
  street: Street,
  sheet: Sheet,
  leeways: [Leeway],
  group: [Bool],
) -> Sheet {
  require sheet.is_sized_for(street), group.size == street.junctions.size
  proved require are_exact(street, sheet, leeways)
  claim @is_written(street, sheet, group, result)

  Sheet {
    flows: List.filled_by(
      sheet.flows.size,
      pipe => @flow_after(street, sheet, leeways, group, pipe),
    ),
    marks: List.filled_by(sheet.marks.size, junction => @mark_after(sheet, group, junction)),
  }
}
