// A worksheet is all that the player has put on a street: their sheet, and the ranges that they've
// pencilled on it. Whatever is handed just the sheet can't rest on a range.
import json { Json }
import ./sheet { Sheet }
import ./street { Flow, Pipe, Street }

// What a pipe might carry, with both ends included.
pub data Range { least: Flow, most: Flow } where least <= most
pub Range is Json

pub fn Range.between(one: Flow, other: Flow) -> Range {
  claim result.least == min(one, other) and result.most == max(one, other)

  Range { least: min(one, other), most: max(one, other) }
}

pub fn Range.whole(pipe: Pipe) -> Range { Range { least: -pipe.capacity, most: pipe.capacity } }

pub fn Range.has(self, flow: Int) -> Bool { @least <= flow <= @most }

// There's a place in `ranges` for each pipe. A range stays there while writing covers it.
pub data Worksheet { sheet: Sheet, ranges: List<Range?> }

// A sheet with nothing pencilled on it.
pub fn Worksheet.new(take sheet: Sheet) -> Worksheet {
  claim result.sheet == sheet and result.ranges.size == sheet.flows.size
  claim every range in result.ranges { range is none }

  Worksheet { ranges: List<Range?>.filled(sheet.flows.size, none), sheet }
}

// A pipe's range, unless it's covered and so counts for nothing.
pub fn Worksheet.range_on(self, pipe: Int) -> Range? {
  if @sheet.flows[pipe] is none { @ranges[pipe] } else { none }
}

// The water that the rule against loops counts. That's what is written, and on each one-way range,
// which is one that excludes 0, the least that it could carry.
pub fn Worksheet.currents(self) -> Sheet {
  require @ranges.size == @sheet.flows.size
  claim result.flows.size == @sheet.flows.size and result.marks == @sheet.marks
  claim every pipe, flow in @sheet.flows {
    if flow is none and @ranges[pipe] is some(range) {
      (result.flow(pipe) > 0) == (range.least > 0) and (result.flow(pipe) < 0) == (range.most < 0)
    } else {
      result.flow(pipe) == @sheet.flow(pipe)
    }
  }

  Sheet { ..@sheet, flows: List.filled_by(@ranges.size, pipe => @current_in(pipe)) }
}

fn Worksheet.current_in(self, pipe: Int) -> Flow? {
  range = @range_on(pipe) else return @sheet.flows[pipe]
  if range.least > 0 { range.least } else if range.most < 0 { range.most } else { none }
}

pub fn Worksheet.is_sized_for(self, street: Street) -> Bool {
  @sheet.is_sized_for(street) and @ranges.size == street.pipes.size
}

fn holds(pipe: Pipe, range: Range) -> Bool {
  -pipe.capacity <= range.least and range.most <= pipe.capacity
}

// Whether the sheet fits, and each range is narrower than its pipe and isn't on a meter.
pub fn Worksheet.fits(self, street: Street) -> Bool {
  claim result
    == (@sheet.fits(street)
      and @ranges.size == street.pipes.size
      and every i, pipe in street.pipes {
        if @ranges[i] is some(range) {
          pipe.meter is none
            and -pipe.capacity <= range.least <= range.most <= pipe.capacity
            and range.most - range.least < 2 * pipe.capacity
        }
      })

  if not @sheet.fits(street) or @ranges.size != street.pipes.size { return false }
  for i, pipe in street.pipes {
    range = @ranges[i] else continue
    if pipe.meter is not none or not holds(pipe, range) or range == Range.whole(pipe) {
      return false
    }
  }

  true
}

// Pencils or rubs out a range, unless the pipe is written on or too narrow for it.
pub fn Worksheet.pencil(edit self, street: Street, pipe: Size, range: Range?) {
  require @is_sized_for(street), pipe < street.pipes.size
  claim if old @fits(street) { @fits(street) }

  // It writes on no pipe and marks no hydrant, so it can't solve a street.
  claim @sheet == old @sheet

  spec capacity = street.pipes[pipe].capacity
  spec is_refused = (old @sheet).flows[pipe] is not none
    or (range is some(asked) and (asked.least < -capacity or asked.most > capacity))
  spec is_whole = range is some(asked) and asked.least == -capacity and asked.most == capacity
  claim @ranges
    == if is_refused {
      old @ranges
    } else {
      (old @ranges).with_item_at(pipe, if is_whole { none } else { range })
    }

  whole = Range.whole(street.pipes[pipe])
  if @sheet.flows[pipe] is not none or not holds(street.pipes[pipe], range else whole) { return }
  @ranges[pipe] = if range == whole { none } else { range }
}
