// A sheet is what has been written on a street so far.
import json { Json }
import ./street { Flow, Pipe, Street }

pub type Mark = unmarked | open | shut
pub Mark is Json

// There's a flow for each pipe, which is none while it's blank, and a mark for each junction. A
// junction that has no hydrant is always `shut`.
pub data Sheet { flows: List<Flow?>, marks: List<Mark> }
pub Sheet is Json

// A fresh sheet has only the meter readings on it.
pub fn Sheet.new(street: Street) -> Sheet {
  claim result.fits(street)

  // It gives nothing away.
  claim every i, pipe in street.pipes { pipe.meter is not none or result.flows[i] is none }
  claim every j, here in street.junctions { not here.has_hydrant or result.marks[j] == :unmarked }

  Sheet {
    flows: street.pipes.map(pipe => pipe.meter),
    marks: street.junctions.map(junction => if junction.has_hydrant {
      Mark.unmarked
    } else {
      Mark.shut
    }),
  }
}

// A blank pipe counts as carrying nothing.
pub fn Sheet.flow(self, pipe: Int) -> Flow { @flows[pipe] else 0 }

pub fn Sheet.is_complete(self) -> Bool {
  claim result == not (@flows.has(none) or @marks.has(:unmarked))

  @flows.all(flow => flow is not none) and @marks.all(mark => mark != :unmarked)
}

pub fn Sheet.with_unmarked_shut(self) -> Sheet {
  Sheet {
    flows: @flows,
    marks: @marks.map(mark => if mark == :unmarked { Mark.shut } else { mark }),
  }
}

pub fn Sheet.is_sized_for(self, street: Street) -> Bool {
  @flows.size == street.pipes.size and @marks.size == street.junctions.size
}

fn allows(pipe: Pipe, flow: Flow?) -> Bool {
  (flow else 0).abs() <= pipe.capacity and (pipe.meter is none or flow == pipe.meter)
}

// Whether the sheet keeps to the capacities and the meters, and marks only real hydrants.
pub fn Sheet.fits(self, street: Street) -> Bool {
  claim result
    == (@is_sized_for(street)
      and every i, pipe in street.pipes {
        (if @flows[i] is some(flow) { -pipe.capacity <= flow <= pipe.capacity })
          and (if pipe.meter is some(reading) { @flows[i] == reading })
      }
      and every j, junction in street.junctions { junction.has_hydrant or @marks[j] == :shut })

  if not @is_sized_for(street) { return false }
  for i, pipe in street.pipes {
    if not allows(pipe, @flows[i]) { return false }
  }

  for j, junction in street.junctions {
    if not junction.has_hydrant and @marks[j] != :shut { return false }
  }

  true
}

// Whether this sheet has everything that's written on an earlier one.
pub spec fn Sheet.extends(self, earlier: Sheet) -> Bool {
  @flows.size == earlier.flows.size
    and @marks.size == earlier.marks.size
    and every i, flow in earlier.flows { flow is none or @flows[i] == flow }
    and every j, mark in earlier.marks { mark == :unmarked or @marks[j] == mark }
}

// Writes or erases a flow, unless the pipe is metered or too narrow for it.
pub fn Sheet.write(edit self, street: Street, pipe: Size, flow: Flow?) {
  require @is_sized_for(street), pipe < street.pipes.size
  claim if old @fits(street) { @fits(street) }

  // It changes nothing else, and refuses nothing that the pipe could carry.
  spec asked = Sheet { ..old self, flows: (old @flows).with_item_at(pipe, flow) }
  claim if old @fits(street) {
    self == if asked.fits(street) { asked } else { old self }
  }

  if allows(street.pipes[pipe], flow) { @flows[pipe] = flow }
}

table next_mark(mark: Mark) -> Mark {
  :unmarked => :open
  :open     => :shut
  :shut     => :unmarked
}

pub fn Sheet.turn_hydrant(edit self, street: Street, junction: Size) {
  require @is_sized_for(street), junction < street.junctions.size
  claim if old @fits(street) { @fits(street) }
  claim @flows == old @flows and @is_sized_for(street)
  claim every j, mark in old @marks {
    (@marks[j] != mark) == (j == junction and street.junctions[j].has_hydrant)
  }

  if street.junctions[junction].has_hydrant { @marks[junction] = next_mark(@marks[junction]) }
}
