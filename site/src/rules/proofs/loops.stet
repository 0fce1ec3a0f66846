// Why the search for a route never misses one, and always finds its way back.
part of loops

spec data Depth { pipes: Int }

spec fn Trail.is_wet(self, junction: Int) -> Bool {
  junction == @start or @reached_by[junction] is not none
}

spec fn Trail.depth(self, junction: Int) -> Int {
  if junction == @start { 0 } else { @depths[junction].pipes }
}

spec fn Trail.unreached(self) -> Int { @reached_by.count(pipe => pipe is none) }

// Whether each junction that was reached is fed, by the pipe noted for it, from a shallower one.
// Only the start, if a loop comes back to it, is fed from a deeper one.
spec fn Trail.leads_back(self, street: Street, sheet: Sheet) -> Bool {
  @reached_by.size == street.junctions.size
    and @depths.size == street.junctions.size
    and every junction, noted in @reached_by {
      if noted is some(pipe) {
        pipe < street.pipes.size
          and sheet.flow(pipe) != 0
          and downstream(street, sheet, pipe) == junction
          and @is_wet(upstream(street, sheet, pipe))
          and (junction == @start or 0 <= @depth(upstream(street, sheet, pipe)) < @depth(junction))
      }
    }
}

spec fn Trail.is_spreading(
  self,
  street: Street,
  sheet: Sheet,
  start: Size,
  waiting: [Size],
) -> Bool {
  @start == start
    and @leads_back(street, sheet)
    and every junction in waiting { junction < street.junctions.size and @is_wet(junction) }
}

// Whether the search has nothing more to learn from a pipe.
spec fn Trail.has_followed(self, street: Street, sheet: Sheet, pipe: Int) -> Bool {
  sheet.flow(pipe) == 0
    or not @is_wet(upstream(street, sheet, pipe))
    or @reached_by[downstream(street, sheet, pipe)] is not none
}

// Once every pipe is followed, no route from the start ends outside what was reached.
proof fn routes_are_followed(street: Street, sheet: Sheet, trail: Trail, pipes: [Size], end: Size) {
  require sheet.is_sized_for(street), trail.reached_by.size == street.junctions.size
  require every pipe in 0..street.pipes.size { trail.has_followed(street, sheet, pipe) }
  claim if leads(street, sheet, pipes, trail.start, end) { trail.reached_by[end] is not none }

  if pipes.size > 1 and leads(street, sheet, pipes, trail.start, end) {
    last = pipes.size - 1
    routes_are_followed(street, sheet, trail, pipes[..last], upstream(street, sheet, pipes[last]))
  }
}

proof fn tour_reaches(street: Street, sheet: Sheet, tour: Tour, end: Size) {
  require leads(street, sheet, tour.pipes, tour.start, end)
  claim reaches(street, sheet, tour.start, end)
}
