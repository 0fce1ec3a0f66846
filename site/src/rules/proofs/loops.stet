// Why the search for a route never misses one.
part of loops

spec fn is_wet(start: Size, reached_by: [Size?], junction: Int) -> Bool {
  junction == start or reached_by[junction] is not none
}

// Whether each junction that a search has reached is fed, by the pipe that it noted, from another.
spec fn is_trail(street: Street, sheet: Sheet, start: Size, reached_by: [Size?]) -> Bool {
  reached_by.size == street.junctions.size and every junction, noted in reached_by {
    if noted is some(pipe) {
      pipe < street.pipes.size
        and sheet.flow(pipe) != 0
        and downstream(street, sheet, pipe) == junction
        and is_wet(start, reached_by, upstream(street, sheet, pipe))
    }
  }
}

// Whether a search has nothing more to learn from a pipe.
spec fn is_followed(
  street: Street,
  sheet: Sheet,
  start: Size,
  reached_by: [Size?],
  pipe: Int,
) -> Bool {
  sheet.flow(pipe) == 0
    or not is_wet(start, reached_by, upstream(street, sheet, pipe))
    or reached_by[downstream(street, sheet, pipe)] is not none
}

// Once every pipe is followed, no route from the start ends outside what was reached.
proof fn routes_are_followed(
  street: Street,
  sheet: Sheet,
  start: Size,
  reached_by: [Size?],
  pipes: [Size],
  end: Size,
) {
  require sheet.is_sized_for(street), reached_by.size == street.junctions.size
  require every pipe in 0..street.pipes.size { is_followed(street, sheet, start, reached_by, pipe) }
  claim if leads(street, sheet, pipes, start, end) { reached_by[end] is not none }

  if pipes.size > 1 and leads(street, sheet, pipes, start, end) {
    last = pipes.size - 1
    routes_are_followed(
      street,
      sheet,
      start,
      reached_by,
      pipes[..last],
      upstream(street, sheet, pipes[last]),
    )
  }
}

proof fn tour_reaches(street: Street, sheet: Sheet, tour: Tour, end: Size) {
  require leads(street, sheet, tour.pipes, tour.start, end)
  claim reaches(street, sheet, tour.start, end)
}
