// Why no way of filling in a sheet takes a pipe beyond its leeway.
part of leeway

// Whether a later sheet differs from this one, on one pipe, by no more than its leeway.
pub spec fn stays_within(leeway: Leeway, sheet: Sheet, later: Sheet, pipe: Int) -> Bool {
  -leeway.backward <= later.flow(pipe) - sheet.flow(pipe) <= leeway.forward
}

// A pipe's leeway leaves room for every way of filling in the sheet.
pub proof fn leeway_is_safe(
  street: Street,
  sheet: Sheet,
  filled: Sheet,
  leeway: Leeway,
  pipe: Size,
) {
  require sheet.is_sized_for(street), pipe < street.pipes.size
  require leeway.is_exact(street, sheet, pipe), fills(street, sheet, filled)
  claim stays_within(leeway, sheet, filled, pipe)

  (from, to) = (street.pipes[pipe].from, street.pipes[pipe].to)
  prove every tour: Tour {
    if leads(street, sheet, tour.pipes, to, from) { filled.flow(pipe) <= 0 }
  } by {
    never_runs_back(street, sheet, filled, tour.pipes, to, from, pipe)
  }

  prove every tour: Tour {
    if leads(street, sheet, tour.pipes, from, to) { filled.flow(pipe) >= 0 }
  } by {
    never_runs_back(street, sheet, filled, tour.pipes, from, to, pipe)
  }
}

// A pipe that ran from a route's end back to its start would close a loop.
proof fn never_runs_back(
  street: Street,
  sheet: Sheet,
  filled: Sheet,
  route: [Size],
  start: Size,
  end: Size,
  pipe: Size,
) {
  require leads(street, sheet, route, start, end)
  claim if fills(street, sheet, filled) { not leads(street, filled, [pipe], end, start) }

  if fills(street, sheet, filled) and leads(street, filled, [pipe], end, start) {
    prove is_loop(street, filled, Tour { pipes: route + [pipe], start })
  }
}
