// How much each blank pipe could still carry, in each direction.
import ./balance { is_solution }
import ./loops { Tour, find_route, has_no_loop, is_loop, leads, reaches }
import ./sheet { Sheet }
import ./street { Street, max_capacity }

part proofs/leeway

pub type Room = Int where 0 <= it <= max_capacity

pub data Leeway { forward: Room = 0, backward: Room = 0 }

pub spec fn completes(street: Street, sheet: Sheet, answer: Sheet) -> Bool {
  is_solution(street, answer) and answer.extends(sheet)
}

// Whether `filled` is the sheet with all of its blanks filled in, within the capacities and with no
// loop. Unlike a solution, it needn't balance anywhere.
pub spec fn fills(street: Street, sheet: Sheet, filled: Sheet) -> Bool {
  filled.fits(street)
    and filled.is_complete()
    and has_no_loop(street, filled)
    and filled.extends(sheet)
}

// The room that a pipe has from its end `start` to its end `end`. A blank pipe has its whole
// capacity, unless the written water already gets from `end` to `start`.
pub spec fn room_along(street: Street, sheet: Sheet, pipe: Int, start: Size, end: Size) -> Int {
  is_free = sheet.flows[pipe] is none and not reaches(street, sheet, end, start)
  if is_free { street.pipes[pipe].capacity } else { 0 }
}

pub spec fn Leeway.is_exact(self, street: Street, sheet: Sheet, pipe: Int) -> Bool {
  ends = street.pipes[pipe]
  @forward == room_along(street, sheet, pipe, ends.from, ends.to)
    and @backward == room_along(street, sheet, pipe, ends.to, ends.from)
}

pub spec fn are_exact(street: Street, sheet: Sheet, leeways: [Leeway]) -> Bool {
  sheet.is_sized_for(street)
    and leeways.size == street.pipes.size
    and every pipe, leeway in leeways { leeway.is_exact(street, sheet, pipe) }
}

pub fn find_leeways(street: Street, sheet: Sheet) -> List<Leeway> {
  require sheet.is_sized_for(street)
  claim are_exact(street, sheet, result)

  var leeways = List<Leeway>()
  for pipe in 0..street.pipes.size { leeways.push(leeway_of(street, sheet, pipe)) }

  leeways
}

// A blank pipe may run full either way, except back to where its water has come from.
fn leeway_of(street: Street, sheet: Sheet, pipe: Size) -> Leeway {
  require sheet.is_sized_for(street), pipe < street.pipes.size
  claim result.is_exact(street, sheet, pipe)

  if sheet.flows[pipe] is not none { return Leeway {} }
  ends = street.pipes[pipe]
  Leeway {
    forward: if find_route(street, sheet, ends.to, ends.from) is none { ends.capacity } else { 0 },
    backward: if find_route(street, sheet, ends.from, ends.to) is none { ends.capacity } else { 0 },
  }
}
