// How much each blank pipe could still carry, in each direction.
import ./balance { is_solution }
import ./loops { Tour, find_route, is_loop, leads }
import ./sheet { Sheet }
import ./street { Street, max_capacity }

pub type Room = Int where 0 <= it <= max_capacity

pub data Leeway { forward: Room = 0, backward: Room = 0 }

// Whether a later sheet differs from this one, on one pipe, by no more than its leeway.
pub spec fn stays_within(leeway: Leeway, sheet: Sheet, later: Sheet, pipe: Int) -> Bool {
  -leeway.backward <= later.flow(pipe) - sheet.flow(pipe) <= leeway.forward
}

pub spec fn completes(street: Street, sheet: Sheet, answer: Sheet) -> Bool {
  is_solution(street, answer) and answer.extends(sheet)
}

// Whether these leeways leave room for every way of finishing the sheet.
pub spec fn are_safe(street: Street, sheet: Sheet, leeways: [Leeway]) -> Bool {
  leeways.size == street.pipes.size and every pipe, leeway in leeways {
    every answer: Sheet {
      if completes(street, sheet, answer) { stays_within(leeway, sheet, answer, pipe) }
    }
  }
}

pub fn find_leeways(street: Street, sheet: Sheet) -> List<Leeway> {
  claim are_safe(street, sheet, result)

  var leeways = List<Leeway>()
  for pipe in 0..street.pipes.size { leeways.push(leeway_of(street, sheet, pipe)) }

  leeways
}

// A blank pipe may run full either way, except back to where its water has come from.
fn leeway_of(street: Street, sheet: Sheet, pipe: Size) -> Leeway {
  claim every answer: Sheet {
    if completes(street, sheet, answer) { stays_within(result, sheet, answer, pipe) }
  }

  if sheet.flows[pipe] is not none { return Leeway {} }
  (from, to, capacity) =
    (street.pipes[pipe].from, street.pipes[pipe].to, street.pipes[pipe].capacity)
  var leeway = Leeway { forward: capacity, backward: capacity }
  if find_route(street, sheet, to, from) is some(route) {
    prove every answer: Sheet {
      if completes(street, sheet, answer) { answer.flow(pipe) <= 0 }
    } by {
      never_runs_back(street, sheet, answer, route, to, from, pipe)
    }

    leeway.forward = 0
  }

  if find_route(street, sheet, from, to) is some(route) {
    prove every answer: Sheet {
      if completes(street, sheet, answer) { answer.flow(pipe) >= 0 }
    } by {
      never_runs_back(street, sheet, answer, route, from, to, pipe)
    }

    leeway.backward = 0
  }

  leeway
}

// A pipe that ran from a route's end back to its start would close a loop.
proof fn never_runs_back(
  street: Street,
  sheet: Sheet,
  answer: Sheet,
  route: [Size],
  start: Size,
  end: Size,
  pipe: Size,
) {
  require leads(street, sheet, route, start, end)
  claim if completes(street, sheet, answer) { not leads(street, answer, [pipe], end, start) }

  if completes(street, sheet, answer) and leads(street, answer, [pipe], end, start) {
    prove is_loop(street, answer, Tour { pipes: route + [pipe], start })
  }
}
