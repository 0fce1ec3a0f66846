// The second rule: water never flows around a closed loop.
import ./sheet { Sheet }
import ./street { Street }

part proofs/loops

// The junction that a pipe's water comes from.
pub fn upstream(street: Street, sheet: Sheet, pipe: Int) -> Size {
  if sheet.flow(pipe) > 0 { street.pipes[pipe].from } else { street.pipes[pipe].to }
}

// The junction that a pipe's water goes to.
pub fn downstream(street: Street, sheet: Sheet, pipe: Int) -> Size {
  if sheet.flow(pipe) > 0 { street.pipes[pipe].to } else { street.pipes[pipe].from }
}

// Whether water runs from `start` to `end` through these pipes, one after another.
pub spec fn leads(street: Street, sheet: Sheet, pipes: [Size], start: Size, end: Size) -> Bool {
  pipes.size > 0
    and every pipe in pipes { pipe < street.pipes.size and sheet.flow(pipe) != 0 }
    and every step in 1..pipes.size {
      downstream(street, sheet, pipes[step - 1]) == upstream(street, sheet, pipes[step])
    }
    and upstream(street, sheet, pipes[0]) == start
    and downstream(street, sheet, pipes[pipes.size - 1]) == end
}

// Any list of pipes, however long, and a junction to set out from.
pub spec data Tour { pipes: List<Size>, start: Size }

pub spec fn is_loop(street: Street, sheet: Sheet, tour: Tour) -> Bool {
  leads(street, sheet, tour.pipes, tour.start, tour.start)
}

pub spec fn has_no_loop(street: Street, sheet: Sheet) -> Bool {
  every tour: Tour { not is_loop(street, sheet, tour) }
}

// Whether the written water gets from one junction to another, by any route at all.
pub spec fn reaches(street: Street, sheet: Sheet, start: Size, end: Size) -> Bool {
  any tour: Tour {
    tour.start == start and leads(street, sheet, tour.pipes, start, end)
  }
}

// The pipes by which the written water gets from one junction to another, if it does.
pub fn find_route(street: Street, sheet: Sheet, start: Size, end: Size) -> List<Size>? {
  require sheet.is_sized_for(street), start < street.junctions.size, end < street.junctions.size
  claim if result is some(pipes) { leads(street, sheet, pipes, start, end) }
  claim (result is not none) == reaches(street, sheet, start, end)
  claim never panics
  claim terminates

  trail = spread(street, sheet, start)
  prove every tour: Tour {
    if leads(street, sheet, tour.pipes, start, end) { trail.reached_by[end] is not none }
  } by {
    routes_are_followed(street, sheet, trail, tour.pipes, end)
  }

  var route: List<Size> = [try trail.reached_by[end]]
  while upstream(street, sheet, route[0]) != start {
    invariant route.size > 0 and route[0] < street.pipes.size
    invariant leads(street, sheet, route, upstream(street, sheet, route[0]), end)
    invariant trail.is_wet(upstream(street, sheet, route[0]))
    decreases trail.depth(upstream(street, sheet, route[0]))

    route.insert(0, try trail.reached_by[upstream(street, sheet, route[0])])
  }

  proof tour_reaches(street, sheet, Tour { pipes: route, start }, end)
  route
}

// For each junction that water gets to from `start`, the pipe that it comes by. The depths show
// that following those pipes back does end.
data Trail { start: Size, reached_by: List<Size?>, depths: ProofOnly<List<Depth>> }

fn spread(street: Street, sheet: Sheet, start: Size) -> Trail {
  require sheet.is_sized_for(street), start < street.junctions.size
  claim result.start == start and result.leads_back(street, sheet)
  claim every pipe in 0..street.pipes.size { result.has_followed(street, sheet, pipe) }
  claim never panics
  claim terminates

  var trail = Trail {
    start,
    reached_by: List<Size?>.filled(street.junctions.size, none),
    depths: proof_only(street.junctions.map(_ => Depth { pipes: 0 })),
  }

  var waiting: List<Size> = [start]
  while waiting.pop() is some(junction) {
    invariant trail.is_spreading(street, sheet, start, waiting)

    // So once nothing is waiting, every pipe has been followed.
    invariant every i in 0..street.pipes.size {
      trail.has_followed(street, sheet, i) or waiting.has(upstream(street, sheet, i))
    }

    decreases trail.unreached() + waiting.size

    spec left = trail.unreached() + waiting.size
    for pipe in 0..street.pipes.size {
      invariant trail.is_spreading(street, sheet, start, waiting) and trail.is_wet(junction)
      invariant trail.unreached() + waiting.size == left
      invariant every i in 0..street.pipes.size {
        trail.has_followed(street, sheet, i)
          or waiting.has(upstream(street, sheet, i))
          or (upstream(street, sheet, i) == junction and i >= pipe)
      }

      if sheet.flow(pipe) == 0 or upstream(street, sheet, pipe) != junction { continue }
      next = downstream(street, sheet, pipe)
      if trail.reached_by[next] is none {
        trail.reached_by[next] = pipe
        trail.depths =
          proof_only(trail.depths.with_item_at(next, Depth { pipes: trail.depth(junction) + 1 }))
        waiting.push(next)
      }
    }
  }

  trail
}

// The pipes of one closed loop, to show to the player.
pub fn find_loop(street: Street, sheet: Sheet) -> List<Size>? {
  require sheet.is_sized_for(street)
  claim (result is none) == has_no_loop(street, sheet)
  claim if result is some(pipes) {
    any start: Size { leads(street, sheet, pipes, start, start) }
  }

  claim never panics
  claim terminates

  for start in 0..street.junctions.size {
    if find_route(street, sheet, start, start) is some(pipes) { return pipes }
  }

  none
}
