import math { pi }
import ./lasso { junctions_inside }
import ../town/places { Place }

// From a wide screen to a phone.
const pixels = [0.6, 1.2, 2.7]

fn largest_street() -> Street { Place.stop(11).load().street }

fn position_at(point: Point, pixel: F64) -> Position {
  Position { on_map: point, in_window: Pixels { x: point.x / pixel, y: point.y / pixel } }
}

fn motion_along(street: Street, path: [Point], pixel: F64) -> Motion {
  var gesture = Gesture {
    pointer: 1,
    start: position_at(path[0], pixel),
    piece: piece_at(street, path[0]),
    may_pull: true,
  }

  for point in path[1..] { gesture.move_to(street, position_at(point, pixel)) }

  gesture.motion
}

test "a ring round a junction circles it, wherever it starts and whichever way it goes" {
  (street, pixel) = (largest_street(), each(pixels))
  (radius, turn) = (each(50.0, 86.0, 120.0), each(pi / 8.0, -pi / 8.0))
  for junction in street.all_junctions() {
    center = junction_point(street, junction)
    for first in 0..16 {
      angles = List.filled_by(16, step => F64(first + step) * turn)
      path = angles.map(angle => center.moved(radius * angle.cos(), radius * angle.sin()))
      expect motion_along(street, path, pixel) is :ring(points)
        and junctions_inside(street, points) == [junction]
    }
  }
}

test "a pull stays a pull if it drifts aside, or overshoots and wobbles back" {
  (street, pixel) = (largest_street(), each(pixels))
  (aside, aside_going_back) = each((0.0, 0.0), (60.0, 30.0), (-60.0, -60.0), (6.0, -6.0))
  sign = each(1, -1)
  for pipe, ends in street.pipes {
    if ends.meter is not none { continue }
    path = [(0.0, 0.0), (150.0, aside), (150.0, aside_going_back), (16.0, aside_going_back)].map(
      ((along, across)) => {
        (ahead, beside) = (along * pixel * F64(sign), across * pixel)
        tag = pipe_point(street, pipe)
        if street.runs_east(ends) { tag.moved(ahead, beside) } else { tag.moved(beside, ahead) }
      }
    )
    expect motion_along(street, path, pixel) == :pull(pipe, sign)
  }
}
