// Follows one press of the pointer, and works out whether it's a tap, a pull or a ring.
import ./geometry { Point, hydrant_point, junction_point, pipe_point }
import ./lasso { rings_a_building }
import ../rules/street { Flow, Street }

// These two are in screen pixels, so that a drag feels the same on any size of map.
const tap_wobble = 8.0
const pixels_per_unit = 16.0

// A press that misses counts for the nearest piece within this distance, which suits a fingertip.
const grab_distance = 44.0

pub type Piece = junction(Size) | hydrant(Size) | pipe(Size)

pub type Motion = tap | pull(pipe: Size, flow: Flow) | ring(List<Point>)

pub data Gesture {
  pointer: Int,
  start: Point,
  // Where `start` was in the window, in pixels.
  landed: Point,
  piece: Piece?,
  may_pull: Bool,
  motion: Motion = :tap,
  // Where the pointer has been since it left `start`.
  trail: List<Point> = [],
}

pub fn piece_at(street: Street, point: Point) -> Piece? {
  var pieces = List<(Piece, Point)>()
  for pipe in 0..street.pipes.size { pieces.push((:pipe(pipe), pipe_point(street, pipe))) }
  for j, junction in street.junctions {
    pieces.push((:junction(j), junction_point(street, j)))
    if junction.has_hydrant { pieces.push((:hydrant(j), hydrant_point(street, j))) }
  }

  (nearest, center) = try pieces.min_by(((_, at)) => at.distance_to(point))
  if center.distance_to(point) <= grab_distance { nearest } else { none }
}

// `point` is on the map, and `in_window` is the same place in the window. How far the pointer has
// gone is measured in the window, since the map can move under a pointer that's still.
pub fn Gesture.move_to(edit self, street: Street, point: Point, in_window: Point) {
  if @motion == :tap and in_window.distance_to(@landed) < tap_wobble { return }
  @trail.push(point)
  path = [@start] + @trail

  // A boundary runs through the tags, so a drag from one is a pull only until it rings something.
  if @may_pull and rings_a_building(street, path) { @may_pull = false }
  if @may_pull and @piece is some(:pipe(pipe)) and street.pipes[pipe].meter is none {
    along = if street.runs_east(street.pipes[pipe]) {
      in_window.x - @landed.x
    } else {
      in_window.y - @landed.y
    }

    units = (along / pixels_per_unit).round()
    capacity: Int = street.pipes[pipe].capacity
    @motion = :pull(pipe, units.to_int_clamped(-capacity, capacity))
  } else {
    @motion = :ring(path)
  }
}
