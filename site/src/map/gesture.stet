// Follows one press of the pointer, and works out whether it's a tap, a pull or a ring.
import ./geometry { Point, hydrant_point, junction_point, pipe_point }
import ./lasso { rings_a_building }
import ../rules/street { Flow, Street }

// These two are in screen pixels, so that a drag feels the same on any size of map.
const tap_wobble = 8.0
const pixels_per_unit = 16.0

// A press that misses counts for the nearest piece within this distance, which suits a fingertip.
const grab_distance = 44.0

pub type Piece = junction(Size) | hydrant(Size) | pipe(Size)

pub type Motion = tap | pull(pipe: Size, flow: Flow) | ring(List<Point>)

// A place in the window, or a distance across it. A Point is in the map's own units.
pub data Pixels { x: F64, y: F64 }

// Where the pointer is. What it's over is found on the map, but how far it has gone is measured in
// the window, since the map can move under a pointer that's still.
pub data Position { on_map: Point, in_window: Pixels }

fn Position.offset_from(self, start: Position) -> Pixels {
  Pixels { x: @in_window.x - start.in_window.x, y: @in_window.y - start.in_window.y }
}

pub data Gesture {
  pointer: Int,
  start: Position,
  piece: Piece?,
  may_pull: Bool,
  motion: Motion = :tap,
  // Where the pointer has been since it left `start`.
  trail: List<Point> = [],
}

pub fn piece_at(street: Street, point: Point) -> Piece? {
  var pieces = List<(Piece, Point)>()
  for pipe in 0..street.pipes.size { pieces.push((:pipe(pipe), pipe_point(street, pipe))) }
  for j, junction in street.junctions {
    pieces.push((:junction(j), junction_point(street, j)))
    if junction.has_hydrant { pieces.push((:hydrant(j), hydrant_point(street, j))) }
  }

  (nearest, center) = try pieces.min_by(((_, at)) => at.distance_to(point))
  if center.distance_to(point) <= grab_distance { nearest } else { none }
}

pub fn Gesture.move_to(edit self, street: Street, here: Position) {
  gone = here.offset_from(@start)
  if @motion == :tap and gone.x.hypot(gone.y) < tap_wobble { return }
  @trail.push(here.on_map)
  path = [@start.on_map] + @trail

  // A boundary runs through the tags, so a drag from one is a pull only until it rings something.
  if @may_pull and rings_a_building(street, path) { @may_pull = false }
  if @may_pull and @piece is some(:pipe(pipe)) and street.pipes[pipe].meter is none {
    along = if street.runs_east(street.pipes[pipe]) { gone.x } else { gone.y }
    units = (along / pixels_per_unit).round()
    capacity: Int = street.pipes[pipe].capacity
    @motion = :pull(pipe, units.to_int_clamped(-capacity, capacity))
  } else {
    @motion = :ring(path)
  }
}
