// Where things are on the map, in the units of its viewBox.
import ../rules/street { Street }

pub const block = 172.0
const margin = 100.0

pub data Point { x: F64, y: F64 }

pub fn Point.moved(self, dx: F64, dy: F64) -> Point { Point { x: @x + dx, y: @y + dy } }

pub fn Point.toward(self, other: Point, share: F64) -> Point {
  @moved((other.x - @x) * share, (other.y - @y) * share)
}

pub fn Point.distance_to(self, other: Point) -> F64 { (other.x - @x).hypot(other.y - @y) }

pub fn Point.translation(self) -> Text { "translate({@x} {@y})" }

pub fn map_width(street: Street) -> F64 { F64(street.columns - 1) * block + 2.0 * margin }

pub fn map_height(street: Street) -> F64 { F64(street.rows() - 1) * block + 2.0 * margin }

pub fn grid_point(column: Int, row: Int) -> Point {
  Point { x: margin + F64(column) * block, y: margin + F64(row) * block }
}

pub fn junction_point(street: Street, junction: Int) -> Point {
  grid_point(junction % street.columns, junction / street.columns)
}

// A hydrant stands on the corner to the northeast of its junction.
pub fn hydrant_point(street: Street, junction: Int) -> Point {
  junction_point(street, junction).moved(48.0, -47.0)
}

pub fn pipe_ends(street: Street, pipe: Int) -> (Point, Point) {
  (junction_point(street, street.pipes[pipe].from), junction_point(street, street.pipes[pipe].to))
}

pub fn pipe_point(street: Street, pipe: Int) -> Point {
  (from, to) = pipe_ends(street, pipe)
  from.toward(to, 0.5)
}

// A pipe as path data, drawn in the direction of this flow.
pub fn pipe_path(street: Street, pipe: Int, flow: Int = 0) -> Text {
  (from, to) = pipe_ends(street, pipe)
  if flow < 0 { "M{to.x} {to.y}L{from.x} {from.y}" } else { "M{from.x} {from.y}L{to.x} {to.y}" }
}

pub fn network_path(street: Street) -> Text {
  List.filled_by(street.pipes.size, pipe => pipe_path(street, pipe)).join("")
}
