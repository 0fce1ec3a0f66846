// Turns a scribbled ring into a group of junctions, and a group into a tidy boundary.
import math { pi }
import ./geometry { Point, block, grid_point, junction_point }
import ../rules/street { Street }

// The ring is closed with a straight line, and may go round more than once.
pub fn junctions_inside(street: Street, ring: [Point]) -> List<Size> {
  street.all_junctions().filter(junction => encloses(ring, junction_point(street, junction)))
}

// About half of a house's width.
const clearance = 25.0

// A drag that wobbles back along a pipe may catch a junction's middle, but not its whole building.
pub fn rings_a_building(street: Street, ring: [Point]) -> Bool {
  junctions_inside(street, ring).any(junction => {
    center = junction_point(street, junction)
    sides = [(clearance, 0.0), (-clearance, 0.0), (0.0, clearance), (0.0, -clearance)]
    sides.all(((dx, dy)) => encloses(ring, center.moved(dx, dy)))
  })
}

// Seen from inside, a ring sweeps through whole turns. Seen from outside, its sweeps cancel out.
fn encloses(ring: [Point], center: Point) -> Bool {
  var swept = 0.0
  for i, point in ring {
    a = point.moved(-center.x, -center.y)
    b = ring[(i + 1) % ring.size].moved(-center.x, -center.y)
    swept += (a.x * b.y - a.y * b.x).atan2(a.x * b.x + a.y * b.y)
  }

  swept.abs() > pi
}

// Each junction sits in a square plot. A post is the northwest corner of the plot at its column and
// row, and a fence runs from one post to the next with the group on its right.
data Post { column: Int, row: Int }
data Fence { from: Post, to: Post }

fn Post.point(self) -> Point { grid_point(@column, @row).moved(-block / 2.0, -block / 2.0) }

// The group's boundary as path data. It cuts each crossing pipe at its tag, and no other pipe.
pub fn boundary_path(street: Street, group: [Bool]) -> Text {
  var unused = fences_round(street, group), path = ""
  while not unused.is_empty() {
    var ring: List<Fence> = [unused.remove(0)]
    while unused.find_where(fence => fence.from == ring[ring.size - 1].to) is some(next) {
      ring.push(unused.remove(next))
    }

    path += rounded_path(ring)
  }

  path
}

fn fences_round(street: Street, group: [Bool]) -> List<Fence> {
  var fences = List<Fence>()
  for junction, is_inside in group {
    if not is_inside { continue }
    posts = [(0, 0), (1, 0), (1, 1), (0, 1)].map(((east, south)) => Post {
      column: junction % street.columns + east,
      row: junction / street.columns + south,
    })

    for i, from in posts { fences.push(Fence { from, to: posts[(i + 1) % 4] }) }
  }

  // Two plots that touch have put up the same fence from opposite ends, and neither needs it.
  fences.filter(fence => not fences.has(Fence { from: fence.to, to: fence.from }))
}

// How much of each fence is given to the curve at either end.
const rounding = 0.25

fn rounded_path(ring: [Fence]) -> Text {
  var path = ""
  for i, fence in ring {
    post = fence.to.point()
    before = post.toward(fence.from.point(), rounding)
    after = post.toward(ring[(i + 1) % ring.size].to.point(), rounding)
    path += if i == 0 { "M" } else { "L" }
    path += "{before.x} {before.y}Q{post.x} {post.y} {after.x} {after.y}"
  }

  path + "Z"
}
