import ../rules/street { Junction }

const grid = Street { columns: 3, junctions: List.filled(9, Junction {}), pipes: [], draw: 3 }

fn group_of(members: [Int]) -> List<Bool> { List.filled_by(9, j => members.has(j)) }

test "a ring catches the same junctions backward, or drawn twice over" {
  ring =
    [(50.0, 50.0), (320.0, 60.0), (330.0, 150.0), (40.0, 160.0)].map(((x, y)) => Point { x, y })
  expect junctions_inside(grid, ring) == [0, 1]
  expect junctions_inside(grid, ring.reversed()) == [0, 1]
  expect junctions_inside(grid, ring + ring) == [0, 1]
  expect junctions_inside(grid, ring[..2]) == []
}

expect boundary_path(grid, group_of([0]))
  == "M143 14Q186 14 186 57L186 143Q186 186 143 186L57 186Q14 186 14 143L14 57Q14 14 57 14Z"

test "a boundary has no fence between neighbors, and has a second ring round a hole" {
  expect fences_round(grid, group_of([0, 1])).size == 6
  expect boundary_path(grid, group_of([0, 1, 2, 3, 5, 6, 7, 8])).bytes.count(c => c == 'Z') == 2
  expect boundary_path(grid, group_of([])) == ""
}
