import ./plan { read_plan }
import ./street { Pipe }

const two_blocks = read_plan("""
  (0)  1  (0)  1  (0)
  1       1       1
  (0)  1  (0)  1  (0)
  """)

test "a loop is listed in the order that the water takes" {
  sheet = Sheet { ..Sheet(two_blocks), flows: [1, 1, -1, none, 1, -1, -1] }
  expect find_loop(two_blocks, sheet) == some([0, 1, 4, 6, 5, 2])
  expect find_route(two_blocks, sheet, 1, 5) == some([1, 4])
}

test "a dry pipe breaks a loop" {
  sheet = Sheet { ..Sheet(two_blocks), flows: [1, 1, 0, none, 1, -1, -1] }
  expect find_loop(two_blocks, sheet) is none
  expect find_route(two_blocks, sheet, 3, 0) is none
}

// Two blocks have just three rings, so their loops can be spelled out.
test "every way to fill two blocks has a loop just when one of its rings circles" {
  for code in 0..3.pow(7) {
    flows = List.filled_by(7, pipe => code / 3.pow(pipe) % 3 - 1)
    west = flows[0] + flows[3] - flows[5] - flows[2]
    east = flows[1] + flows[4] - flows[6] - flows[3]
    circles = west.abs() == 4 or east.abs() == 4 or (west + east).abs() == 6

    var sheet = Sheet(two_blocks)
    for pipe, flow in flows { sheet.write(two_blocks, pipe, flow) }
    expect (find_loop(two_blocks, sheet) is not none) == circles
  }
}

const boulevard = read_plan("""
  (0)  1  (0)  1  (0)  1  (0)  1  (0)
  1       1       1       1       1
  (0)  1  (0)  1  (0)  1  (0)  1  (0)
  1       1       1       1       1
  (0)  1  (0)  1  (0)  1  (0)  1  (0)
  1       1       1       1       1
  (0)  1  (0)  1  (0)  1  (0)  1  (0)
  """)

// What a pipe carries if one unit runs clockwise round the rectangle between two corners.
fn clockwise_flow(pipe: Pipe, north_west: Int, south_east: Int) -> Int {
  (left, top, right, bottom) = (north_west % 5, north_west / 5, south_east % 5, south_east / 5)
  (column, row) = (pipe.from % 5, pipe.from / 5)
  if boulevard.runs_east(pipe) {
    if left <= column < right { Int(row == top) - Int(row == bottom) } else { 0 }
  } else {
    if top <= row < bottom { Int(column == right) - Int(column == left) } else { 0 }
  }
}

test "a loop round any rectangle of a boulevard is found, whichever way it turns" {
  turn = each(1, -1)
  for north_west in 0..20 {
    for south_east in 0..20 {
      if south_east % 5 <= north_west % 5 or south_east / 5 <= north_west / 5 { continue }
      var sheet = Sheet(boulevard), ring = List<Size>()
      for i, pipe in boulevard.pipes {
        sheet.write(boulevard, i, turn * clockwise_flow(pipe, north_west, south_east))
        if sheet.flow(i) != 0 { ring.push(i) }
      }

      expect find_loop(boulevard, sheet)?.sorted() == ring
      sheet.write(boulevard, ring[0], -sheet.flow(ring[0]))
      expect find_loop(boulevard, sheet) is none
    }
  }
}
