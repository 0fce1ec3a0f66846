import ./plan { read_plan }

const two_blocks = read_plan("""
  (0)  1  (0)  1  (0)
  1       1       1
  (0)  1  (0)  1  (0)
  """)

test "a loop is listed in the order that the water takes" {
  sheet = Sheet { ..Sheet(two_blocks), flows: [1, 1, -1, none, 1, -1, -1] }
  expect find_loop(two_blocks, sheet) == some([0, 1, 4, 6, 5, 2])
  expect find_route(two_blocks, sheet, 1, 5) == some([1, 4])
}

test "a dry pipe breaks a loop" {
  sheet = Sheet { ..Sheet(two_blocks), flows: [1, 1, 0, none, 1, -1, -1] }
  expect find_loop(two_blocks, sheet) is none
  expect find_route(two_blocks, sheet, 3, 0) is none
}

// Two blocks have just three rings, so their loops can be spelled out.
test "every way to fill two blocks has a loop just when one of its rings circles" {
  for code in 0..3.pow(7) {
    flows = List.filled_by(7, pipe => code / 3.pow(pipe) % 3 - 1)
    west = flows[0] + flows[3] - flows[5] - flows[2]
    east = flows[1] + flows[4] - flows[6] - flows[3]
    circles = west.abs() == 4 or east.abs() == 4 or (west + east).abs() == 6

    var sheet = Sheet(two_blocks)
    for pipe, flow in flows { sheet.write(two_blocks, pipe, flow) }
    expect (find_loop(two_blocks, sheet) is not none) == circles
    expect runs_downhill(two_blocks, sheet) == not circles
  }
}
