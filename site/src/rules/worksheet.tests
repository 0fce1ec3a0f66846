import ./plan { read_plan }

const lane = read_plan("[6] 7>6 (1H) 4 (2)")

fn pencilled(pipe: Size, one: Flow, other: Flow) -> Worksheet {
  var work = Worksheet(Sheet(lane))
  work.pencil(lane, pipe, Range.between(one, other))
  work
}

test "a range's ends come in either order, and may be equal" {
  expect pencilled(1, 3, -2).ranges == [none, Range { least: -2, most: 3 }]
  expect pencilled(1, 4, 4).ranges == [none, Range { least: 4, most: 4 }]
}

test "a meter takes no range, and nor does a pipe that's too narrow for it" {
  (pipe, one, other) = each((0, 5, 7), (1, 0, 5), (1, -5, 0))
  expect pencilled(pipe, one, other) == Worksheet(Sheet(lane))
}

test "pencilling the whole capacity rubs out a range" {
  var work = pencilled(1, 1, 2)
  work.pencil(lane, 1, Range.between(-4, 4))
  expect work == Worksheet(Sheet(lane))
}

test "writing covers a range, which stays as it was until it's uncovered" {
  var work = pencilled(1, 1, 2)
  work.sheet.write(lane, 1, -3)
  work.pencil(lane, 1, each(none, some(Range.between(0, 1))))
  expect work.range_on(1) is none and work.sheet.flows[1] == -3
  work.sheet.write(lane, 1, none)
  expect work.range_on(1) == Range { least: 1, most: 2 }
}

test "ranges that couldn't have been pencilled don't fit" {
  expect pencilled(1, -4, 3).fits(lane)
  ranges: List<Range?> = each(
    [none],
    [Range.between(6, 6), none],
    [none, Range.between(1, 5)],
    [none, Range.between(-4, 4)],
  )
  expect not Worksheet { sheet: Sheet(lane), ranges }.fits(lane)
}
