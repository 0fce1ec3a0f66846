import ./plan { read_plan }

const lane = read_plan("[6] 7>6 (1H) 4 (2)")

test "a fresh sheet has the meter readings and nothing else" {
  expect Sheet(lane) == Sheet { flows: [6, none], marks: [:shut, :unmarked, :shut] }
  expect Sheet(lane).fits(lane) and not Sheet(lane).is_complete()
}

test "a pipe takes up to its capacity either way, and a meter can't be changed" {
  var sheet = Sheet(lane)
  sheet.write(lane, 1, -4)
  sheet.write(lane, 1, 5)
  sheet.write(lane, 1, -5)
  sheet.write(lane, 0, 5)
  sheet.write(lane, 0, none)
  expect sheet.flows == [6, -4]
  sheet.write(lane, 1, none)
  expect sheet == Sheet(lane)
}

test "a hydrant turns open, shut and unmarked, and a house doesn't turn" {
  var sheet = Sheet(lane)
  for mark in [Mark.open, Mark.shut, Mark.unmarked] {
    sheet.turn_hydrant(lane, 1)
    sheet.turn_hydrant(lane, 2)
    expect sheet.marks == [:shut, mark, :shut]
  }
}

test "a sheet from some other street doesn't fit" {
  expect not Sheet { ..Sheet(lane), flows: [6] }.fits(lane)
  expect not Sheet { ..Sheet(lane), flows: [5, none] }.fits(lane)
  expect not Sheet { ..Sheet(lane), marks: [:open, :open, :shut] }.fits(lane)
}
