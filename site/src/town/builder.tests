test "every street has its clues, a culprit and an innocent hydrant" (scale: Scale, number: u32) {
  puzzle = build(scale, number)
  street = puzzle.street
  expect street.junctions.size == scale.columns * scale.rows
  expect street.junctions.count(junction => junction.supply > 0) == scale.towers
  expect street.junctions.count(junction => junction.has_hydrant) == scale.hydrants
  expect street.pipes.count(pipe => pipe.meter is not none) == scale.meters
  expect 0 < puzzle.answer.marks.count(mark => mark == :open) < scale.hydrants
}

test "a number names one street" {
  expect build(:lane, 7).street == build(:lane, 7).street
  expect build(:lane, 7).street != build(:lane, 8).street
}
