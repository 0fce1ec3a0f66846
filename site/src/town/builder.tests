import ./round { stops }

test "every street has its clues, a culprit and an innocent hydrant" (scale: Scale, number: u32) {
  puzzle = build(scale, number)
  street = puzzle.street
  expect street.junctions.size == scale.columns * scale.rows
  expect street.junctions.count(junction => junction.supply > 0) == scale.towers
  expect street.junctions.count(junction => junction.has_hydrant) == scale.hydrants
  expect street.pipes.count(pipe => pipe.meter is not none) == scale.meters
  expect 0 < puzzle.answer.marks.count(mark => mark == :open) < scale.hydrants
}

test "a number names one street" {
  expect build(:lane, 7).street == build(:lane, 7).street
  expect build(:lane, 7).street != build(:lane, 8).street
}

// People share numbered streets and have sheets saved for them, so they mustn't change by accident.
// These stops were copied from the builder.
test "a number names the street that it always has" {
  for (scale, number, stop) in [
    (Scale.lane, 98, 4),
    (Scale.avenue, 307, 7),
    (Scale.boulevard, 1024, 11),
  ] {
    drawn = stops[stop].street()

    // A plan lists its pipes line by line, and the builder junction by junction.
    pipes = drawn.pipes.sorted_by(pipe => pipe.from)
    expect build(scale, number).street == Street { ..drawn, pipes }
  }
}
