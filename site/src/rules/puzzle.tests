import ./plan { read_plan }

test "a ring is settled by its capacities" {
  street = read_plan("""
    [8]  4  (1)
    4       9
    (2)  9  (2H)
    """)
  puzzle = Puzzle.of(street) else panic("it wasn't solved")
  expect puzzle.answer == Sheet { flows: [4, 4, 3, 2], marks: [:shut, :shut, :shut, :open] }
  expect puzzle.is_solved_by(puzzle.answer) and not puzzle.is_solved_by(Sheet(street))
}

test "a street with two ways to send the water is no puzzle" {
  street = read_plan("""
    [8]  5  (1)
    4       9
    (2)  9  (2H)
    """)
  expect Puzzle.of(street) is none
}

test "a street with two suspects is no puzzle, and nor is one whose sums can't work" {
  expect Puzzle.of(read_plan("(0H) 9 [3] 9 (0H)")) is none
  expect Puzzle.of(read_plan("[3] 9 (2)")) is none
  expect Puzzle.of(read_plan("[3] 2 (3)")) is none
}

test "a bottleneck two junctions wide isn't seen one junction at a time" {
  street = read_plan("""
    [5]  3  (1)
    9       9
    [1]  3  (5)
    """)
  expect work_out(street, 1) == Sheet(street)
  expect work_out(street, 2).flows == [3, 2, 2, 3]
}
