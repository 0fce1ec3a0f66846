test "a plan gives its junctions row by row, and its pipes in reading order" {
  street = read_plan("""
    (0H) 5<3 [7]
    .        4v4
    (1)  3   (3)
    """)
  expect (street.columns, street.rows(), street.draw) == (2, 2, 3)
  expect street.junctions == [
    Junction { has_hydrant: true },
    Junction { supply: 7 },
    Junction { demand: 1 },
    Junction { demand: 3 },
  ]
  expect street.pipes == [
    Pipe { from: 0, to: 1, capacity: 5, meter: -3 },
    Pipe { from: 1, to: 3, capacity: 4, meter: 4 },
    Pipe { from: 2, to: 3, capacity: 3 },
  ]
  expect street.pipes.map(pipe => street.runs_east(pipe)) == [true, false, true]
  expect (street.name_of(1), street.name_of(2)) == ("B1", "A2")
}

expect read_plan("[3] 0 (3)") fails BadPlan { word: "0" }
expect read_plan("[3] 4?3 (3)") fails BadPlan { word: "4?3" }
expect read_plan("[5] 4>5 (5)") fails BadPlan { word: "4>5" }
expect read_plan("[4] 4>4 (4)").pipes[0].meter == 4
expect read_plan("[3] 4 3") fails BadPlan { word: "3" }
