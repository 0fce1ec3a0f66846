import ./plan { read_plan }

const corner = read_plan("""
  [12] 8>7 (1)  4   (2H)
  6        3^1      2
  (3)  5   (0H) 7   (3)
  """)

fn ledger_of(sheet: Sheet, members: [Int]) -> Ledger {
  Ledger.of(corner, sheet, List.filled_by(6, j => members.has(j)))
}

test "a ledger counts the pipes that cross, and not those within" {
  expect ledger_of(Sheet(corner), [1, 2])
    == Ledger { piped_in: 8, used: 3, unmarked: 1, blanks: 1, room_in: 2, room_out: 2 }
  expect ledger_of(Sheet(corner), [0, 3, 4]) == Ledger {
    piped_out: 8,
    supplied: 12,
    used: 3,
    unmarked: 1,
    blanks: 1,
    room_in: 7,
    room_out: 7,
  }
}

test "water that's piped in isn't set off against water that's piped out" {
  sheet = Sheet {
    flows: [7, 4, -5, -1, 2, none, none],
    marks: [:shut, :shut, :open, :shut, :open, :shut],
  }

  ledger = ledger_of(sheet, [0, 1, 2])
  expect ledger == Ledger { piped_in: 6, piped_out: 2, supplied: 12, used: 3, drawn: 3 }
  expect (ledger.arriving(), ledger.leaving(), ledger.surplus()) == (18, 8, 10)
}

test "only an open hydrant draws" {
  sheet = Sheet { ..Sheet(corner), marks: [:shut, :shut, :open, :shut, :shut, :shut] }
  ledger = ledger_of(sheet, [0, 1, 2, 3, 4, 5])
  expect ledger == Ledger { supplied: 12, used: 9, drawn: 3 }
  expect ledger.surplus() == 0
}

test "a blank pipe has no room in the direction that would close a loop" {
  // Water runs B2, B1, C1, C2, so the pipe from C2 back to B2 can't run west.
  sheet = Sheet { ..Sheet(corner), flows: [7, 4, none, -1, 2, none, none] }
  expect ledger_of(sheet, [5])
    == Ledger { piped_in: 2, used: 3, blanks: 1, room_in: 7, room_out: 0 }
}

expect ledger_of(Sheet(corner), []) == Ledger {}
