import test_tabs { css, open_tab }
import ../helpers {
  drag_through, hydrant, junction, pipe, solve_by_hints, state_of, text_of, write, write_meter_row,
  write_tap_lane,
}

with test_tabs

// --- When a street is solved ---

test "the street erupts once the last mark is made, and a stray touch can't spoil it" {
  tab = open_tab("/?street=tap-lane")
  write_tap_lane(tab)
  expect text_of(tab, "#progress") == "Now mark the open hydrants."
  expect tab.count(css(".fountain")) == 0
  tab.click(hydrant("B2"))
  expect text_of(tab, "#report p")
    == "The hydrant at B2 was open, and took 3 of the street's 8 units."

  tab.click(hydrant("B2"))
  drag_through(tab, [(186.0, 100.0), (140.0, 100.0)])
  tab.pointer_up()
  tab.press("5")
  expect tab.attribute(css(".fountain"), "transform") == "translate(320 225)"
  tab.click("Undo")
  expect tab.count(css(".fountain, #report")) == 0
}

test "marking the open hydrant finishes a street, and the innocent one then shows as shut" {
  tab = open_tab("/?street=meter-row")
  write_meter_row(tab)
  expect tab.count(css(".fountain, #report")) == 0
  expect state_of(tab, hydrant("C1")) == "unmarked" and state_of(tab, hydrant("A2")) == "unmarked"
  tab.click(hydrant("C1"))
  for _ in ["before a reload", "and after"] {
    expect tab.count(css(".fountain")) == 1 and state_of(tab, hydrant("A2")) == "shut"
    expect text_of(tab, "#progress") == "6 of 6 balanced"
    expect text_of(tab, "#report p")
      == "The hydrant at C1 was open, and took 3 of the street's 12 units."
    tab.reload()
  }
}

test "putting the last pipe right finishes a street too" {
  tab = open_tab("/?street=meter-row")
  tab.click(hydrant("C1"))
  write_meter_row(tab, last: "1 west")
  expect tab.count(css(".fountain")) == 0 and state_of(tab, hydrant("A2")) == "unmarked"
  tab.click("1 east")
  expect tab.count(css(".fountain")) == 1 and state_of(tab, hydrant("A2")) == "shut"

  // The tally agrees with the map about the hydrant that the player left.
  tab.click(junction("A2"))
  expect text_of(tab, "#tally output, #tally p") == "Even | Every drop is accounted for."
}

test "while an open hydrant is still to be found, the unmarked ones stay undecided" {
  tab = open_tab("/?street=ledger-square")
  for (name, choice) in [
    ("A1–B1", "3 east"), ("B1–C1", "3 west"), ("A1–A2", "5 north"), ("C1–C2", "4 north"),
    ("A2–B2", "9 west"), ("B2–C2", "8 east"), ("A2–A3", "2 south"), ("B2–B3", "7 south"),
    ("C2–C3", "2 south"), ("B3–C3", "1 east"),
  ] {
    write(tab, name, choice)
  }

  tab.click(hydrant("B1"))
  expect tab.count(css(".fountain, #report")) == 0
  for name in ["A3", "B3"] {
    expect state_of(tab, hydrant(name)) == "unmarked"
      and state_of(tab, junction(name)) == "unfinished"
  }

  tab.click(hydrant("A3"))
  expect tab.count(css(".fountain")) == 2 and state_of(tab, hydrant("B3")) == "shut"
}

test "a street doesn't erupt while water circles, though every junction has its tick" {
  tab = open_tab("/?street=roundabout-road")
  for (name, choice) in [
    ("A1–B1", "9 east"), ("B1–C1", "5 east"), ("A1–A2", "9 south"), ("B1–B2", "2 south"),
    ("C1–C2", "2 south"), ("B2–C2", "1 west"), ("A2–A3", "5 south"), ("B2–B3", "1 south"),
    ("C2–C3", "2 north"), ("A3–B3", "3 east"),
  ] {
    write(tab, name, choice)
  }

  for name in ["A2", "B2", "B2", "C2"] { tab.click(hydrant(name)) }
  expect tab.count(css("#map .stamp.balanced")) == 9 and tab.count(css(".fountain, #report")) == 0
  expect text_of(tab, "#progress") == "Water can't flow around a closed loop."
}

test "one Undo takes back the winning move and the hydrants that it shut" {
  tab = open_tab("/?street=meter-row")
  write_meter_row(tab)
  for target in [hydrant("C1"), "Undo"] { tab.click(target) }
  expect ["A1–B1", "B1–C1", "A1–A2", "A2–B2", "B2–C2"].map(name => state_of(tab, pipe(name)))
    == ["7 east", "5 east", "5 south", "2 east", "1 east"]
  expect state_of(tab, hydrant("C1")) == "unmarked" and state_of(tab, hydrant("A2")) == "unmarked"
  expect tab.count(css(".fountain, #report")) == 0
  tab.click("Redo")
  expect tab.count(css(".fountain")) == 1 and state_of(tab, hydrant("A2")) == "shut"
  tab.click("Undo")
  tab.reload()
  expect tab.count(css(".fountain")) == 0 and state_of(tab, hydrant("A2")) == "unmarked"
}

// --- The report, and the next street ---

test "only the open hydrants spray" {
  tab = open_tab("/?street=ledger-square")
  solve_by_hints(tab)
  expect tab.count(css(".fountain")) == 2
  expect text_of(tab, "#report p")
    == "The hydrants at B1 and A3 were open, and took 8 of the street's 24 units."
}

test "hints solve a numbered street, whose report leads on to the next number" {
  tab = open_tab("/?street=lane-7")
  expect text_of(tab, ".signpost h2, #draw, #advice h3")
    == "Larch Lane | An open hydrant draws 3 | Lane no. 7"
  expect tab.name_of(junction("B2")) == "Tower B2, supplies 21, unfinished"
  solve_by_hints(tab)
  expect tab.texts(css("#report :is(p, a)")) == [
    "The hydrants at A2 and A3 were open, and took 6 of the street's 21 units.",
    "On to Magnolia Lane",
  ]
}

test "the last street of the round leads on to the first boulevard" {
  set_time_limit(120s)
  tab = open_tab("/?street=heatwave-hill")
  solve_by_hints(tab)
  expect text_of(tab, "#report p")
    == "The hydrants at A2, B2, D3 and E3 were open, and took 12 of the street's 45 units."
  tab.click("On to Birch Boulevard")
  expect tab.address() == "/?street=boulevard-1" and text_of(tab, "#advice h3") == "Boulevard no. 1"
}

test "the next street starts clean" {
  tab = open_tab("/?street=tap-lane")
  write_tap_lane(tab)
  tab.click(hydrant("B2"))
  tab.click(junction("A1"))
  tab.click("On to Meter Row")
  expect tab.address() == "/?street=meter-row" and text_of(tab, "#progress") == "0 of 6 balanced"
  expect tab.is_disabled("Undo") and tab.is_visible("Circle some junctions")
}
