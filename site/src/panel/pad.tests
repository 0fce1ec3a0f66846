import test_tabs { css, open_tab }
import ../helpers {
  hydrant, junction, pencil, pencil_way, pipe, state_of, text_of, write, write_meter_row,
}

with test_tabs

// --- Pencilling a direction ---

test "one press pencils a direction, which the map shows with the capacity" {
  (name, way, turn, figures) = each(
    ("A2–B2", "west", "rotate(180)", "1–5 | ≤5"),
    ("A2–B2", "east", "rotate(0)", "1–5 | ≤5"),
    ("A1–A2", "north", "rotate(270)", "1–7 | ≤7"),
    ("A1–A2", "south", "rotate(90)", "1–7 | ≤7"),
  )
  tab = open_tab("/?street=meter-row")
  pencil_way(tab, name, way)
  expect text_of(tab, "[data-pipe='{name}'] text") == figures
  expect tab.attribute(css("#map .range path"), "transform") == turn
  expect state_of(tab, pipe(name)).ends_with(way)

  // Only the meter has water in it.
  expect tab.count(css("#map .water")) == 1 and tab.count(css("#map .arrow")) == 1
}

test "a pencilled pipe is still blank, so its junctions aren't judged" {
  tab = open_tab("/?street=tap-lane")
  pencil_way(tab, "A1–B1", "east")
  expect tab.name_of(pipe("A1–B1")) == "Pipe A1–B1, holds 9, blank, pencilled 1 to 9 east"
  expect text_of(tab, "#pad .prompt") == "Pencilled 1 to 9 east."
  expect state_of(tab, junction("A1")) == "unfinished" and tab.is_disabled("Erase")
}

test "a meter's pad has no pencil" {
  tab = open_tab("/?street=ledger-square")
  tab.focus(pipe("A3–B3"))
  expect text_of(tab, "#pad h3") == "Meter A3–B3" and tab.count(css("#pad button")) == 0
}

// --- Pencilling a range by its ends ---

test "after Range, two amounts are its ends, and one Undo takes it back" {
  (one, other, words, figures, arrows) = each(
    ("3 east", "4 east", "3 to 4 east", "3–4", 1),
    ("5 west", "0, dry", "0 to 5 west", "0–5", 1),
    ("3 east", "2 west", "2 west to 3 east", "2 | 3", 2),
    ("1 west", "1 west", "1 to 1 west", "1–1", 1),
    ("0, dry", "0, dry", "0 to 0", "0–0", 0),
  )
  tab = open_tab("/?street=meter-row")
  pencil(tab, "B1–C1", one, other)
  expect state_of(tab, pipe("B1–C1")) == "pencilled {words}"
  expect text_of(tab, "#map .range text") == figures
    and tab.count(css("#map .range path")) == arrows
  tab.click("Undo")
  expect state_of(tab, pipe("B1–C1")) == "blank" and tab.is_disabled("Undo")
}

test "the pad says which end it's waiting for, and writes again once it has both" {
  tab = open_tab("/?street=meter-row")
  tab.focus(pipe("B1–C1"))
  for (button, prompt) in [
    ("Range", "Pick one end of the range."),
    ("3 east", "From 3 east to what?"),
    ("4 east", "Pencilled 3 to 4 east."),
    ("5 east", "Erase it to use the pencil."),
  ] {
    tab.click(button)
    expect text_of(tab, "#pad .prompt") == prompt
  }

  expect state_of(tab, pipe("B1–C1")) == "5 east"
}

test "the whole capacity is no range" {
  tab = open_tab("/?street=meter-row")
  pencil(tab, "B1–C1", "6 west", "6 east")
  expect tab.is_disabled("Undo") and tab.attribute("Range", "aria-pressed") == "false"
  pencil(tab, "B1–C1", "3 east", "4 east")
  pencil(tab, "B1–C1", "6 east", "6 west")
  expect state_of(tab, pipe("B1–C1")) == "blank" and tab.is_disabled("Start over")
}

test "a range that's half made is given up, and writing then takes no more presses" {
  tab = open_tab("/?street=meter-row")
  pencil_way(tab, "A1–B1", "east")
  tab.focus(pipe("B1–C1"))
  for button in ["Range", "3 east"] { tab.click(button) }
  tab.click(each("Range", "Undo", pipe("B1–C1"), pipe("A2–B2")))
  tab.click("2 east")
  expect text_of(tab, "#map .tag:not(.metered) .amount") == "2"
  expect not tab.name_of(pipe("B1–C1")).contains("pencilled")
}

// --- Writing over a range, and taking it back ---

test "writing any amount covers a range, and Erase uncovers it" {
  tab = open_tab("/?street=meter-row")
  pencil_way(tab, "B1–C1", "east")
  tab.click("5 west")
  expect tab.name_of(pipe("B1–C1")) == "Pipe B1–C1, holds 6, 5 west"
  expect tab.count(css("#map .range")) == 0 and tab.count(css("#pad footer button:enabled")) == 0
  tab.click("Erase")
  expect state_of(tab, pipe("B1–C1")) == "pencilled 1 to 6 east"
  expect tab.count(css("#map .range")) == 1
}

test "a range of just the true amount doesn't solve a street" {
  tab = open_tab("/?street=meter-row")
  pencil(tab, "B1–C1", "3 east", "4 east")
  write_meter_row(tab, last: "1 west")
  tab.click(hydrant("C1"))
  expect text_of(tab, "#progress") == "3 of 6 balanced"
  write(tab, "B2–C2", "Erase")
  pencil(tab, "B2–C2", "1 east", "1 east")
  expect tab.count(css(".fountain, #report")) == 0
    and text_of(tab, "#progress") == "3 of 6 balanced"
  tab.click("1 east")
  expect tab.count(css(".fountain")) == 1 and tab.count(css("#map .range")) == 0
}

test "each change to a range is one step of Undo" {
  tab = open_tab("/?street=meter-row")
  pencil_way(tab, "B1–C1", "east")
  for button in ["Pencil east", "Pencil west", "Rub out"] { tab.click(button) }
  for state in ["blank", "pencilled 1 to 6 west", "pencilled 1 to 6 east"] {
    expect state_of(tab, pipe("B1–C1")) == state
    tab.click("Undo")
  }

  expect state_of(tab, pipe("B1–C1")) == "blank" and tab.is_disabled("Undo")
}

test "Start over clears a covered range too" {
  tab = open_tab("/?street=meter-row")
  pencil_way(tab, "B1–C1", "east")
  for button in ["5 east", "Start over"] { tab.click(button) }
  expect state_of(tab, pipe("B1–C1")) == "blank" and tab.is_disabled("Start over")
}
