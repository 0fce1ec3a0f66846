import test_tabs { css, open_tab }
import ../helpers { junction, pencil_way, pipe, state_of, text_of }

with test_tabs

test "one press pencils a direction, which the map shows with the capacity" {
  (name, way, turn, figures) = each(
    ("A2–B2", "west", "rotate(180)", "1–5 | ≤5"),
    ("A2–B2", "east", "rotate(0)", "1–5 | ≤5"),
    ("A1–A2", "north", "rotate(270)", "1–7 | ≤7"),
    ("A1–A2", "south", "rotate(90)", "1–7 | ≤7"),
  )
  tab = open_tab("/?street=meter-row")
  pencil_way(tab, name, way)
  expect text_of(tab, "[data-pipe='{name}'] text") == figures
  expect tab.attribute(css("#map .range path"), "transform") == turn
  expect state_of(tab, pipe(name)).ends_with(way)

  // Only the meter has water in it.
  expect tab.count(css("#map .water")) == 1 and tab.count(css("#map .arrow")) == 1
}

test "a pencilled pipe is still blank, so its junctions aren't judged" {
  tab = open_tab("/?street=tap-lane")
  pencil_way(tab, "A1–B1", "east")
  expect tab.name_of(pipe("A1–B1")) == "Pipe A1–B1, holds 9, blank, pencilled 1 to 9 east"
  expect text_of(tab, "#pad .prompt") == "Pencilled 1 to 9 east."
  expect state_of(tab, junction("A1")) == "unfinished" and tab.is_disabled("Erase")
}

test "writing any amount covers a range, and Erase uncovers it" {
  tab = open_tab("/?street=meter-row")
  pencil_way(tab, "B1–C1", "east")
  tab.click("5 west")
  expect tab.name_of(pipe("B1–C1")) == "Pipe B1–C1, holds 6, 5 west"
  expect tab.count(css("#map .range")) == 0 and tab.count(css("#pad footer button:enabled")) == 0
  tab.click("Erase")
  expect state_of(tab, pipe("B1–C1")) == "pencilled 1 to 6 east"
  expect tab.count(css("#map .range")) == 1
}

test "each change to a range is one step of Undo" {
  tab = open_tab("/?street=meter-row")
  pencil_way(tab, "B1–C1", "east")
  for button in ["Pencil east", "Pencil west", "Rub out"] { tab.click(button) }
  for state in ["blank", "pencilled 1 to 6 west", "pencilled 1 to 6 east"] {
    expect state_of(tab, pipe("B1–C1")) == state
    tab.click("Undo")
  }

  expect state_of(tab, pipe("B1–C1")) == "blank" and tab.is_disabled("Undo")
}

test "Start over clears a covered range too" {
  tab = open_tab("/?street=meter-row")
  pencil_way(tab, "B1–C1", "east")
  for button in ["5 east", "Start over"] { tab.click(button) }
  expect state_of(tab, pipe("B1–C1")) == "blank" and tab.is_disabled("Start over")
}
