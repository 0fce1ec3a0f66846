import test_tabs { css, open_tab }
import ./helpers {
  hydrant, junction, pencil, pencil_way, pipe, press_all, state_of, text_of, write, write_meter_row,
}

with test_tabs

// --- Pipes and hydrants ---

test "the pad offers each amount up to the capacity, and the map shows what's written" {
  tab = open_tab("/?street=tap-lane")
  write(tab, "A2–B2", "2 west")
  expect tab.texts(css("#pad .amounts button")) == ["1", "2", "3", "1", "2", "3"]
  expect tab.attribute("2 west", "aria-pressed") == "true"
  expect text_of(tab, "[data-pipe='A2–B2'] text") == "2 | ≤3"
  expect tab.attribute(css("#map .arrow"), "transform") == "rotate(180)"
  expect tab.attribute(css("#map .current"), "d") == "M272 272L100 272"
  expect tab.attribute(css("#map .water"), "stroke-width") == "7"
  expect tab.attribute(css("#map .hollow:has(+ .water)"), "stroke-width") == "9"
  expect tab.count(css(".heading[style*='180deg'] ~ [aria-label='2 west']")) == 1
  expect state_of(tab, junction("A2")) == "1 over"

  tab.click("0, dry")
  expect text_of(tab, "#map .unbalanced") == "1 short" and tab.count(css("#map .current")) == 0
  expect text_of(tab, "#progress") == "0 of 6 balanced"
  tab.click("1 west")
  expect text_of(tab, "#progress") == "1 of 6 balanced" and tab.count(css(".watered")) == 1
  tab.click("Erase")
  expect state_of(tab, pipe("A2–B2")) == "blank" and state_of(tab, junction("A2")) == "unfinished"
}

test "a hydrant shows what it draws once it's marked" {
  tab = open_tab("/?street=lasso-close")
  expect text_of(tab, "#draw") == "An open hydrant draws 4"
  for (mark, bubble) in [("open", "4"), ("shut", "0"), ("unmarked", "?")] {
    tab.click(hydrant("B1"))
    expect state_of(tab, hydrant("B1")) == mark and tab.texts(hydrant("B1")) == [bubble]
  }
}

test "a meter can't be written over" {
  tab = open_tab("/?street=meter-row")
  tab.click(pipe("B1–B2"))
  expect tab.is_visible("It reads 1 south, and that can't be changed.")
  press_all(tab, "2 up backspace")
  expect state_of(tab, pipe("B1–B2")) == "1 south" and tab.is_disabled("Undo")
}

// --- The tools ---

test "Undo takes back each change once, and Start over too" {
  tab = open_tab("/?street=tap-lane")
  write(tab, "A1–B1", "8 east")
  tab.click("8 east")
  tab.click("Start over")
  expect state_of(tab, pipe("A1–B1")) == "blank" and tab.is_disabled("Start over")
  tab.click("Undo")
  expect state_of(tab, pipe("A1–B1")) == "8 east"
  tab.press("ctrl+z")
  expect state_of(tab, pipe("A1–B1")) == "blank" and tab.is_disabled("Undo")
  tab.click("Redo")
  expect state_of(tab, pipe("A1–B1")) == "8 east"
}

// --- Loops ---

test "a loop is lit up until it's broken" {
  tab = open_tab("/?street=meter-row")
  write(tab, "A1–B1", "2 east")
  write(tab, "A2–B2", "1 west")
  write(tab, "A1–A2", "3 north")
  expect text_of(tab, "#progress") == "Water can't flow around a closed loop."
  expect tab.count(css("#map .looping")) == 4
  tab.click("3 south")
  expect tab.count(css("#map .looping")) == 0
}

test "a loop in the far corner of the largest street is lit up" {
  tab = open_tab("/?street=heatwave-hill")
  write(tab, "D4–E4", "1 east")
  write(tab, "E3–E4", "1 north")
  write(tab, "D3–E3", "1 west")
  expect text_of(tab, "#progress") == "Water can't flow around a closed loop."
  expect tab.count(css("#map .looping")) == 4
  for side in ["M616 444L788 444", "M616 444L616 616", "M788 444L788 616", "M616 616L788 616"] {
    expect tab.count(css("#map .looping[d='{side}']")) == 1
  }
}

test "a loop of written water and one-way ranges is lit, but not one that may be dry" {
  tab = open_tab("/?street=meter-row")
  tab.press_in(pipe("A1–B1"), "7")
  pencil_way(tab, "A2–B2", "west")
  expect tab.count(css("#map .looping")) == 0
  pencil_way(tab, "A1–A2", "north")
  expect text_of(tab, "#progress") == "Water can't flow around a closed loop."
  expect tab.count(css("#map .looping")) == 4 and tab.count(css("#map .lit .range")) == 2
  pencil(tab, "A2–B2", each("0, dry", "1 east"), "5 west")
  expect tab.count(css("#map :is(.looping, .lit)")) == 0
}

test "a covered range is no part of a loop" {
  tab = open_tab("/?street=meter-row")
  for (name, way) in [("A1–B1", "east"), ("A2–B2", "west"), ("A1–A2", "north")] {
    pencil_way(tab, name, way)
  }

  for (button, lit) in [("0, dry", 0), ("5 south", 0), ("Erase", 4)] {
    tab.click(button)
    expect tab.count(css("#map .looping")) == lit
  }
}

// --- Progress ---

test "the page asks for the open hydrants only while no junction is over or short" {
  tab = open_tab("/?street=meter-row")
  write_meter_row(tab, last: "1 west")
  expect text_of(tab, "#progress") == "2 of 6 balanced"
  tab.click("1 east")
  expect text_of(tab, "#progress") == "Now mark the open hydrants."
}

test "the page gives the count when it's a mark that leaves a junction over or short" {
  (clicks, name, standing) = each((1, "A2", "3 short"), (2, "C1", "3 over"))
  tab = open_tab("/?street=meter-row")
  for _ in 0..clicks { tab.click(hydrant(name)) }
  write_meter_row(tab)
  expect state_of(tab, junction(name)) == standing
  expect text_of(tab, "#progress") == "4 of 6 balanced"
}
