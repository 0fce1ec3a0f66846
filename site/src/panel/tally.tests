import test_tabs { BrowserTab, css, open_tab }
import ../helpers {
  drag_through, hydrant, junction, pencil, pencil_tower, pencil_way, pipe, state_of, text_of, write,
}

with test_tabs

// --- What crosses a boundary ---

test "a ring totals what crosses it, and keeps up as the sheet is written" {
  tab = open_tab("/?street=meter-row")
  drag_through(tab, [(30.0, 30.0), (530.0, 12.0), (530.0, 170.0), (30.0, 170.0)])
  tab.pointer_up()
  expect text_of(tab, "#tally h3, #tally output") == "3 circled | 8 over"
  expect text_of(tab, "#tally dl")
    == "Arrives 12 Piped in 0 Towers 12 | Goes 4 Piped out 1 Houses 3 Open hydrants 0"
  expect text_of(tab, "#tally p")
    == "1 blank pipe could carry up to 7 in or 7 out. | 1 unmarked hydrant could draw 3."
  expect text_of(tab, "[data-pipe]:has(.crossing) text") == "≤7 | 1 | ≤3"

  write(tab, "A1–B1", "9 east")
  expect text_of(tab, "#tally output") == "8 over"
  tab.click(hydrant("C1"))
  write(tab, "A1–A2", "2 north")
  expect text_of(tab, "#tally dl")
    == "Arrives 14 Piped in 2 Towers 12 | Goes 7 Piped out 1 Houses 3 Open hydrants 3"
  expect tab.is_visible("Nothing is left to settle, so a pipe or a mark is wrong.")
  tab.click("5 south")
  expect text_of(tab, "#tally output, #tally p") == "Even | Every drop is accounted for."
}

test "junctions join and leave the circle one at a time, even far apart" {
  tab = open_tab("/?street=meter-row")
  for name in ["C1", "B1", "A2", "B1"] { tab.click(junction(name)) }
  expect text_of(tab, "#tally h3, #tally output") == "2 circled | 5 short"
  expect text_of(tab, "#tally p")
    == "3 blank pipes could carry up to 18 in or 18 out. | "
      + "2 unmarked hydrants could draw 3 each."
  expect (tab.attribute(css(".boundary"), "d") else "").starts_with("M487 14Q530 14 530 57")
  tab.click("Clear the circle")
  expect tab.is_visible("Circle some junctions") and tab.attribute(css(".boundary"), "d") == ""
}

test "the tally leaves out room that would close a loop, and says so" {
  tab = open_tab("/?street=meter-row")
  write(tab, "A1–B1", "7 east")
  write(tab, "A2–B2", "1 west")
  tab.click(junction("A1"))
  expect tab.texts(css("#tally p")) == [
    "1 blank pipe could carry up to 0 in or 7 out.",
    "A1–A2 can't run north without closing a loop.",
  ]
}

// --- Ranges, and boundaries that can't balance ---

const stuck = "This boundary can't balance."

// Circles just these junctions, and returns all that the tally says of them.
fn remarks_on(tab: BrowserTab, names: Str) -> List<Text> {
  tab.press("escape")
  for name in names.words() { tab.press_in(junction(name), "enter") }
  tab.texts(css("#tally :is(output, p)"))
}

test "the tally adds the least and the most where ranges narrow them" {
  tab = open_tab("/?street=ledger-square")
  pencil_tower(tab)
  expect text_of(tab, "#progress") == "0 of 9 balanced"
  expect remarks_on(tab, "B2") == [
    "24 over",
    "3 blank pipes could carry up to 25 in or 25 out.",
    "Your ranges make that 22 to 25 out.",
  ]
  expect remarks_on(tab, "A2") == [
    "2 short",
    "3 blank pipes could carry up to 18 in or 18 out.",
    "Your ranges make that 1 out to 18 in.",
  ]
  expect remarks_on(tab, "A2 B2") == [
    "22 over",
    "4 blank pipes could carry up to 25 in or 25 out.",
    "Your ranges make that 5 to 25 out.",
  ]
  expect remarks_on(tab, "A1") == ["2 short", "2 blank pipes could carry up to 10 in or 10 out."]
}

test "one-way ranges rule out what would close a loop, but leave the blank pipes' room alone" {
  room = "1 blank pipe could carry up to 7 in or 7 out."
  tab = open_tab("/?street=meter-row")
  tab.press_in(pipe("A1–B1"), "7")
  pencil_way(tab, "A2–B2", "west")
  expect remarks_on(tab, "A1") == ["5 over", room, "Your ranges make that 0 to 7 out."]
  pencil_way(tab, "A1–A2", "north")
  expect remarks_on(tab, "A1") == ["5 over", room, stuck]
  pencil(tab, "A2–B2", "0, dry", "5 west")
  expect remarks_on(tab, "A1") == ["5 over", room, "Your ranges make that 1 to 7 in.", stuck]
}

test "a boundary can't balance if no possible amount suits its hydrant, open or shut" {
  tab = open_tab("/?street=meter-row")
  pencil(tab, "B1–C1", "3 east", "4 east")
  expect remarks_on(tab, "C1") == [
    "2 short",
    "1 blank pipe could carry up to 6 in or 6 out.",
    "Your ranges make that 3 to 4 in.",
    "1 unmarked hydrant could draw 3.",
    stuck,
  ]
  pencil(tab, "B1–C1", "3 east", "5 east")
  for (mark, is_stuck) in [("unmarked", false), ("open", false), ("shut", true)] {
    expect state_of(tab, hydrant("C1")) == mark and tab.is_visible(stuck) == is_stuck
    tab.press_in(hydrant("C1"), "enter")
  }
}

test "the tally says that a boundary can't balance even on a sheet with no ranges" {
  tab = open_tab("/?street=ledger-square")
  tab.press_in(hydrant("B3"), "enter")
  expect remarks_on(tab, "B3")
    == ["10 short", "2 blank pipes could carry up to 9 in or 9 out.", stuck]
}

test "the tally says it can't balance if only a hydrant is left to settle, but not if nothing is" {
  tab = open_tab("/?street=meter-row")
  tab.press_in(pipe("B1–C1"), "4")
  expect remarks_on(tab, "C1") == ["2 over", "1 unmarked hydrant could draw 3.", stuck]
  tab.press_in(hydrant("C1"), "enter")
  expect remarks_on(tab, "C1")
    == ["1 short", "Nothing is left to settle, so a pipe or a mark is wrong."]
}
