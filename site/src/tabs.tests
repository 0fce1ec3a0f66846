// Two tabs share what is saved, and neither may lose the other's work.
import test_tabs { css, open_tab }
import ./helpers {
  drag_through, edit_save, follow_hint, hand_over, highlighted, hydrant, is_circled, junction, pipe,
  press_all, saved_text, spotlit, state_of, store_save, text_of, write, write_meter_row,
  write_tap_lane,
}
import ./rules/sheet { Sheet }
import ./rules/worksheet { Range }
import ./town/places { Place }

with test_tabs

// --- Tabs that hear each other ---

test "two tabs share a sheet, and Undo in one can't erase the other's work" {
  (first, second) = (open_tab("/"), open_tab("/"))
  write(first, "A1–B1", "8 east")
  write(second, "B1–C1", "4 east")
  expect state_of(first, pipe("B1–C1")) == "4 east" and state_of(second, pipe("A1–B1")) == "8 east"
  expect first.is_disabled("Undo") and second.is_enabled("Undo")
}

test "a tab on another street leaves this one alone" {
  (first, second) = (open_tab("/"), open_tab("/?street=narrow-way"))
  write(first, "A1–B1", "8 east")
  write(second, "A1–B1", "5 west")
  expect state_of(first, pipe("A1–B1")) == "8 east" and first.is_enabled("Undo")
}

test "a move in another tab keeps the highlight, but clears the circle and Undo" {
  (first, second) = (open_tab("/?street=meter-row"), open_tab("/?street=meter-row"))
  for target in [junction("A1"), pipe("B1–C1")] { first.click(target) }
  first.press("4")
  expect is_circled(first, "A1") and first.is_enabled("Undo")
  write(second, "A1–B1", "7 east")
  expect state_of(first, pipe("A1–B1")) == "7 east" and highlighted(first) == "B1–C1"
  expect not is_circled(first, "A1") and first.is_disabled("Undo")
  first.press("5")
  for tab in [first, second] { expect state_of(tab, pipe("B1–C1")) == "5 east" }
}

test "once another tab solves the street, the highlight goes and no key writes or pencils" {
  (first, second) = (open_tab("/?street=meter-row"), open_tab("/?street=meter-row"))
  first.click(pipe("B1–C1"))
  press_all(first, "p 3")
  write_meter_row(second)
  second.click(hydrant("C1"))
  expect first.is_visible(css("#report")) and highlighted(first) is none
  press_all(first, "4 p 1 2 backspace")
  expect state_of(first, pipe("B1–C1")) == "5 east"
  expect first.is_visible(css("#report")) and first.is_disabled("Undo")
}

test "when two tabs show a hint, taking it in one puts it away in the other" {
  (first, second) = (open_tab("/?street=tap-lane"), open_tab("/?street=tap-lane"))
  for button in ["Hint", "Explain"] {
    first.click(button)
    second.click(button)
  }

  second.click("Write it in")
  expect state_of(first, pipe("A1–B1")) == "8 east" and not first.is_visible("Write it in")
  expect follow_hint(first).ends_with("So B1–C1 carries 1 east.")
  expect state_of(second, pipe("B1–C1")) == "1 east"
}

test "a hint unmarks nothing once another tab has changed the mark" {
  (first, second) = (open_tab("/?street=meter-row"), open_tab("/?street=meter-row"))
  for target in [hydrant("A2"), "Hint"] { first.click(target) }
  is_heard = each(true, false)
  if is_heard {
    second.click(hydrant("A2"))
  } else {
    edit_save(first, "open", "shut", is_heard: false)
    first.click("Unmark it")
  }

  expect state_of(first, hydrant("A2")) == "shut" and spotlit(first) is none
}

test "a pull that's let go after another tab has solved the street doesn't spoil it" {
  (first, second) = (open_tab("/?street=tap-lane"), open_tab("/?street=tap-lane"))
  write_tap_lane(second)
  drag_through(first, [(186.0, 100.0), (140.0, 100.0)])
  second.click(hydrant("B2"))
  first.pointer_up()
  expect state_of(first, pipe("A1–B1")) == "8 east" and first.count(css(".fountain")) == 1
}

// --- A tab that was asleep ---

test "a tab that slept through another's work doesn't write over it" {
  other = open_tab("/?street=tap-lane", browser: "other")
  other.press_in(pipe("A1–B1"), "8")
  tab = open_tab("/?street=tap-lane")
  store_save(tab, saved_text(other) else panic("nothing was saved"), is_heard: false)
  tab.press_in(pipe("B1–C1"), "1")
  tab.reload()
  expect state_of(tab, pipe("A1–B1")) == "8 east" and state_of(tab, pipe("B1–C1")) == "1 east"
}

type Move = write | erase | pencil | mark | undo | redo | start_over | take_hint

// Gets a tab ready for any move, has another tab save `theirs`, and then tries the move. It returns
// what's saved after that, and what the map shows after an Undo.
fn outcome_of(move: Move, theirs: Sheet, is_heard: Bool) -> (Text?, Text) {
  tab = open_tab("/?street=meter-row", browser: "{is_heard}")
  tab.press_in(pipe("B2–C2"), "1")
  press_all(tab, "2 ctrl+z h h")

  ranges: List<Range?> = [none, Range.between(3, 4), none, none, none, none]
  hand_over(tab, "meter-row", theirs, ranges: ranges, is_heard: is_heard)
  match move {
    :write => {
      tab.focus(pipe("A1–B1"))
      tab.click("7 east")
    }
    :erase => tab.press_in(pipe("A1–A2"), "backspace")
    :pencil => {
      tab.focus(pipe("A1–B1"))
      if tab.is_enabled("Pencil east") { tab.click("Pencil east") }
    }
    :mark => tab.press_in(hydrant("A2"), "enter")
    :undo => tab.press("ctrl+z")
    :redo => tab.press("ctrl+shift+z")
    :start_over => tab.click("Start over")
    :take_hint => if tab.is_visible("Write it in") { tab.click("Write it in") }
  }

  kept = saved_text(tab)
  tab.press("ctrl+z")
  (kept, text_of(tab, "#map .piece"))
}

test "every move does the same, whether or not its tab heard the latest save" {
  street = Place.stop(1).load().street
  var theirs = Sheet(street)
  theirs.turn_hydrant(street, 2)
  flows = each([0, 0, 0, 1, 0, 0], [-9, 7, -6, 1, 5, -3])
  for i, flow in flows {
    if flow != 0 { theirs.write(street, i, flow) }
  }

  move = each(Move.all)
  expect outcome_of(move, theirs, false) == outcome_of(move, theirs, true)
}
