import test_tabs { css, open_blank_tab, open_tab }
import ./helpers {
  edit_save, hand_over, hydrant, pencil_way, pipe, press_all, saved_text, state_of, store_save,
  text_of, write,
}
import ./rules/sheet { Mark }
import ./rules/street { Flow }

with test_tabs

test "each street keeps its own sheet, and the page opens at the latest" {
  tab = open_tab("/?street=tap-lane")
  write(tab, "A1–B1", "8 east")
  tab.visit("/?street=meter-row")
  expect state_of(tab, pipe("A1–B1")) == "blank"
  tab.click(hydrant("A2"))
  tab.visit("/")
  expect tab.address() == "/?street=meter-row" and state_of(tab, hydrant("A2")) == "open"
  tab.visit("/?street=tap-lane")
  expect state_of(tab, pipe("A1–B1")) == "8 east"
}

test "two tabs share a sheet, and Undo in one can't erase the other's work" {
  (first, second) = (open_tab("/"), open_tab("/"))
  write(first, "A1–B1", "8 east")
  write(second, "B1–C1", "4 east")
  expect state_of(first, pipe("B1–C1")) == "4 east" and state_of(second, pipe("A1–B1")) == "8 east"
  expect first.is_disabled("Undo") and second.is_enabled("Undo")
}

test "a tab on another street leaves this one alone" {
  (first, second) = (open_tab("/"), open_tab("/?street=narrow-way"))
  write(first, "A1–B1", "8 east")
  write(second, "A1–B1", "5 west")
  expect state_of(first, pipe("A1–B1")) == "8 east" and first.is_enabled("Undo")
}

test "a damaged save gives a fresh sheet" {
  tab = open_blank_tab()
  damaged = each("nonsense", `{"sheets":{"tap-lane":{"flows":[1],"marks":["open"]}}}`)
  store_save(tab, damaged)
  tab.visit("/")
  expect state_of(tab, pipe("A1–B1")) == "blank"
}

test "the game goes on when storage is full" {
  tab = open_tab("/")
  tab.set_storage_full(true)
  tab.press_in(pipe("A1–B1"), "8")
  tab.press_in(pipe("B1–C1"), "4")
  expect state_of(tab, pipe("A1–B1")) == "8 east" and state_of(tab, pipe("B1–C1")) == "4 east"
}

test "a save is passed over if it overfills a pipe, changes a meter or opens a house" {
  (onward, meter, tower, shown) = each<(Flow?, Flow, Mark, Text)>(
    (none, 1, :shut, "9 east"),
    (7, 1, :shut, "blank"),
    (none, 2, :shut, "blank"),
    (none, 1, :open, "blank"),
  )
  sheet = Sheet {
    flows: [9, onward, none, meter, none, none],
    marks: [tower, :shut, :open, :shut, :shut, :shut],
  }

  tab = open_blank_tab()
  store_save(tab, json.fill(`{"sheets":{"meter-row":?}}`, sheet))
  tab.visit("/?street=meter-row")
  expect state_of(tab, pipe("A1–B1")) == shown
}

test "one street's damaged sheet doesn't take the others with it" {
  tab = open_tab("/?street=tap-lane")
  tab.press_in(pipe("A1–B1"), "8")
  tab.visit("/?street=meter-row")
  tab.press_in(pipe("A1–B1"), "9")
  edit_save(tab, "[9,", "[10,")
  tab.reload()
  expect state_of(tab, pipe("A1–B1")) == "blank"
  tab.visit("/?street=tap-lane")
  expect state_of(tab, pipe("A1–B1")) == "8 east"
}

test "whichever part of a sheet is damaged, the other sheets and the ticks outlast the next save" {
  shape = each(`?`, `{"flows":?}`, `{"flows":[?],"marks":[]}`, `{"flows":[],"marks":[?]}`)
  damaged = shape.replace("?", each("null", "10", "0.5", `"ajar"`, "[[]]"))
  tab = open_blank_tab()
  store_save(
    tab,
    json.fill(
      `{"sheets":{"meter-row":?,"tap-lane":?},"solved":["tap-lane"],"latest":"meter-row"}`,
      json.decode<json.RawJson>(damaged),
      Place.stop(0).load().answer,
    ),
  )
  tab.visit("/")
  tab.press_in(pipe("A1–B1"), "7")

  book = json.decode<Notebook>(saved_text(tab) else "")
  expect book.sheets.get("tap-lane") == Place.stop(0).load().answer and book.solved == ["tap-lane"]
  expect book.sheets.get("meter-row")?.flows == [7, none, none, 1, none, none]
}

test "a tab that slept through another's work doesn't write over it" {
  other = open_tab("/?street=tap-lane", browser: "other")
  other.press_in(pipe("A1–B1"), "8")
  tab = open_tab("/?street=tap-lane")
  store_save(tab, saved_text(other) else panic("nothing was saved"), is_heard: false)
  tab.press_in(pipe("B1–C1"), "1")
  tab.reload()
  expect state_of(tab, pipe("A1–B1")) == "8 east" and state_of(tab, pipe("B1–C1")) == "1 east"
}

// Meter Row, as it was saved when its innocent A2 still had to be marked.
const earlier_save = `{"sheets":{"meter-row":{"flows":[7,5,5,1,2,1],`
  + `"marks":["shut","shut","open","unmarked","shut","shut"]}},"solved":[],"latest":"narrow-way"}`

test "an earlier save with just its open hydrant marked opens as solved, and is ticked for good" {
  tab = open_blank_tab()
  store_save(tab, earlier_save)
  if each(true, false) {
    tab.visit("/?street=meter-row")
  } else {
    tab.visit("/")
    for target in ["Streets", "Meter Row"] { tab.click(target) }
  }

  expect tab.count(css(".fountain")) == 1 and state_of(tab, hydrant("A2")) == "shut"
  tab.click("Streets")
  expect text_of(tab, "a.solved") == "2. Meter Row"

  // Looking at a street isn't writing on it, so the latest is as it was.
  tab.visit("/")
  expect tab.address() == "/?street=narrow-way"
  tab.visit("/?street=meter-row")
  for target in ["Start over", "Streets"] { tab.click(target) }
  expect text_of(tab, "a.solved") == "2. Meter Row"
}

test "an earlier save still opens as solved when there's no room to save its tick" {
  tab = open_blank_tab()
  store_save(tab, earlier_save)
  tab.set_storage_full(true)
  tab.visit("/?street=meter-row")
  tab.click("Streets")
  expect tab.count(css(".fountain")) == 1 and text_of(tab, "a.solved") == "2. Meter Row"
}

test "a covered range is saved too, and each street keeps its own" {
  tab = open_tab("/?street=meter-row")
  pencil_way(tab, "A1–B1", "west")
  tab.click("7 east")
  tab.visit("/?street=narrow-way")
  expect state_of(tab, pipe("A1–B1")) == "blank"
  pencil_way(tab, "A1–B1", "east")
  tab.visit("/?street=meter-row")
  write(tab, "A1–B1", "Erase")
  expect state_of(tab, pipe("A1–B1")) == "pencilled 1 to 9 west"
}

test "a sheet that was saved before there were ranges opens with its pipes and marks" {
  tab = open_blank_tab()
  store_save(tab, earlier_save.replace("7,5,5", "7,null,5"))
  tab.visit("/?street=meter-row")
  expect state_of(tab, pipe("A1–B1")) == "7 east" and state_of(tab, hydrant("C1")) == "open"
  expect state_of(tab, pipe("B1–C1")) == "blank" and tab.count(css("#map .range")) == 0
}

test "damaged ranges are passed over, and their sheet and other streets' ranges are kept" {
  tab = open_tab("/?street=tap-lane")
  pencil_way(tab, "A1–B1", "east")
  tab.visit("/?street=meter-row")
  tab.press_in(pipe("A1–B1"), "7")
  pencil_way(tab, "B1–C1", "east")
  damaged = each(
    `{"least":1,"most":7}`,
    `{"least":1,"most":10}`,
    `{"least":2,"most":1}`,
    `{"least":-6,"most":6}`,
    `"east"`,
    `null,null`,
  )
  edit_save(tab, `{"least":1,"most":6}`, damaged)
  tab.reload()
  expect state_of(tab, pipe("A1–B1")) == "7 east" and state_of(tab, pipe("B1–C1")) == "blank"
  tab.press_in(hydrant("A2"), "enter")
  tab.visit("/?street=tap-lane")
  expect state_of(tab, pipe("A1–B1")) == "pencilled 1 to 9 east"
}

type Move = write | erase | pencil | mark | undo | redo | start_over | take_hint

// Gets a tab ready for any move, has another tab save `theirs`, and then tries the move. It returns
// what's saved after that, and what the map shows after an Undo.
fn outcome_of(move: Move, theirs: Sheet, is_heard: Bool) -> (Text?, Text) {
  tab = open_tab("/?street=meter-row", browser: "{is_heard}")
  tab.press_in(pipe("B2–C2"), "1")
  press_all(tab, "2 ctrl+z h h")

  ranges: List<Range?> = [none, Range.between(3, 4), none, none, none, none]
  hand_over(tab, "meter-row", theirs, ranges: ranges, is_heard: is_heard)
  match move {
    :write => {
      tab.focus(pipe("A1–B1"))
      tab.click("7 east")
    }
    :erase => tab.press_in(pipe("A1–A2"), "backspace")
    :pencil => {
      tab.focus(pipe("A1–B1"))
      if tab.is_enabled("Pencil east") { tab.click("Pencil east") }
    }
    :mark => tab.press_in(hydrant("A2"), "enter")
    :undo => tab.press("ctrl+z")
    :redo => tab.press("ctrl+shift+z")
    :start_over => tab.click("Start over")
    :take_hint => if tab.is_visible("Write it in") { tab.click("Write it in") }
  }

  kept = saved_text(tab)
  tab.press("ctrl+z")
  (kept, text_of(tab, "#map .piece"))
}

test "every move does the same, whether or not its tab heard the latest save" {
  street = Place.stop(1).load().street
  var theirs = Sheet(street)
  theirs.turn_hydrant(street, 2)
  flows = each([0, 0, 0, 1, 0, 0], [-9, 7, -6, 1, 5, -3])
  for i, flow in flows {
    if flow != 0 { theirs.write(street, i, flow) }
  }

  move = each(Move.all)
  expect outcome_of(move, theirs, false) == outcome_of(move, theirs, true)
}
