import test_tabs { css, open_blank_tab, open_tab }
import ./helpers {
  edit_save, hydrant, pencil, pencil_way, pipe, saved_text, state_of, store_save, text_of, write,
}
import ./rules/sheet { Mark }
import ./rules/street { Flow }

with test_tabs

// --- What's kept ---

test "each street keeps its own sheet, and the page opens at the latest" {
  tab = open_tab("/?street=tap-lane")
  write(tab, "A1–B1", "8 east")
  tab.visit("/?street=meter-row")
  expect state_of(tab, pipe("A1–B1")) == "blank"
  tab.click(hydrant("A2"))
  tab.visit("/")
  expect tab.address() == "/?street=meter-row" and state_of(tab, hydrant("A2")) == "open"
  tab.visit("/?street=tap-lane")
  expect state_of(tab, pipe("A1–B1")) == "8 east"
}

test "a covered range is saved too, and each street keeps its own" {
  tab = open_tab("/?street=meter-row")
  pencil_way(tab, "A1–B1", "west")
  tab.click("7 east")
  tab.visit("/?street=narrow-way")
  expect state_of(tab, pipe("A1–B1")) == "blank"
  pencil_way(tab, "A1–B1", "east")
  tab.visit("/?street=meter-row")
  write(tab, "A1–B1", "Erase")
  expect state_of(tab, pipe("A1–B1")) == "pencilled 1 to 9 west"
}

test "a save has just the sheets, the ranges, the solved streets and the latest" {
  tab = open_tab("/?street=meter-row")
  pencil(tab, "B1–C1", "3 east", "5 east")
  write(tab, "A1–B1", "7 east")
  tab.click(hydrant("C1"))
  expect saved_text(tab)
    == `{"sheets":{"meter-row":{"flows":[7,null,null,1,null,null],`
      + `"marks":["shut","shut","open","unmarked","shut","shut"]}},`
      + `"ranges":{"meter-row":[null,{"least":3,"most":5},null,null,null,null]},`
      + `"solved":[],"latest":"meter-row"}`
}

test "the game goes on when storage is full" {
  tab = open_tab("/")
  tab.set_storage_full(true)
  tab.press_in(pipe("A1–B1"), "8")
  tab.press_in(pipe("B1–C1"), "4")
  expect state_of(tab, pipe("A1–B1")) == "8 east" and state_of(tab, pipe("B1–C1")) == "4 east"
}

// --- Saves from earlier versions ---

// Meter Row, as it was saved when its innocent A2 still had to be marked.
const earlier_save = `{"sheets":{"meter-row":{"flows":[7,5,5,1,2,1],`
  + `"marks":["shut","shut","open","unmarked","shut","shut"]}},"solved":[],"latest":"narrow-way"}`

test "an earlier save with just its open hydrant marked opens as solved, and is ticked for good" {
  tab = open_blank_tab()
  store_save(tab, earlier_save)
  if each(true, false) {
    tab.visit("/?street=meter-row")
  } else {
    tab.visit("/")
    for target in ["Streets", "Meter Row"] { tab.click(target) }
  }

  expect tab.count(css(".fountain")) == 1 and state_of(tab, hydrant("A2")) == "shut"
  tab.click("Streets")
  expect text_of(tab, "a.solved") == "2. Meter Row"

  // Looking at a street isn't writing on it, so the latest is as it was.
  tab.visit("/")
  expect tab.address() == "/?street=narrow-way"
  tab.visit("/?street=meter-row")
  for target in ["Start over", "Streets"] { tab.click(target) }
  expect text_of(tab, "a.solved") == "2. Meter Row"
}

test "an earlier save still opens as solved when there's no room to save its tick" {
  tab = open_blank_tab()
  store_save(tab, earlier_save)
  tab.set_storage_full(true)
  tab.visit("/?street=meter-row")
  tab.click("Streets")
  expect tab.count(css(".fountain")) == 1 and text_of(tab, "a.solved") == "2. Meter Row"
}

test "a sheet that was saved before there were ranges opens with its pipes and marks" {
  tab = open_blank_tab()
  store_save(tab, earlier_save.replace("7,5,5", "7,null,5"))
  tab.visit("/?street=meter-row")
  expect state_of(tab, pipe("A1–B1")) == "7 east" and state_of(tab, hydrant("C1")) == "open"
  expect state_of(tab, pipe("B1–C1")) == "blank" and tab.count(css("#map .range")) == 0
}

// --- Damaged saves ---

test "a damaged save gives a fresh sheet" {
  tab = open_blank_tab()
  damaged = each("nonsense", `{"sheets":{"tap-lane":{"flows":[1],"marks":["open"]}}}`)
  store_save(tab, damaged)
  tab.visit("/")
  expect state_of(tab, pipe("A1–B1")) == "blank"
}

test "a save is passed over if it overfills a pipe, changes a meter or opens a house" {
  (onward, meter, tower, shown) = each<(Flow?, Flow, Mark, Text)>(
    (none, 1, :shut, "9 east"),
    (7, 1, :shut, "blank"),
    (none, 2, :shut, "blank"),
    (none, 1, :open, "blank"),
  )
  sheet = Sheet {
    flows: [9, onward, none, meter, none, none],
    marks: [tower, :shut, :open, :shut, :shut, :shut],
  }

  tab = open_blank_tab()
  store_save(tab, json.fill(`{"sheets":{"meter-row":?}}`, sheet))
  tab.visit("/?street=meter-row")
  expect state_of(tab, pipe("A1–B1")) == shown
}

test "one street's damaged sheet doesn't take the others with it" {
  tab = open_tab("/?street=tap-lane")
  tab.press_in(pipe("A1–B1"), "8")
  tab.visit("/?street=meter-row")
  tab.press_in(pipe("A1–B1"), "9")
  edit_save(tab, "[9,", "[10,")
  tab.reload()
  expect state_of(tab, pipe("A1–B1")) == "blank"
  tab.visit("/?street=tap-lane")
  expect state_of(tab, pipe("A1–B1")) == "8 east"
}

test "whichever part of a sheet is damaged, the other sheets and the ticks outlast the next save" {
  shape = each(`?`, `{"flows":?}`, `{"flows":[?],"marks":[]}`, `{"flows":[],"marks":[?]}`)
  damaged = shape.replace("?", each("null", "10", "0.5", `"ajar"`, "[[]]"))
  tab = open_blank_tab()
  store_save(
    tab,
    json.fill(
      `{"sheets":{"meter-row":?,"tap-lane":?},"solved":["tap-lane"],"latest":"meter-row"}`,
      json.decode<json.RawJson>(damaged),
      Place.stop(0).load().answer,
    ),
  )
  tab.visit("/")
  tab.press_in(pipe("A1–B1"), "7")

  book = json.decode<Notebook>(saved_text(tab) else "")
  expect book.sheets.get("tap-lane") == Place.stop(0).load().answer and book.solved == ["tap-lane"]
  expect book.sheets.get("meter-row")?.flows == [7, none, none, 1, none, none]
}

test "damaged ranges are passed over, and their sheet and other streets' ranges are kept" {
  tab = open_tab("/?street=tap-lane")
  pencil_way(tab, "A1–B1", "east")
  tab.visit("/?street=meter-row")
  tab.press_in(pipe("A1–B1"), "7")
  pencil_way(tab, "B1–C1", "east")
  damaged = each(
    `{"least":1,"most":7}`,
    `{"least":1,"most":10}`,
    `{"least":2,"most":1}`,
    `{"least":-6,"most":6}`,
    `"east"`,
    `null,null`,
  )
  edit_save(tab, `{"least":1,"most":6}`, damaged)
  tab.reload()
  expect state_of(tab, pipe("A1–B1")) == "7 east" and state_of(tab, pipe("B1–C1")) == "blank"
  tab.press_in(hydrant("A2"), "enter")
  tab.visit("/?street=tap-lane")
  expect state_of(tab, pipe("A1–B1")) == "pencilled 1 to 9 east"
}
