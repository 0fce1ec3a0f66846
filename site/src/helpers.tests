import json { Json }
import test_tabs { BrowserTab, css, open_blank_tab }
import ./rules/sheet { Sheet }
import ./rules/worksheet { Range }

// --- Opening the page, and naming its pieces ---

// Buttons are larger on a touch screen, which makes that the tighter fit.
pub fn open_street(slug: Str, size: (Int, Int), has_touch: Bool = true) -> BrowserTab {
  tab = open_blank_tab()
  if has_touch { tab.add_touch_screen() }
  tab.resize(size.0, size.1)
  tab.visit("/?street={slug}")
  tab
}

pub fn pipe(name: Str) -> Text { css("[data-pipe='{name}']") }

pub fn junction(name: Str) -> Text { css("[data-junction='{name}']") }

pub fn hydrant(name: Str) -> Text { css("[data-hydrant='{name}']") }

// --- Reading the page ---

// What a piece of the map says of itself last, such as "3 east", "open" or "2 short".
pub fn state_of(tab: BrowserTab, piece: Str) -> Text {
  (tab.name_of(piece).cut_last(',').1 else "").trim()
}

pub fn text_of(tab: BrowserTab, selector: Str) -> Text { tab.texts(css(selector)).join(" | ") }

// The hydrant that a hint highlights, if any.
pub fn spotlit(tab: BrowserTab) -> Text? {
  if tab.count(css(".spotlight")) == 0 { return none }
  tab.attribute(css(".spotlight"), "data-spotlight")
}

// The name of the pipe that's highlighted, if any, as its pad gives it.
pub fn highlighted(tab: BrowserTab) -> Text? {
  if tab.count(css("#map .selected")) == 0 { return none }
  try text_of(tab, "#pad h3").cut(' ').1
}

pub fn is_circled(tab: BrowserTab, name: Str) -> Bool {
  tab.attribute(junction(name), "aria-pressed") == "true"
}

// --- Playing ---

// Presses each key in turn, as in `press_all(tab, "p left 8 9")`.
pub fn press_all(tab: BrowserTab, keys: Str) {
  for key in keys.words() { tab.press(key) }
}

// Presses the pointer at the first of these points on the map, and drags it through the rest. The
// junctions are at 100, 272, 444 and so on, both across and down.
pub fn drag_through(tab: BrowserTab, points: [(F64, F64)]) {
  for i, (x, y) in points {
    tab.point_at(css("#map"), x, y)
    if i == 0 { tab.pointer_down() }
  }
}

// The wheel turns the notes first, if they scroll, and then the page.
pub fn scroll_to_end(tab: BrowserTab) {
  for _ in 0..2 { tab.scroll_by(css(".notes"), 0.0, 5000.0) }
}

// Writes on a pipe with the pad, as in `write(tab, "A1–B1", "3 east")`.
pub fn write(tab: BrowserTab, name: Str, choice: Str) {
  tab.click(pipe(name))
  tab.click(choice)
}

// Pencils just a direction with the pad, as in `pencil_way(tab, "A1–B1", "west")`.
pub fn pencil_way(tab: BrowserTab, name: Str, way: Str) {
  tab.press_in(pipe(name), "enter")
  tab.click("Pencil {way}")
}

// Pencils a range with the pad, as in `pencil(tab, "A1–B1", "2 west", "3 east")`.
pub fn pencil(tab: BrowserTab, name: Str, one: Str, other: Str) {
  tab.press_in(pipe(name), "enter")
  for button in ["Range", one, other] { tab.click(button) }
}

// Asks for a hint and takes it, and returns its explanation.
pub fn follow_hint(tab: BrowserTab) -> Text {
  tab.click("Hint")
  tab.click("Explain")
  explanation = tab.texts(css("#advice p")).join(" ")
  tab.click("Write it in")
  explanation
}

pub fn solve_by_hints(tab: BrowserTab) {
  while tab.is_enabled("Hint") { _ = follow_hint(tab) }
}

// --- Sheets that several tests begin with ---

// These are README.md's first five moves, which leave only the hydrant to mark.
pub fn write_tap_lane(tab: BrowserTab) {
  write(tab, "A1–B1", "8 east")
  write(tab, "B1–C1", "1 east")
  write(tab, "B1–B2", "6 south")
  write(tab, "A2–B2", "1 west")
  write(tab, "B2–C2", "1 east")
}

// Leaves C1, which is open, and A2, which isn't. B2–C2 is written last, and is rightly 1 east.
pub fn write_meter_row(tab: BrowserTab, last: Str = "1 east") {
  write(tab, "A1–B1", "7 east")
  write(tab, "B1–C1", "5 east")
  write(tab, "A1–A2", "5 south")
  write(tab, "A2–B2", "2 east")
  write(tab, "B2–C2", last)
}

// These are "the tower's ranges" on Ledger Square.
pub fn pencil_tower(tab: BrowserTab) {
  pencil(tab, "A2–B2", "8 west", "9 west")
  pencil(tab, "B2–C2", "7 east", "8 east")
  pencil(tab, "B2–B3", "7 south", "8 south")
}

// --- What's saved ---

// This is spelled out apart from the page's own, since a new key would lose what people have saved.
const storage_key = "where-the-water-went"

pub fn saved_text(tab: BrowserTab) -> Text? { tab.stored(:local, storage_key) }

// Saves this text as another tab would. A tab that's asleep doesn't hear of it.
pub fn store_save(tab: BrowserTab, text: Str, is_heard: Bool = true) {
  tab.store(:local, storage_key, text, is_heard: is_heard)
}

// Changes some words of what's saved, as an edit by hand would.
pub fn edit_save(tab: BrowserTab, words: Str, replacement: Str, is_heard: Bool = true) {
  text = saved_text(tab) else panic("nothing was saved")
  expect text.contains(words)
  store_save(tab, text.replace(words, replacement), is_heard: is_heard)
}

data Save { sheets: Map<Text, Sheet> = Map(), ranges: Map<Text, List<Range?>> = Map() }
Save is Json

// Saves one street's sheet and ranges, as another tab would.
pub fn hand_over(
  tab: BrowserTab,
  slug: Str,
  sheet: Sheet,
  ranges: [Range?] = [],
  is_heard: Bool = true,
) {
  var save = Save {}
  save.sheets[slug] = sheet
  save.ranges[slug] = ranges
  store_save(tab, json.encode(save), is_heard: is_heard)
}
