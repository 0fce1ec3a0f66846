import test_tabs { css, open_tab, role }
import ./helpers { hydrant, junction, pipe, press_all, state_of, text_of, write_tap_lane }

with test_tabs

test "the map shows each clue of the street in the address" {
  tab = open_tab("/?street=meter-row")
  expect tab.title() == "Meter Row · Where the Water Went"
  expect tab.texts(css("[data-junction]")) == ["12", "1", "2", "3", "2", "1"]
  expect tab.texts(css("[data-pipe] text")) == ["≤9", "≤7", "≤6", "1", "≤3", "≤5", "≤3"]
  expect tab.texts(css("[data-hydrant]")) == ["?", "?"]
  expect tab.name_of(hydrant("A2")) == "Hydrant A2, unmarked"
  expect tab.name_of(junction("A1")) == "Tower A1, supplies 12, unfinished"
  expect tab.name_of(pipe("B1–B2")) == "Meter B1–B2, holds 3, 1 south"
  expect tab.attribute(css("#map .arrow"), "transform") == "rotate(90)"
  expect tab.attribute(css("#map .current"), "d") == "M272 100L272 272"
}

test "Tap Lane is solved by the moves in README.md" {
  tab = open_tab("/?street=tap-lane")
  write_tap_lane(tab)
  expect text_of(tab, "#progress") == "Now mark the open hydrants."
  tab.click(junction("B2"))
  expect text_of(tab, "#tally output, #tally dl > :first-child") == "3 over | Arrives 6 | Goes 3"
  tab.click(hydrant("B2"))
  expect text_of(tab, "#report p")
    == "The hydrant at B2 was open, and took 3 of the street's 8 units."
}

test "an address that names no street opens the first" {
  expect open_tab(each("/", "/?street=nowhere")).is_visible("Tap Lane")
}

test "the help uses this street's draw, and keys pressed there don't reach the map" {
  tab = open_tab("/?street=lasso-close")
  tab.click(pipe("A1–B1"))
  tab.click("How to play")
  expect tab.has_text(role(:dialog), "An open one, which draws 4")
  expect tab.has_text(role(:dialog), "Only the open ones have to be marked.")
  press_all(tab, "3 escape")
  expect tab.count(role(:dialog)) == 0 and state_of(tab, pipe("A1–B1")) == "blank"
}

test "the legend and the help explain a range" {
  tab = open_tab("/")
  expect tab.texts(css("[aria-label='Key'] li:has(.range) .range text")) == ["3–4", "2", "3"]
  expect tab.has_text(css("[aria-label='Key']"), "Pencilled as 2 west to 3 east")
  tab.click("How to play")
  for words in ["Pencilled as 3 to 4 east", "press Range and then the two ends", "Pencil a range"] {
    expect tab.has_text(role(:dialog), words)
  }
}

test "random use never breaks the page" {
  set_time_limit(120s)
  open_tab(each("/", "/?street=boulevard-5")).run_random_steps(80)
}
