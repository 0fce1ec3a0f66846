import test_tabs { css, open_tab }
import ./helpers { hydrant, junction, pipe }

with test_tabs

test "the map shows each clue of the street in the address" {
  tab = open_tab("/?street=meter-row")
  expect tab.title() == "Meter Row · Where the Water Went"
  expect tab.texts(css("[data-junction]")) == ["12", "1", "2", "3", "2", "1"]
  expect tab.texts(css("[data-pipe] text")) == ["≤9", "≤7", "≤6", "1", "≤3", "≤5", "≤3"]
  expect tab.texts(css("[data-hydrant]")) == ["?", "?"]
  expect tab.name_of(hydrant("A2")) == "Hydrant A2, unmarked"
  expect tab.name_of(junction("A1")) == "Tower A1, supplies 12, unfinished"
  expect tab.name_of(pipe("B1–B2")) == "Meter B1–B2, holds 3, 1 south"
  expect tab.attribute(css("#map .arrow"), "transform") == "rotate(90)"
  expect tab.attribute(css("#map .current"), "d") == "M272 100L272 272"
}

test "an address that names no street opens the first" {
  expect open_tab(each("/", "/?street=nowhere")).is_visible("Tap Lane")
}
