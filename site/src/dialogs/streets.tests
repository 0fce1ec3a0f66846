import test_tabs { css, open_tab, role }
import ../helpers { hydrant, junction, pipe, state_of, text_of, write, write_tap_lane }

with test_tabs

test "a solved street stays ticked, even once it's started over" {
  tab = open_tab("/")
  write_tap_lane(tab)
  tab.click("Streets")
  expect tab.count(css("dialog a")) == 12 and tab.count(css("a.solved")) == 0
  for target in ["Close", hydrant("B2"), "Start over", "Streets"] { tab.click(target) }
  expect text_of(tab, "a.solved") == "1. Tap Lane"
}

test "moving to a smaller street drops the hint, the circle and the selection" {
  tab = open_tab("/?street=heatwave-hill")
  write(tab, "A3–A4", "3 south")
  for target in ["Hint", pipe("D4–E4"), "Streets", "Tap Lane"] { tab.click(target) }
  expect text_of(tab, "#advice h3, #pad h3, #tally h3")
    == "Street 1 of 12 | Write on the map | Circle some junctions"
  expect tab.count(role(:dialog)) == 0 and tab.is_disabled("Undo")
  tab.back()
  expect state_of(tab, junction("A3")) == "balanced"
}

test "a new street's address gives a friend the same street" {
  tab = open_tab("/")
  tab.click("Streets")
  tab.click("Avenue, 4 by 4")
  expect tab.address().starts_with("/?street=avenue-") and tab.count(css("[data-junction]")) == 16
  friend = open_tab(tab.address(), browser: "friend")
  expect text_of(friend, "#map text") == text_of(tab, "#map text")
}
