import test_tabs { css, open_tab }
import ../helpers {
  follow_hint, hydrant, junction, pencil, pencil_tower, pipe, spotlit, state_of, text_of, write,
  write_meter_row,
}

with test_tabs

// --- Hints that circle a boundary ---

test "a hint asks before it tells, and writes nothing until it's taken" {
  tab = open_tab("/?street=tap-lane")
  tab.press("h")
  expect text_of(tab, "#advice p")
    == "Look at A1. How many of the pipes that cross its boundary are still blank?"
  expect text_of(tab, "#tally h3, #tally output") == "1 circled | 8 over"
  tab.press("h")
  tab.press("h")
  expect tab.is_visible("So A1–B1 carries 8 east.") and state_of(tab, pipe("A1–B1")) == "blank"
  tab.click("Write it in")
  expect state_of(tab, pipe("A1–B1")) == "8 east" and tab.is_visible("Circle some junctions")
}

test "hints give their figures" {
  tab = open_tab("/?street=narrow-way")
  expect follow_hint(tab)
    == "So far, B1 is 13 over. Its blank pipes can take away at most 13, so there's no choice. "
      + "So A1–B1 carries 5 west and B1–C1 carries 8 east."
  expect follow_hint(tab)
    == "So far, A1 is 3 over. Only one pipe across its boundary is blank. So A1–A2 carries 3 south."
  expect follow_hint(tab)
    == "So far, C1 is 7 over. Its blank pipe can take away at most 6, which leaves 1 with "
      + "nowhere else to go. So hydrant C1 is open."
}

test "a hint circles a group when no one junction will do" {
  tab = open_tab("/?street=lasso-close")
  expect follow_hint(tab)
    == "So far, the circled group is 22 over. Its blank pipes can take away at most 20, which "
      + "leaves 2 with nowhere else to go. So hydrant A1 is open."
}

test "a hint can open several hydrants at once" {
  tab = open_tab("/?street=ledger-square")
  expect follow_hint(tab).ends_with("So hydrant B3 is shut.")
  expect follow_hint(tab)
    == "So far, the circled group is 8 over. No blank pipe crosses its boundary, which leaves 8 "
      + "with nowhere else to go. With another hydrant shut, only 4 could be drawn. "
      + "So hydrant B1 is open and hydrant A3 is open."
}

test "a hint says when it rests on the rule against loops" {
  tab = open_tab("/?street=roundabout-road")
  for _ in 0..6 { _ = follow_hint(tab) }
  expect follow_hint(tab)
    == "So far, B2 is 3 short. B2–C2 can't run west without closing a loop. Its blank pipes can "
      + "bring in at most 3, which leaves 0 to spare, and a hydrant draws 3. So hydrant B2 is shut."
}

test "a hint builds on what the player has got right" {
  tab = open_tab("/?street=roundabout-road")
  for _ in 0..6 { _ = follow_hint(tab) }
  for _ in 0..2 { tab.click(hydrant("B2")) }
  expect follow_hint(tab).ends_with(
    "Its blank pipes can bring in at most 3, so there's no choice. "
      + "So B1–B2 carries 3 south and B2–C2 is dry."
  )
}

test "hints finish a street without shutting its innocent hydrant first" {
  tab = open_tab("/?street=narrow-way")
  for _ in 0..6 { _ = follow_hint(tab) }
  expect tab.count(css(".fountain")) == 1 and tab.is_disabled("Hint")
  expect state_of(tab, hydrant("C1")) == "open" and state_of(tab, hydrant("A2")) == "shut"
  tab.click("Undo")
  expect tab.count(css(".fountain")) == 0 and state_of(tab, hydrant("A2")) == "unmarked"
}

// --- Wrong pipes and ranges ---

test "a wrong pipe is pointed out, and can be erased" {
  tab = open_tab("/?street=tap-lane")
  write(tab, "B1–C1", "4 west")
  tab.click("Hint")
  expect text_of(tab, "#advice p") == "The street can't be solved with B1–C1 as 4 west."
  tab.click("Erase it")
  expect state_of(tab, pipe("B1–C1")) == "blank"
}

test "a wrong pipe comes first, then a wrong range, and then the hint for a sheet with no ranges" {
  tab = open_tab("/?street=ledger-square")
  pencil_tower(tab)
  pencil(tab, "A2–B2", "1 west", "8 west")
  tab.press_in(pipe("B3–C3"), "left")
  for button in ["Hint", "Erase it", "Hint"] { tab.click(button) }
  expect state_of(tab, pipe("B3–C3")) == "blank" and text_of(tab, "#pad h3") == "Pipe A2–B2"
  expect text_of(tab, "#advice p") == "The street can't be solved with A2–B2 as 1 to 8 west."
  tab.click("Rub it out")
  expect state_of(tab, pipe("A2–B2")) == "blank"
  expect follow_hint(tab)
    == "So far, B3 is 6 short. Its blank pipes can bring in at most 9, which leaves 3 to spare, "
      + "and a hydrant draws 4. So hydrant B3 is shut."
  expect state_of(tab, pipe("B2–C2")) == "pencilled 7 to 8 east"
  expect state_of(tab, pipe("B2–B3")) == "pencilled 7 to 8 south"
}

test "no hint speaks of a covered range, and taking hints keeps it" {
  tab = open_tab("/?street=meter-row")
  pencil(tab, "B1–C1", "3 east", "4 east")
  tab.click("5 east")
  for _ in 0..2 { expect not follow_hint(tab).contains("3 to 4") }
  tab.press_in(pipe("B1–C1"), "backspace")
  expect state_of(tab, pipe("B1–C1")) == "pencilled 3 to 4 east"
  tab.click("Hint")
  expect text_of(tab, "#advice p") == "The street can't be solved with B1–C1 as 3 to 4 east."

  // The hint goes once the range is put right.
  pencil(tab, "B1–C1", "3 east", "5 east")
  expect text_of(tab, "#advice h3") == "Street 2 of 12"
}

// --- Wrong marks ---

test "a wrong mark comes after a wrong pipe and a wrong range" {
  tab = open_tab("/?street=ledger-square")
  tab.click(hydrant("B3"))
  pencil(tab, "A2–B2", "1 west", "8 west")
  pencil(tab, "B2–C2", "7 east", "8 east")
  write(tab, "B3–C3", "1 west")
  for (remedy, piece, state) in [
    ("Erase it", pipe("B3–C3"), "blank"),
    ("Rub it out", pipe("A2–B2"), "blank"),
    ("Unmark it", hydrant("B3"), "unmarked"),
  ] {
    tab.click("Hint")
    expect state_of(tab, piece) != state
    tab.click(remedy)
    expect state_of(tab, piece) == state
  }

  expect state_of(tab, pipe("B2–C2")) == "pencilled 7 to 8 east"
  tab.click("Hint")
  expect text_of(tab, "#advice p") == "Look at B3. Could it spare enough for a hydrant?"
}

test "a hydrant that's wrongly open is pointed out, and unmarking it is one step of Undo" {
  tab = open_tab("/?street=meter-row")
  tab.click(hydrant("A2"))
  expect spotlit(tab) is none
  tab.click("Hint")
  expect text_of(tab, "#advice p") == "The street can't be solved with hydrant A2 open."
  expect spotlit(tab) == "A2" and state_of(tab, hydrant("A2")) == "open"
  tab.click("Unmark it")
  expect spotlit(tab) is none and state_of(tab, hydrant("A2")) == "unmarked"
  tab.click("Hint")
  expect text_of(tab, "#advice p")
    == "Look at C2. How many of the pipes that cross its boundary are still blank?"
  tab.click("Undo")
  expect state_of(tab, hydrant("A2")) == "open"
}

test "wrong marks are taken by row, and a right one is kept and saved" {
  tab = open_tab("/?street=lemonade-market")
  for name in ["E4", "E1", "D1"] { tab.click(hydrant(name)) }
  for name in ["D1", "E4"] {
    tab.click("Hint")
    expect text_of(tab, "#advice p") == "The street can't be solved with hydrant {name} open."
    tab.click("Unmark it")
    expect state_of(tab, hydrant(name)) == "unmarked" and state_of(tab, hydrant("E1")) == "open"
  }

  tab.reload()
  expect ["D1", "E1", "E4"].map(name => state_of(tab, hydrant(name)))
    == ["unmarked", "open", "unmarked"]
  expect follow_hint(tab).ends_with("So D1–E1 carries 1 east.")
}

test "a hydrant that's wrongly shut is pointed out with the boundary that needs it" {
  tab = open_tab("/?street=narrow-way")
  for target in [hydrant("C1"), hydrant("C1"), "Hint"] { tab.click(target) }
  expect tab.texts(css("#advice p")) == [
    "Without your mark on hydrant C1, the circled group is 12 over. Its blank pipes can take away "
      + "at most 11, which leaves 1 with nowhere else to go.",
    "The street can't be solved with hydrant C1 shut.",
  ]
  expect tab.texts(css("[data-junction][aria-pressed='true']")) == ["13", "1"]
  expect text_of(tab, "#tally p")
    == "2 blank pipes could carry up to 11 in or 11 out. | This boundary can't balance."
  expect spotlit(tab) == "C1" and state_of(tab, hydrant("C1")) == "shut"
  tab.click("Unmark it")
  expect spotlit(tab) is none and state_of(tab, hydrant("C1")) == "unmarked"
  for _ in 0..2 { expect not follow_hint(tab).contains("hydrant") }
  expect follow_hint(tab).ends_with("So hydrant C1 is open.")
}

test "a hydrant that's wrongly shut is passed over while no boundary needs it" {
  tab = open_tab("/?street=lemonade-market")
  for target in [hydrant("C3"), hydrant("C3"), hydrant("E4"), "Hint"] { tab.click(target) }
  expect spotlit(tab) == "E4"
  tab.click("Unmark it")
  expect follow_hint(tab) == follow_hint(open_tab("/?street=lemonade-market", browser: "fresh"))
  expect state_of(tab, hydrant("C3")) == "shut"
}

test "right marks aren't called wrong" {
  tab = open_tab("/?street=ledger-square")
  for name in ["B1", "B3", "B3"] { tab.click(hydrant(name)) }
  tab.click("Hint")
  expect text_of(tab, "#advice p").starts_with("Look at the circled group.")
  expect spotlit(tab) is none
  tab.click("Explain")
  expect text_of(tab, "#advice p").ends_with("So hydrant A3 is open.")
}

test "the tally and the ticks count a wrongly opened hydrant until it's unmarked" {
  tab = open_tab("/?street=narrow-way")
  for _ in 0..5 { _ = follow_hint(tab) }
  tab.press_in(hydrant("A2"), "enter")
  write(tab, "A2–B2", "2 east")
  expect tab.count(css(".fountain")) == 0 and state_of(tab, hydrant("A2")) == "open"
  tab.press_in(junction("A2"), "enter")
  expect text_of(tab, "#tally h3, #tally output") == "1 circled | 3 short"
  tab.click("Hint")
  expect state_of(tab, junction("A2")) == "3 short"
  tab.click("Unmark it")
  expect tab.count(css(".fountain")) == 1 and state_of(tab, hydrant("A2")) == "shut"
}

test "unmarking the last mistake solves the street" {
  tab = open_tab("/?street=meter-row")
  write_meter_row(tab)
  for name in ["A2", "C1"] { tab.click(hydrant(name)) }
  expect text_of(tab, "#progress") == "5 of 6 balanced"
  tab.click("Hint")
  expect spotlit(tab) == "A2"
  tab.click("Unmark it")
  expect tab.is_visible(css("#report")) and tab.count(css(".fountain")) == 1
  tab.click("Undo")
  expect text_of(tab, "#progress") == "5 of 6 balanced"
}

// --- When a hint goes ---

test "a hint goes as soon as its sheet or its circle changes" {
  tab = open_tab("/?street=tap-lane")
  tab.click("Hint")
  tab.click(pipe("A1–B1"))
  expect tab.is_visible("Explain")
  tab.click(each("3 east", hydrant("B2"), junction("B2")))
  expect not tab.is_visible("Explain")
}

test "a hint can't bring back what Undo, Redo or Start over took away" {
  tab = open_tab("/?street=tap-lane")
  for _ in 0..2 { _ = follow_hint(tab) }
  for button in ["Undo", "Hint", "Explain"] { tab.click(button) }
  tab.click(each("Undo", "Redo", "Start over"))
  expect text_of(tab, "#advice h3") == "Street 1 of 12"
}

test "a hydrant's highlight goes when its hint does, and no sooner" {
  tab = open_tab("/?street=meter-row")
  for target in [hydrant("A2"), "Hint", "Hint", pipe("A1–B1")] { tab.click(target) }
  expect spotlit(tab) == "A2" and tab.is_visible("Unmark it")
  tab.click(each("7 east", hydrant("A2"), hydrant("C1"), junction("B2"), "Undo", "Start over"))
  expect spotlit(tab) is none and not tab.is_visible("Unmark it")
}
