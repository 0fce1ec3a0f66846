import test_tabs { BrowserTab, css, open_tab }
import ./helpers { hydrant, pipe, press_all, state_of, text_of }

with test_tabs

// --- Writing ---

test "the keys write on the pipe that has the focus, within its capacity" {
  tab = open_tab("/?street=tap-lane")
  tab.focus(pipe("B1–B2"))
  for (key, written) in [
    ("up", "1 north"), ("6", "6 north"), ("up", "6 north"), ("7", "6 north"), ("6", "6 south"),
    ("left", "6 south"), ("ctrl+2", "6 south"), ("0", "dry"), ("backspace", "blank"),
  ] {
    tab.press(key)
    expect state_of(tab, pipe("B1–B2")) == written
  }

  tab.press_in(hydrant("B2"), "space")
  expect state_of(tab, hydrant("B2")) == "open"
}

test "each arrow sends a unit its own way, up to the most that any pipe holds" {
  tab = open_tab("/?street=tap-lane")
  tab.press_in(pipe("B1–B2"), "down")
  expect state_of(tab, pipe("B1–B2")) == "1 south"
  tab.focus(pipe("A1–B1"))
  for (key, written) in [
    ("right", "1 east"), ("9", "9 east"), ("right", "9 east"), ("left", "8 east"),
    ("ctrl+z", "9 east"), ("ctrl+shift+z", "8 east"),
  ] {
    tab.press(key)
    expect state_of(tab, pipe("A1–B1")) == written
  }
}

// --- Pencilling ---

test "P and then two digits pencil a range, and arrows give their directions" {
  (keys, state) = each(
    ("p 3 4", "pencilled 3 to 4 east"),
    ("p left 5 0", "pencilled 0 to 5 west"),
    ("p left 2 left 3", "pencilled 2 to 3 west"),
    ("p left 2 right 3", "pencilled 2 west to 3 east"),
    ("p left left", "pencilled 1 to 6 west"),
    ("p left right right", "pencilled 1 to 6 east"),
    ("p left left p 2 2", "pencilled 2 to 2 west"),
    ("p left 2 right 3 p 1 2", "pencilled 1 to 2 east"),
    ("p up 7 3 down 9 4", "pencilled 3 to 4 east"),
    ("p 3 4 p backspace", "blank"),
    ("p 3 4 5 backspace backspace", "pencilled 3 to 4 east"),
    ("p 3 4 5", "5 east"),
    ("p 3 p 4", "4 east"),
    ("p 3 escape 4", "4 east"),
  )
  tab = open_tab("/?street=meter-row")
  tab.focus(pipe("B1–C1"))
  press_all(tab, keys)
  expect state_of(tab, pipe("B1–C1")) == state
}

test "the pad says what the keys have given so far" {
  tab = open_tab("/?street=meter-row")
  tab.focus(pipe("A1–A2"))
  press_all(tab, "p up 2 down")
  expect text_of(tab, "#pad .prompt") == "From 2 north to what? Digits go south."
}

test "the pencil's keys leave a written pipe and its covered range alone" {
  tab = open_tab("/?street=meter-row")
  tab.focus(pipe("B1–C1"))
  press_all(tab, "p 3 4 5")
  press_all(tab, each("p 1 2", "p left left", "p backspace"))
  expect state_of(tab, pipe("B1–C1")) == "5 east"
  tab.press("backspace")
  expect state_of(tab, pipe("B1–C1")) == "pencilled 3 to 4 east"
}

test "a key that's held down while pencilling counts once, and doesn't write" {
  tab = open_tab("/?street=meter-row")
  tab.press_in(pipe("B1–C1"), "p")
  for key in ["left", "3", "4"] {
    tab.key_down(key)
    for _ in 0..2 { tab.key_repeat(key) }
    tab.key_up(key)
  }

  expect state_of(tab, pipe("B1–C1")) == "pencilled 3 to 4 west"
}

test "P does nothing on a hydrant or a meter" {
  tab = open_tab("/?street=meter-row")
  tab.focus(each(hydrant("C1"), pipe("B1–B2")))
  press_all(tab, "p 1 2")
  expect tab.is_disabled("Undo")
}

fn tower_states(tab: BrowserTab) -> List<Text> {
  ["A2–B2", "B2–C2", "B2–B3"].map(name => state_of(tab, pipe(name)))
}

test "ranges by keys alone reach a second tab, outlast a reload, and come back with one Undo" {
  (tab, second) = (open_tab("/?street=ledger-square"), open_tab("/?street=ledger-square"))
  for (name, keys) in [("A2–B2", "p left 8 9"), ("B2–C2", "p 7 8"), ("B2–B3", "p down 7 8")] {
    while not tab.is_focused(pipe(name)) { tab.press("tab") }
    press_all(tab, keys)
  }

  pencilled: List<Text> = [
    "pencilled 8 to 9 west",
    "pencilled 7 to 8 east",
    "pencilled 7 to 8 south",
  ]
  expect tower_states(tab) == pencilled and tower_states(second) == pencilled
  tab.reload()
  expect tower_states(tab) == pencilled
  tab.click("Start over")
  expect tab.count(css("#map .range")) == 0 and second.count(css("#map .range")) == 0
  tab.click("Undo")
  expect tower_states(tab) == pencilled
  tab.focus(pipe("B2–C2"))
  press_all(tab, "p backspace")
  expect tower_states(tab) == [pencilled[0], "blank", pencilled[2]]
  tab.press("ctrl+z")
  expect tower_states(tab) == pencilled and tower_states(second) == pencilled
}
