import random
import test_tabs { BrowserTab, css, open_tab }
import ./helpers { highlighted, hydrant, junction, pipe, press_all, state_of, text_of }

with test_tabs

test "P and then two digits pencil a range, and arrows give their directions" {
  (keys, state) = each(
    ("p 3 4", "pencilled 3 to 4 east"),
    ("p left 5 0", "pencilled 0 to 5 west"),
    ("p left 2 left 3", "pencilled 2 to 3 west"),
    ("p left 2 right 3", "pencilled 2 west to 3 east"),
    ("p left left", "pencilled 1 to 6 west"),
    ("p left right right", "pencilled 1 to 6 east"),
    ("p left left p 2 2", "pencilled 2 to 2 west"),
    ("p left 2 right 3 p 1 2", "pencilled 1 to 2 east"),
    ("p up 7 3 down 9 4", "pencilled 3 to 4 east"),
    ("p 3 4 p backspace", "blank"),
    ("p 3 4 5 backspace backspace", "pencilled 3 to 4 east"),
    ("p 3 4 5", "5 east"),
    ("p 3 p 4", "4 east"),
    ("p 3 escape 4", "4 east"),
  )
  tab = open_tab("/?street=meter-row")
  tab.focus(pipe("B1–C1"))
  press_all(tab, keys)
  expect state_of(tab, pipe("B1–C1")) == state
}

test "the pad says what the keys have given so far" {
  tab = open_tab("/?street=meter-row")
  tab.focus(pipe("A1–A2"))
  press_all(tab, "p up 2 down")
  expect text_of(tab, "#pad .prompt") == "From 2 north to what? Digits go south."
}

test "the pencil's keys leave a written pipe and its covered range alone" {
  tab = open_tab("/?street=meter-row")
  tab.focus(pipe("B1–C1"))
  press_all(tab, "p 3 4 5")
  press_all(tab, each("p 1 2", "p left left", "p backspace"))
  expect state_of(tab, pipe("B1–C1")) == "5 east"
  tab.press("backspace")
  expect state_of(tab, pipe("B1–C1")) == "pencilled 3 to 4 east"
}

test "a key that's held down while pencilling counts once, and doesn't write" {
  tab = open_tab("/?street=meter-row")
  tab.press_in(pipe("B1–C1"), "p")
  for key in ["left", "3", "4"] {
    tab.key_down(key)
    for _ in 0..2 { tab.key_repeat(key) }
    tab.key_up(key)
  }

  expect state_of(tab, pipe("B1–C1")) == "pencilled 3 to 4 west"
}

test "P does nothing on a hydrant or a meter" {
  tab = open_tab("/?street=meter-row")
  tab.focus(each(hydrant("C1"), pipe("B1–B2")))
  press_all(tab, "p 1 2")
  expect tab.is_disabled("Undo")
}

fn tower_states(tab: BrowserTab) -> List<Text> {
  ["A2–B2", "B2–C2", "B2–B3"].map(name => state_of(tab, pipe(name)))
}

test "ranges by keys alone reach a second tab, outlast a reload, and come back with one Undo" {
  (tab, second) = (open_tab("/?street=ledger-square"), open_tab("/?street=ledger-square"))
  for (name, keys) in [("A2–B2", "p left 8 9"), ("B2–C2", "p 7 8"), ("B2–B3", "p down 7 8")] {
    while not tab.is_focused(pipe(name)) { tab.press("tab") }
    press_all(tab, keys)
  }

  pencilled: List<Text> = [
    "pencilled 8 to 9 west",
    "pencilled 7 to 8 east",
    "pencilled 7 to 8 south",
  ]
  expect tower_states(tab) == pencilled and tower_states(second) == pencilled
  tab.reload()
  expect tower_states(tab) == pencilled
  tab.click("Start over")
  expect tab.count(css("#map .range")) == 0 and second.count(css("#map .range")) == 0
  tab.click("Undo")
  expect tower_states(tab) == pencilled
  tab.focus(pipe("B2–C2"))
  press_all(tab, "p backspace")
  expect tower_states(tab) == [pencilled[0], "blank", pencilled[2]]
  tab.press("ctrl+z")
  expect tower_states(tab) == pencilled and tower_states(second) == pencilled
}

test "a range that's half made outlasts a move in another tab, and the focus coming back" {
  (tab, second) = (open_tab("/?street=meter-row"), open_tab("/?street=meter-row"))
  tab.focus(pipe("B1–C1"))
  press_all(tab, "p 3")
  second.press_in(pipe("A1–B1"), "7")
  tab.fire_event(pipe("B1–C1"), "focus")
  tab.press("4")
  for it in [tab, second] {
    expect state_of(it, pipe("B1–C1")) == "pencilled 3 to 4 east"
    expect state_of(it, pipe("A1–B1")) == "7 east"
  }
}

// A browser tells the element that has the focus when its tab is left, and again when it's back.
fn leave_and_return(tab: BrowserTab, meanwhile: fn()) {
  has_focus = tab.count(css(":focus")) > 0
  if has_focus { tab.fire_event(css(":focus"), "blur") }
  tab.hide()
  meanwhile()
  tab.show()
  if has_focus { tab.fire_event(css(":focus"), "focus") }
}

test "a hint's highlight stays where it is after a visit to another tab" {
  tab = open_tab("/?street=meter-row")
  tab.click(pipe("A1–B1"))
  tab.press("3")
  tab.click(pipe("B1–C1"))
  press_all(tab, "5 h")
  leave_and_return(tab, () => {})
  expect text_of(tab, "#advice p") == "The street can't be solved with A1–B1 as 3 east."
  expect highlighted(tab) == "A1–B1"
  tab.press("backspace")
  expect state_of(tab, pipe("A1–B1")) == "blank" and state_of(tab, pipe("B1–C1")) == "5 east"
  tab.click(pipe("B1–C1"))
  expect highlighted(tab) == "B1–C1"
}

test "a range that's half made on a hint's pipe outlasts a visit to another tab" {
  tab = open_tab("/?street=meter-row")
  for target in [pipe("A1–B1"), "Pencil west", pipe("B1–C1")] { tab.click(target) }
  press_all(tab, "5 h p right 6")
  leave_and_return(tab, () => {})
  tab.press("4")
  expect state_of(tab, pipe("A1–B1")) == "pencilled 4 to 6 east"
  expect state_of(tab, pipe("B1–C1")) == "5 east"
}

table Step    | keys: Str   | target: Str {
  first_pipe  | ""          | "[data-pipe='A1–B1']"
  second_pipe | ""          | "[data-pipe='B1–C1']"
  junction    | ""          | "[data-junction='B2']"
  hydrant     | ""          | "[data-hydrant='C1']"
  tool        | ""          | ".ask"
  onward      | "tab"       | ""
  write       | "5"         | ""
  erase       | "backspace" | ""
  hint        | "h"         | ""
  begin_range | "p 2"       | ""
  put_away    | "escape"    | ""
}

fn take_step(tab: BrowserTab, step: Step) {
  if not step.target.is_empty() { tab.focus(css(step.target)) }
  press_all(tab, step.keys)
}

// Both start with A1–B1 wrong, so that a hint has a pipe to highlight.
fn expect_same_as_staying(steps: [Step], moves_meanwhile: Bool) {
  (leaver, other) = (open_tab("/?street=meter-row"), open_tab("/?street=meter-row"))
  stayer = open_tab("/?street=meter-row", browser: "stayer")
  for tab in [leaver, stayer] { tab.press_in(pipe("A1–B1"), "3") }
  for step in steps {
    for tab in [leaver, stayer] { take_step(tab, step) }

    // Three turns bring a hydrant back to where it was.
    leave_and_return(leaver, () => if moves_meanwhile {
      for _ in 0..3 { other.press_in(hydrant("A2"), "enter") }
    })

    expect highlighted(leaver) == highlighted(stayer)
    expect leaver.texts(css("[data-pipe], .prompt")) == stayer.texts(css("[data-pipe], .prompt"))
  }
}

test "keys do the same to the pipes whether or not the page is left between them" {
  set_time_limit(120s)
  var draws = random.new(each(1, 2, 3)), steps = List<Step>()
  for _ in 0..3 { steps.extend(Step.all) }
  draws.shuffle(edit steps)
  expect_same_as_staying(steps, each(false, true))
}

test "leaving the page changes no key's pipe, whatever has parted the highlight from the focus" {
  focus = each(Step.second_pipe, :junction, :hydrant, :tool)
  expect_same_as_staying([focus, each(Step.hint, :put_away), :erase], each(false, true))
}

test "a pipe is highlighted again when the focus returns from elsewhere on the page" {
  tab = open_tab("/?street=meter-row")
  tab.press_in(pipe("A1–B1"), "escape")
  for target in ["Hint", pipe("A1–B1")] { tab.focus(target) }
  expect highlighted(tab) == "A1–B1"
}

test "a pipe is highlighted when it gets the focus, though its namesake on the last street had it" {
  tab = open_tab("/?street=tap-lane")
  for target in ["Streets", "Meter Row"] { tab.click(target) }
  tab.focus(pipe("A1–B1"))
  tab.back()
  tab.focus(pipe("A1–B1"))
  expect tab.is_visible("Tap Lane") and highlighted(tab) == "A1–B1"
}
