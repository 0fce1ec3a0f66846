// Which pipe a key goes to.
import random
import test_tabs { BrowserTab, css, open_tab }
import ../helpers {
  drag_through, highlighted, hydrant, junction, pipe, press_all, state_of, text_of,
}

with test_tabs

// --- The highlight keeps up with the focus ---

test "wherever Tab has got to, a digit writes on the pipe that has the focus and on no other" {
  tab = open_tab("/?street=tap-lane")
  pipes = ["A1–B1", "B1–C1", "B1–B2", "A2–B2", "B2–C2"].map(name => pipe(name))
  keys_between = each("", "h", "h h", "escape", "enter", "2 escape ctrl+z")
  tab.focus(junction("A1"))
  for _ in 1..tab.count(css("#map .piece")) {
    tab.press("tab")
    press_all(tab, keys_between)

    before = pipes.map(it => state_of(tab, it))
    tab.press("1")
    for i, it in pipes {
      expect (state_of(tab, it) != before[i]) == tab.is_focused(it)
    }

    tab.press("backspace")
  }

  expect tab.is_focused(junction("C2"))
}

test "Backspace on a hydrant doesn't erase the pipe before it" {
  tab = open_tab("/?street=tap-lane")
  tab.press_in(pipe("A2–B2"), "left")
  press_all(tab, "tab tab backspace")
  expect tab.is_focused(hydrant("B2")) and state_of(tab, pipe("A2–B2")) == "1 west"
}

test "a pipe that has the focus still takes a digit after a hint" {
  tab = open_tab("/?street=tap-lane")
  tab.focus(pipe("A1–B1"))
  press_all(tab, "h 8")
  expect state_of(tab, pipe("A1–B1")) == "8 east"
}

test "a hint gives up a range that's half made, so the next digit writes on the focused pipe" {
  tab = open_tab("/?street=meter-row")
  tab.click(pipe("B1–C1"))
  press_all(tab, "p 3 h")
  expect text_of(tab, "#advice p")
    == "Look at C2. How many of the pipes that cross its boundary are still blank?"
  expect highlighted(tab) is none
  tab.press("4")
  expect state_of(tab, pipe("B1–C1")) == "4 east"
  expect text_of(tab, "#advice h3, #tally h3") == "Street 2 of 12 | 1 circled"
}

test "the keys follow a press to its pipe, and leave that pipe for a press anywhere else" {
  (path, state) = each(
    ([(186.0, 100.0), (186.0, 100.0)], "2 east"),
    ([(100.0, 100.0), (100.0, 100.0)], "blank"),
    ([(20.0, 186.0), (20.0, 186.0)], "blank"),
    ([(20.0, 186.0), (60.0, 186.0)], "blank"),
  )
  tab = open_tab("/?street=tap-lane")
  tab.click(pipe("A1–B1"))
  expect tab.is_focused(pipe("A1–B1")) and tab.count(css(".piece:focus-visible")) == 0
  drag_through(tab, path)
  tab.pointer_up()
  press_all(tab, "escape 2")
  expect state_of(tab, pipe("A1–B1")) == state
}

test "a pipe is highlighted again when the focus returns from elsewhere on the page" {
  tab = open_tab("/?street=meter-row")
  tab.press_in(pipe("A1–B1"), "escape")
  for target in ["Hint", pipe("A1–B1")] { tab.focus(target) }
  expect highlighted(tab) == "A1–B1"
}

test "a pipe is highlighted when it gets the focus, though its namesake on the last street had it" {
  tab = open_tab("/?street=tap-lane")
  for target in ["Streets", "Meter Row"] { tab.click(target) }
  tab.focus(pipe("A1–B1"))
  tab.back()
  tab.focus(pipe("A1–B1"))
  expect tab.is_visible("Tap Lane") and highlighted(tab) == "A1–B1"
}

// --- Leaving the page, and coming back ---

// A browser tells the element that has the focus when its tab is left, and again when it's back.
fn leave_and_return(tab: BrowserTab, meanwhile: fn()) {
  has_focus = tab.count(css(":focus")) > 0
  if has_focus { tab.fire_event(css(":focus"), "blur") }
  tab.hide()
  meanwhile()
  tab.show()
  if has_focus { tab.fire_event(css(":focus"), "focus") }
}

test "a hint's highlight stays where it is after a visit to another tab" {
  tab = open_tab("/?street=meter-row")
  tab.click(pipe("A1–B1"))
  tab.press("3")
  tab.click(pipe("B1–C1"))
  press_all(tab, "5 h")
  leave_and_return(tab, () => {})
  expect text_of(tab, "#advice p") == "The street can't be solved with A1–B1 as 3 east."
  expect highlighted(tab) == "A1–B1"
  tab.press("backspace")
  expect state_of(tab, pipe("A1–B1")) == "blank" and state_of(tab, pipe("B1–C1")) == "5 east"
  tab.click(pipe("B1–C1"))
  expect highlighted(tab) == "B1–C1"
}

test "a range that's half made on a hint's pipe outlasts a visit to another tab" {
  tab = open_tab("/?street=meter-row")
  for target in [pipe("A1–B1"), "Pencil west", pipe("B1–C1")] { tab.click(target) }
  press_all(tab, "5 h p right 6")
  leave_and_return(tab, () => {})
  tab.press("4")
  expect state_of(tab, pipe("A1–B1")) == "pencilled 4 to 6 east"
  expect state_of(tab, pipe("B1–C1")) == "5 east"
}

test "a range that's half made outlasts a move in another tab, and the focus coming back" {
  (tab, second) = (open_tab("/?street=meter-row"), open_tab("/?street=meter-row"))
  tab.focus(pipe("B1–C1"))
  press_all(tab, "p 3")
  second.press_in(pipe("A1–B1"), "7")
  tab.fire_event(pipe("B1–C1"), "focus")
  tab.press("4")
  for it in [tab, second] {
    expect state_of(it, pipe("B1–C1")) == "pencilled 3 to 4 east"
    expect state_of(it, pipe("A1–B1")) == "7 east"
  }
}

table Step    | keys: Str   | target: Str {
  first_pipe  | ""          | "[data-pipe='A1–B1']"
  second_pipe | ""          | "[data-pipe='B1–C1']"
  junction    | ""          | "[data-junction='B2']"
  hydrant     | ""          | "[data-hydrant='C1']"
  tool        | ""          | ".ask"
  onward      | "tab"       | ""
  write       | "5"         | ""
  erase       | "backspace" | ""
  hint        | "h"         | ""
  begin_range | "p 2"       | ""
  put_away    | "escape"    | ""
}

fn take_step(tab: BrowserTab, step: Step) {
  if not step.target.is_empty() { tab.focus(css(step.target)) }
  press_all(tab, step.keys)
}

// Both start with A1–B1 wrong, so that a hint has a pipe to highlight.
fn expect_same_as_staying(steps: [Step], moves_meanwhile: Bool) {
  (leaver, other) = (open_tab("/?street=meter-row"), open_tab("/?street=meter-row"))
  stayer = open_tab("/?street=meter-row", browser: "stayer")
  for tab in [leaver, stayer] { tab.press_in(pipe("A1–B1"), "3") }
  for step in steps {
    for tab in [leaver, stayer] { take_step(tab, step) }

    // Three turns bring a hydrant back to where it was.
    leave_and_return(leaver, () => if moves_meanwhile {
      for _ in 0..3 { other.press_in(hydrant("A2"), "enter") }
    })

    expect highlighted(leaver) == highlighted(stayer)
    expect leaver.texts(css("[data-pipe], .prompt")) == stayer.texts(css("[data-pipe], .prompt"))
  }
}

test "keys do the same to the pipes whether or not the page is left between them" {
  set_time_limit(120s)
  var draws = random.new(each(1, 2, 3)), steps = List<Step>()
  for _ in 0..3 { steps.extend(Step.all) }
  draws.shuffle(edit steps)
  expect_same_as_staying(steps, each(false, true))
}

test "leaving the page changes no key's pipe, whatever has parted the highlight from the focus" {
  focus = each(Step.second_pipe, :junction, :hydrant, :tool)
  expect_same_as_staying([focus, each(Step.hint, :put_away), :erase], each(false, true))
}
