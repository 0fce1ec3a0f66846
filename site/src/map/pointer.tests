import test_tabs { BoundingBox, BrowserTab, css, open_tab, wait }
import ../helpers {
  drag_through, highlighted, hydrant, is_circled, junction, open_street, pipe, press_all,
  scroll_to_end, state_of, text_of, write,
}
import ../labels { pipe_name }
import ../town/places { Place }

with test_tabs

// --- Pulls ---

test "pulling a tag writes a unit for each 16 pixels, in the direction of the pull" {
  tab = open_tab("/?street=tap-lane")
  pixel = 544.0 / tab.bounding_box(css("#map")).width
  drag_through(tab, [(272.0, 186.0), (272.0, 300.0), (290.0, 186.0 - 48.0 * pixel)])
  expect text_of(tab, ".callout") == "3 north" and tab.is_disabled("Undo")
  tab.pointer_up()
  expect state_of(tab, pipe("B1–B2")) == "3 north"
  tab.click("Undo")
  expect state_of(tab, pipe("B1–B2")) == "blank"
}

test "a pull stops at the capacity, even if it leaves the map" {
  tab = open_tab("/?street=tap-lane")
  drag_through(tab, [(358.0, 100.0), (600.0, 100.0)])
  tab.pointer_up()
  expect state_of(tab, pipe("B1–C1")) == "5 east"
}

test "a pull gives up a range that's half made, and writes" {
  tab = open_tab("/?street=meter-row")
  tab.click(pipe("B1–C1"))
  press_all(tab, "p 3")
  pixel = 544.0 / tab.bounding_box(css("#map")).width
  drag_through(tab, [(358.0, 100.0), (358.0 + 80.0 * pixel, 100.0)])
  tab.pointer_up()
  expect state_of(tab, pipe("B1–C1")) == "5 east"
  tab.press("backspace")
  expect tab.name_of(pipe("B1–C1")) == "Pipe B1–C1, holds 6, blank"
}

test "a pull that's interrupted writes nothing" {
  tab = open_tab("/?street=tap-lane")
  drag_through(tab, [(186.0, 100.0), (260.0, 100.0)])
  tab.press("escape")
  tab.pointer_up()
  tab.finger_down(css("#map"), 186.0, 100.0)
  tab.finger_move(css("#map"), 260.0, 100.0)
  tab.cancel_touch()
  expect tab.texts(pipe("A1–B1")) == ["≤9"] and tab.is_disabled("Undo")
}

test "a pull doesn't carry over to another street" {
  tab = open_tab("/?street=tap-lane")
  for target in ["Streets", "Meter Row"] { tab.click(target) }
  drag_through(tab, [(186.0, 100.0), (260.0, 100.0)])
  tab.back()
  tab.pointer_up()
  expect tab.is_visible("Tap Lane") and state_of(tab, pipe("A1–B1")) == "blank"
}

// --- Rings ---

test "a ring that starts on a hydrant or a meter leaves them alone" {
  tab = open_tab("/?street=meter-row")
  drag_through(tab, [
    each((494.0, 52.0), (272.0, 186.0)), (380.0, 20.0), (380.0, 170.0), (530.0, 170.0),
  ])
  tab.pointer_up()
  expect tab.is_disabled("Undo")
}

test "a ring that starts beside a pipe's tag circles, and leaves the pipe as it was" {
  tab = open_tab("/?street=tap-lane")
  write(tab, "A1–B1", "8 east")
  drag_through(tab, [
    (186.0, 60.0), (100.0, 20.0), (20.0, 100.0), (100.0, 180.0), (186.0, 140.0), (186.0, 62.0),
  ])
  tab.pointer_up()
  expect state_of(tab, pipe("A1–B1")) == "8 east"
  expect text_of(tab, "#tally h3, #tally output") == "1 circled | Even"
}

// --- Clicks and taps ---

test "a tap turns a hydrant just once, and so does a screen reader's click" {
  tab = open_tab("/?street=tap-lane")
  tab.tap(hydrant("B2"))
  expect state_of(tab, hydrant("B2")) == "open"
  wait(1s)
  tab.fire_event(hydrant("B2"), "click")
  expect state_of(tab, hydrant("B2")) == "shut"
}

test "a tap that wobbles picks its pipe, and doesn't write it dry" {
  tab = open_tab("/?street=tap-lane")
  drag_through(tab, [(186.0, 100.0), (188.0, 101.0)])
  tab.pointer_up()
  expect text_of(tab, "#pad h3") == "Pipe A1–B1" and state_of(tab, pipe("A1–B1")) == "blank"
}

test "a click on a pipe's capacity picks the pipe, and keeps the circle" {
  tab = open_tab("/?street=meter-row")
  tab.click(junction("A1"))
  tab.click(css("[data-pipe='B1–B2'] .capacity"))
  expect text_of(tab, "#pad h3, #tally h3") == "Meter B1–B2 | 1 circled"
}

test "a click on either end of any label picks the piece that it belongs to" {
  set_time_limit(120s)
  (piece, picked) = each(
    (pipe("B1–B2"), "Pipe B1–B2 | 1 circled | unmarked"),
    (pipe("A2–B2"), "Pipe A2–B2 | 1 circled | unmarked"),
    (junction("A2"), "Write on the map | 2 circled | unmarked"),
    (hydrant("B2"), "Write on the map | 1 circled | open"),
  )
  tab = open_tab("/?street=tap-lane")
  for name in ["B1–B2", "A2–B2"] { tab.press_in(pipe(name), "2") }
  map = tab.bounding_box(css("#map"))
  pixel = 544.0 / map.width
  for label in tab.bounding_boxes("{piece} text") {
    for share in [0.1, 0.9] {
      tab.press("escape")
      tab.press_in(junction("C1"), "enter")
      (x, y) = (label.x + label.width * share, label.y + label.height * 0.7)
      drag_through(tab, [((x - map.x) * pixel, (y - map.y) * pixel)])
      tab.pointer_up()
      mark = state_of(tab, hydrant("B2"))
      expect "{text_of(tab, "#pad h3, #tally h3")} | {mark}" == picked
      if mark == "open" { tab.press("ctrl+z") }
    }
  }
}

// --- Clicks and taps on a page that scrolls ---

fn face_of(piece: Str) -> Text { "{piece} :is(.units, .iron, .blank, .amount)" }

// Where the middle of this part of the window is now, in pixels from the page's corner. A step
// that's aimed at the map instead would scroll all of the map into view.
fn on_page(tab: BrowserTab, box: BoundingBox) -> (F64, F64) {
  page = tab.bounding_box(css("body"))
  (box.x + box.width / 2.0 - page.x, box.y + box.height / 2.0 - page.y)
}

// The mouse slips one pixel to the right in the window, wherever the map has got to by then.
// Meanwhile the wheel may scroll the page, as it does when a flick hasn't come to rest.
fn click_with_slip(tab: BrowserTab, piece: Str, scroll: F64 = 0.0) {
  tab.hover(face_of(piece))
  landed = tab.bounding_box(face_of(piece))
  tab.pointer_down()
  if scroll != 0.0 { tab.scroll_by(face_of(piece), 0.0, scroll) }
  (x, y) = on_page(tab, landed)
  tab.point_at(css("body"), x + 1.0, y)
  tab.pointer_up()
}

// `tab.tap` takes it for a miss if the page moves once the finger has lifted, and no click follows.
fn touch(tab: BrowserTab, piece: Str) {
  above = tab.bounding_box(face_of(piece)).y
  if above < 0.0 { tab.scroll_by(css("body"), 0.0, above - 1.0) }
  (x, y) = on_page(tab, tab.bounding_box(face_of(piece)))
  tab.finger_down(css("body"), x, y)
  tab.finger_up()
}

type Press = click | click_while_scrolling | tap

fn press_on(tab: BrowserTab, piece: Str, how: Press) {
  scroll_to_end(tab)
  match how {
    :click => click_with_slip(tab, piece)
    :click_while_scrolling => click_with_slip(tab, piece, scroll: -40.0)
    :tap => touch(tab, piece)
  }
}

test "nothing is picked, and the map stays where it is, until the mouse's button is let go" {
  tab = open_street("meter-row", (360, 640), has_touch: false)
  for target in [junction("B2"), pipe("B1–C1")] { tab.click(target) }
  scroll_to_end(tab)
  tab.hover(each(pipe("A2–B2"), junction("A2"), hydrant("A2")))
  map = tab.bounding_box(css("#map"))
  tab.pointer_down()
  expect tab.bounding_box(css("#map")) == map and highlighted(tab) == "B1–C1"
}

test "a click that slips on a page that's scrolled to the end picks its pipe, and doesn't write" {
  (slug, name, written, circled) =
    each(("meter-row", "A2–B2", "2 east", "B2"), ("ledger-square", "C2–C3", "2 south", "C3"))
  tab = open_street(slug, each((800, 900), (1024, 768)), has_touch: false)
  tab.click(pipe(name))
  press_all(tab, "2 escape")
  scroll_to_end(tab)
  tab.click(junction(circled))
  click_with_slip(tab, pipe(name))
  expect state_of(tab, pipe(name)) == written
  expect highlighted(tab) == name and is_circled(tab, circled)
  tab.click("Undo")
  expect state_of(tab, pipe(name)) == "blank"
}

test "a click that slips on a scrolled page marks its hydrant, and keeps the circle" {
  tab = open_street("meter-row", (800, 900), has_touch: false)
  for target in [junction("B2"), pipe("A2–B2")] { tab.click(target) }
  tab.press("2")
  scroll_to_end(tab)
  click_with_slip(tab, hydrant("A2"))
  expect state_of(tab, hydrant("A2")) == "open" and is_circled(tab, "B2")
  expect state_of(tab, pipe("A2–B2")) == "2 east"
}

test "a tap on a page that's scrolled to the end picks no pipe but the one that it touched" {
  tab = open_street("ledger-square", each((768, 1024), (1024, 768)))
  for name in ["C3", "A3"] {
    scroll_to_end(tab)
    touch(tab, junction(name))
    expect is_circled(tab, name) and highlighted(tab) is none
  }

  scroll_to_end(tab)
  touch(tab, pipe("C2–C3"))
  expect highlighted(tab) == "C2–C3" and state_of(tab, pipe("C2–C3")) == "blank"
  expect tab.is_visible("0, dry") and is_circled(tab, "C3") and is_circled(tab, "A3")
}

// A circle takes the key's room, so the page gets shorter and slides down under the finger.
test "a tap on the map presses nothing that then slides under the finger, on the map or off it" {
  set_time_limit(120s)
  size = each((360, 640), (768, 1024), (1024, 700), (1024, 768))
  tab = open_street("ledger-square", size)
  tab.press_in(pipe("A1–B1"), "1")
  for name in "A1 B1 C1 A2 B2 C2 A3 B3 C3".words() {
    tab.press("escape")
    press_on(tab, junction(name), :tap)
    expect text_of(tab, ".note:not(.idle) h3") == "1 circled" and is_circled(tab, name)
    expect state_of(tab, pipe("A1–B1")) == "1 east" and tab.is_focused(junction(name))
  }
}

// Going round in this order opens and shuts the pad and the tally, which changes the page's height.
test "a press on any piece acts on just that piece, in any window and however it's scrolled" {
  set_time_limit(120s)
  (size, how) = (each((360, 640), (800, 900), (1024, 768)), each(Press.all))
  street = Place.stop(1).load().street
  tab = open_street("meter-row", size, has_touch: how == :tap)
  pipes = List.filled_by(street.pipes.size, i => pipe_name(street, i))
  for name in pipes { tab.press_in(pipe(name), "1") }
  tab.press("escape")

  // Each piece is pressed once, so these counts show that no other has changed.
  var circled = 0, open = 0
  for j, here in street.junctions {
    name = street.name_of(j)
    press_on(tab, junction(name), how)
    circled += 1
    expect is_circled(tab, name) and highlighted(tab) is none
    for onward in pipes.filter(it => it.starts_with(name)) {
      press_on(tab, pipe(onward), how)
      expect highlighted(tab) == onward
    }

    if here.has_hydrant {
      press_on(tab, hydrant(name), how)
      open += 1
      expect state_of(tab, hydrant(name)) == "open" and highlighted(tab) is none
    }

    expect tab.count(css("[data-junction][aria-pressed='true']")) == circled
    expect tab.count(css("#map .hydrant:not(.unmarked)")) == open
    expect tab.count(css("[aria-label$=', 1 east'], [aria-label$=', 1 south']")) == pipes.size
  }
}

// --- Two fingers ---

test "a second finger gives up a pull" {
  tab = open_tab("/?street=tap-lane")
  tab.finger_down(css("#map"), 186.0, 272.0)
  tab.finger_move(css("#map"), 60.0, 272.0)
  tab.finger_down(css("#map"), 320.0, 225.0, finger: 2)
  tab.finger_up(finger: 2)
  tab.finger_up()
  expect state_of(tab, pipe("A2–B2")) == "blank" and state_of(tab, hydrant("B2")) == "unmarked"
}

// How far down Heatwave Hill's map a point is, if it's this many pixels below B2–B3's tag.
fn below_tag(tab: BrowserTab, pixels: F64) -> F64 {
  358.0 + pixels * 888.0 / tab.bounding_box(css("#map")).width
}

test "a pinch on a tag leaves its pipe as it is, and one finger can then pull it" {
  (slides_early, lifted_first) = (each(false, true), each(1, 2))
  (tab, map) = (open_street("heatwave-hill", (390, 844)), css("#map"))
  for target in [pipe("B2–B3"), "7 north"] { tab.tap(target) }
  tab.finger_down(map, 272.0, below_tag(tab, 0.0))
  if slides_early { tab.finger_move(map, 272.0, below_tag(tab, 48.0)) }
  tab.finger_down(map, 272.0, below_tag(tab, -45.0), finger: 2)
  tab.finger_move(map, 272.0, below_tag(tab, 48.0))
  tab.finger_move(map, 272.0, below_tag(tab, -93.0), finger: 2)
  for finger in [lifted_first, 3 - lifted_first] { tab.finger_up(finger: finger) }
  expect state_of(tab, pipe("B2–B3")) == "7 north"
  expect tab.count(css("[data-junction][aria-pressed='true']")) == 0
  tab.click("Undo")
  expect state_of(tab, pipe("B2–B3")) == "blank"

  tab.finger_down(map, 272.0, below_tag(tab, 0.0))
  tab.finger_move(map, 272.0, below_tag(tab, 48.0))
  tab.finger_up()
  expect state_of(tab, pipe("B2–B3")) == "3 south"
}

// Places for a finger on Tap Lane. The last three are off the map.
table Spot | within: Str           | x: F64 | y: F64 {
  tag      | "#map"                | 186.0  | 100.0
  house    | "#map"                | 272.0  | 272.0
  hydrant  | "#map"                | 320.0  | 225.0
  ground   | "#map"                | 200.0  | 200.0
  undo     | "[aria-label='Undo']" | 20.0   | 20.0
  notes    | "#tally"              | 8.0    | 40.0
  margin   | "html"                | 4.0    | 790.0
}

fn land(tab: BrowserTab, spot: Spot, finger: Int) {
  tab.finger_down(css(spot.within), spot.x, spot.y, finger: finger)
}

fn slide(tab: BrowserTab, spot: Spot, finger: Int) {
  tab.finger_move(css(spot.within), spot.x + 80.0, spot.y - 30.0, finger: finger)
}

// The first finger lifts and comes back while the second is still down.
fn touch_with_two(tab: BrowserTab, first: Spot, second: Spot, do_slide: Bool) {
  land(tab, first, 1)
  if do_slide { slide(tab, first, 1) }
  land(tab, second, 2)
  tab.finger_up()
  if do_slide { slide(tab, second, 2) }
  land(tab, first, 1)
  tab.finger_up(finger: 2)
  tab.finger_up()
}

test "wherever two fingers land, nothing is written, marked, picked or circled until both lift" {
  set_time_limit(120s)
  (first, tab) = (each(Spot.all), open_street("tap-lane", (1280, 800)))
  for target in [junction("C1"), pipe("B1–B2"), "6 south"] { tab.click(target) }
  before = text_of(tab, "main")
  for second in Spot.all {
    if first.within != "#map" and second.within != "#map" { continue }
    for do_slide in [false, true] {
      touch_with_two(tab, first, second, do_slide)
      expect text_of(tab, "main") == before and tab.count(css(".ring")) == 0
    }
  }

  expect state_of(tab, pipe("B1–B2")) == "6 south" and is_circled(tab, "C1")
  tab.tap(hydrant("B2"))
  expect state_of(tab, hydrant("B2")) == "open"
}
