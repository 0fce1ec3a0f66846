// How large the map is in each window, and what shows there without scrolling.
import test_tabs { BoundingBox, BrowserTab, css, open_tab }
import ./helpers {
  hand_over, hydrant, junction, open_street, pipe, press_all, scroll_to_end, spotlit, state_of,
  text_of,
}
import ./labels { pipe_name }
import ./rules/sheet { Mark, Sheet }
import ./rules/street { Flow }
import ./rules/worksheet { Range }
import ./town/builder { Scale }
import ./town/places { Place }
import ./town/round { stops }

with test_tabs

const short_windows = [(800, 600), (844, 390)]
const upright_windows = [(375, 667), (390, 844), (700, 720), (768, 1024), (800, 900)]

// The smallest in which the notes are promised, upright and on a phone's side.
const smallest_windows = [(375, 667), (640, 360)]

fn encloses(outer: BoundingBox, inner: BoundingBox) -> Bool {
  outer.x <= inner.x
    and outer.y <= inner.y
    and inner.x + inner.width <= outer.x + outer.width
    and inner.y + inner.height <= outer.y + outer.height
}

fn window_of(size: (Int, Int)) -> BoundingBox {
  BoundingBox { x: 0.0, y: 0.0, width: F64(size.0), height: F64(size.1) }
}

fn expect_board_in_view(tab: BrowserTab, size: (Int, Int)) {
  column = tab.bounding_box(css(".notes"))
  for box in tab.bounding_boxes(css("#map, .signpost > *, .gauges p, .masthead > *")) {
    expect encloses(window_of(size), box) and not box.overlaps(column)
  }
}

// The board has to be wholly in the window, and so do these notes, with nothing over them.
fn expect_in_view(tab: BrowserTab, size: (Int, Int), notes: Str) {
  expect_board_in_view(tab, size)
  (window, column) = (window_of(size), tab.bounding_box(css(".notes")))
  for box in tab.bounding_boxes(css(":is({notes}), :is({notes}) :is(p, button, a, dl, output)")) {
    expect encloses(window, box) and encloses(column, box)
  }
}

// Only a note that's longer than the notes' room may run out of it, and then its top shows.
fn expect_latest(tab: BrowserTab, size: (Int, Int), note: Str) {
  (box, column) = (tab.bounding_box(css(note)), tab.bounding_box(css(".notes")))
  if box.y + box.height <= column.y + column.height { return expect_in_view(tab, size, note) }
  expect_board_in_view(tab, size)
  expect encloses(window_of(size), column) and column.y <= box.y <= column.y + 4.0
}

// --- The map ---

test "each layout gives a square map its own width" {
  (size, has_touch, width) = each(
    ((1280, 800), false, 612),
    ((1024, 768), false, 544),
    ((800, 600), true, 422),
    ((640, 360), true, 264),
    ((360, 640), true, 341),
    ((375, 667), true, 303),
    ((768, 1024), true, 556),
  )
  tab = open_street("ledger-square", size, has_touch: has_touch)
  expect tab.bounding_box(css("#map")).width.round() == F64(width)
}

test "an upright window has the notes under the map, and only the smallest scrolls the page" {
  (size, width, scrolls) = each(
    ((375, 667), 303, false),
    ((390, 844), 371, false),
    ((768, 1024), 556, false),
    ((360, 640), 341, true),
  )
  tab = open_street("ledger-square", size)
  (map, column) = (tab.bounding_box(css("#map")), tab.bounding_box(css(".notes")))
  expect map.width.round() == F64(width) and map.y + map.height <= column.y
  scroll_to_end(tab)
  expect (tab.bounding_box(css("#map")).y < map.y) == scrolls
}

test "a short window has the whole map in view, with the notes beside it" {
  (size, width) = each(((640, 360), 264), ((844, 390), 294), ((800, 600), 422))
  tab = open_street("ledger-square", size)
  (map, column) = (tab.bounding_box(css("#map")), tab.bounding_box(css(".notes")))
  expect map.width.round() == F64(width) and map.x + map.width <= column.x
  expect_board_in_view(tab, size)
}

test "an upright phone and a large window give the map all the room that they have" {
  (size, width) = each(
    ((360, 700), 340),
    ((375, 667), 355),
    ((390, 667), 370),
    ((390, 844), 370),
    ((430, 740), 410),
    ((1280, 800), 759),
  )
  tab = open_tab("/?street=heatwave-hill")
  tab.resize(size.0, size.1)
  expect tab.bounding_box(css("#map")).width.floor() == F64(width)
}

test "with every pipe pencilled, each range can be read and covers nothing else" {
  set_time_limit(120s)
  size = each((1280, 800), (390, 844), (800, 600), (844, 390))
  street = Place.stop(11).load().street
  tab = open_street("heatwave-hill", size)

  // A slip is longest when it goes both ways, and widest when it goes one.
  for least in [-2, 1] {
    ranges = street.pipes.map(it => if it.meter is none {
      some(Range.between(max(least, 1 - it.capacity), min(3, it.capacity)))
    } else {
      none
    })

    hand_over(tab, "heatwave-hill", Sheet(street), ranges: ranges)
    slips = tab.bounding_boxes(css("#map .range rect"))
    others = tab.bounding_boxes(css("#map :is(.units, .hydrant, .capacity, .amount)"))
    expect slips.size == 23 and tab.count(css("#map .capacity")) == 27
    for i, slip in slips {
      expect not slips[..i].any(it => it.overlaps(slip))
      expect not others.any(it => it.overlaps(slip))
    }

    // Its figures are on its slip, and no smaller than those on the buildings.
    smallest = tab.bounding_box(css("[data-junction='A1'] .units")).height
    for figure in tab.bounding_boxes(css("#map .range text")) {
      expect slips.any(slip => encloses(slip, figure)) and figure.height >= smallest - 0.5
    }
  }
}

// --- The pad ---

test "in a wide window, the pad is about as high as the note that it replaces" {
  tab = open_street("ledger-square", (1280, 800), has_touch: false)
  expect text_of(tab, "#pad h3") == "Write on the map"
  expect tab.bounding_box(css("#pad")).height.round() == 208.0
  tab.click(pipe("A1–B1"))
  expect tab.bounding_box(css("#pad")).height.round() == 210.0
}

test "a short window shows the whole map and the widest pad" {
  size = each(short_windows)
  tab = open_street("ledger-square", size, has_touch: each(false, true))
  tab.click(pipe("A2–B2"))
  expect tab.count(css("#pad .amounts button")) == 18
  expect tab.texts(css("#pad header button")) == ["0, dry", "Erase"]
  expect_in_view(tab, size, "#pad")
}

test "a short window shows the whole map and every control while a range is pencilled" {
  size = each(short_windows)
  tab = open_street("ledger-square", size, has_touch: each(false, true))
  for target in [pipe("A2–B2"), "Range", "8 west", "9 west"] {
    tab.click(target)
    expect_in_view(tab, size, "#pad")
  }

  expect state_of(tab, pipe("A2–B2")) == "pencilled 8 to 9 west"
}

test "on a phone the widest street fits, with its pad in view" {
  tab = open_tab("/?street=lemonade-market")
  tab.resize(360, 700)
  tab.tap(pipe("A1–A2"))
  expect not tab.overflows_horizontally(css("html, .signpost, #pad"))
  pad = tab.bounding_box(css("#pad"))
  expect pad.y + pad.height <= 700.0
}

test "the pencil's buttons fit the pad on the smallest phone, either way up" {
  tab = open_street("ledger-square", each((320, 568), (568, 320)))
  tab.press_in(pipe("B2–B3"), "p")
  expect not tab.overflows_horizontally(css("#pad footer"))
}

// --- Hints ---

test "a short window shows the whole map and a hint's explanation" {
  size = each(short_windows)
  tab = open_street("heatwave-hill", size, has_touch: each(false, true))
  for button in ["Hint", "Explain"] { tab.click(button) }
  expect tab.texts(css("#advice :is(strong, button)"))
    == ["So A3–A4 carries 3 south.", "Write it in"]
  expect_in_view(tab, size, "#advice")
}

test "a short window shows the whole map, a wrong mark's highlight and its hint" {
  size = each(short_windows)
  tab = open_street("heatwave-hill", size, has_touch: each(false, true))
  tab.click(hydrant("E2"))
  tab.press("h")
  expect tab.texts(css("#advice :is(p, button)"))
    == ["The street can't be solved with hydrant E2 open.", "Unmark it"]
  expect_in_view(tab, size, "#advice")
  spotlight = tab.bounding_box(css(".spotlight"))
  expect encloses(tab.bounding_box(css("#map")), spotlight)
  expect encloses(spotlight, tab.bounding_box(css("[data-hydrant='E2'] .iron")))
  tab.press("escape")
  expect spotlit(tab) is none and not tab.is_visible("Unmark it")
  expect state_of(tab, hydrant("E2")) == "open"
}

test "a short or a small window shows a hint about a range, under that pipe's pad" {
  size = each((800, 600), (844, 390), (740, 360), (667, 375), (640, 360), (375, 667))
  tab = open_street("heatwave-hill", size)
  for target in [pipe("B2–B3"), "Range", "1 north", "9 south", "Hint"] { tab.click(target) }
  expect text_of(tab, "#advice p").ends_with("B2–B3 as 1 north to 9 south.")
  expect_in_view(tab, size, "#advice, #pad")
}

// This was the wordiest hint that a random search found.
test "a short window shows a hint whose boundary leaves out four marks" {
  size = each(short_windows)
  tab = open_street("heatwave-hill", size)
  flows: List<Flow?> = each(
    [
      none, none, 3, 2, none, none, -1, none, none, 4, -3, none, 1, none, -8, none, none, none, 3,
      none, none, 1, none, 0, none, none, none,
    ],
    [
      none, none, 3, none, none, none, none, none, none, none, -3, none, 1, none, -8, 7, 4, none,
      none, none, 2, 1, none, none, -1, 0, none,
    ],
  )
  hand_over(tab, "heatwave-hill", Sheet { flows, marks: List.filled(20, Mark.shut) })
  tab.click("Hint")
  expect text_of(tab, "#advice p").starts_with("Without your marks on hydrants A2, B2, D3 and E3,")
  expect spotlit(tab) == "A2"
  expect_in_view(tab, size, "#advice")
}

test "an upright window shows the whole map with a hint's explanation, and then with the pad" {
  size = each(upright_windows)
  tab = open_street("ledger-square", size)
  for button in ["Hint", "Explain"] { tab.tap(button) }
  expect tab.texts(css("#advice :is(strong, button)")) == ["So hydrant B3 is shut.", "Write it in"]
  expect_in_view(tab, size, "#advice")
  tab.tap(pipe("A2–B2"))
  expect tab.count(css("#pad .amounts button")) == 18
  expect tab.texts(css("#pad :is(header, footer) button"))
    == ["0, dry", "Erase", "east", "west", "Range", "Rub out"]
  expect_in_view(tab, size, "#pad")
}

// --- The tally ---

// This was the wordiest tally that a random search found.
fn circle_eleven_loops(tab: BrowserTab) {
  hand_over(tab, "heatwave-hill", Sheet {
    ..Sheet(Place.stop(11).load().street),
    flows: [
      1, 1, 1, 1, -1, none, 1, none, -1, -1, -3, -1, 1, none, -8, none, 1, -1, none, -1, none, 1,
      none, -1, -1, -1, 1,
    ],
  })

  for name in "A1 C1 E1 B2 D2 A3 C3 E3 B4 D4".words() { tab.click(junction(name)) }
  expect tab.texts(css("#tally p")).count(it => it.ends_with("closing a loop.")) == 11
}

test "a short window shows a tally with eleven warnings of a loop" {
  set_time_limit(120s)
  size = each(short_windows)
  tab = open_street("heatwave-hill", size)
  circle_eleven_loops(tab)
  expect_in_view(tab, size, "#tally")

  // Ranges can add two more sentences.
  for (name, keys) in [("A2–B2", "p 7 8"), ("A3–A4", "p 0 1")] {
    tab.focus(pipe(name))
    press_all(tab, keys)
  }

  tab.focus(junction("A1"))
  expect tab.has_text(css("#tally"), "Your ranges make that") and tab.count(css(".stuck")) == 1
  expect_in_view(tab, size, "#tally")
}

test "an upright window shows the top of a tally that's too long, and scrolls to the rest" {
  set_time_limit(120s)
  size = (375, 667)
  tab = open_street("heatwave-hill", size)
  circle_eleven_loops(tab)
  expect tab.bounding_box(css("#tally")).height > tab.bounding_box(css(".notes")).height
  expect_latest(tab, size, "#tally")
  tab.scroll_by(css(".notes"), 0.0, tab.bounding_box(css("#tally")).height - 200.0)
  expect_in_view(tab, size, "#tally p:last-child")
}

test "a solved street's tally is above the report just where the notes scroll by themselves" {
  (size, is_above) =
    each(((1280, 800), false), ((360, 640), false), ((640, 360), true), ((375, 667), true))
  tab = open_street("meter-row", size)
  hand_over(tab, "meter-row", Place.stop(1).load().answer)
  tab.press_in(junction("B2"), "enter")
  expect (tab.bounding_box(css("#tally")).y < tab.bounding_box(css("#report")).y) == is_above
}

// --- One note after another ---

test "an upright phone shows the map and each note while Tap Lane is solved by taps" {
  size = (375, 667)
  tab = open_street("tap-lane", size)
  expect tab.bounding_box(css("#map")).width.round() == 356.0
  for (name, amount) in [
    ("A1–B1", "8 east"), ("B1–C1", "1 east"), ("B1–B2", "6 south"), ("A2–B2", "1 west"),
    ("B2–C2", "1 east"),
  ] {
    tab.tap(pipe(name))
    expect_in_view(tab, size, "#pad")
    tab.tap(amount)
  }

  tab.tap(junction("B2"))
  expect text_of(tab, "#tally output") == "3 over"
  expect_in_view(tab, size, "#tally")
  tab.tap(hydrant("B2"))
  expect text_of(tab, "#report p")
    == "The hydrant at B2 was open, and took 3 of the street's 8 units."
  expect_in_view(tab, size, "#report")
}

table Call | note: Str {
  pad      | "#pad"
  hint     | "#advice"
  tally    | "#tally"
}

fn call_up(tab: BrowserTab, call: Call) {
  match call {
    :pad => tab.click(pipe("B3–C3"))
    :hint => tab.click("Hint")
    :tally => tab.click(junction("E1"))
  }
}

test "the latest note is in view, whatever was called up before and however far it was scrolled" {
  set_time_limit(120s)
  (size, earlier) = (each(short_windows), each(Call.all))
  tab = open_street("heatwave-hill", size)
  for latest in Call.all {
    call_up(tab, earlier)
    tab.scroll_by(css(".notes"), 0.0, 2000.0)
    call_up(tab, latest)
    expect_in_view(tab, size, latest.note)
  }
}

// The round, and each size of numbered street with its longest name.
const every_shape: List<Place> =
  List.filled_by(stops.size, i => Place.stop(i)) + Scale.all.map(scale => Place.numbered(scale, 8))

type Hand = mouse | finger

fn pick(tab: BrowserTab, target: Str, hand: Hand) {
  match hand {
    :mouse => tab.click(target)
    :finger => tab.tap(target)
  }
}

// Calls up each note in turn, with the last one still there and scrolled to the end.
fn expect_each_note_shown(place: Place, size: (Int, Int), hand: Hand) {
  // These windows have room for any hint, and for the report under a tally.
  is_roomy = short_windows.has(size)
  (puzzle, tab) = (place.load(), open_street(place.slug(), size))
  for _ in ["asks", "explains"] {
    scroll_to_end(tab)
    tab.press("h")
    if is_roomy {
      expect_in_view(tab, size, "#advice")
    } else {
      expect_latest(tab, size, "#advice")
    }
  }

  blank = puzzle.street.pipes.find_where(it => it.meter is none) else panic("all are metered")
  scroll_to_end(tab)
  pick(tab, pipe(pipe_name(puzzle.street, blank)), hand)
  expect_in_view(tab, size, "#pad")
  tab.press(if puzzle.answer.flows[blank] == 0 { "1" } else { "0" })
  scroll_to_end(tab)
  if hand == :mouse { tab.click("Hint") } else { tab.press("h") }
  expect tab.is_visible("Erase it")
  expect_in_view(tab, size, "#advice, #pad")
  scroll_to_end(tab)
  pick(tab, junction("B2"), hand)
  expect_in_view(tab, size, "#tally")

  hand_over(tab, place.slug(), puzzle.answer)
  expect_in_view(tab, size, "#report")
  pick(tab, junction("B2"), hand)
  expect_in_view(tab, size, if is_roomy { "#report, #tally" } else { "#tally" })
}

test "on every street, a short window shows the board with each note that's called up" {
  set_time_limit(120s)
  expect_each_note_shown(each(every_shape), each(short_windows), :mouse)
}

test "on every street, the smallest windows show the board with each note that's called up" {
  set_time_limit(120s)
  expect_each_note_shown(each(every_shape), each(smallest_windows), :finger)
}

test "a larger upright window shows each shape of map with each note that's called up" {
  set_time_limit(120s)
  size = each((430, 740), (667, 667), (768, 1024), (900, 900), (1200, 1920))
  expect_each_note_shown(Place.stop(each(1, 4, 11)), size, :finger)
}
