// What a short window shows without scrolling.
import test_tabs { BoundingBox, BrowserTab, css, open_tab }
import ./helpers { pipe }

with test_tabs

const short_windows = [(800, 600), (844, 390)]

fn encloses(outer: BoundingBox, inner: BoundingBox) -> Bool {
  outer.x <= inner.x
    and outer.y <= inner.y
    and inner.x + inner.width <= outer.x + outer.width
    and inner.y + inner.height <= outer.y + outer.height
}

// The board has to be wholly in the window, and so do these notes, with nothing over them.
fn expect_in_view(tab: BrowserTab, size: (Int, Int), notes: Str) {
  window = BoundingBox { x: 0.0, y: 0.0, width: F64(size.0), height: F64(size.1) }
  column = tab.bounding_box(css(".notes"))
  for box in tab.bounding_boxes(css("#map, .signpost > *, .gauges p, .masthead > *")) {
    expect encloses(window, box) and not box.overlaps(column)
  }

  for box in tab.bounding_boxes(css(":is({notes}), :is({notes}) :is(p, button, a, dl, output)")) {
    expect encloses(window, box) and encloses(column, box)
  }
}

test "a short window shows the whole map and the widest pad" {
  size = each(short_windows)
  tab = open_tab("/?street=ledger-square")
  tab.resize(size.0, size.1)
  tab.click(pipe("A2–B2"))
  expect tab.count(css("#pad .amounts button")) == 18
  expect tab.texts(css("#pad header button")) == ["0, dry", "Erase"]
  expect_in_view(tab, size, "#pad")
}

test "a short window shows the whole map and a hint's explanation" {
  size = each(short_windows)
  tab = open_tab("/?street=heatwave-hill")
  tab.resize(size.0, size.1)
  for button in ["Hint", "Explain"] { tab.click(button) }
  expect tab.texts(css("#advice :is(strong, button)"))
    == ["So A3–A4 carries 3 south.", "Write it in"]
  expect_in_view(tab, size, "#advice")
}
