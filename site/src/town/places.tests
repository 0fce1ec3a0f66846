import ../rules/puzzle { work_out }
import ../rules/sheet { Mark, Sheet }
import ../rules/street { Street }

// A plain search that shares no reasoning with the hints. It settles the junctions in order, trying
// every flow on the pipes that leave each one to the east and the south.
fn try_everything(street: Street, edit sheet: Sheet, junction: Size, edit found: List<Sheet>) {
  if junction == street.junctions.size {
    found.push(sheet)
    return
  }

  for i, pipe in street.pipes {
    if pipe.from != junction or sheet.flows[i] is not none { continue }
    for flow in -pipe.capacity..=pipe.capacity {
      sheet.flows[i] = flow
      try_everything(street, edit sheet, junction, edit found)
    }

    sheet.flows[i] = none
    return
  }

  here = street.junctions[junction]
  var left: Int = here.supply - here.demand
  for i, pipe in street.pipes {
    if pipe.to == junction { left += sheet.flow(i) }
    if pipe.from == junction { left -= sheet.flow(i) }
  }

  if left == 0 or (here.has_hydrant and left == street.draw) {
    sheet.marks[junction] = if left == 0 { :shut } else { :open }
    try_everything(street, edit sheet, junction + 1, edit found)
  }
}

// Takes away pipes that nothing feeds, over and over. Only a loop would keep any.
fn drains_away(street: Street, sheet: Sheet) -> Bool {
  var arrows = List<(Size, Size)>()
  for i, pipe in street.pipes {
    if sheet.flow(i) > 0 { arrows.push((pipe.from, pipe.to)) }
    if sheet.flow(i) < 0 { arrows.push((pipe.to, pipe.from)) }
  }

  for _ in street.pipes {
    arrows = arrows.filter(arrow => arrows.any(other => other.1 == arrow.0))
  }

  arrows.is_empty()
}

fn all_solutions(street: Street) -> List<Sheet> {
  all_that_balance(street).filter(sheet => drains_away(street, sheet))
}

fn all_that_balance(street: Street) -> List<Sheet> {
  var sheet = Sheet(street), found = List<Sheet>()
  try_everything(street, edit sheet, 0, edit found)
  found
}

test "trying everything finds just the one answer to each street on the round" {
  puzzle = Place.stop(each(0..stops.size)).load()
  expect all_solutions(puzzle.street) == [puzzle.answer]
  expect puzzle.answer.marks.has(Mark.open)
}

test "trying everything finds just the one answer to each numbered lane" (number: StreetNumber) {
  puzzle = Place.numbered(:lane, number).load()
  expect all_solutions(puzzle.street) == [puzzle.answer]
}

fn stop_named(slug: Str) -> Puzzle { (Place.from_slug(slug) else panic("no such street")).load() }

test "each street needs what its advice says" {
  lasso_close = stop_named("lasso-close").street
  expect work_out(lasso_close, 1) == Sheet(lasso_close) and work_out(lasso_close, 2).is_complete()
  expect all_that_balance(stop_named("roundabout-road").street).size > 1
  expect stop_named("two-tanks-terrace").answer.flows.has(0)
  heatwave_hill = stop_named("heatwave-hill").street
  expect not work_out(heatwave_hill, 4).is_complete() and work_out(heatwave_hill, 5).is_complete()
}

test "a place is found again by its slug" (scale: Scale, number: StreetNumber) {
  for place in [Place.numbered(scale, number), Place.stop(number % stops.size)] {
    expect Place.from_slug(place.slug()) == place
  }
}

expect Place.from_slug(each("", "lane", "lane-0", "lane-100000", "lane-x", "mews-3")) is none
expect Place.stop(11).next() == :numbered(:boulevard, 1)
expect Place.numbered(:lane, last_number).next() == :numbered(:lane, 1)
