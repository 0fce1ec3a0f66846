// What the pieces of the map are called, on the page and by a screen reader.
import ./rules/balance { Standing }
import ./rules/street { Flow, Street }
import ./rules/worksheet { Range }

pub table Heading | degrees: Int {
  east            | 0
  south           | 90
  west            | 180
  north           | 270
}

pub fn heading_of(street: Street, pipe: Size, flow: Int) -> Heading {
  if street.runs_east(street.pipes[pipe]) {
    if flow < 0 { :west } else { :east }
  } else {
    if flow < 0 { :north } else { :south }
  }
}

pub fn pipe_name(street: Street, pipe: Size) -> Text {
  "{street.name_of(street.pipes[pipe].from)}–{street.name_of(street.pipes[pipe].to)}"
}

pub fn flow_words(street: Street, pipe: Size, flow: Flow?) -> Text {
  amount = flow else return "blank"
  if amount == 0 { "dry" } else { "{amount.abs()} {heading_of(street, pipe, amount).name}" }
}

// `back` is the word for amounts below 0, and `forth` for those above.
pub fn span_words(least: Int, most: Int, back: Str, forth: Str) -> Text {
  if least < 0 < most { return "{-least} {back} to {most} {forth}" }
  if least < 0 { return "{-most} to {-least} {back}" }
  if most > 0 { "{least} to {most} {forth}" } else { "0 to 0" }
}

test span_words {
  7, 8, "west", "east"   => "7 to 8 east"
  0, 1, "west", "east"   => "0 to 1 east"
  -9, -8, "west", "east" => "8 to 9 west"
  -5, 0, "west", "east"  => "0 to 5 west"
  -2, 3, "west", "east"  => "2 west to 3 east"
  0, 0, "west", "east"   => "0 to 0"
}

pub fn range_words(street: Street, pipe: Size, range: Range) -> Text {
  (back, forth) = (heading_of(street, pipe, -1), heading_of(street, pipe, 1))
  span_words(range.least, range.most, back.name, forth.name)
}

pub fn pipe_label(street: Street, pipe: Size, flow: Flow?, range: Range?) -> Text {
  kind = if street.pipes[pipe].meter is none { "Pipe" } else { "Meter" }
  capacity = street.pipes[pipe].capacity
  label = "{kind} {pipe_name(street, pipe)}, holds {capacity}, {flow_words(street, pipe, flow)}"
  if range is some(known) { "{label}, pencilled {range_words(street, pipe, known)}" } else { label }
}

pub fn standing_words(standing: Standing) -> Text {
  match standing {
    :unfinished => "unfinished"
    :balanced => "balanced"
    :over(units) => "{units} over"
    :short(units) => "{units} short"
  }
}

pub fn junction_label(street: Street, junction: Size, standing: Standing) -> Text {
  (name, here) = (street.name_of(junction), street.junctions[junction])
  if here.supply > 0 {
    return "Tower {name}, supplies {here.supply}, {standing_words(standing)}"
  }

  "Junction {name}, uses {here.demand}, {standing_words(standing)}"
}

// Joins names as in "A1, B2 and C3".
pub fn listed(names: [Text]) -> Text {
  if names.size < 2 { return names.join("") }
  "{names[..names.size - 1].join(", ")} and {names[names.size - 1]}"
}

expect listed(["A1", "B2", "C3"]) == "A1, B2 and C3"
