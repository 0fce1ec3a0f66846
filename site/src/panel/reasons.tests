import ../rules/deduction { deduce }
import ../rules/hint { find_hint }
import ../rules/leeway { find_leeways }
import ../rules/plan { read_plan }
import ../rules/worksheet { Worksheet }
import ../town/places { Place }
import ../town/round { stops }

// All that a hint says about B1, on a fresh sheet.
fn words_at_b1(plan: Str) -> Text {
  street = read_plan(plan)
  sheet = Sheet(street)
  group = street.all_junctions().map(junction => junction == 1)
  step = deduce(street, sheet, find_leeways(street, sheet), group) else panic("no deduction")
  "{question(street, step)} {argument(street, sheet, step)} {conclusion(street, sheet, step)}"
}

// In the next four, the meters leave A1–B1 room in one direction only. So quoting the room in for
// the room out would give another figure.
test "the words for an open hydrant" {
  expect words_at_b1("""
    [6]  9    (1H) 4  (2)
    9v6       9^6     .
    (0)  9>6  (0)  .  (0)
    """)
    == "Look at B1. Could it balance with a hydrant shut? So far, B1 is 5 over. "
      + "A1–B1 can't run west without closing a loop. Its blank pipes can take away at most 4, "
      + "which leaves 1 with nowhere else to go. So hydrant B1 is open."
}

test "the words for a shut hydrant" {
  expect words_at_b1("""
    (4)  9    (1H) 7  [5]
    9^4       9v4     .
    (0)  9<4  (0)  .  (0)
    """)
    == "Look at B1. Could it spare enough for a hydrant? So far, B1 is 5 short. "
      + "A1–B1 can't run east without closing a loop. Its blank pipes can bring in at most 7, "
      + "which leaves 2 to spare, and a hydrant draws 3. So hydrant B1 is shut."
}

test "the words for pipes that bring in all they can" {
  expect words_at_b1("""
    (4)  9    (1)  5  [5]
    9^4       9v4     .
    (0)  9<4  (0)  .  (0)
    """)
    == "Look at B1. How much can its blank pipes bring in? So far, B1 is 5 short. "
      + "A1–B1 can't run east without closing a loop. Its blank pipes can bring in at most 5, "
      + "so there's no choice. So A1–B1 is dry and B1–C1 carries 5 west."
}

test "the words for pipes that take away all they can" {
  expect words_at_b1("""
    [6]  9    (1)  5  (5)
    9v6       9^6     .
    (0)  9>6  (0)  .  (0)
    """)
    == "Look at B1. How much can its blank pipes take away? So far, B1 is 5 over. "
      + "A1–B1 can't run west without closing a loop. Its blank pipes can take away at most 5, "
      + "so there's no choice. So A1–B1 is dry and B1–C1 carries 5 east."
}

test "the words for a shut hydrant whose pipes are all written" {
  expect words_at_b1("[4] 9>4 (1H) 9>3 (3)")
    == "Look at B1. Could it spare enough for a hydrant? So far, B1 is even. No blank pipe crosses "
      + "its boundary, which leaves 0 to spare, and a hydrant draws 3. So hydrant B1 is shut."
}

test "a conclusion names just what taking the hint changes, however the hydrants were marked" {
  puzzle = Place.stop(each(0..stops.size)).load()
  (street, guess) = (puzzle.street, each(Mark.unmarked, Mark.open, Mark.shut))
  var sheet = Sheet(street)
  sheet.marks = sheet.marks.map(mark => if mark == :unmarked { guess } else { mark })
  while find_hint(puzzle, Worksheet(sheet)) is some(hint) {
    :step(step) = hint else {
      sheet = hint.taken(Worksheet(sheet)).sheet
      continue
    }

    (words, next) = (conclusion(street, sheet, step), hint.taken(Worksheet(sheet)).sheet)
    for pipe, flow in next.flows {
      expect words.contains(pipe_name(street, pipe)) == (flow != sheet.flows[pipe])
    }

    for junction, mark in next.marks {
      (name, is_changed) = (street.name_of(junction), mark != sheet.marks[junction])
      expect words.contains("hydrant {name} is open") == (is_changed and mark == :open)
      expect words.contains("hydrant {name} is shut") == (is_changed and mark == :shut)
      expect not is_changed or sheet.marks[junction] == :unmarked
    }

    sheet = next
  }

  expect sheet == puzzle.answer
}

test "an argument starts from the tally's own balance, or names each mark that it leaves out" {
  puzzle = Place.stop(each(0..stops.size)).load()
  (street, guess) = (puzzle.street, each(Mark.unmarked, Mark.open, Mark.shut))
  var sheet = Sheet(street)
  sheet.marks = sheet.marks.map(mark => if mark == :unmarked { guess } else { mark })
  while find_hint(puzzle, Worksheet(sheet)) is some(hint) {
    :step(step) | :wrongly_shut(_, step) = hint else {
      sheet = hint.taken(Worksheet(sheet)).sheet
      continue
    }

    opening = argument(street, sheet, step).cut('.').0
    preamble = opening.cut_last(',').0
    var argued = copy sheet
    for junction, mark in sheet.marks {
      is_wrong = mark != :unmarked and mark != puzzle.answer.marks[junction]
      is_named = preamble.contains(street.name_of(junction))
      expect is_named == (is_wrong and step.group[junction])
      if is_named { argued.marks[junction] = :unmarked }
    }

    balance = balance_words(Ledger.of(street, argued, step.group))
    expect opening.ends_with(" is {balance.lower_ascii()}")
    sheet = hint.taken(Worksheet(sheet)).sheet
  }
}

test "a hint speaks of another hydrant just when its circle has one that's marked that way" {
  puzzle = Place.stop(each(0..stops.size)).load()
  (street, known) = (puzzle.street, each(Mark.unmarked, Mark.open, Mark.shut))
  hydrants = street.all_junctions().filter(j => street.junctions[j].has_hydrant)
  var sheet = Sheet(street)
  if hydrants.first_where(j => puzzle.answer.marks[j] == known) is some(j) {
    sheet.marks[j] = known
  }

  while find_hint(puzzle, Worksheet(sheet)) is some(hint) and hint is :step(step) {
    marks = hydrants.filter(j => step.group[j]).map(j => sheet.marks[j])
    (asked, argued) = (question(street, step), argument(street, sheet, step))
    if step.verdict == :hydrants_open {
      expect asked.contains("another hydrant shut") == marks.has(Mark.shut)
      expect not argued.contains(if marks.has(Mark.shut) { "one hydrant" } else { "another" })
    } else if step.verdict == :hydrants_shut {
      expect asked.contains("another hydrant") == marks.has(Mark.open)
    }

    sheet = hint.taken(Worksheet(sheet)).sheet
  }
}
