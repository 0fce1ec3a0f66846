// Puts a hint into words: first a question, and then the argument that answers it.
import ./wording { balance_words, loop_notes }
import ../labels { flow_words, listed, pipe_name }
import ../rules/deduction { Deduction }
import ../rules/ledger { Ledger }
import ../rules/sheet { Mark, Sheet }
import ../rules/street { Street }

pub fn question(street: Street, step: Deduction) -> Text {
  asked = match step.verdict {
    :hydrants_open if circles(street, step, :shut) => "Could it balance with another hydrant shut?"
    :hydrants_open => "Could it balance with a hydrant shut?"
    :hydrants_shut if circles(street, step, :open) => "Could it spare enough for another hydrant?"
    :hydrants_shut => "Could it spare enough for a hydrant?"
    :last_pipe(_) => "How many of the pipes that cross its boundary are still blank?"
    :all_in => "How much can its blank pipes bring in?"
    :all_out => "How much can its blank pipes take away?"
  }

  "Look at {subject(street, step)}. {asked}"
}

pub fn argument(street: Street, sheet: Sheet, step: Deduction) -> Text {
  balance = balance_words(step.ledger).lower_ascii()
  var sentences: List<Text> = [
    "{preamble(street, sheet, step)}, {subject(street, step)} is {balance}.",
  ]
  if step.verdict is not :last_pipe(_) { sentences += loop_notes(street, sheet, step.group) }
  sentences.push(match step.verdict {
    :hydrants_open => why_open(street, step)
    :hydrants_shut => why_shut(step.ledger, street.draw)
    :last_pipe(_) => "Only one pipe across its boundary is blank."
    :all_in => "{limit_words(step.ledger, "bring in", step.ledger.room_in)}, so there's no choice."
    :all_out =>
      "{limit_words(step.ledger, "take away", step.ledger.room_out)}, so there's no choice."
  })

  sentences.join(" ")
}

pub fn conclusion(street: Street, sheet: Sheet, step: Deduction) -> Text {
  var findings = List<Text>()
  for pipe, flow in step.after.flows {
    if flow == sheet.flows[pipe] { continue }
    verb = if flow == 0 { "is" } else { "carries" }
    findings.push("{pipe_name(street, pipe)} {verb} {flow_words(street, pipe, flow)}")
  }

  for junction, mark in step.after.marks {
    if not step.group[junction] or mark == sheet.marks[junction] { continue }
    findings.push("hydrant {street.name_of(junction)} is {mark.name}")
  }

  "So {listed(findings)}."
}

// The names of the hydrants inside the boundary that the player has marked wrongly.
fn corrected_hydrants(street: Street, sheet: Sheet, step: Deduction) -> List<Text> {
  street.all_junctions()
    .filter(j => step.group[j] and sheet.marks[j] != Mark.unmarked)
    .filter(j => sheet.marks[j] != step.after.marks[j])
    .map(j => street.name_of(j))
}

// A hint's figures leave out wrong marks and the tally's don't, so the hint says when they differ.
fn preamble(street: Street, sheet: Sheet, step: Deduction) -> Text {
  match corrected_hydrants(street, sheet, step) {
    [] => "So far"
    [name] => "Without your mark on hydrant {name}"
    names => "Without your marks on hydrants {listed(names)}"
  }
}

// Whether a hydrant inside the boundary has this mark once the step is written.
fn circles(street: Street, step: Deduction, mark: Mark) -> Bool {
  street.all_junctions()
    .any(j => step.group[j] and street.junctions[j].has_hydrant and step.after.marks[j] == mark)
}

fn subject(street: Street, step: Deduction) -> Text {
  if step.group.count(is_inside => is_inside) == 1 and step.group.find(true) is some(junction) {
    return street.name_of(junction)
  }

  "the circled group"
}

fn limit_words(totals: Ledger, verb: Str, room: Int) -> Text {
  match totals.blanks {
    0 => "No blank pipe crosses its boundary"
    1 => "Its blank pipe can {verb} at most {room}"
    else => "Its blank pipes can {verb} at most {room}"
  }
}

fn why_open(street: Street, step: Deduction) -> Text {
  totals = step.ledger
  limit = limit_words(totals, "take away", totals.room_out)
  reason = "{limit}, which leaves {totals.surplus() - totals.room_out} with nowhere else to go."
  if totals.unmarked == 1 { return reason }
  which = if circles(street, step, :shut) { "another" } else { "one" }
  "{reason} With {which} hydrant shut, only {street.draw * (totals.unmarked - 1)} could be drawn."
}

fn why_shut(totals: Ledger, draw: Int) -> Text {
  limit = limit_words(totals, "bring in", totals.room_in)
  "{limit}, which leaves {totals.surplus() + totals.room_in} to spare, and a hydrant draws {draw}."
}
