// Looks for a boundary that can't balance with one hydrant shut. It starts from the answer, and
// sends that hydrant's water elsewhere a unit at a time. If a unit has nowhere to go, the junctions
// that it reached are such a boundary, and otherwise there's none.
//
// This only proposes a group, and `deduce` decides from the sheet alone. So a slip here could miss
// a boundary but couldn't give a wrong one.
import ./deduction { Deduction, deduce }
import ./leeway { find_leeways }
import ./sheet { Sheet }
import ./street { Street }

// How much more each pipe could carry each way, and each junction's hydrant could draw.
type Slack { forward: List<Int>, backward: List<Int>, undrawn: List<Int> }

pub fn step_that_opens(street: Street, sheet: Sheet, answer: Sheet, junction: Size) -> Deduction? {
  require sheet.is_sized_for(street), junction < street.junctions.size
  claim if result is some(step) {
    step.is_sound(street, sheet) and step.verdict == :hydrants_open and step.group[junction]
  }

  leeways = find_leeways(street, sheet)
  unwritten = List.filled_by(leeways.size, pipe => Int(answer.flow(pipe)) - sheet.flow(pipe))
  var slack = Slack {
    forward: List.filled_by(leeways.size, pipe => leeways[pipe].forward - unwritten[pipe]),
    backward: List.filled_by(leeways.size, pipe => leeways[pipe].backward + unwritten[pipe]),
    undrawn: List.filled_by(sheet.marks.size, j => {
      if sheet.marks[j] == :unmarked and answer.marks[j] == :shut { Int(street.draw) } else { 0 }
    }),
  }

  for _ in 0..street.draw {
    var reached = List.filled(street.junctions.size, false)
    if slack.send_unit(street, junction, edit reached) { continue }
    step = try deduce(street, sheet, leeways, reached)
    return if step.verdict == :hydrants_open and step.group[junction] { step } else { none }
  }

  none
}

// Returns false if no hydrant that could draw the unit can be reached from this junction.
fn Slack.send_unit(edit self, street: Street, junction: Size, edit reached: List<Bool>) -> Bool {
  if reached[junction] { return false }
  reached[junction] = true
  if @undrawn[junction] > 0 {
    @undrawn[junction] -= 1
    return true
  }

  for pipe, ends in street.pipes {
    if ends.from != junction and ends.to != junction { continue }
    (next, sign) = if ends.from == junction { (ends.to, 1) } else { (ends.from, -1) }
    room = if sign > 0 { @forward[pipe] } else { @backward[pipe] }
    if room > 0 and @send_unit(street, next, edit reached) {
      @forward[pipe] -= sign
      @backward[pipe] += sign
      return true
    }
  }

  false
}
