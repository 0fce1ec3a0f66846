// One step of reasoning: a boundary, its ledger, and what that forces.
import ./ledger { Ledger, tally }
import ./leeway { Leeway, are_exact, completes }
import ./sheet { Sheet }
import ./soundness { Outcome, verdict_holds }
import ./street { Street }
import ./verdict { Verdict, judge, needs_every_hydrant }

// `after` is the sheet with the verdict written on it.
pub data Deduction { group: List<Bool>, ledger: Ledger, verdict: Verdict, after: Sheet }

// Whether every way of finishing one sheet has all that's written on another.
pub spec fn forces(street: Street, sheet: Sheet, after: Sheet) -> Bool {
  every answer: Sheet {
    if completes(street, sheet, answer) { answer.extends(after) }
  }
}

// A step is sound if the sheet forces it, and it opens a hydrant only inside a boundary whose
// balance can't be met otherwise.
pub spec fn Deduction.is_sound(self, street: Street, sheet: Sheet) -> Bool {
  opaque

  forces(street, sheet, @after)
    and @after.is_sized_for(street)
    and @group.size == street.junctions.size
    and every junction, mark in @after.marks {
      if mark == :open and sheet.marks[junction] != :open {
        @group[junction] and needs_every_hydrant(@ledger, street.draw)
      }
    }
}

pub fn deduce(street: Street, sheet: Sheet, leeways: [Leeway], group: [Bool]) -> Deduction? {
  require sheet.is_sized_for(street), group.size == street.junctions.size
  proved require are_exact(street, sheet, leeways)
  claim if result is some(step) { step.is_sound(street, sheet) }
  claim if result is some(step) { step.ledger.describes(street, sheet, step.group) }

  ledger = tally(street, sheet, leeways, group)
  verdict = try judge(ledger, street.draw)
  after = verdict.apply(street, sheet, leeways, group)
  prove every answer: Sheet {
    if completes(street, sheet, answer) { answer.extends(after) }
  } by {
    verdict_holds(Outcome { street, sheet, leeways, group, answer }, ledger, verdict)
  }

  Deduction { group, ledger, verdict, after }
}
