// One step of reasoning: a boundary, its ledger, and what that forces.
import ./balance { need }
import ./ledger {
  Ledger, balances, inward, is_blank_crossing, is_unmarked_inside, lines_net_out, loose_ends_exist,
  most_in, most_out, solution_balances, tally,
}
import ./leeway { Leeway, are_exact, completes, fills, leeway_is_safe, stays_within }
import ./sheet { Sheet }
import ./street { Street }
import ./verdict { Verdict, judge, needs_every_hydrant }

part proofs/deduction

// `after` is the sheet with the verdict written on it.
pub data Deduction { group: List<Bool>, ledger: Ledger, verdict: Verdict, after: Sheet }

// Whether every way of finishing one sheet has all that's written on another.
pub spec fn forces(street: Street, sheet: Sheet, after: Sheet) -> Bool {
  every answer: Sheet {
    if completes(street, sheet, answer) { answer.extends(after) }
  }
}

// Whether one boundary is enough to force that: however the sheet is filled in, the boundary
// balances only if all of `after` is there. The rest of the street needn't balance, so knowing the
// answer doesn't make this true.
pub spec fn boundary_forces(street: Street, sheet: Sheet, group: [Bool], after: Sheet) -> Bool {
  every filled: Sheet {
    if fills(street, sheet, filled) and balances(street, filled, group) { filled.extends(after) }
  }
}

// Whether a boundary fails to balance with this hydrant shut, however the sheet is filled in.
pub spec fn needs_hydrant(street: Street, sheet: Sheet, group: [Bool], junction: Int) -> Bool {
  every filled: Sheet {
    if fills(street, sheet, filled) and filled.marks[junction] == :shut {
      not balances(street, filled, group)
    }
  }
}

// A step is sound if its ledger is its group's, its verdict follows from that ledger, it writes
// just what the verdict says, and the group's balance can't be met otherwise.
pub spec fn Deduction.is_sound(self, street: Street, sheet: Sheet) -> Bool {
  opaque

  @after.is_sized_for(street)
    and @group.size == street.junctions.size
    and @ledger.describes(street, sheet, @group)
    and @verdict.is_argued_by(@ledger, street.draw)
    and @verdict.is_written(street, sheet, @group, @after)
    and boundary_forces(street, sheet, @group, @after)
    and forces(street, sheet, @after)
    and every junction, mark in @after.marks {
      if mark == :open and sheet.marks[junction] != :open {
        @group[junction] and needs_every_hydrant(@ledger, street.draw)
      }
    }
}

pub fn deduce(street: Street, sheet: Sheet, leeways: [Leeway], group: [Bool]) -> Deduction? {
  require sheet.is_sized_for(street), group.size == street.junctions.size
  proved require are_exact(street, sheet, leeways)
  claim if result is some(step) { step.is_sound(street, sheet) }

  ledger = tally(street, sheet, leeways, group)
  verdict = try judge(ledger, street.draw)
  after = verdict.apply(street, sheet, leeways, group)
  prove every filled: Sheet {
    if fills(street, sheet, filled) and balances(street, filled, group) { filled.extends(after) }
  } by {
    verdict_holds(Outcome { street, sheet, leeways, group, filled }, ledger, verdict)
  }

  proof solutions_are_forced(street, sheet, group, after)
  Deduction { group, ledger, verdict, after }
}
