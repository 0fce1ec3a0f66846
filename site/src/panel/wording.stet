// Puts a boundary's ledger into sentences.
import ../labels { heading_of, pipe_name, span_words }
import ../rules/ledger { Ledger, is_blank_crossing }
import ../rules/leeway { find_leeways }
import ../rules/outlook { Inflow }
import ../rules/sheet { Sheet }
import ../rules/street { Street }

pub fn balance_words(totals: Ledger) -> Text {
  surplus = totals.surplus()
  if surplus > 0 { "{surplus} over" } else if surplus < 0 { "{-surplus} short" } else { "Even" }
}

// Says what could still change a boundary's balance.
pub fn loose_ends(totals: Ledger, draw: Int, narrowed: Inflow?) -> List<Text> {
  var sentences = List<Text>()
  if totals.blanks > 0 {
    pipes = totals.blanks.with_noun("blank pipe", "blank pipes")
    sentences.push("{pipes} could carry up to {totals.room_in} in or {totals.room_out} out.")
  }

  if narrowed is some(inflow) {
    sentences.push("Your ranges make that {span_words(inflow.least, inflow.most, "out", "in")}.")
  }

  if totals.unmarked == 1 { sentences.push("1 unmarked hydrant could draw {draw}.") }
  if totals.unmarked > 1 {
    sentences.push("{totals.unmarked} unmarked hydrants could draw {draw} each.")
  }

  if not sentences.is_empty() { return sentences }
  if totals.surplus() == 0 { return ["Every drop is accounted for."] }
  ["Nothing is left to settle, so a pipe or a mark is wrong."]
}

// Says why any of a boundary's blank pipes has less room than its capacity.
pub fn loop_notes(street: Street, sheet: Sheet, group: [Bool]) -> List<Text> {
  var sentences = List<Text>()
  for pipe, room in find_leeways(street, sheet) {
    if not is_blank_crossing(street, sheet, group, pipe) { continue }
    for (sign, units) in [(1, room.forward), (-1, room.backward)] {
      way = heading_of(street, pipe, sign).name
      if units == 0 {
        sentences.push("{pipe_name(street, pipe)} can't run {way} without closing a loop.")
      }
    }
  }

  sentences
}
