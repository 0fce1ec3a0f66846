// Looks for the easiest boundary that forces something. This only proposes groups, and `deduce`
// decides, so a slip here could miss a step but couldn't give a wrong one.
import ./deduction { Deduction, deduce }
import ./ledger { is_blank_crossing }
import ./leeway { Leeway, are_exact, find_leeways }
import ./sheet { Sheet }
import ./street { Street }

// No street asks for a larger group than this, unless its whole boundary is written.
pub const longest_reach = 6

// Only groups that are joined by blank pipes are tried. Any other group falls into parts that tell
// as much by themselves.
pub fn next_step(street: Street, sheet: Sheet, reach: Int = longest_reach) -> Deduction? {
  require sheet.is_sized_for(street)
  claim if result is some(step) { step.is_sound(street, sheet) }

  leeways = find_leeways(street, sheet)
  var groups = List.filled_by(street.junctions.size, junction => group_of(street, junction))
  if first_to_tell(street, sheet, leeways, groups) is some(step) { return step }

  // A whole district comes next, since it's an easy sum however large it is.
  districts = List.filled_by(groups.size, junction => district_of(street, sheet, junction))
  if first_to_tell(street, sheet, leeways, districts) is some(step) { return step }

  for _ in 2..=reach {
    groups = grown_by_one(street, sheet, groups)
    if first_to_tell(street, sheet, leeways, groups) is some(step) { return step }
  }

  none
}

fn first_to_tell(
  street: Street,
  sheet: Sheet,
  leeways: [Leeway],
  groups: [List<Bool>],
) -> Deduction? {
  proved require are_exact(street, sheet, leeways)
  claim if result is some(step) { step.is_sound(street, sheet) }

  for group in groups {
    if deduce(street, sheet, leeways, group) is some(step) { return step }
  }

  none
}

fn group_of(street: Street, junction: Int) -> List<Bool> {
  List.filled_by(street.junctions.size, other => other == junction)
}

fn take_in(street: Street, edit group: List<Bool>, pipe: Size) {
  group[street.pipes[pipe].from] = true
  group[street.pipes[pipe].to] = true
}

fn grown_by_one(street: Street, sheet: Sheet, groups: [List<Bool>]) -> List<List<Bool>> {
  var seen = Set<List<Bool>>(), grown = List<List<Bool>>()
  for group in groups {
    for pipe in 0..street.pipes.size {
      if not is_blank_crossing(street, sheet, group, pipe) { continue }
      var larger = group
      take_in(street, edit larger, pipe)
      if seen.add(larger) { grown.push(larger) }
    }
  }

  grown
}

// Everything that blank pipes join to this junction, so that its whole boundary is written.
fn district_of(street: Street, sheet: Sheet, junction: Size) -> List<Bool> {
  pipes = List<Size>.filled_by(street.pipes.size, pipe => pipe)
  var group = group_of(street, junction)
  while pipes.find_where(pipe => is_blank_crossing(street, sheet, group, pipe)) is some(pipe) {
    take_in(street, edit group, pipe)
  }

  group
}
