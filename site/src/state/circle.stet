// The junctions that are circled, and the figures for their tally.
import ./game
import ./notes
import ../rules/hint { find_hint }
import ../rules/ledger { Ledger }
import ../rules/outlook

var members: List<Size> = []

// The rules take a circle as a group, which says for each junction whether it's inside.
pub live group = List.filled_by(game.street.junctions.size, junction => @members.has(junction))
pub live totals = Ledger.of(game.street, game.shown_sheet, @group)
pub live narrowed_inflow = outlook.narrowed_inflow(game.street, game.shown_work, @group)
pub live can_balance = outlook.can_balance(game.street, game.shown_work, @group)

tested claim @totals.drawn == game.street.draw * game.open_hydrants.count(j => @group[j])
tested claim @totals.unmarked == @members.count(j => game.shown_sheet.marks[j] == :unmarked)

// Only a mistake can light a loop, or leave a boundary unable to balance.
tested claim (@can_balance and game.looping_pipes.is_empty())
  or find_hint(game.puzzle, game.shown_work) is some(:wrong_pipe(_) | :wrong_range(_))
  or any j, mark in game.shown_sheet.marks {
    mark != :unmarked and mark != game.puzzle.answer.marks[j]
  }

pub fn draw(junctions: [Size]) {
  notes.put_away()
  @members = junctions
}

pub fn toggle(junction: Size) {
  others = @members.filter(other => other != junction)
  draw(if @members.has(junction) { others } else { others + [junction] })
}

pub fn clear() { @members = [] }
