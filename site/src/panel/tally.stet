// The sums for the junctions that are circled.
import icons { Icon }
import ./wording { balance_words, loop_notes, loose_ends }
import ../rules/ledger { Ledger }
import ../state/circle
import ../state/game
import ../state/notes

pub view Tally() {
  live circled = circle.group.count(is_inside => is_inside)
  live is_unsettled = circle.totals.blanks > 0 or circle.totals.unmarked > 0

  <section class="note" class.idle={@circled == 0} id="tally" aria-label="Boundary">
    if @circled == 0 {
      <h3><Icon name={icons.lasso}/>"Circle some junctions"</h3>
      <p>
        "Draw a ring round any group, or pick its junctions one by one, to total what crosses its boundary."
      </p>
    } else {
      <header>
        <h3><Icon name={icons.lasso}/>"{@circled} circled"</h3>
        <output>{balance_words(circle.totals)}</output>
        <button class="ghost icon small" aria-label="Clear the circle" on.click={notes.put_away()}>
          <Icon name={icons.x}/>
        </button>
      </header>
      <Sums totals={circle.totals}/>
      <div class="remarks">
        for sentence in loose_ends(circle.totals, game.street.draw, circle.narrowed_inflow) {
          <p>{sentence}</p>
        }
        if @is_unsettled and not circle.can_balance {
          <p class="stuck">"This boundary can't balance."</p>
        }
        for sentence in loop_notes(game.street, game.shown_sheet, circle.group) {
          <p>{sentence}</p>
        }
      </div>
    }
  </section>
}

view Sums(totals: Ledger) {
  <div class="sums">
    <dl>
      <Entry label="Arrives" units={totals.arriving()}/>
      <Entry label="Piped in" units={totals.piped_in}/>
      <Entry label="Towers" units={totals.supplied}/>
    </dl>
    <dl>
      <Entry label="Goes" units={totals.leaving()}/>
      <Entry label="Piped out" units={totals.piped_out}/>
      <Entry label="Houses" units={totals.used}/>
      <Entry label="Open hydrants" units={totals.drawn}/>
    </dl>
  </div>
}

view Entry(label: Str, units: Int) {
  <div><dt>{label}</dt><dd>"{units}"</dd></div>
}
