// The street's own advice, which gives way to a hint when one is asked for.
import icons { Icon }
import ./reasons { argument, conclusion, question }
import ../labels { flow_words, pipe_name, range_words }
import ../rules/deduction { Deduction }
import ../state/game
import ../state/hints
import ../state/moves

pub view Advice() {
  <section
    class="note"
    class.idle={hints.shown is none}
    id="advice"
    aria-label="Advice"
    aria-live="polite"
  >
    match hints.shown {
      none => {
        <h3>{game.place.caption()}</h3>
        <p>{game.place.advice()}</p>
      }
      some(:wrong_pipe(pipe)) => {
        written = flow_words(game.street, pipe, game.shown_sheet.flows[pipe])
        <Correction mistake="{pipe_name(game.street, pipe)} as {written}" remedy="Erase it"/>
      }
      some(:wrong_range(pipe)) => if game.shown_work.range_on(pipe) is some(range) {
        pencilled = range_words(game.street, pipe, range)
        <Correction mistake="{pipe_name(game.street, pipe)} as {pencilled}" remedy="Rub it out"/>
      }
      some(:wrongly_open(junction)) => <Correction
        mistake="hydrant {game.street.name_of(junction)} open"
        remedy="Unmark it"
      />
      some(:wrongly_shut(junction, step)) => <Correction
        reason={argument(game.street, game.shown_sheet, step)}
        mistake="hydrant {game.street.name_of(junction)} shut"
        remedy="Unmark it"
      />
      some(:step(step)) => <Reasoning step={step}/>
    }
  </section>
}

view Correction(mistake: Str, remedy: Str, reason: Str = "") {
  <h3><Icon name={icons.lightbulb}/>"Hint"</h3>
  if not reason.is_empty() { <p>{reason}</p> }
  <div class="correction">
    <p>"The street can't be solved with {mistake}."</p>
    <footer><button class="primary" on.click={moves.take_hint()}>{remedy}</button></footer>
  </div>
}

view Reasoning(step: Deduction) {
  <h3><Icon name={icons.lightbulb}/>"Hint"</h3>
  if hints.is_explained {
    <p>{argument(game.street, game.shown_sheet, step)}</p>
    <p><strong>{conclusion(game.street, game.shown_sheet, step)}</strong></p>
  } else {
    <p>{question(game.street, step)}</p>
  }

  // This is one button for both stages, so that it keeps the focus.
  <footer>
    <button
      class="primary"
      on.click={if hints.is_explained { moves.take_hint() } else { hints.ask() }}
    >
      if hints.is_explained { "Write it in" } else { "Explain" }
    </button>
  </footer>
}
