// The map, with the street's sign and tools above it and its progress below.
import icons { Icon }
import ./map/geometry { map_height, map_width }
import ./map/street_map { StreetMap }
import ./state/game
import ./state/hints
import ./state/moves

pub view Board() {
  <div class="board" style.--shape={map_width(game.street) / map_height(game.street)}>
    <div class="signpost">
      <h2>{game.place.name()}</h2>
      <Tools/>
    </div>
    <StreetMap key={game.place.slug()}/>
    <Gauges/>
  </div>
}

view Tools() {
  <button
    class="ghost icon"
    aria-label="Undo"
    data-tip="Undo"
    disabled={not game.can_undo}
    on.click={moves.undo()}
  >
    <Icon name={icons.undo_2}/>
  </button>
  <button
    class="ghost icon"
    aria-label="Redo"
    data-tip="Redo"
    disabled={not game.can_redo}
    on.click={moves.redo()}
  >
    <Icon name={icons.redo_2}/>
  </button>
  <button
    class="ghost icon"
    aria-label="Start over"
    data-tip="Start over"
    disabled={game.is_untouched}
    on.click={moves.start_over()}
  >
    <Icon name={icons.eraser}/>
  </button>
  <button class="ask" disabled={game.is_solved} on.click={hints.ask()}>
    <Icon name={icons.lightbulb}/>"Hint"
  </button>
}

view Gauges() {
  live balanced = game.standings.count(standing => standing == :balanced)
  live is_any_out = game.standings.any(standing => standing is :over(_) | :short(_))

  <div class="gauges">
    <p id="draw">"An open hydrant draws " <strong>"{game.street.draw}"</strong></p>
    <p id="progress" role="status" class.looping={not game.looping_pipes.is_empty()}>
      if not game.looping_pipes.is_empty() {
        "Water can't flow around a closed loop."
      } else if not game.shown_sheet.flows.has(none)
          and game.shown_sheet.marks.has(:unmarked)
          and not @is_any_out {
        "Now mark the open hydrants."
      } else {
        "{@balanced} of {game.standings.size} balanced"
      }
    </p>
  </div>
}
