// The buttons that write on the selected pipe, each of which gives a direction and an amount in one
// press, and those that pencil on it.
import icons { Icon }
import ../labels { flow_words, heading_of, pipe_name, range_words }
import ../rules/street { Flow }
import ../state/game
import ../state/highlight
import ../state/moves

pub view Pad() {
  <section
    class="note"
    class.idle={highlight.pipe is none}
    class.pencilling={highlight.stroke is not none}
    id="pad"
    aria-label="Pipe"
  >
    if highlight.pipe is some(pipe) {
      if game.street.pipes[pipe].meter is some(reading) {
        <h3>"Meter {pipe_name(game.street, pipe)}"</h3>
        <p>"It reads {flow_words(game.street, pipe, reading)}, and that can't be changed."</p>
      } else {
        <Choices pipe={pipe}/>
      }
    } else {
      <h3><Icon name={icons.pencil}/>"Write on the map"</h3>
      <p>
        "Pick a pipe to give it a direction and an amount, or drag its tag the way the water runs."
      </p>
      <p>"If you only know what it might carry, pencil in a range."</p>
      <p>"Pick a hydrant once to mark it open, and again to mark it shut."</p>
    }
  </section>
}

view Choices(pipe: Size) {
  live chosen = if highlight.stroke is some(stroke) {
    stroke.first
  } else {
    game.shown_sheet.flows[pipe]
  }

  <header>
    <h3>"Pipe {pipe_name(game.street, pipe)}"</h3>
    <button class="small choice" aria-pressed={@chosen == 0} on.click={moves.give(pipe, 0)}>
      "0, dry"
    </button>
    <button
      class="small ghost"
      disabled={game.shown_sheet.flows[pipe] is none}
      on.click={moves.write(pipe, none)}
    >
      "Erase"
    </button>
  </header>
  for sign in [1, -1] {
    heading = heading_of(game.street, pipe, sign)
    <div class="amounts">
      <span class="heading" style.rotate="{heading.degrees}deg">
        <Icon name={icons.arrow_right}/>
      </span>
      for amount in 1..=game.street.pipes[pipe].capacity {
        flow: Flow = sign * amount
        <button
          class="choice"
          aria-label={flow_words(game.street, pipe, flow)}
          aria-pressed={@chosen == flow}
          on.click={moves.give(pipe, flow)}
        >
          "{amount}"
        </button>
      }
    </div>
  }
  <Pencils pipe={pipe}/>
}

view Pencils(pipe: Size) {
  live is_written = game.shown_sheet.flows[pipe] is not none
  live range = game.shown_work.range_on(pipe)

  <footer role="group" aria-label="Pencil">
    <span class="pencil"><Icon name={icons.pencil_line}/></span>
    for sign in [1, -1] {
      way = heading_of(game.street, pipe, sign).name
      <button
        class="small"
        aria-label="Pencil {way}"
        disabled={@is_written}
        on.click={moves.pencil_direction(pipe, sign)}
      >
        {way}
      </button>
    }
    <button
      class="small"
      aria-pressed={highlight.stroke is not none}
      disabled={@is_written}
      on.click={highlight.toggle_stroke()}
    >
      "Range"
    </button>
    <button class="small ghost" disabled={@range is none} on.click={moves.pencil(pipe, none)}>
      "Rub out"
    </button>
  </footer>
  <p class="prompt" role="status">
    if @is_written {
      "Erase it to use the pencil."
    } else if highlight.stroke is some(stroke) {
      if stroke.first is none {
        "Pick one end of the range."
      } else {
        "From {flow_words(game.street, pipe, stroke.first)} to what?"
      }
      if stroke.sign is some(sign) { " Digits go {heading_of(game.street, pipe, sign).name}." }
    } else if @range is some(range) {
      "Pencilled {range_words(game.street, pipe, range)}."
    } else {
      "Not sure? Pencil in what it might carry."
    }
  </p>
}
