// The buttons that write on the selected pipe. Each gives a direction and an amount in one press.
import icons { Icon }
import ../game
import ../labels { flow_words, heading_of, pipe_name }
import ../rules/street { Flow }

pub view Pad() {
  <section class="note" class.idle={game.selected is none} id="pad" aria-label="Pipe">
    if game.selected is some(pipe) {
      if game.street.pipes[pipe].meter is some(reading) {
        <h3>"Meter {pipe_name(game.street, pipe)}"</h3>
        <p>"It reads {flow_words(game.street, pipe, reading)}, and that can't be changed."</p>
      } else {
        <Choices pipe={pipe}/>
      }
    } else {
      <h3><Icon name={icons.pencil}/>"Write on the map"</h3>
      <p>
        "Pick a pipe to give it a direction and an amount, or drag its tag the way the water runs."
      </p>
      <p>"Pick a hydrant once to mark it open, and again to mark it shut."</p>
    }
  </section>
}

view Choices(pipe: Size) {
  <header>
    <h3>"Pipe {pipe_name(game.street, pipe)}"</h3>
    <button
      class="small choice"
      aria-pressed={game.sheet.flows[pipe] == 0}
      on.click={game.write(pipe, 0)}
    >
      "0, dry"
    </button>
    <button
      class="small ghost"
      disabled={game.sheet.flows[pipe] is none}
      on.click={game.write(pipe, none)}
    >
      "Erase"
    </button>
  </header>
  for sign in [1, -1] {
    heading = heading_of(game.street, pipe, sign)
    <div class="amounts">
      <span class="heading" style.rotate="{heading.degrees}deg">
        <Icon name={icons.arrow_right}/>
      </span>
      for amount in 1..=game.street.pipes[pipe].capacity {
        flow: Flow = sign * amount
        <button
          class="choice"
          aria-label={flow_words(game.street, pipe, flow)}
          aria-pressed={game.sheet.flows[pipe] == flow}
          on.click={game.write(pipe, flow)}
        >
          "{amount}"
        </button>
      }
    </div>
  }
}
