import icons { Icon }
import widgets/tooltips
import ./board { Board }
import ./dialogs/help { Help }
import ./dialogs/overlay { Overlay }
import ./dialogs/streets { Streets }
import ./keyboard
import ./map/legend { Legend }
import ./notebook
import ./panel/advice { Advice }
import ./panel/pad { Pad }
import ./panel/report { Report }
import ./panel/tally { Tally }
import ./state/circle
import ./state/game
import ./state/notes

// No control saves a sheet until it has looked for another tab's work.
claim before notebook.keep(_, _, _) { notebook.read_again called }

view Page() {
  <div class="page light" on.keydown={keyboard.press(event)}>
    <title>"{game.place.name()} · Where the Water Went"</title>
    <Masthead/>
    <main>
      <Board/>
      <Notes/>
    </main>
    <tooltips.Tooltips/>
  </div>
}

type Topic = streets | help

view Masthead() {
  var topic: Topic? = none

  <header class="masthead">
    <h1>"Where the " <em>"Water"</em> " Went"</h1>
    <p class="tagline">"A hot afternoon, and the taps have slowed to a dribble."</p>
    <button class="ghost end" aria-label="Streets" on.click={@topic = :streets}>
      <Icon name={icons.map}/>
      <span class="wide-only">"Streets"</span>
    </button>
    <button class="ghost" aria-label="How to play" on.click={@topic = :help}>
      <Icon name={icons.circle_question_mark}/>
      <span class="wide-only">"How to play"</span>
    </button>
  </header>
  if @topic == :streets {
    <Overlay title="Pick a street" on.close={@topic = none}>
      <Streets on.choose={@topic = none}/>
    </Overlay>
  } else if @topic == :help {
    <Overlay title="How to play" on.close={@topic = none}><Help/></Overlay>
  }
}

view Notes() {
  // Where the notes scroll by themselves, the latest one is at the top.
  task show_latest {
    restart on notes.calls

    Window.scroll("notes", 0, 0)
  }

  <div class="notes" id="notes" tabindex="-1">
    if game.is_solved {
      <Report/>
    } else {
      <Advice/>
      <Pad/>
    }
    <Tally/>
    // The key gives up its room to a tally.
    if not circle.group.has(true) {
      <section class="note idle" aria-label="Key"><Legend draw={game.street.draw}/></section>
    }
  </div>
}
