import icons { Icon }
import widgets/tooltips
import ./board { Board }
import ./dialogs/overlay { Overlay }
import ./dialogs/streets { Streets }
import ./game
import ./keyboard
import ./panel/advice { Advice }
import ./panel/pad { Pad }
import ./panel/report { Report }
import ./panel/tally { Tally }

view Page() {
  <div class="page light" on.keydown={keyboard.press(event)}>
    <title>"{game.place.name()} · Where the Water Went"</title>
    <Masthead/>
    <main>
      <Board/>
      <div class="notes" tabindex="-1">
        if game.is_solved {
          <Report/>
        } else {
          <Advice/>
          <Pad/>
        }
        <Tally/>
      </div>
    </main>
    <tooltips.Tooltips/>
  </div>
}

view Masthead() {
  var is_choosing = false

  <header class="masthead">
    <h1>"Where the " <em>"Water"</em> " Went"</h1>
    <button class="ghost" aria-label="Streets" on.click={@is_choosing = true}>
      <Icon name={icons.map}/>
      <span class="wide-only">"Streets"</span>
    </button>
  </header>
  if @is_choosing {
    <Overlay title="Pick a street" on.close={@is_choosing = false}>
      <Streets on.choose={@is_choosing = false}/>
    </Overlay>
  }
}
