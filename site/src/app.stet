import widgets/tooltips
import ./board { Board }
import ./game
import ./keyboard
import ./panel/advice { Advice }
import ./panel/pad { Pad }
import ./panel/report { Report }
import ./panel/tally { Tally }

view Page() {
  <div class="page light" on.keydown={keyboard.press(event)}>
    <title>"{game.place.name()} · Where the Water Went"</title>
    <header class="masthead">
      <h1>"Where the " <em>"Water"</em> " Went"</h1>
    </header>
    <main>
      <Board/>
      <div class="notes" tabindex="-1">
        if game.is_solved {
          <Report/>
        } else {
          <Advice/>
          <Pad/>
        }
        <Tally/>
      </div>
    </main>
    <tooltips.Tooltips/>
  </div>
}
