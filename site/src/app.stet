import ./game
import ./map/street_map { StreetMap }

view Page() {
  <div class="page light">
    <title>"{game.place.name()} · Where the Water Went"</title>
    <header class="masthead">
      <h1>"Where the " <em>"Water"</em> " Went"</h1>
    </header>
    <main>
      <div class="board">
        <div class="signpost">
          <h2>{game.place.name()}</h2>
          <p>{game.place.caption()}</p>
        </div>
        <StreetMap key={game.place.slug()}/>
      </div>
    </main>
  </div>
}
