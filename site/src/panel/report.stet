// The inspector's report on a solved street.
import icons { Icon }
import ../labels { listed }
import ../state/game

pub view Report() {
  live names = listed(game.open_hydrants.map(junction => game.street.name_of(junction)))
  live supplied = game.street.junctions.sum(junction => Int(junction.supply))
  live drawn = game.open_hydrants.size * game.street.draw

  <section class="note" id="report" role="status">
    <h3><Icon name={icons.droplets}/>"So that's where it went!"</h3>
    <p>
      if game.open_hydrants.size == 1 {
        "The hydrant at {@names} was open, "
      } else {
        "The hydrants at {@names} were open, "
      }
      "and took {@drawn} of the street's {@supplied} units."
    </p>
    <footer>
      <a class="button" href="?street={game.place.next().slug()}">
        "On to {game.place.next().name()}"<Icon name={icons.arrow_right}/>
      </a>
    </footer>
  </section>
}
