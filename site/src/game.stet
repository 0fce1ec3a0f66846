// The street that's being played, and everything that the player can do to it.
import router
import ./rules/balance { standing_at }
import ./rules/sheet { Sheet }
import ./town/places { Place }

live addressed = Place.from_slug(router.query("street") else "") else Place.stop(0)

pub var place = @addressed
var puzzle = @place.load()
pub var sheet = Sheet(@puzzle.street)

pub live street = @puzzle.street
pub live standings = List.filled_by(@street.junctions.size, j => standing_at(@street, @sheet, j))
