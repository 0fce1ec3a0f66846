// The list of streets to choose from.
import icons { Icon }
import router
import ../map/geometry { junction_point, map_height, map_width, network_path }
import ../notebook
import ../rules/street { Street }
import ../state/game
import ../town/builder { Scale }
import ../town/places { Place, last_number }
import ../town/round { stops }

pub view Streets(on.choose) {
  fn explore(scale: Scale) {
    router.push("?street={Place.numbered(scale, 1 + Random.below(last_number)).slug()}")
    on.choose()
  }

  <ol>
    for index, stop in stops key index {
      place = Place.stop(index)
      is_solved = notebook.has_solved(place)
      <li>
        <a
          href="?street={place.slug()}"
          class.solved={is_solved}
          aria-label={if is_solved { "{stop.name}, solved" } else { stop.name }}
          aria-current={if place == game.place { "page" }}
          on.click={on.choose()}
        >
          <Sketch street={stop.street()}/>
          <span>
            if is_solved { <Icon name={icons.check}/> } "{index + 1}. {stop.name}"
          </span>
        </a>
      </li>
    }
  </ol>
  <h3>"Or wander into a new one"</h3>
  <div class="scales">
    for scale in Scale.all {
      <button on.click={explore(scale)}>"{scale.title}, {scale.columns} by {scale.rows}"</button>
    }
  </div>
}

view Sketch(street: Street) {
  <svg viewBox="0 0 {map_width(street)} {map_height(street)}" aria-hidden="true">
    <path d={network_path(street)}/>
    for j, junction in street.junctions key j {
      center = junction_point(street, j)
      <circle
        class.tower={junction.supply > 0}
        class.hydrant={junction.has_hydrant}
        cx={center.x}
        cy={center.y}
        r="38"
      />
    }
  </svg>
}
