// The map of the street that's being played.
import ./buildings { Building, StandingBadge }
import ./geometry { hydrant_point, junction_point, map_height, map_width, pipe_path }
import ./ground { Ground }
import ./hydrant { Hydrant }
import ./pipes { Main, Tag }
import ../game
import ../labels { junction_label, pipe_label, pipe_name }

pub view StreetMap() {
  live width = map_width(game.street)
  live height = map_height(game.street)

  <div class="frame">
    <svg id="map" viewBox="0 0 {@width} {@height}" role="group" aria-label="Map of the mains">
      <Ground street={game.street} standings={game.standings}/>
      <Plumbing/>
      for junction in 0..game.street.junctions.size { <Corner junction={junction}/> }
    </svg>
  </div>
}

view Plumbing() {
  if game.selected is some(pipe) {
    <path class="halo selected" d={pipe_path(game.street, pipe)}/>
  }
  for pipe in game.looping_pipes {
    <path class="halo looping" d={pipe_path(game.street, pipe)}/>
  }
  for junction, here in game.street.junctions key junction {
    if not here.has_hydrant { continue }
    (from, to) = (junction_point(game.street, junction), hydrant_point(game.street, junction))
    <path class="branch" d="M{from.x} {from.y}L{to.x} {to.y + 14.0}"/>
  }
  for pipe in 0..game.street.pipes.size {
    <Main street={game.street} pipe={pipe} flow={game.sheet.flow(pipe)}/>
  }
}

// A junction, its hydrant, and the pipes to its east and south. Keeping these together puts the
// map in reading order for the Tab key.
view Corner(junction: Size) {
  street = game.street
  name = street.name_of(junction)

  <g
    role="img"
    data-junction={name}
    aria-label={junction_label(street, junction, game.standings[junction])}
  >
    <g transform={junction_point(street, junction).translation()}>
      <Building junction={street.junctions[junction]} variety={junction * 3}/>
      <StandingBadge standing={game.standings[junction]}/>
    </g>
  </g>
  if street.junctions[junction].has_hydrant {
    mark = game.sheet.marks[junction]
    <Control
      data-hydrant={name}
      aria-label="Hydrant {name}, {mark.name}"
      on.pick={game.turn_hydrant(junction)}
    >
      <g transform={hydrant_point(street, junction).translation()}>
        <Hydrant mark={mark} draw={street.draw}/>
      </g>
    </Control>
  }
  for pipe, flow in game.sheet.flows key pipe {
    if street.pipes[pipe].from != junction { continue }
    <Control
      data-pipe={pipe_name(street, pipe)}
      aria-label={pipe_label(street, pipe, flow)}
      on.pick={game.select(pipe)}
      on.focus={game.select(pipe)}
    >
      <Tag street={street} pipe={pipe} flow={flow}/>
    </Control>
  }
}

view Control(children: view(), on.pick, ...g) {
  <g
    class="piece"
    role="button"
    tabindex="0"
    on.click={on.pick()}
    on.keydown.enter.prevent={on.pick()}
    on.keydown.space.prevent={on.pick()}
    ...
  >
    children()
  </g>
}
