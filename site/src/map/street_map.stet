// The map of the street that's being played.
import ./buildings { Building, StandingBadge }
import ./focus
import ./geometry { hydrant_point, junction_point, map_height, map_width, pipe_path, pipe_point }
import ./gesture { Piece }
import ./ground { Ground }
import ./hydrant { Hydrant }
import ./lasso { boundary_path }
import ./pipes { Main, Tag }
import ./pointer
import ./spray { Spray }
import ../labels { flow_words, junction_label, pipe_label, pipe_name }
import ../rules/ledger { crosses }
import ../rules/street { Flow }
import ../state/circle
import ../state/game
import ../state/highlight
import ../state/hints

pub view StreetMap() {
  live width = map_width(game.street)
  live height = map_height(game.street)

  // A press that began on another street means nothing on this one, and nor does its focus.
  task forget_earlier_street {
    pointer.cancel()
    focus.forget_street()
  }

  <div class="frame" class.solved={game.is_solved}>
    <svg
      id="map"
      viewBox="0 0 {@width} {@height}"
      role="group"
      aria-label="Map of the mains"
      on.pointerdown={pointer.press(event)}
      on.pointermove={pointer.drag(event)}
      on.pointerup={pointer.release(event)}
      on.pointercancel={pointer.cancel()}
      // The browser would move the focus at once, which calls up notes and can move the map.
      on.mousedown={if pointer.motion is not none { event.prevent_default() }}
      // It would also follow a tap with a click, on whatever has come under the finger by then.
      on.touchstart.prevent={}
    >
      <Ground street={game.street} standings={game.standings}/>
      <path class="boundary" d={boundary_path(game.street, circle.group)}/>
      <Plumbing/>
      for junction in 0..game.street.junctions.size { <Corner junction={junction}/> }
      match pointer.motion {
        some(:pull(pipe, flow)) => <Callout pipe={pipe} flow={flow}/>
        some(:ring(points)) => <polyline
          class="ring"
          points={points.map(p => "{p.x},{p.y}").join(" ")}
        />
        else => {}
      }
    </svg>
    if game.is_solved {
      <Spray street={game.street} hydrants={game.open_hydrants}/>
    }
  </div>
}

view Plumbing() {
  if highlight.pipe is some(pipe) {
    <path class="halo selected" d={pipe_path(game.street, pipe)}/>
  }
  if hints.shown?.hydrant() is some(junction) {
    <circle
      class="spotlight"
      data-spotlight={game.street.name_of(junction)}
      r="36"
      transform={hydrant_point(game.street, junction).moved(4.0, -4.0).translation()}
    />
  }
  for pipe in game.looping_pipes {
    <path class="halo looping" d={pipe_path(game.street, pipe)}/>
  }
  for junction, here in game.street.junctions key junction {
    if not here.has_hydrant { continue }
    (from, to) = (junction_point(game.street, junction), hydrant_point(game.street, junction))
    <path class="branch" d="M{from.x} {from.y}L{to.x} {to.y + 14.0}"/>
  }
  for pipe in 0..game.street.pipes.size {
    <Main street={game.street} pipe={pipe} flow={pointer.shown_flow(pipe) else 0}/>
  }
}

// A junction, its hydrant, and the pipes to its east and south. Keeping these together puts the
// map in reading order for the Tab key.
view Corner(junction: Size) {
  street = game.street
  name = street.name_of(junction)

  <Control
    piece={:junction(junction)}
    aria-pressed={circle.group[junction]}
    data-junction={name}
    aria-label={junction_label(street, junction, game.standings[junction])}
  >
    <g transform={junction_point(street, junction).translation()}>
      <Building junction={street.junctions[junction]} variety={junction * 3}/>
      <StandingBadge standing={game.standings[junction]}/>
    </g>
  </Control>
  if street.junctions[junction].has_hydrant {
    mark = game.shown_sheet.marks[junction]
    <Control
      data-hydrant={name}
      aria-label="Hydrant {name}, {mark.name}"
      piece={:hydrant(junction)}
    >
      <g transform={hydrant_point(street, junction).translation()}>
        <Hydrant mark={mark} draw={street.draw}/>
      </g>
    </Control>
  }
  for pipe, flow in game.shown_sheet.flows key pipe {
    if street.pipes[pipe].from != junction { continue }
    <Control
      data-pipe={pipe_name(street, pipe)}
      aria-label={pipe_label(street, pipe, flow, game.shown_work.range_on(pipe))}
      piece={:pipe(pipe)}
    >
      <Tag
        street={street}
        pipe={pipe}
        flow={pointer.shown_flow(pipe)}
        range={game.shown_work.range_on(pipe)}
        is_crossing={crosses(street, circle.group, pipe)}
        is_looping={game.looping_pipes.has(pipe)}
      />
    </Control>
  }
}

// The map itself follows the pointer. This adds the focus, the keys that pick, and a click that has
// no pointer behind it, as from a screen reader.
view Control(piece: Piece, children: view(), ...g) {
  <g
    id={focus.id_of(piece)}
    class="piece"
    role="button"
    tabindex="0"
    on.pointerdown={pointer.strike(piece)}
    on.click={pointer.click(event, piece)}
    on.focus={focus.gain(piece)}
    on.blur={focus.lose(piece)}
    on.keydown.enter.prevent={pointer.pick(piece)}
    on.keydown.space.prevent={pointer.pick(piece)}
    ...
  >
    children()
  </g>
}

// A finger hides the tag that it's pulling, so this repeats it higher up.
view Callout(pipe: Size, flow: Flow) {
  <g class="callout" transform={pipe_point(game.street, pipe).moved(0.0, -68.0).translation()}>
    <rect x="-58" y="-21" width="116" height="42" rx="21"/>
    <text>{flow_words(game.street, pipe, flow)}</text>
  </g>
}
