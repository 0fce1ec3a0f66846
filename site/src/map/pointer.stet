// The press that's under way on the map. It changes nothing in the game until it's let go, so one
// that's interrupted leaves no trace.
import browser
import ./focus
import ./geometry { Point, map_width }
import ./gesture { Gesture, Piece, Pixels, Position, piece_at }
import ./lasso { junctions_inside }
import ../rules/street { Flow }
import ../state/circle
import ../state/game
import ../state/highlight
import ../state/moves
import ../state/notes

// A click that comes this soon after a release is the same press over again.
const echo_milliseconds = 500.0

var held: Gesture? = none
var struck: Piece? = none
var released_at = -echo_milliseconds

pub live motion = @held?.motion

fn position_of(event: PointerEvent) -> Position {
  pixel = map_width(game.street) / event.width
  Position {
    on_map: Point { x: event.x * pixel, y: event.y * pixel },
    in_window: Pixels { x: event.client_x, y: event.client_y },
  }
}

// A piece hears a press on any part of it just before the map does, which then calls `press`.
pub fn strike(piece: Piece) { @struck = piece }

pub fn press(event: PointerEvent) {
  under = @struck.take()
  is_taken = @held is some(first) and first.pointer != event.id

  // On a Mac, Control makes a click open a menu, and the release is then never heard.
  if event.button != 0 or event.ctrl or is_taken { return }
  start = position_of(event)
  @held = Gesture {
    pointer: event.id,
    start,
    piece: if under is none { piece_at(game.street, start.on_map) } else { under },
    may_pull: not game.is_solved,
  }
}

pub fn drag(event: PointerEvent) {
  if edit @held is some(current) and current.pointer == event.id {
    current.move_to(game.street, position_of(event))
  }
}

pub fn release(event: PointerEvent) {
  @released_at = event.time_stamp
  if @held?.pointer != event.id { return }
  ended = @held.take() else return
  focus.follow_press(if ended.motion is :ring(_) { none } else { ended.piece })
  match ended.motion {
    :tap => if ended.piece is some(piece) { pick(piece) } else { notes.put_away() }
    :ring(points) => circle.draw(junctions_inside(game.street, points))
    :pull(pipe, flow) => {
      highlight.move_to(pipe)
      moves.write(pipe, flow)
    }
  }
}

pub fn cancel() { @held = none }

// A second finger anywhere on the screen gives up the press. Each finger is heard here just after
// `press`, so none keeps a press of its own until all the others have lifted. Counting pointers
// wouldn't do, since one that scrolls is canceled while its finger is still down.
task heed_second_finger {
  window.on_touchstart(event => if event.touches.size > 1 { cancel() })
  await sleep(forever)
}

pub fn click(event: PointerEvent, piece: Piece) {
  if event.time_stamp - @released_at >= echo_milliseconds { pick(piece) }
}

pub fn pick(piece: Piece) {
  match piece {
    :junction(junction) => circle.toggle(junction)
    :hydrant(junction) => moves.turn_hydrant(junction)
    :pipe(pipe) => highlight.move_to(pipe)
  }
}

// A pipe that's being pulled shows what letting go would write.
pub fn shown_flow(pipe: Size) -> Flow? {
  if @motion is some(:pull(pulled, flow)) and pulled == pipe {
    flow
  } else {
    game.shown_sheet.flows[pipe]
  }
}
