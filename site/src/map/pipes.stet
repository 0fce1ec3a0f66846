// The mains, the water in them, and the tag on each that says what it carries.
import ./geometry { pipe_path, pipe_point }
import ../labels { heading_of }
import ../rules/street { Flow, Street }
import ../rules/worksheet { Range }

// Water is drawn to the same scale as its pipe, so a full pipe looks full.
fn bore(units: Int) -> Int { 3 + 2 * units }

pub view Main(street: Street, pipe: Size, flow: Flow) {
  capacity = street.pipes[pipe].capacity

  <g class="main">
    <path class="casing" d={pipe_path(street, pipe)} stroke-width={bore(capacity) + 5}/>
    <path class="hollow" d={pipe_path(street, pipe)} stroke-width={bore(capacity)}/>
    if flow != 0 {
      <path class="water" d={pipe_path(street, pipe)} stroke-width={bore(flow.abs())}/>
      <path class="current" d={pipe_path(street, pipe, flow: flow)}/>
    }
  </g>
}

pub view Tag(
  street: Street,
  pipe: Size,
  flow: Flow?,
  range: Range? = none,
  is_crossing: Bool = false,
  is_looping: Bool = false,
) {
  capacity = street.pipes[pipe].capacity
  is_metered = street.pipes[pipe].meter is not none

  <g
    class="tag"
    class.metered={is_metered}
    class.lit={is_looping}
    transform={pipe_point(street, pipe).translation()}
  >
    if is_crossing {
      <circle class="crossing" r={if range is none { 32 } else { 37 }}/>
    }
    if flow is some(amount) {
      if amount == 0 {
        <circle class="dry" r="18"/>
      } else {
        <path
          class="arrow"
          transform="rotate({heading_of(street, pipe, amount).degrees})"
          d={
            if is_metered {
              "M12-15L31 0L12 15A19 19 0 1 1 12-15Z"
            } else {
              "M-22-18H11L30 0L11 18H-22L-16 0Z"
            }
          }
        />
      }
      <text class="amount">"{amount.abs()}"</text>
    } else if range is some(known) {
      <Pencilled street={street} pipe={pipe} range={known}/>
    } else {
      <rect class="blank" x="-23" y="-18" width="46" height="36" rx="10"/>
    }
    if flow is none and range is none {
      <text class="room">"≤{capacity}"</text>
    } else if street.runs_east(street.pipes[pipe]) {
      <text class="capacity" y="43">"≤{capacity}"</text>
    } else {
      <text class="capacity" x="-47">"≤{capacity}"</text>
    }
  </g>
}

// A range is on a slip that lies along its pipe, with an arrow for each way that it may run. If
// that's both ways, each arrow has its own figure.
view Pencilled(street: Street, pipe: Size, range: Range) {
  is_across = street.runs_east(street.pipes[pipe])
  signs = [-1, 1].filter(sign => if sign < 0 { range.least < 0 } else { range.most > 0 })
  length = if is_across { 58 + 18 * signs.size } else { 32 + 26 * signs.size }
  (width, height) = if is_across {
    (length, 36)
  } else {
    (if signs.size == 2 { 36 } else { 56 }, length)
  }

  (near, far) = (min(range.least.abs(), range.most.abs()), max(range.least.abs(), range.most.abs()))

  <g class="range">
    <rect x={-width / 2} y={-height / 2} width={width} height={height} rx="3"/>
    for sign in signs {
      <path
        transform="rotate({heading_of(street, pipe, sign).degrees})"
        d="M{length / 2 - 16}-10l13 10l-13 10Z"
      />
    }
    if signs.size == 2 {
      <text transform={along(is_across, -14)}>"{-range.least}"</text>
      <text transform={along(is_across, 14)}>"{range.most}"</text>
    } else {
      <text transform={along(is_across, -8 * signs.sum())}>"{near}–{far}"</text>
    }
  </g>
}

fn along(is_across: Bool, distance: Int) -> Text {
  if is_across { "translate({distance} 0)" } else { "translate(0 {distance})" }
}
