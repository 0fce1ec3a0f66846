// The mains, the water in them, and the tag on each that says what it carries.
import ./geometry { pipe_path, pipe_point }
import ../labels { heading_of }
import ../rules/street { Flow, Street }

// Water is drawn to the same scale as its pipe, so a full pipe looks full.
fn bore(units: Int) -> Int { 3 + 2 * units }

pub view Main(street: Street, pipe: Size, flow: Flow) {
  capacity = street.pipes[pipe].capacity

  <g class="main">
    <path class="casing" d={pipe_path(street, pipe)} stroke-width={bore(capacity) + 5}/>
    <path class="hollow" d={pipe_path(street, pipe)} stroke-width={bore(capacity)}/>
    if flow != 0 {
      <path class="water" d={pipe_path(street, pipe)} stroke-width={bore(flow.abs())}/>
      <path class="current" d={pipe_path(street, pipe, flow: flow)}/>
    }
  </g>
}

pub view Tag(street: Street, pipe: Size, flow: Flow?, is_crossing: Bool = false) {
  capacity = street.pipes[pipe].capacity
  is_metered = street.pipes[pipe].meter is not none

  <g class="tag" class.metered={is_metered} transform={pipe_point(street, pipe).translation()}>
    if is_crossing { <circle class="crossing" r="32"/> }
    if flow is some(amount) {
      if amount == 0 {
        <circle class="dry" r="18"/>
      } else {
        <path
          class="arrow"
          transform="rotate({heading_of(street, pipe, amount).degrees})"
          d={
            if is_metered {
              "M12-15L31 0L12 15A19 19 0 1 1 12-15Z"
            } else {
              "M-22-18H11L30 0L11 18H-22L-16 0Z"
            }
          }
        />
      }
      <text class="amount">"{amount.abs()}"</text>
      if street.runs_east(street.pipes[pipe]) {
        <text class="capacity" y="43">"≤{capacity}"</text>
      } else {
        <text class="capacity" x="-47">"≤{capacity}"</text>
      }
    } else {
      <rect class="blank" x="-23" y="-18" width="46" height="36" rx="10"/>
      <text class="room">"≤{capacity}"</text>
    }
  </g>
}
