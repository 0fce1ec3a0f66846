// What stands at a junction: a water tower, a house, or just a manhole. Each is drawn about (0, 0).
import ../labels { standing_words }
import ../rules/balance { Standing }
import ../rules/street { Junction }

const roof_colors: List<Literal> = [
  "#d9774b", "#5f9a94", "#c98a9b", "#8d7bb5", "#b8644f", "#d9a04b", "#6f8fb3",
]

pub view Building(junction: Junction, variety: Size = 0) {
  if junction.supply > 0 {
    <Tower supply={junction.supply}/>
  } else if junction.demand > 0 {
    <House demand={junction.demand} roof={roof_colors[variety % roof_colors.size]}/>
  } else {
    <circle class="inked manhole" r="21"/>
    <text class="units">"0"</text>
  }
}

view Tower(supply: Int) {
  <ellipse class="shade" cx="6" cy="33" rx="36" ry="8"/>
  <path class="inked legs" d="M-20 14L-27 33M20 14L27 33M-24 27H24"/>
  <path class="inked tank" d="M-31-26H31V8Q31 20 0 20T-31 8Z"/>
  <path class="gleam" d="M-24-19V6"/>
  <path class="inked lid" d="M-35-26L0-45L35-26Z"/>
  <text class="units supply" y="-4">"{supply}"</text>
}

view House(demand: Int, roof: Literal) {
  <ellipse class="shade" cx="7" cy="26" rx="33" ry="7"/>
  <path class="inked wall" d="M-20-20V-36H-12V-20"/>
  <rect class="inked wall" x="-25" y="-14" width="50" height="39" rx="3"/>
  <path class="inked" fill={roof} d="M-32-12L0-38L32-12Z"/>
  <circle class="wall" cy="-22" r="3.5"/>
  <text class="units" y="7">"{demand}"</text>
}

pub view StandingBadge(standing: Standing) {
  match standing {
    :unfinished => {}
    :balanced => <g class="stamp balanced" transform="translate(27 24)">
      <circle r="11"/>
      <path d="M-5 0L-1.5 4L5-4"/>
    </g>
    else => <g class="stamp unbalanced" transform="translate(0 36)">
      <rect x="-39" y="-12" width="78" height="24" rx="12"/>
      <text>{standing_words(standing)}</text>
    </g>
  }
}
