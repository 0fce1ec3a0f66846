// A hydrant, drawn about (0, 0), with a bubble that says how it's marked.
import ../rules/sheet { Mark }

pub view Hydrant(mark: Mark, draw: Int) {
  <g class="hydrant {mark.name}">
    <ellipse class="foot" cx="2" cy="19" rx="20" ry="6"/>
    if mark == :open {
      <path class="dribble" d="M-14-2Q-25-3-26 18M14-2Q25-3 26 18"/>
    }
    <g class="iron">
      <rect x="-14" y="-6" width="28" height="9" rx="2"/>
      <rect x="-3" y="-23" width="6" height="6" rx="1.5"/>
      <path d="M-8 15V-11A8 8 0 0 1 8-11V15Z"/>
      <rect x="-12" y="14" width="24" height="5" rx="2"/>
      <path d="M-10-10H10"/>
      <circle cy="-1" r="3.5"/>
    </g>
    <g class="bubble" transform="translate(20 -18)">
      <circle r="13"/>
      <text>
        match mark {
          :unmarked => "?"
          :open => "{draw}"
          :shut => "0"
        }
      </text>
    </g>
  </g>
}
