// The solved street: every open hydrant erupts, under a rainbow, and the children come out.
import ./geometry { hydrant_point, map_height, map_width }
import ../rules/street { Street }

const jets_each_side = 8
const rainbow: List<Literal> = ["#ff5a4f", "#ffa53d", "#ffe14d", "#5fd068", "#45aaf2", "#9b6bdf"]

pub view Spray(street: Street, hydrants: [Size]) {
  <svg viewBox="0 0 {map_width(street)} {map_height(street)}" aria-hidden="true">
    <Rainbow width={map_width(street)} height={map_height(street)}/>
    for order, junction in hydrants key junction {
      <g
        class="fountain"
        style.--wait="{order * 250}ms"
        transform={hydrant_point(street, junction).translation()}
      >
        <Fountain/>
        <Child x={30} shirt={rainbow[(order * 2 + 2) % rainbow.size]} skin="#8d5a3b"/>
        <Child x={58} shirt={rainbow[(order * 2 + 5) % rainbow.size]} skin="#f0bf94"/>
      </g>
    }
  </svg>
}

view Rainbow(width: F64, height: F64) {
  <linearGradient id="thinning" x2="0" y2="1">
    <stop offset="0.1" stop-color="#fff"/>
    <stop offset="0.55" stop-color="#000"/>
  </linearGradient>
  <mask id="haze"><rect width={width} height={height} fill="url(#thinning)"/></mask>
  <g class="rainbow" mask="url(#haze)">
    for band, color in rainbow key band {
      <circle
        cx={width / 2.0}
        cy={width / 2.0}
        r={width / 2.0 - F64(14 + band * 8)}
        stroke={color}
      />
    }
  </g>
}

view Fountain() {
  <ellipse class="ripple" cy="20" rx="64" ry="16"/>
  <g class="plume">
    for jet in -jets_each_side..=jets_each_side {
      // The middle jets go highest, and the outer ones furthest.
      reach = jet * 14 + 3
      top = jet * jet - 175
      path = "M0-18C{reach / 6} {top} {reach * 7 / 8} {top} {reach} {jet.abs() * 11 - 70}"
      grain = (jet + jets_each_side) * 7 % 5
      <path class="mist" d={path}/>
      <path
        class="drops"
        class.foam={jet % 2 == 0}
        d={path}
        style.--grain={grain}
        pathLength="100"
      />
    }
  </g>
}

view Child(x: Int, shirt: Literal, skin: Literal) {
  <g transform="translate({x} 14)">
    <g class="child" style.--lag="{x * 8}ms">
      <path d="M-3-8L-7 2M3-8L7 2M-5-18L-12-28M5-18L12-28" stroke={skin}/>
      <rect x="-6" y="-21" width="12" height="15" rx="4" fill={shirt}/>
      <circle cy="-27" r="6" fill={skin}/>
    </g>
  </g>
}
