// The lawns, roads and trees under the mains. The grass greens round each junction that balances.
import ./geometry { Point, block, grid_point, junction_point, map_height, map_width, network_path }
import ../rules/balance { Standing }
import ../rules/street { Street }

pub view Ground(street: Street, standings: [Standing]) {
  <g aria-hidden="true">
    <radialGradient id="watered">
      <stop offset="0.62" stop-color="#9ccb6b"/>
      <stop offset="1" stop-color="#9ccb6b" stop-opacity="0"/>
    </radialGradient>
    <rect
      class="parched"
      class.lush={standings.all(standing => standing == :balanced)}
      width={map_width(street)}
      height={map_height(street)}
    />
    for junction, standing in standings key junction {
      center = junction_point(street, junction)
      <circle
        class="lawn"
        class.watered={standing == :balanced}
        cx={center.x}
        cy={center.y}
        r="150"
        fill="url(#watered)"
      />
    }
    <path class="curb" d={network_path(street)}/>
    <path class="road" d={network_path(street)}/>
    <Trees street={street}/>
    <GridLetters street={street}/>
  </g>
}

// A tree stands in the middle of its block, or as near to that as the map's edge allows.
fn tree_point(street: Street, column: Int, row: Int) -> Point {
  middle = grid_point(column, row).moved(-block / 2.0, -block / 2.0)
  Point {
    x: middle.x.clamp(22.0, map_width(street) - 30.0),
    y: middle.y.clamp(34.0, map_height(street) - 28.0),
  }
}

view Trees(street: Street) {
  for row in 0..=street.rows() {
    for column in 0..=street.columns {
      // This only has to look irregular, and be the same on every visit.
      variety = (column * 7 + row * row * 3 + street.pipes.size) % 5
      is_by_hydrant = column > 0
        and row < street.rows()
        and street.junctions[row * street.columns + column - 1].has_hydrant
      if variety == 0 or is_by_hydrant { continue }
      corner = tree_point(street, column, row)
      <g class="tree" transform="{corner.translation()} scale({0.72 + 0.08 * F64(variety)})">
        <ellipse class="shade" cx="7" cy="21" rx="19" ry="6"/>
        <path class="trunk" d="M0 4V20"/>
        <path class="leaves" d="M-10 10a11 11 0 0 1-3-21a13 13 0 0 1 26 0a11 11 0 0 1-3 21Z"/>
        <path class="sunlit" d="M-8-11a8 8 0 0 1 8-8"/>
      </g>
    }
  }
}

view GridLetters(street: Street) {
  for column in 0..street.columns {
    <text x={grid_point(column, 0).x} y="34">{street.name_of(column)[..1]}</text>
  }
  for row in 0..street.rows() {
    <text x="36" y={grid_point(0, row).y}>"{row + 1}"</text>
  }
}
