// Builds a new puzzle from a number. Nothing here needs a proof, since `Puzzle.of` has the last
// word.
import random { Rng }
import ./mains { Mains, lay_mains }
import ../rules/puzzle { Puzzle, work_out }
import ../rules/street { Capacity, Street, max_capacity }

// `reach` is the most junctions that a street of this scale makes the player circle at once.
pub table Scale | title: Str | columns: Size | rows: Size | towers: Size | gaps: Size
    | hydrants: Size | meters: Size | reach: Int {
  lane      | "Lane"      | 3 | 3 | 1 | 1 | 3 | 1 | 3
  avenue    | "Avenue"    | 4 | 4 | 2 | 3 | 5 | 3 | 4
  boulevard | "Boulevard" | 5 | 4 | 3 | 4 | 7 | 4 | 5
}

// The same scale and number always give the same puzzle.
pub fn build(scale: Scale, number: Int) -> Puzzle {
  var rng = random.new(number)
  loop {
    var street = draft(edit rng, scale) else continue
    if not work_out(street, scale.reach).is_complete() { continue }
    widen_pipes(edit rng, edit street, scale.reach)

    // A street that gives way one junction at a time would never call for a circle.
    if work_out(street, 1).is_complete() { continue }
    if Puzzle.of(street) is some(puzzle) { return puzzle }
  }
}

// In a draft every pipe is just wide enough, which gives away as much as capacities can.
fn draft(edit rng: Rng, scale: Scale) -> Street? {
  var network = lay_mains(edit rng, scale.columns, scale.rows, scale.towers, scale.gaps)
  draw: Capacity = rng.between(3, 5)
  var homes =
    List<Size>.filled_by(network.ranks.size, j => j).filter(j => network.ranks[j] >= scale.towers)
  rng.shuffle(edit homes)
  if not place_hydrants(edit rng, edit network, scale, homes, draw) { return none }
  rng.shuffle(edit homes)
  place_houses(edit rng, edit network, scale, homes)
  if network.junctions.count(junction => junction.supply > draw) < scale.towers { return none }

  // A few dry pipes are a nice surprise, but many of them make a dull street.
  if network.flows.count(flow => flow == 0) > network.flows.size / 8 { return none }

  var pipes = network.pipes
  for i, flow in network.flows { pipes[i].capacity = max(flow.abs(), 1) }
  wet = List.filled_by(pipes.size, i => i).filter(i => network.flows[i] != 0)
  for i in rng.sample(wet, scale.meters) { pipes[i].meter = network.flows[i] }

  Street { columns: scale.columns, junctions: network.junctions, pipes, draw }
}

// At least one hydrant is open and one is shut. It returns false if the pipes can't feed them.
fn place_hydrants(
  edit rng: Rng,
  edit network: Mains,
  scale: Scale,
  homes: [Size],
  draw: Int,
) -> Bool {
  for junction in homes[..scale.hydrants] { network.junctions[junction].has_hydrant = true }

  opened = rng.between(scale.hydrants / 3, scale.hydrants * 2 / 3)
  for junction in homes[..opened] {
    for _ in 0..draw {
      if not network.send_unit(edit rng, scale.towers, junction) { return false }
    }
  }

  true
}

fn place_houses(edit rng: Rng, edit network: Mains, scale: Scale, homes: [Size]) {
  for junction in homes {
    for _ in 0..rng.between(1, 3) {
      if network.send_unit(edit rng, scale.towers, junction) {
        network.junctions[junction].demand += 1
      }
    }
  }
}

// Widens every pipe that the solution can spare, so that only the real bottlenecks are left.
fn widen_pipes(edit rng: Rng, edit street: Street, reach: Int) {
  var order = List.filled_by(street.pipes.size, i => i)
  rng.shuffle(edit order)
  for i in order {
    var pipes = street.pipes
    pipes[i].capacity = min(pipes[i].capacity + rng.between(1, 3), max_capacity)
    wider = Street { ..street, pipes }
    if work_out(wider, reach).is_complete() { street = wider }
  }
}
