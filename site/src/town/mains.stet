// Lays out a random network and sends water through it. This is the answer that a new street's
// clues are then written for.
import random { Rng }
import ../rules/street { Flow, Junction, Pipe, max_capacity }

// Water runs only from a lower rank to a higher one, so it can never circle.
pub data Mains { junctions: List<Junction>, pipes: List<Pipe>, flows: List<Flow>, ranks: List<Int> }

// The towers are the junctions whose rank is below `towers`. Up to `gaps` pipes are left out.
pub fn lay_mains(edit rng: Rng, columns: Size, rows: Size, towers: Size, gaps: Size) -> Mains {
  count = columns * rows
  var pipes = full_grid(columns, count)
  for _ in 0..gaps {
    spare = pipes.filter(pipe => degree(pipes, pipe.from) > 2 and degree(pipes, pipe.to) > 2)
    gap = rng.choice(spare) else break
    pipes.retain(pipe => pipe != gap)
  }

  Mains {
    junctions: List.filled(count, Junction {}),
    flows: List<Flow>.filled(pipes.size, 0),
    ranks: rank_from_towers(edit rng, pipes, count, towers),
    pipes,
  }
}

fn full_grid(columns: Size, count: Size) -> List<Pipe> {
  var pipes = List<Pipe>()
  for from in 0..count {
    if (from + 1) % columns != 0 {
      pipes.push(Pipe { from, to: from + 1, capacity: max_capacity })
    }

    if from + columns < count {
      pipes.push(Pipe { from, to: from + columns, capacity: max_capacity })
    }
  }

  pipes
}

fn degree(pipes: [Pipe], junction: Size) -> Int {
  pipes.count(pipe => pipe.from == junction or pipe.to == junction)
}

// Spreads out from the towers one junction at a time. Any that it can't reach keep the last rank.
fn rank_from_towers(edit rng: Rng, pipes: [Pipe], count: Size, towers: Size) -> List<Int> {
  var ranks = List<Int>.filled(count, count)
  for rank, tower in rng.sample(List.filled_by(count, j => j), towers) { ranks[tower] = rank }

  for rank in towers..count {
    frontier = pipes.filter(pipe => (ranks[pipe.from] == count) != (ranks[pipe.to] == count))
    next = rng.choice(frontier) else break
    ranks[if ranks[next.from] == count { next.from } else { next.to }] = rank
  }

  ranks
}

// Sends one unit to a junction, by a random way up to a tower. It returns false, and changes
// nothing, if it meets only full pipes on the way.
pub fn Mains.send_unit(edit self, edit rng: Rng, towers: Size, junction: Size) -> Bool {
  var flows = @flows, here = junction
  while @ranks[here] >= towers {
    pipe = rng.choice(@feeders_of(here)) else return false
    runs_forward = @pipes[pipe].to == here
    flows[pipe] += if runs_forward { 1 } else { -1 }
    here = if runs_forward { @pipes[pipe].from } else { @pipes[pipe].to }
  }

  @flows = flows
  @junctions[here].supply += 1
  true
}

fn Mains.feeders_of(self, junction: Size) -> List<Size> {
  var feeders = List<Size>()
  for i, pipe in @pipes {
    lower_end = if @ranks[pipe.from] < @ranks[pipe.to] { pipe.to } else { pipe.from }
    is_level = @ranks[pipe.from] == @ranks[pipe.to]
    if lower_end == junction and not is_level and @flows[i].abs() < max_capacity { feeders.push(i) }
  }

  feeders
}
