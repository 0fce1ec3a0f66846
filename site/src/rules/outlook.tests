import random
import ./plan { read_plan }
import ./sheet { Mark }
import ./street { Flow }

// It has two blocks to run round, and hydrants that draw more than most of its pipes carry.
const blocks = read_plan(
  """
    [6]  3  (1H) 1  (0H)
    3       2       1
    (1)  2  (0H) 2  (1)
    """,
  draw: 4,
)

// The slow model below is written from the ticket's words, and calls none of the rules.

// Which way a pipe counts as running: 1, -1 or neither.
fn model_way(work: Worksheet, pipe: Int) -> Int {
  if work.sheet.flows[pipe] is some(flow) { return Int(flow).clamp(-1, 1) }
  range = work.ranges[pipe] else return 0
  if range.least > 0 { 1 } else if range.most < 0 { -1 } else { 0 }
}

fn model_closes_loop(work: Worksheet, pipe: Int, amount: Int) -> Bool {
  if amount == 0 { return false }
  ends = blocks.pipes[pipe]
  (start, end) = if amount > 0 { (ends.from, ends.to) } else { (ends.to, ends.from) }
  var wet: List<Size> = [end]
  for _ in blocks.junctions {
    for i, other in blocks.pipes {
      if i != pipe and model_way(work, i) > 0 and wet.has(other.from) { wet.push(other.to) }
      if i != pipe and model_way(work, i) < 0 and wet.has(other.to) { wet.push(other.from) }
    }
  }

  wet.has(start)
}

// Every total that the blank pipes across the boundary could bring in.
fn model_totals(work: Worksheet, group: [Bool]) -> List<Int> {
  var totals: List<Int> = [0]
  for i, pipe in blocks.pipes {
    if work.sheet.flows[i] is not none or group[pipe.from] == group[pipe.to] { continue }
    var next = List<Int>()
    for amount in -pipe.capacity..=pipe.capacity {
      if work.ranges[i] is some(range) and not (range.least <= amount <= range.most) { continue }
      if model_closes_loop(work, i, amount) { continue }
      for total in totals {
        sum = total + if group[pipe.to] { amount } else { -amount }
        if not next.has(sum) { next.push(sum) }
      }
    }

    totals = next
  }

  totals
}

fn model_inflow(work: Worksheet, group: [Bool]) -> Inflow? {
  totals = model_totals(work, group)
  Inflow { least: try totals.min(), most: try totals.max() }
}

fn model_can_balance(work: Worksheet, group: [Bool]) -> Bool {
  var outcomes = model_totals(work, group)
  for i, pipe in blocks.pipes {
    flow = work.sheet.flows[i] else continue
    gain = (if group[pipe.to] { flow } else { 0 }) - (if group[pipe.from] { flow } else { 0 })
    outcomes = outcomes.map(it => it + gain)
  }

  for j, junction in blocks.junctions {
    if not group[j] { continue }
    shut = outcomes.map(it => it + junction.supply - junction.demand)
    open = shut.map(it => it - blocks.draw)
    outcomes = match work.sheet.marks[j] {
      :shut => shut
      :open => open
      :unmarked => shut + open
    }
  }

  outcomes.has(0)
}

test "every boundary's outlook is what trying each choice gives" (seed: u32) {
  var rng = random.new(seed), work = Worksheet(Sheet(blocks))
  for pipe, ends in blocks.pipes {
    amounts = List<Flow>.filled_by(3, _ => rng.between(-ends.capacity, ends.capacity))
    if rng.below(3) > 0 {
      work.pencil(blocks, pipe, Range.between(amounts[0], amounts[1]))
    }

    if rng.below(3) == 0 { work.sheet.write(blocks, pipe, amounts[2]) }
  }

  for junction in blocks.all_junctions() {
    for _ in 0..rng.below(4) { work.sheet.turn_hydrant(blocks, junction) }
  }

  for members in 0..64 {
    group = List.filled_by(6, j => (members >> j) % 2 == 1)
    inflow = model_inflow(work, group)
    is_narrowed = inflow != model_inflow(Worksheet(work.sheet), group)
    expect narrowed_inflow(blocks, work, group) == if is_narrowed { inflow } else { none }
    expect can_balance(blocks, work, group) == model_can_balance(work, group)
  }
}

test "a boundary can't balance if its room falls between a shut hydrant and an open one" {
  lane = read_plan("[9] 9>3 (1H) 1 (2)", draw: 4)
  expect not can_balance(lane, Worksheet(Sheet(lane)), [false, true, false])
}
