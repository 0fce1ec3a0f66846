// Reads a street from a plan that's drawn in text, such as this one:
//
//     [7]  5    (2)
//     4v3       .
//     (1)  3    (0H)
//
// `[7]` is a tower that supplies 7, `(2)` is a house that uses 2, and `H` adds a hydrant. Between
// junctions, a number is a pipe's capacity and a dot is no pipe. A meter follows its capacity as
// one of the arrows `> < v ^` and a reading.
import ./street { Capacity, Flow, Junction, Pipe, Street, Units }

pub data BadPlan { word: Text }

pub fn read_plan(plan: Str, draw: Capacity = 3) -> Street {
  lines = plan.lines()
  columns = (lines[0].words().list().size + 1) / 2
  var junctions = List<Junction>(), pipes = List<Pipe>()
  for line_number, line in lines {
    row_start = line_number / 2 * columns
    for position, word in line.words().list() {
      if word == "." { continue }
      if line_number % 2 == 1 {
        from = row_start + position
        pipes.push(read_pipe(word, from, from + columns) else fail BadPlan { word })
      } else if position % 2 == 1 {
        from = row_start + position / 2
        pipes.push(read_pipe(word, from, from + 1) else fail BadPlan { word })
      } else {
        junctions.push(read_junction(word) else fail BadPlan { word })
      }
    }
  }

  Street { columns, junctions, pipes, draw }
}

fn read_junction(word: Str) -> Junction? {
  if word.strip_prefix("[") is some(rest) {
    return Junction { supply: try read_units(try rest.strip_suffix("]")) }
  }

  inner = try (try word.strip_prefix("(")).strip_suffix(")")
  (demand, hydrant) = inner.cut('H')
  Junction { demand: try read_units(demand), has_hydrant: hydrant is not none }
}

fn read_units(digits: Str) -> Units? { Units.of(try digits.to_int()) }

fn read_pipe(word: Str, from: Size, to: Size) -> Pipe? {
  capacity = try Capacity.of(try word[..1].to_int())
  if word.size == 1 { return Pipe { from, to, capacity } }
  reading = try Flow.of(try word[2..].to_int())
  if reading.abs() > capacity { return none }
  match word[1] {
    '>' | 'v' => Pipe { from, to, capacity, meter: reading }
    '<' | '^' => Pipe { from, to, capacity, meter: -reading }
    else => none
  }
}
