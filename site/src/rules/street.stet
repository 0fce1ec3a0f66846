// A street is the printed part of a puzzle: its junctions, its mains and their clues.

// Amounts stay within one digit, so that one key writes any of them.
pub const max_capacity = 9

pub type Capacity = Int where 1 <= it <= max_capacity

// Whole units of water. A positive flow runs from a pipe's `from` to its `to`, which is east or
// south on the map, and a negative one runs the other way.
pub type Flow = Int where -max_capacity <= it <= max_capacity

// At most four pipes meet at a junction, so it can't give or use more than they carry.
pub type Units = Int where 0 <= it <= 4 * max_capacity

pub data Junction { supply: Units = 0, demand: Units = 0, has_hydrant: Bool = false }

pub data Pipe { from: Size, to: Size, capacity: Capacity, meter: Flow? = none }
  where (meter else 0).abs() <= capacity

// The junctions are listed row by row. `draw` is what each open hydrant takes.
pub data Street {
  columns: Int where 1 <= it <= 26,
  junctions: List<Junction>,
  pipes: List<Pipe>,
  draw: Capacity,
} where pipes.all(pipe => pipe.from < pipe.to < junctions.size)

pub fn Street.rows(self) -> Int { @junctions.size / @columns }

pub fn Street.all_junctions(self) -> List<Size> { List<Size>.filled_by(@junctions.size, j => j) }

// Junctions are named as on a road map, with a letter for the column and a number for the row.
pub fn Street.name_of(self, junction: Size) -> Text {
  "{Char(u8('A' + junction % @columns))}{junction / @columns + 1}"
}

pub fn Street.runs_east(self, pipe: Pipe) -> Bool { pipe.from / @columns == pipe.to / @columns }
