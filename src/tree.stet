// What the encoder hands to the decoder: a header, and then a level for each depth.
//
// A level describes each of its cubes, in Morton order. A cube that touches no other begins with a
// flag, which is set if it holds just one position. Then that position and its count follow, and
// the cube leaves the tree. Any other cube has its occupancy. In the last level the cubes are
// single positions, and have only their counts.
import ./model { Model }
import ./space { Bounds }

// In version 1 every level is coded as above, with links between neighbors. It's no longer written.
// In version 2 that stops at cubes whose side is 1024, and brick_format describes the rest.
pub table Version | number: u8 {
  linked          | 1
  bricks          | 2
}

// A preview has only the first few levels.
pub data Encoded { version: Version, header: Header, levels: List<Level> }

pub data Header { bounds: Bounds, point_count: u32 }
  where point_count > 0 or bounds.low == bounds.high

pub fn Header.level_count(self) -> Int { @bounds.depth() + 1 }

// Runs don't read each other's cubes, so they're coded on all cores.
pub type Level = List<RunBytes>

// A run's arithmetic-coded bits, and the plain bits of the points that it writes directly.
pub data RunBytes { coded: List<u8>, direct: List<u8> = [] }

// The most cubes in a run. It's part of the file format, and only tests pass another size.
pub const standard_run_size = 1 << 18

// A run carries on learning from the run at about the same place in the level above.
pub fn inherited_model(models_above: [Model], run: Int, run_count: Int) -> Model {
  if models_above.is_empty() { return Model.new() }
  models_above[(2 * run + 1) * models_above.size / (2 * run_count)].for_next_level()
}

// Coded data that no encoder would have written.
pub data Damaged {}
