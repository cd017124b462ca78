// Finds what's around each cube of a brick's level, by marking the cubes in a dense grid.
//
// The grid holds one block at a time. Any change to what a cube sees changes the file format.
import ./cube_sets { Occupancy }
import ./keys { Key }

// The 3 x 3 cubes at one height, with a bit for each that holds points.
pub type Layer = u16 where it < 512

pub data Surroundings {
  below: Layer,
  // This includes the cube itself.
  beside: Layer,
  above: Layer,
  // The cubes just before this one along x, y and z, which have always been coded. An empty one has
  // an occupancy of 0.
  earlier: [Occupancy; 3],
}

pub inline fn Surroundings.is_isolated(self) -> Bool { @below | (@beside ^ (1 << 4)) | @above == 0 }

// A *cell* covers 8 cubes along x. Cells follow each other along z, then x, then y, with an empty
// border all around.
const x_stride = 66
const y_stride = 10 * x_stride
const cell_count = 66 * y_stride

// A cube's cell, times 8, and its place among the cell's cubes.
type Place = u32
  where 8 * (y_stride + x_stride + 1) <= it < 8 * (cell_count - y_stride - x_stride - 1)

pub type Grid {
  // Each cell has 16 bits. Bits 1 to 8 say which of its cubes hold points, and bits 0 and 9 copy
  // those of the cubes on either side. So one load has a row of three cubes, at three heights. The
  // last load runs over by a cell.
  marks: Box<[u8; 2 * cell_count + 2]>,
  occupancies: Box<[Occupancy; 8 * cell_count]>,
  places: List<Place> = [],
}

pub fn Grid.new() -> Grid {
  Grid { marks: Box.of([u8(0); 2 * cell_count + 2]), occupancies: Box.of([u8(0); 8 * cell_count]) }
}

// Takes a level's cubes in Morton order, and calls `visit` with each one's position in the list.
// That returns the cube's occupancy.
pub inline fn Grid.for_each_cube(
  edit self,
  cubes: [Key],
  visit: fn(Int, Surroundings) -> Occupancy,
) {
  keys.for_each_block(cubes, (start, block) => {
    @mark(block)
    for i, place in @places { @occupancies[place] = visit(start + i, @around(place)) }
    @clear()
  })
}

simd fn Grid.mark(edit self, block: [Key]) {
  @places.clear()
  for cube in block { @places.push(place_of(cube)) }
  for place in @places {
    at = 2 * Int(place / 8)
    @marks.store_le16(at, @marks.load_le16(at) | (u16(2) << (place % 8)))

    edge_copy = edge_copies[place % 8]
    other = at + edge_copy.offset
    @marks.store_le16(other, @marks.load_le16(other) | edge_copy.bit)
  }
}

simd fn Grid.clear(edit self) {
  for place in @places {
    at = 2 * Int(place / 8)
    @marks.store_le16(at, 0)
    @marks.store_le16(at + edge_copies[place % 8].offset, 0)
    @occupancies[place] = 0
  }
}

// Where else each of a cell's cubes is marked. Those in the middle mark nothing, without a branch.
data EdgeCopy { offset: i16, bit: u16 } where -2 * x_stride <= offset <= 2 * x_stride

const edge_copies: [EdgeCopy; 8] = edge_copy_table()

fn edge_copy_table() -> [EdgeCopy; 8] {
  var found = [EdgeCopy { offset: 2 * x_stride, bit: 0 }; 8]
  found[0] = EdgeCopy { offset: -2 * x_stride, bit: 1 << 9 }
  found[7].bit = 1
  found
}

inline fn place_of(cube: Key) -> Place {
  (x, y, z) = keys.place_in_block(cube)
  8 * ((y + 1) * y_stride + (x / 8 + 1) * x_stride + z + 1) + x % 8
}

inline fn Grid.around(self, place: Place) -> Surroundings {
  layers = @rows_at(place, -1) | (@rows_at(place, 0) << 3) | (@rows_at(place, 1) << 6)
  before_x = if place % 8 == 0 { place - (8 * x_stride - 7) } else { place - 1 }
  Surroundings {
    below: u16(layers & 511),
    beside: u16((layers >> 16) & 511),
    above: u16((layers >> 32) & 511),
    earlier: [@occupancies[before_x], @occupancies[place - 8 * y_stride], @occupancies[place - 8]],
  }
}

// The three cubes along x that are `y` away from a place, at each of three heights.
inline fn Grid.rows_at(self, place: Place, y: Int) -> u64 {
  (@marks.load_le64(2 * (Int(place / 8) + y * y_stride - 1)) >> (place % 8)) & 0x0007_0007_0007
}
