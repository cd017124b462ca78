// How a run of bricks is coded. Each level has bytes of its own, and learns only from itself, so a
// preview needs nothing from the levels below it.
//
// The direct bits of the run's first level begin with its number of bricks (32 bits), and whether
// the scan is *noisy* (1 bit). Then each level has each brick's cubes in Morton order, in one of
// three ways:
//
// - A clean scan's levels are like those above the bricks. A cube that touches no other in its
//   block begins with a flag, which is set if it holds just one position. Then that position is
//   written directly, and the cube leaves the tree. Any other cube has its occupancy, which is
//   predicted from all its surroundings.
// - In a noisy scan those tell little more than the faces that a cube shares, which are far quicker
//   to use. So each cube has just its occupancy, by the histogram for its faces. That's 0 for a
//   cube that shares no face and holds one position, which leaves the tree.
// - A noisy scan's level is *scattered* once it's finer than the gaps between points. Then every
//   cube that holds just one position leaves. It has a bit for each cube, which is set if it stays,
//   and then the occupancies of those that do.
//
// In a noisy scan, a flag before each of a brick's levels says whether it's scattered. Once one
// is, so are those below it, with no flag.
//
// The last level has the counts. For each brick, it says how many positions were scanned more than
// once. Each of those has the gap since the one before, and its count. The positions are in
// the order that they left the tree.
import ./direct { Widths }
import ./faces { FaceFinder }
import ./histogram { Histogram }
import ./keys { Key, brick_bits }
import ./model { Counter, Counts }
import ./predictor { Predictor }
import ./space { Bounds, Offset, Point }
import ./surroundings { Grid }

// How many times a brick is halved. A scan that's smaller than a brick is one brick.
pub type BrickDepth = Int where 0 <= it <= brick_bits
pub type BrickShift = Int where 0 <= it < brick_bits

pub fn brick_depth(bounds: Bounds) -> BrickDepth { min(bounds.depth(), brick_bits) }

// A decoder works on all of the runs at once.
pub const max_runs = 32

// Direct positions that are this narrow are read and written three at a time, which changes no
// bits.
pub const max_width_in_threes = 9

// Where a run's clues come from.
pub type Clues = clean(Grid) | noisy(FaceFinder)

pub fn Clues.new(is_noisy: Bool) -> Clues {
  if is_noisy { :noisy(FaceFinder.new()) } else { :clean(Grid.new()) }
}

// What both sides know about one level of a run.
pub data LevelModel {
  shift: BrickShift,
  widths: Widths,
  is_scattered: Counter = Counter.new(),
  is_direct: Counter = Counter.new(),
  // These two are large, so they're made when they're first needed.
  predictor: Predictor? = none,
  by_faces: List<Histogram> = [],
  split_bits: Histogram = Histogram.new(),
  occupancies: Histogram = Histogram.new(),
}

pub fn LevelModel.new(bounds: Bounds, shift: BrickShift) -> LevelModel {
  LevelModel { shift, widths: Widths.new(bounds, shift + 1) }
}

pub inline fn LevelModel.face_histograms(edit self) -> edit [Histogram] {
  @by_faces.grow_to(64, Histogram.new())
  @by_faces[..64]
}

// How many bits of a position's key are left, inside one of this level's cubes.
pub inline fn LevelModel.key_bits(self) -> Int { 3 * (@shift + 1) }

// Then a direct position has each coordinate's bits in turn. Otherwise it has its key's.
pub fn LevelModel.is_thin(self) -> Bool { @widths.x + @widths.y + @widths.z < @key_bits() }

// The bits that each direct position takes.
pub spec fn LevelModel.direct_width(self) -> Int {
  if @is_thin() { @widths.total() } else { @key_bits() }
}

// The key of a cube's one position, by the file's bits from `at` on. The encoder and the decoder
// are both proved against this.
pub spec fn LevelModel.key_in(self, file: [u8], at: Int, cube: Key) -> Key {
  if not @is_thin() {
    return (cube <<% @key_bits()) | u32.wrap(direct.bits_in(file, at, @key_bits()))
  }

  position = direct.position_in(file, at, keys.to_offset(cube <<% @key_bits()), @widths)
  keys.of(u32.wrap(position.x), u32.wrap(position.y), u32.wrap(position.z))
}

// Whether the bits that a thin scan leaves out are zeros.
pub spec fn LevelModel.can_write(self, key: Key) -> Bool {
  key < 1 << 30
    and @widths.reach(keys.to_offset(key >> @key_bits() <<% @key_bits()), keys.to_offset(key))
}

// They are, for any point of the scan.
pub proof fn can_write_any_point(
  point: Point,
  bounds: Bounds,
  corner: Offset,
  key: Key,
  shift: BrickShift,
) {
  require bounds.contains(point), corner.cube_corner(brick_bits) == corner, key < 1 << 30
  require keys.position_at(corner, key) == bounds.offset_of(point)
  claim LevelModel.new(bounds, shift).can_write(key)

  spec widths = Widths.new(bounds, shift + 1)
  direct.widths_reach_position(bounds.offset_of(point), bounds, shift + 1)
  keys.position_holds_key(key)
  prove keys.to_offset(key >> (3 * (shift + 1)) <<% (3 * (shift + 1)))
    == keys.to_offset(key).cube_corner(shift + 1) by bits
  corner_is_ignored(corner.x, keys.x_of(key), shift + 1, widths.x)
  corner_is_ignored(corner.y, keys.y_of(key), shift + 1, widths.y)
  corner_is_ignored(corner.z, keys.z_of(key), shift + 1, widths.z)
}

proof fn corner_is_ignored(corner: u64, place: u64, halvings_left: BrickDepth, width: BrickDepth) {
  require (corner >> 10) <<% 10 == corner, place < 1024

  spec whole = corner | place

  require (whole >> halvings_left <<% halvings_left) | direct.low_part(whole, width) == whole

  claim (place >> halvings_left <<% halvings_left) | direct.low_part(place, width) == place by bits
}

pub data RepeatModel {
  repeats_plus_one: Counts = Counts.new(),
  gaps: Histogram = Histogram.new(),
  extra_times: Counts = Counts.new(),
}

// A gap is the sum of some bytes, of which all but the last are this.
pub const longer_gap = 255
