// Points, and the bounding cube that the octree divides.

must not panic

// A scanned position, in the scanner's own coordinates.
pub data Point { x: Int, y: Int, z: Int }

// A position measured from the bounding cube's lowest corner. Any two Ints are less than 2^64
// apart.
pub data Offset { x: u64, y: u64, z: u64 }

// How many times the bounding cube has been halved, or the number of halvings left.
pub type Depth = Int where 0 <= it <= 64

// A cube that's halved at least once more has a side of 2^(shift + 1). Bit `shift` of an offset
// then says which half it's in.
pub type Shift = Int where 0 <= it < 64

// One of a cube's eight parts. Bits 0, 1 and 2 are set for the upper half along x, y and z.
pub type Octant = Int where 0 <= it < 8

pub fn Offset.octant(self, shift: Shift) -> Octant {
  Int((@x >> shift) & 1) + 2 * Int((@y >> shift) & 1) + 4 * Int((@z >> shift) & 1)
}

// Takes a cube's lowest corner, and returns the lowest corner of one of its parts.
pub fn Offset.part(self, octant: Octant, shift: Shift) -> Offset {
  Offset {
    x: @x | (u64(octant & 1) <<% shift),
    y: @y | (u64((octant >> 1) & 1) <<% shift),
    z: @z | (u64(octant >> 2) <<% shift),
  }
}

// The lowest corner of the cube that holds this position, among those whose side is
// 2^halvings_left.
pub fn Offset.cube_corner(self, halvings_left: Depth) -> Offset {
  Offset {
    x: round_down(@x, halvings_left),
    y: round_down(@y, halvings_left),
    z: round_down(@z, halvings_left),
  }
}

pub spec fn Offset.shares_cube(self, other: Offset, halvings_left: Depth) -> Bool {
  @cube_corner(halvings_left) == other.cube_corner(halvings_left)
}

// Whether it's inside a bounding cube whose side is 2^depth.
pub spec fn Offset.fits(self, depth: Depth) -> Bool {
  @cube_corner(depth) == Offset { x: 0, y: 0, z: 0 }
}

fn round_down(number: u64, low_bits: Depth) -> u64 {
  // The claims about cubes all rest on this.
  claim result == number - number % (1 << low_bits)

  if low_bits == 64 { 0 } else { (number >> low_bits) <<% low_bits }
}

// The smallest box around a scan. The bounding cube starts at `low`, and its side is 2^depth().
pub data Bounds { low: Point, high: Point }
  where low.x <= high.x and low.y <= high.y and low.z <= high.z

pub fn Bounds.of_empty_scan() -> Bounds {
  origin = Point { x: 0, y: 0, z: 0 }
  Bounds { low: origin, high: origin }
}

pub spec fn Bounds.contains(self, point: Point) -> Bool { is_between(@low, point, @high) }

pub spec fn is_between(low: Point, point: Point, high: Point) -> Bool {
  low.x <= point.x <= high.x and low.y <= point.y <= high.y and low.z <= point.z <= high.z
}

// Then no smaller box would hold the points.
pub spec fn touches_every_side(points: [Point], low: Point, high: Point) -> Bool {
  (any point in points { point.x == low.x })
    and (any point in points { point.y == low.y })
    and (any point in points { point.z == low.z })
    and (any point in points { point.x == high.x })
    and (any point in points { point.y == high.y })
    and any point in points { point.z == high.z }
}

// The offset of the box's highest corner.
pub fn Bounds.extent(self) -> Offset { @offset_of(@high) }

pub spec fn Bounds.has_offset(self, offset: Offset) -> Bool {
  offset.x <= @extent().x and offset.y <= @extent().y and offset.z <= @extent().z
}

// How many halvings it takes to get from the bounding cube to single positions.
pub fn Bounds.depth(self) -> Depth {
  // The cube holds the whole box, and one of half its side wouldn't.
  spec longest = max(@high.x - @low.x, max(@high.y - @low.y, @high.z - @low.z))
  claim longest < 1 << result
  claim result == 0 or longest >= 1 << (result - 1)

  extent = @extent()
  max(extent.x, max(extent.y, extent.z)).bit_width()
}

// The side of the cubes at a depth. At the top it can be 2^64.
pub fn Bounds.cube_side(self, depth: Depth) -> i128 {
  proved require depth <= @depth()

  i128(1) << (@depth() - depth)
}

pub fn Bounds.offset_of(self, point: Point) -> Offset {
  claim if @contains(point) { @point_at(result) == point }

  Offset {
    x: distance(@low.x, point.x),
    y: distance(@low.y, point.y),
    z: distance(@low.z, point.z),
  }
}

// Returns none for an offset that's outside the box.
pub fn Bounds.point_at(self, offset: Offset) -> Point? {
  claim if result is some(point) {
    @contains(point)
      and point.x == @low.x + offset.x
      and point.y == @low.y + offset.y
      and point.z == @low.z + offset.z
  }

  x = i128(@low.x) + offset.x
  y = i128(@low.y) + offset.y
  z = i128(@low.z) + offset.z
  if x > @high.x or y > @high.y or z > @high.z { return none }
  Point { x: Int(x), y: Int(y), z: Int(z) }
}

fn distance(low: Int, high: Int) -> u64 {
  claim if low <= high { result == high - low }

  u64.wrap(i128(high) - low)
}

pub proof fn point_fits(point: Point, bounds: Bounds) {
  require bounds.contains(point)
  claim bounds.offset_of(point).fits(bounds.depth()) and bounds.has_offset(bounds.offset_of(point))
}
