// Holds points in the order that they were scanned, in about 4 bytes each. A scanner moves only a
// little from one point to the next, so most are kept as a step from the one before.
import ./space { Bounds, Point }

// Three numbers below 1024, in the bits from 0, 11 and 22. The spare bits between them catch a
// carry or a borrow, so one addition moves along all three axes.
pub type Triple = u32

pub inline fn triple(x: u32, y: u32, z: u32) -> Triple { x | (y <<% 11) | (z <<% 22) }

pub inline fn parts_of(numbers: Triple) -> (u32, u32, u32) {
  (numbers & 1023, (numbers >> 11) & 1023, numbers >> 22)
}

// A step goes from -512 to 511 along each axis, and is kept with this added.
pub const step_bias = 512

// Stands in for a step that's too long. It's one of a Triple's spare bits.
pub const jump: Triple = 1 << 10

pub type Trail {
  steps: List<Triple> = [],
  // Where each jump lands.
  jumps: List<Point> = [],
  // These mean nothing until there's a point.
  last: Point = Point { x: 0, y: 0, z: 0 },
  low: Point = Point { x: Int.max_value(), y: Int.max_value(), z: Int.max_value() },
  high: Point = Point { x: Int.min_value(), y: Int.min_value(), z: Int.min_value() },
}

pub fn Trail.new(expected_size: Size = 0) -> Trail {
  var trail = Trail {}
  trail.steps.reserve_exact(expected_size)
  trail
}

pub fn Trail.size(self) -> Size { @steps.size }

pub inline fn Trail.add(edit self, point: Point) {
  // A difference that wraps around is undone by a sum that wraps back.
  x = u64.wrap(point.x -% @last.x +% step_bias)
  y = u64.wrap(point.y -% @last.y +% step_bias)
  z = u64.wrap(point.z -% @last.z +% step_bias)
  if x | y | z < 1024 and not @steps.is_empty() {
    @steps.push(triple(u32(x), u32(y), u32(z)))
  } else {
    @steps.push(jump)
    @jumps.push(point)
  }

  @last = point
  @include(point, point)
}

inline fn Trail.include(edit self, low: Point, high: Point) {
  @low = Point { x: min(@low.x, low.x), y: min(@low.y, low.y), z: min(@low.z, low.z) }
  @high = Point { x: max(@high.x, high.x), y: max(@high.y, high.y), z: max(@high.z, high.z) }
}

// A coordinate that's measured from somewhere close by.
pub type Nearby = i32 where -1 << 29 < it < 1 << 29

// Adds many points at once. They're measured from any origin, and the first of them has to be the
// trail's last point, which isn't added again.
pub simd fn Trail.add_nearby(edit self, xs: [Nearby], ys: [Nearby], zs: [Nearby]) {
  require @size() > 0, xs.size > 0, ys.size == xs.size, zs.size == xs.size

  start = @steps.size
  @steps.grow_by(xs.size - 1, 0)
  edit steps = @steps[start..start + xs.size - 1]
  for i in 0..steps.size {
    x = u32.wrap(xs[i + 1] - xs[i] + step_bias)
    y = u32.wrap(ys[i + 1] - ys[i] + step_bias)
    z = u32.wrap(zs[i + 1] - zs[i] + step_bias)
    steps[i] = if x | y | z < 1024 { triple(x, y, z) } else { jump }
  }

  origin = Point { x: @last.x - xs[0], y: @last.y - ys[0], z: @last.z - zs[0] }
  var at = 0
  while @steps[start + at..].find(jump) is some(distance) {
    at += distance + 1
    @jumps.push(moved(origin, xs[at], ys[at], zs[at]))
  }

  (x, y, z) = (range_of(xs), range_of(ys), range_of(zs))
  @include(moved(origin, x.0, y.0, z.0), moved(origin, x.1, y.1, z.1))
  @last = moved(origin, xs[xs.size - 1], ys[xs.size - 1], zs[xs.size - 1])
}

inline fn range_of(numbers: [Nearby]) -> (i32, i32) {
  var low = i32.max_value(), high = i32.min_value()
  for number in numbers { (low, high) = (min(low, number), max(high, number)) }
  (low, high)
}

fn moved(from: Point, x: Int, y: Int, z: Int) -> Point {
  Point { x: from.x + x, y: from.y + y, z: from.z + z }
}

// Returns the steps, and where each jump lands. The first step is a jump.
pub fn Trail.into_parts(take self) -> (List<Triple>, List<Point>) { (take @steps, take @jumps) }

pub fn bounds_of(trails: [Trail]) -> Bounds {
  Bounds.around(trails.flat_map(trail => if trail.size() > 0 {
    [trail.low, trail.high]
  } else {
    []
  }))
}
