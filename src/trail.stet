// Holds points in the order that they were scanned, in about 4 bytes each. A scanner moves only a
// little from one point to the next, so most are kept as a step from the one before.
import ./space { Bounds, Point, is_between, touches_every_side }

part proofs/trail

// Three numbers below 1024, in the bits from 0, 11 and 22. The spare bits between them catch a
// carry or a borrow, so one addition moves along all three axes.
pub type Triple = u32

pub inline fn triple(x: u32, y: u32, z: u32) -> Triple { x | (y <<% 11) | (z <<% 22) }

pub inline fn parts_of(numbers: Triple) -> (u32, u32, u32) {
  (numbers & 1023, (numbers >> 11) & 1023, numbers >> 22)
}

// A step goes from -512 to 511 along each axis, and is kept with this added.
pub const step_bias = 512

// Stands in for a step that's too long. It's one of a Triple's spare bits.
pub const jump: Triple = 1 << 10

pub type Trail {
  steps: List<Triple> = [],
  // Where each jump lands.
  jumps: List<Point> = [],
  // These mean nothing until there's a point.
  pub readonly last: Point = Point { x: 0, y: 0, z: 0 },
  low: Point = Point { x: Int.max_value(), y: Int.max_value(), z: Int.max_value() },
  high: Point = Point { x: Int.min_value(), y: Int.min_value(), z: Int.min_value() },
  // The points that were added, which only proofs see.
  pub readonly points: ProofOnly<List<Point>> = proof_only([]),
}
  claim leads_through(@steps, @jumps, @points)
  claim @points.size == 0 or @last == @points[@points.size - 1]
  claim are_corners(@low, @high, @points)

// Whether following the steps and jumps gives exactly these points.
pub spec fn leads_through(steps: [Triple], jumps: [Point], points: [Point]) -> Bool {
  steps.size == points.size
    and jumps == landings(steps, points, steps.size)
    and every i in 0..steps.size {
      steps[i] == jump or (i > 0 and is_step(points[i - 1], steps[i], points[i]))
    }
}

// Where the jumps among the first `count` steps land.
pub spec fn landings(steps: [Triple], points: [Point], count: Int) -> [Point] {
  require count <= steps.size, count <= points.size
  decreases count

  if count <= 0 { return [] }
  before = landings(steps, points, count - 1)
  if steps[count - 1] == jump { before + [points[count - 1]] } else { before }
}

pub spec fn is_step(from: Point, step: Triple, to: Point) -> Bool {
  (x, y, z) = parts_of(step)
  is_triple(step)
    and to.x == from.x +% (Int(x) - step_bias)
    and to.y == from.y +% (Int(y) - step_bias)
    and to.z == from.z +% (Int(z) - step_bias)
}

// Its spare bits are clear.
pub spec fn is_triple(numbers: Triple) -> Bool { numbers & 0x0020_0400 == 0 }

pub fn Trail.new(expected_size: Size = 0) -> Trail {
  claim result.points == []

  var trail = Trail {}
  trail.steps.reserve_exact(expected_size)
  trail
}

pub fn Trail.size(self) -> Size {
  claim result == @points.size

  @steps.size
}

pub inline fn Trail.add(edit self, point: Point) {
  claim @points == old @points + [point]

  // A difference that wraps around is undone by a sum that wraps back.
  x = u64.wrap(point.x -% @last.x +% step_bias)
  y = u64.wrap(point.y -% @last.y +% step_bias)
  z = u64.wrap(point.z -% @last.z +% step_bias)
  if x | y | z < 1024 and not @steps.is_empty() {
    proof makes_step(@last, point)
    @steps.push(triple(u32(x), u32(y), u32(z)))
  } else {
    @steps.push(jump)
    @jumps.push(point)
  }

  @last = point
  (@low, @high) = (lowest(@low, point), highest(@high, point))
  @points = proof_only(@points + [point])
}

inline fn lowest(a: Point, b: Point) -> Point {
  Point { x: min(a.x, b.x), y: min(a.y, b.y), z: min(a.z, b.z) }
}

inline fn highest(a: Point, b: Point) -> Point {
  Point { x: max(a.x, b.x), y: max(a.y, b.y), z: max(a.z, b.z) }
}

// A coordinate that's measured from somewhere close by.
pub type Nearby = i32 where -1 << 29 < it < 1 << 29

// Adds many points at once. They're measured from any origin, and the first of them has to be the
// trail's last point, which isn't added again.
pub simd fn Trail.add_nearby(edit self, xs: [Nearby], ys: [Nearby], zs: [Nearby]) {
  require @size() > 0, xs.size > 0, ys.size == xs.size, zs.size == xs.size
  claim @points.size == old @points.size + xs.size - 1 and (old @points).is_prefix_of(@points)
  claim every i in 0..xs.size {
    point = @points[old @points.size - 1 + i]
    point.x - old @last.x == xs[i] - xs[0]
      and point.y - old @last.y == ys[i] - ys[0]
      and point.z - old @last.z == zs[i] - zs[0]
  }

  origin = Point { x: @last.x - xs[0], y: @last.y - ys[0], z: @last.z - zs[0] }
  (low, high) = corners_of(origin, xs, ys, zs)
  spec nearby = placed(origin, xs, ys, zs)
  spec all = @points + nearby[1..]

  start = @steps.size
  @steps.grow_by(xs.size - 1, 0)
  find_steps(xs, ys, zs, edit @steps[start..start + xs.size - 1], proof_only(origin))
  prove every i in start..@steps.size {
    @steps[i] == jump or is_step(all[i - 1], @steps[i], all[i])
  }

  var at = 0
  while @steps[start + at..].find(jump) is some(distance) {
    invariant 0 <= at < xs.size and @jumps == landings(@steps, all, start + at)

    proof passes_steps(@steps, all, start + at, start + at + distance)
    at += distance + 1
    @jumps.push(moved(origin, xs[at], ys[at], zs[at]))
  }

  proof passes_steps(@steps, all, start + at, @steps.size)
  proof overlap_keeps_corners(lowest(@low, low), highest(@high, high), @points, nearby)
  (@low, @high) = (lowest(@low, low), highest(@high, high))
  @last = moved(origin, xs[xs.size - 1], ys[xs.size - 1], zs[xs.size - 1])
  @points = proof_only(all)
}

// Fills in the step to each point after the first.
inline fn find_steps(
  xs: [Nearby],
  ys: [Nearby],
  zs: [Nearby],
  edit steps: [Triple],
  origin: ProofOnly<Point>,
) {
  require xs.size == steps.size + 1, ys.size == xs.size, zs.size == xs.size
  claim every i in 0..steps.size { is_nearby_step(origin, xs, ys, zs, i, steps[i]) }

  for i in 0..steps.size {
    invariant every j in 0..i { is_nearby_step(origin, xs, ys, zs, j, steps[j]) }

    x = u32.wrap(xs[i + 1] - xs[i] + step_bias)
    y = u32.wrap(ys[i + 1] - ys[i] + step_bias)
    z = u32.wrap(zs[i + 1] - zs[i] + step_bias)
    proof triple_holds_parts(x, y, z)
    steps[i] = if x | y | z < 1024 { triple(x, y, z) } else { jump }
  }
}

inline fn corners_of(origin: Point, xs: [Nearby], ys: [Nearby], zs: [Nearby]) -> (Point, Point) {
  require xs.size > 0, ys.size == xs.size, zs.size == xs.size
  claim are_corners(result.0, result.1, placed(origin, xs, ys, zs))
  claim every i in 0..xs.size {
    point = placed(origin, xs, ys, zs)[i]
    point.x == origin.x + xs[i] and point.y == origin.y + ys[i] and point.z == origin.z + zs[i]
  }

  (x, y, z) = (range_of(xs), range_of(ys), range_of(zs))
  (moved(origin, x.0, y.0, z.0), moved(origin, x.1, y.1, z.1))
}

inline fn range_of(numbers: [Nearby]) -> (i32, i32) {
  claim every number in numbers { result.0 <= number <= result.1 }
  claim numbers.size == 0 or (any number in numbers { number == result.0 })
  claim numbers.size == 0 or (any number in numbers { number == result.1 })

  var low = i32.max_value(), high = i32.min_value()
  for at, number in numbers {
    invariant if at == 0 {
      low == i32.max_value()
    } else {
      any i in 0..at { numbers[i] == low }
    }

    invariant if at == 0 {
      high == i32.min_value()
    } else {
      any i in 0..at { numbers[i] == high }
    }

    (low, high) = (min(low, number), max(high, number))
  }

  (low, high)
}

fn moved(from: Point, x: Int, y: Int, z: Int) -> Point {
  Point { x: from.x + x, y: from.y + y, z: from.z + z }
}

// Returns the steps, and where each jump lands. The first step is a jump.
pub fn Trail.into_parts(take self) -> (List<Triple>, List<Point>) {
  claim leads_through(result.0, result.1, @points)

  (take @steps, take @jumps)
}

// All of a scan's points, each as many times as it was scanned.
pub spec fn points_of(trails: [Trail]) -> [Point] { trails.flat_map(trail => trail.points) }

pub fn bounds_of(trails: [Trail]) -> Bounds {
  // It's the smallest box that holds every point.
  claim every point in points_of(trails) { result.contains(point) }
  claim points_of(trails).size == 0
    or touches_every_side(points_of(trails), result.low, result.high)

  var low = Trail {}.low, high = Trail {}.high
  for i, trail in trails {
    invariant are_corners(low, high, points_of(trails[..i]))

    (low, high) = (lowest(low, trail.low), highest(high, trail.high))
  }

  // With no points, the corners are still the wrong way round.
  if low.x > high.x { Bounds.of_empty_scan() } else { Bounds { low, high } }
}
