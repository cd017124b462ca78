// Why a trail's steps, jumps and corners stay true to its points.
part of trail

spec fn are_corners(low: Point, high: Point, points: [Point]) -> Bool {
  if points.size == 0 {
    return low == Point { x: Int.max_value(), y: Int.max_value(), z: Int.max_value() }
      and high == Point { x: Int.min_value(), y: Int.min_value(), z: Int.min_value() }
  }

  (every point in points { is_between(low, point, high) }) and touches_every_side(points, low, high)
}

proof fn overlap_keeps_corners(low: Point, high: Point, points: [Point], others: [Point]) {
  require points.size > 0, others.size > 0, others[0] == points[points.size - 1]
  require are_corners(low, high, points + others)
  claim are_corners(low, high, points + others[1..])
}

pub proof fn triple_holds_parts(x: u32, y: u32, z: u32) {
  claim (x | y | z < 1024) == (x < 1024 and y < 1024 and z < 1024) by bits
  claim if x | y | z < 1024 {
    parts_of(triple(x, y, z)) == (x, y, z) and is_triple(triple(x, y, z))
  } by bits
}

proof fn makes_step(from: Point, to: Point) {
  spec x = u64.wrap(to.x -% from.x +% step_bias)
  spec y = u64.wrap(to.y -% from.y +% step_bias)
  spec z = u64.wrap(to.z -% from.z +% step_bias)

  require x | y | z < 1024

  claim is_step(from, triple(u32.wrap(x), u32.wrap(y), u32.wrap(z)), to)

  prove x < 1024 and y < 1024 and z < 1024
  triple_holds_parts(u32(x), u32(y), u32(z))
}

pub proof fn passes_steps(steps: [Triple], points: [Point], start: Int, end: Int) {
  require 0 <= start <= end <= steps.size, end <= points.size
  require every i in start..end { steps[i] != jump }
  decreases end
  claim landings(steps, points, end) == landings(steps, points, start)

  if start < end { passes_steps(steps, points, start, end - 1) }
}

spec fn placed_at(origin: Point, xs: [Nearby], ys: [Nearby], zs: [Nearby], i: Int) -> Point {
  Point {
    x: origin.x +% (xs.get(i) else 0),
    y: origin.y +% (ys.get(i) else 0),
    z: origin.z +% (zs.get(i) else 0),
  }
}

spec fn placed(origin: Point, xs: [Nearby], ys: [Nearby], zs: [Nearby]) -> [Point] {
  range_list(0, xs.size).map(i => placed_at(origin, xs, ys, zs, i))
}

spec fn is_nearby_step(
  origin: Point,
  xs: [Nearby],
  ys: [Nearby],
  zs: [Nearby],
  i: Int,
  step: Triple,
) -> Bool {
  step == jump
    or is_step(placed_at(origin, xs, ys, zs, i), step, placed_at(origin, xs, ys, zs, i + 1))
}

// The next jump that hasn't been made lands on the step's point.
pub proof fn jump_lands(steps: [Triple], points: [Point], at: Int, count: Int) {
  require 0 <= at < count <= steps.size, count <= points.size, steps[at] == jump
  decreases count
  claim landings(steps, points, count).get(landings(steps, points, at).size) == points[at]

  if at + 1 < count { jump_lands(steps, points, at, count - 1) }
}
