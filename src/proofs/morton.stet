// Why sorting by keys gives Morton order, and why that keeps each cube's points together.
part of morton

spec fn octant_at(offset: Offset, level: Int) -> Int {
  if 0 <= level < 64 { offset.octant(level) } else { 0 }
}

proof fn key_has_octant(offset: Offset, shift: Shift, n: Int) {
  require 0 <= n < levels_per_key
  claim key(offset, shift) >= 0
  claim (key(offset, shift) >> (3 * n)) & 7 == octant_at(offset, shift + n)

  interleaves(offset.x >> shift, offset.y >> shift, offset.z >> shift, n)
}

proof fn interleaves(x: u64, y: u64, z: u64, n: Int) {
  require 0 <= n < levels_per_key

  spec bits = spread(x) | (spread(y) << 1) | (spread(z) << 2)
  claim bits < 1 << 63 by bits
  claim (bits >> (3 * n)) & 7 == ((x >> n) & 1) + 2 * ((y >> n) & 1) + 4 * ((z >> n) & 1) by bits
}

spec fn low_octants(number: Int, count: Int) -> u64 {
  require 0 <= count <= levels_per_key

  u64.wrap(number) & ((u64(1) <<% (3 * count)) -% 1)
}

proof fn compares_by_top_octant(a: Int, b: Int, n: Int) {
  require 0 <= n < levels_per_key, 0 <= a <= Int.max_value(), 0 <= b <= Int.max_value()

  spec first = (a >> (3 * n)) & 7
  spec second = (b >> (3 * n)) & 7
  claim (low_octants(a, n + 1) < low_octants(b, n + 1))
    == (first < second or (first == second and low_octants(a, n) < low_octants(b, n)))

  claim (low_octants(a, n + 1) == low_octants(b, n + 1))
    == (first == second and low_octants(a, n) == low_octants(b, n))
}

proof fn keys_give_order(a: Offset, b: Offset, halvings_left: Depth, shift: Shift, count: Int) {
  require halvings_left <= shift, 0 <= count <= levels_per_key
  decreases count

  spec first = low_octants(key(a, shift), count)
  spec second = low_octants(key(b, shift), count)
  claim is_in_order(a, b, halvings_left, shift + count)
    == (first < second or (first == second and is_in_order(a, b, halvings_left, shift)))
  claim count < levels_per_key or (first == key(a, shift) and second == key(b, shift))

  if count > 0 {
    keys_give_order(a, b, halvings_left, shift, count - 1)
    key_has_octant(a, shift, count - 1)
    key_has_octant(b, shift, count - 1)
    compares_by_top_octant(key(a, shift), key(b, shift), count - 1)
  }
}

// A cube's parts are told apart by their octants.
pub proof fn part_has_octant(a: Offset, b: Offset, shift: Shift) {
  claim a.shares_cube(b, shift)
    == (a.shares_cube(b, shift + 1) and a.octant(shift) == b.octant(shift))
}

pub proof fn larger_cube_is_shared(a: Offset, b: Offset, small: Depth, large: Depth) {
  require small <= large, a.shares_cube(b, small)
  decreases large
  claim a.shares_cube(b, large)

  if small < large {
    larger_cube_is_shared(a, b, small, large - 1)
    part_has_octant(a, b, large - 1)
  }
}

// The levels above a cube say nothing about the order of two positions in it.
pub proof fn shared_levels_tie(a: Offset, b: Offset, halvings_left: Depth, cube: Depth, top: Int) {
  require a.shares_cube(b, cube), cube <= top
  decreases top
  claim is_in_order(a, b, halvings_left, top) == is_in_order(a, b, halvings_left, cube)

  if cube < top {
    shared_levels_tie(a, b, halvings_left, cube, top - 1)
    if top <= 64 {
      larger_cube_is_shared(a, b, cube, top - 1)
      part_has_octant(a, b, top - 1)
    }
  }
}

// What comes between two positions of a cube is in that cube too.
pub proof fn cube_has_no_gap(a: Offset, b: Offset, c: Offset, halvings_left: Depth, cube: Depth) {
  require is_in_order(a, b, halvings_left, 64), is_in_order(b, c, halvings_left, 64)
  require halvings_left <= cube, a.shares_cube(c, cube)
  decreases 64 - cube
  claim a.shares_cube(b, cube)

  if cube < 64 {
    part_has_octant(a, c, cube)
    cube_has_no_gap(a, b, c, halvings_left, cube + 1)
    shared_levels_tie(a, b, halvings_left, cube + 1, 64)
    shared_levels_tie(b, c, halvings_left, cube + 1, 64)
  }
}

pub proof fn order_is_of_cubes(
  a: Offset,
  b: Offset,
  c: Offset,
  d: Offset,
  halvings_left: Depth,
  top: Int,
) {
  require a.shares_cube(c, halvings_left), b.shares_cube(d, halvings_left), top <= 64
  decreases top
  claim is_in_order(a, b, halvings_left, top) == is_in_order(c, d, halvings_left, top)

  if top > halvings_left {
    order_is_of_cubes(a, b, c, d, halvings_left, top - 1)
    larger_cube_is_shared(a, c, halvings_left, top - 1)
    larger_cube_is_shared(b, d, halvings_left, top - 1)
    part_has_octant(a, c, top - 1)
  }
}
