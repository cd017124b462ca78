// Morton order, in which the points of every cube, at every depth, are next to each other, and its
// eight parts follow in the order of their octants.
import parallel
import ./space { Depth, Octant, Offset, Shift }

// An Int holds the octants of this many levels.
const levels_per_key = 21

// Sorts items by their cubes, whose side is 2^halvings_left. Every coordinate has to be below
// 2^depth.
pub fn sort<T: Plain>(
  edit items: [T],
  halvings_left: Depth,
  depth: Depth,
  offset_of: pure fn(T) -> Offset,
) {
  // The sort is stable, so a deep tree is sorted by its finest levels first.
  for shift in halvings_left..depth by levels_per_key {
    parallel.sort_by_int(edit items, item => key(offset_of(item), shift))
  }
}

// The octants of the 21 levels from `shift` up, with the coarsest in the highest bits.
inline fn key(offset: Offset, shift: Shift) -> Int {
  Int(
    spread(offset.x >> shift) | (spread(offset.y >> shift) << 1) | (spread(offset.z >> shift) << 2)
  )
}

// Moves each of the lowest 21 bits to three times its position.
inline fn spread(number: u64) -> u64 {
  claim every bit in 0..21 { (result >> (3 * bit)) & 1 == (number >> bit) & 1 } by bits
  claim result & ~0x1249_2492_4924_9249 == 0 by bits

  var bits = number & 0x1f_ffff
  bits = (bits | (bits <<% 32)) & 0x001f_0000_0000_ffff
  bits = (bits | (bits <<% 16)) & 0x001f_0000_ff00_00ff
  bits = (bits | (bits <<% 8)) & 0x100f_00f0_0f00_f00f
  bits = (bits | (bits <<% 4)) & 0x10c3_0c30_c30c_30c3
  (bits | (bits <<% 2)) & 0x1249_2492_4924_9249
}

// Takes one cube's sorted points, and calls `visit` with the octant, start and end of each part of
// it that has any.
pub inline fn for_each_part(cube: [Offset], shift: Shift, visit: fn(Octant, Int, Int)) {
  var start = 0
  while start < cube.size {
    octant = cube[start].octant(shift)
    end = start + 1 + cube[start + 1..].partition_point(offset => offset.octant(shift) == octant)
    visit(octant, start, end)
    start = end
  }
}
