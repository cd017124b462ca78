// Morton order, in which the points of every cube, at every depth, are next to each other, and its
// eight parts follow in the order of their octants.
import parallel
import ./space { Depth, Octant, Offset, Shift }

part proofs/morton

// An Int holds the octants of this many levels.
const levels_per_key = 21

// Whether one position's cube comes no later than the other's, among those whose side is
// 2^halvings_left. The coarsest of the levels below `top` where their octants differ decides.
pub spec fn is_in_order(a: Offset, b: Offset, halvings_left: Depth, top: Int) -> Bool {
  decreases top

  if top <= halvings_left { return true }
  (first, second) = (octant_at(a, top - 1), octant_at(b, top - 1))
  first < second or (first == second and is_in_order(a, b, halvings_left, top - 1))
}

pub spec fn is_sorted(offsets: [Offset], halvings_left: Depth) -> Bool {
  every j in 0..offsets.size {
    every i in 0..j { is_in_order(offsets[i], offsets[j], halvings_left, 64) }
  }
}

// Sorts items by their cubes, whose side is 2^halvings_left.
pub fn sort<T: Plain>(
  edit items: [T],
  halvings_left: Depth,
  depth: Depth,
  offset_of: pure fn(T) -> Offset,
) {
  proved require every item in items { offset_of(item).fits(depth) }
  claim is_permutation(items, old items)
  claim is_sorted(items.map(item => offset_of(item)), halvings_left)

  // A deep tree is sorted by its finest levels first. The later sorts have to be stable, which is
  // only proved of the sort for one core.
  var top: Int = halvings_left
  while top < depth {
    invariant halvings_left <= top and is_permutation(items, old items)
    invariant every j in 0..items.size {
      every i in 0..j {
        is_in_order(offset_of(items[i]), offset_of(items[j]), halvings_left, top)
      }
    }

    shift = top
    if shift == halvings_left {
      parallel.sort_by_int(edit items, item => key(offset_of(item), shift))
    } else {
      items.sort_by_int(item => key(offset_of(item), shift))
    }

    top += levels_per_key
    prove every j in 0..items.size {
      every i in 0..j {
        is_in_order(offset_of(items[i]), offset_of(items[j]), halvings_left, top)
      }
    } by {
      keys_give_order(
        offset_of(items[i]),
        offset_of(items[j]),
        halvings_left,
        shift,
        levels_per_key,
      )
    }
  }

  prove every j in 0..items.size {
    every i in 0..j {
      is_in_order(offset_of(items[i]), offset_of(items[j]), halvings_left, 64)
    }
  } by {
    shared_levels_tie(offset_of(items[i]), offset_of(items[j]), halvings_left, depth, top)
  }
}

// The octants of the 21 levels from `shift` up, with the coarsest in the highest bits.
inline fn key(offset: Offset, shift: Shift) -> Int {
  Int(
    spread(offset.x >> shift) | (spread(offset.y >> shift) << 1) | (spread(offset.z >> shift) << 2)
  )
}

// Moves each of the lowest 21 bits to three times its position.
inline fn spread(number: u64) -> u64 {
  claim every bit in 0..21 { (result >> (3 * bit)) & 1 == (number >> bit) & 1 } by bits
  claim result & ~0x1249_2492_4924_9249 == 0 by bits

  var bits = number & 0x1f_ffff
  bits = (bits | (bits <<% 32)) & 0x001f_0000_0000_ffff
  bits = (bits | (bits <<% 16)) & 0x001f_0000_ff00_00ff
  bits = (bits | (bits <<% 8)) & 0x100f_00f0_0f00_f00f
  bits = (bits | (bits <<% 4)) & 0x10c3_0c30_c30c_30c3
  (bits | (bits <<% 2)) & 0x1249_2492_4924_9249
}

// Takes one cube's sorted points, and calls `visit` with the octant, start and end of each part of
// it that has any.
pub inline fn for_each_part(cube: [Offset], shift: Shift, visit: fn(Octant, Int, Int)) {
  var start = 0
  while start < cube.size {
    invariant start == 0
      or start >= cube.size
      or cube[start - 1].octant(shift) != cube[start].octant(shift)

    octant = cube[start].octant(shift)
    end = start + 1 + cube[start + 1..].partition_point(offset => offset.octant(shift) == octant)
    visit(octant, start, end)
    start = end
  }
}
