// Passes over a brick's sorted keys, which go from one level of its tree to the next. None of them
// branches on the keys, since a processor can't predict noise.
import masks
import ./grid { Occupancy }
import ./keys { Key }

// Shifting an item right by this many bits gives the key of its cube.
pub type LowBits = Int where 0 <= it < 32

// The cubes of one level, in Morton order.
pub data Cubes { keys: List<Key> = [], occupancies: List<Occupancy> = [] }

// Replaces these cubes with the parents of the items' cubes.
pub simd fn Cubes.group(edit self, items: [u32], low_bits: LowBits) {
  require low_bits <= 28

  @keys.grow_to(items.size, 0)
  @occupancies.grow_to(items.size, 0)
  var count = 0, last = u32.max_value(), occupancy = u32(0)
  for item in items {
    part = item >> low_bits
    is_new = part >> 3 != last
    last = part >> 3
    count += Int(is_new)
    occupancy = (occupancy & (u32(is_new) -% 1)) | (u32(1) << (part & 7))
    @keys[count - 1] = last
    @occupancies[count - 1] = u8(occupancy)
  }

  @keys.truncate(count)
  @occupancies.truncate(count)
}

// Replaces `parts` with the keys of these cubes' parts.
pub simd fn Cubes.list_parts(self, edit parts: List<Key>) {
  require @occupancies.size == @keys.size

  parts.clear()
  for i, key in @keys {
    var block = [u32(0); 8]
    for k in 0..8 { block[k] = (key <<% 3) | set_bits[@occupancies[i]][k] }
    extend_by_first(edit parts, block, @occupancies[i].count_ones())
  }
}

// Removes the cubes whose occupancy is 0, and adds their keys to `removed`.
pub fn Cubes.remove_empty(edit self, edit removed: List<Key>) {
  var indexes = List<Int>(), at = 0
  while @occupancies[at..].find(0) is some(distance) {
    indexes.push(at + distance)
    removed.push(@keys[at + distance])
    at += distance + 1
  }

  @remove(indexes)
}

// The indexes have to be in order.
pub fn Cubes.remove(edit self, indexes: [Int]) {
  remove(edit @keys, indexes)
  remove(edit @occupancies, indexes)
}

// The indexes have to be in order.
pub fn remove<T: Plain>(edit items: List<T>, indexes: [Int]) {
  for i, index in indexes {
    end = indexes.get(i + 1) else items.size
    items.copy_items(index + 1, index - i, end - index - 1)
  }

  items.truncate(items.size - indexes.size)
}

pub simd fn count(items: [u32], low_bits: LowBits) -> Int {
  var changes = u32(0)
  for i in 1..items.size {
    changes = changes +% u32((items[i - 1] ^ items[i]) >> low_bits != 0)
  }

  min(items.size, 1) + changes
}

// A bit for each of a level's cubes, from the lowest bit of the first byte. It's set if the cube
// holds several positions.
pub type SplitBits = List<u8>

// Adds each item that's alone in its cube to `lone`, and the others to `crowded`. Items have to be
// below 2^31. `items` is only changed for a moment.
pub simd fn separate(
  edit items: List<u32>,
  low_bits: LowBits,
  edit lone: List<u32>,
  edit crowded: List<u32>,
  edit splits: SplitBits,
) {
  size = items.size

  // These are in a cube of their own, and fill the last block.
  items.grow_by(8, u32.max_value())

  splits.clear()
  var starts = u32(1), waiting_bits = u64(0), waiting_count = 0
  for at in 0..size by 8 {
    block = block_at(items, at)
    next = block_at(items, at + 1)
    ends = u32(masks.bitmask_x16(k => k < 8 and (block[k & 7] ^ next[k & 7]) >> low_bits != 0))
    starts |= ends << 1
    extend_where(edit lone, block, u8(starts & ends))
    extend_where(edit crowded, block, u8.wrap(~(starts & ends) & ((1 << min(size - at, 8)) - 1)))

    // A cube's last item is also its first, unless the cube splits.
    waiting_bits |= u64(pick_bits(u8.wrap(~starts), u8(ends))) << waiting_count
    waiting_count += ends.count_ones()
    if waiting_count >= 32 {
      splits.put_le32(u32.wrap(waiting_bits))
      waiting_bits >>= 32
      waiting_count -= 32
    }

    starts >>= 8
  }

  splits.extend(waiting_bits.le_bytes()[..waiting_count.ceil_div(8)])
  items.truncate(size)
}

// Adds each cube that splits to `split`, and the others to `lone`. `cubes` is only changed for a
// moment.
pub simd fn separate_by(
  edit cubes: List<Key>,
  splits: [u8],
  edit lone: List<Key>,
  edit split: List<Key>,
) {
  require splits.size == cubes.size.ceil_div(8)

  size = cubes.size
  cubes.grow_by(8, 0)
  for i, bits in splits {
    block = block_at(cubes, 8 * i)
    in_list = u8((1 << min(size - 8 * i, 8)) - 1)
    extend_where(edit lone, block, ~bits & in_list)
    extend_where(edit split, block, bits & in_list)
  }

  cubes.truncate(size)
}

inline fn block_at(items: [u32], at: Int) -> [u32; 8] {
  slice = items[at..at + 8]
  var block = [u32(0); 8]
  for k in 0..8 { block[k] = slice[k] }
  block
}

inline fn extend_where(edit list: List<u32>, block: [u32; 8], mask: u8) {
  var picked = [u32(0); 8]
  for k in 0..8 { picked[k] = block[set_bits[mask][k] & 7] }
  extend_by_first(edit list, picked, mask.count_ones())
}

// Storing the whole vector is quicker than storing some of it.
inline fn extend_by_first(edit list: List<u32>, block: [u32; 8], wanted: Int) {
  size = list.size
  list.extend(block)
  list.truncate(size + wanted)
}

// Packs together those of the bits that the mask picks.
inline fn pick_bits(bits: u8, mask: u8) -> u32 {
  low = picked_nibbles[(mask <<% 4) | (bits & 15)]
  high = picked_nibbles[(mask & 0xf0) | (bits >> 4)]
  u32(low) | (u32(high) << (mask & 15).count_ones())
}

// By a mask in the upper nibble, and the bits in the lower.
const picked_nibbles: [u8; 256] = picked_table()

fn picked_table() -> [u8; 256] {
  var picked = [u8(0); 256]
  for pair in 0..256 {
    for k in 0..(pair >> 4).count_ones() {
      picked[pair] |= u8((pair >> set_bits[pair >> 4][k]) & 1) << k
    }
  }

  picked
}

// The positions of each byte's set bits, lowest first.
const set_bits: [[u32; 8]; 256] = set_bits_table()

fn set_bits_table() -> [[u32; 8]; 256] {
  var positions = [[u32(0); 8]; 256]
  for byte in 0..256 {
    var found = 0
    grid.for_each_bit(u64(byte), bit => {
      positions[byte][found] = u32(bit)
      found += 1
    })
  }

  positions
}
