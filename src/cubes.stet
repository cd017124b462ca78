// Passes over a brick's sorted keys, which go from one level of its tree to the next. None of them
// branches on the keys, since a processor can't predict noise.
import ./cube_sets { Occupancy }
import ./keys { Key }

part proofs/cubes

// Shifting an item right by this many bits gives the key of its cube.
pub type LowBits = Int where 0 <= it < 32

// Each item is above all those before it.
pub spec fn ascends(items: [u32]) -> Bool {
  every j in 0..items.size {
    every i in 0..j { items[i] < items[j] }
  }
}

// Whether all of the items that are in this one's cube are the same as it.
pub spec fn is_alone(items: [u32], item: u32, low_bits: LowBits) -> Bool {
  every other in items {
    if other >> low_bits == item >> low_bits { other == item }
  }
}

// Whether this lists the cube of each item once, in order, and no other cube.
pub spec fn lists_cubes(found: [Key], items: [u32], low_bits: LowBits) -> Bool {
  ascends(found)
    and (every key in found {
      any item in items { item >> low_bits == key }
    })
    and every item in items { found.has(item >> low_bits) }
}

// The cubes of one level, in Morton order.
pub data Cubes { keys: List<Key> = [], occupancies: List<Occupancy> = [] }

// Whether these are the parents of the items' cubes, and each has a bit for precisely the parts
// that hold an item.
pub spec fn Cubes.are_parents_of(self, items: [u32], low_bits: LowBits) -> Bool {
  low_bits <= 28
    and @occupancies.size == @keys.size
    and lists_cubes(@keys, items, low_bits + 3)
    and every i, key in @keys {
      every octant in 0..8 {
        has_bit(@occupancies[i], octant)
          == any item in items { item >> low_bits == 8 * Int(key) + octant }
      }
    }
}

// Replaces these cubes with the parents of the items' cubes.
pub simd fn Cubes.group(edit self, items: [u32], low_bits: LowBits) {
  require low_bits <= 28
  proved require ascends(items), every item in items { item < 1 << 31 }
  claim @are_parents_of(items, low_bits)

  // Each part adds its bit to a running total, so a cube's occupancy is what it added in all. The
  // lowest byte of the total is enough for that.
  @keys.clear()
  @occupancies.clear()
  @occupancies.push(0)
  var total = u32(0)
  spec var done = 0
  for_each_block(items, (block, next, _in_list) => {
    invariant done >= 0 and total == total_before(items, low_bits, done)

    // Each parent's last item has given its key, and the total up to there.
    invariant @keys == parents_at(items, low_bits, last_indexes(items, low_bits + 3, done))
    invariant @occupancies
      == [0] + totals_at(items, low_bits, last_indexes(items, low_bits + 3, done))

    prove is_block_at(items, done, block, next, _in_list)
    var bits = [u32(0); 8], parents = [u32(0); 8]
    for k in 0..8 {
      parents[k] = block[k] >> low_bits >> 3
      bits[k] = bit_if_last(block[k], next[k], low_bits)
    }

    prove every k in 0..8 { bits[k] == part_bit(items, low_bits, done + k) }
    sums = running_totals(bits)
    prove every k in 0..8 {
      sums[k] +% total == total_before(items, low_bits, done + k + 1)
    }

    ends = last_items(block, next, low_bits + 3)
    picked = pick(sums, ends)
    var totals = [u8(0); 8]
    for k in 0..8 { totals[k] = u8.wrap(picked[k] +% total) }
    proof groups_block(items, low_bits, done, ends, parents, totals)
    spec done += 8
    total = total +% sums[7]
    extend_by_first(edit @occupancies, totals, ends.count_ones())
    extend_where(edit @keys, parents, ends)
  })

  edit totals = @occupancies[..]
  spec running = totals
  for i in 0..totals.size - 1 { totals[i] = totals[i + 1] -% totals[i] }

  @occupancies.pop()
  proof groups_all(self, items, low_bits, done, running)
}

// The bit for the item's part, which only the part's last item adds.
inline fn bit_if_last(item: u32, next: u32, low_bits: LowBits) -> u32 {
  claim result
    == if item >> low_bits != next >> low_bits { u32(1) <<% ((item >> low_bits) & 7) } else { 0 }

  if (item ^ next) >> low_bits != 0 { u32(1) << ((item >> low_bits) & 7) } else { 0 }
}

inline fn running_totals(bits: Block) -> Block {
  claim result[0] == bits[0] and every k in 1..8 { result[k] == result[k - 1] +% bits[k] }

  add_earlier(add_earlier(add_earlier(bits, 1), 2), 4)
}

inline fn add_earlier(sums: Block, distance: Int) -> Block {
  var wider = [u32(0); 8]
  for k in 0..8 {
    wider[k] = sums[k] +% if k >= distance { sums[(k - distance) & 7] } else { 0 }
  }

  wider
}

// Replaces `parts` with the keys of these cubes' parts.
pub simd fn Cubes.list_parts(self, edit parts: List<Key>) {
  require @occupancies.size == @keys.size

  // It undoes `group`.
  claim every items: List<u32> {
    every low_bits: LowBits {
      if @are_parents_of(items, low_bits) { lists_cubes(parts, items, low_bits) }
    }
  } by {
    parts_undo_grouping(self, items, low_bits)
  }

  parts.clear()
  for i, key in @keys {
    invariant parts == parts_of(self, i)

    var block = [u32(0); 8]
    for k in 0..8 { block[k] = (key <<% 3) | set_bits[@occupancies[i]][k] }
    extend_by_first(edit parts, block, @occupancies[i].count_ones())
  }
}

// Removes the cubes whose occupancy is 0, and adds their keys to `removed`.
pub fn Cubes.remove_empty(edit self, edit removed: List<Key>) {
  var indexes = List<Int>(), at = 0
  while @occupancies[at..].find(0) is some(distance) {
    indexes.push(at + distance)
    removed.push(@keys[at + distance])
    at += distance + 1
  }

  @remove(indexes)
}

// The indexes have to be in order.
pub fn Cubes.remove(edit self, indexes: [Int]) {
  remove(edit @keys, indexes)
  remove(edit @occupancies, indexes)
}

// The first `count` items, apart from those at these indexes.
pub spec fn without<T: Exact>(items: [T], indexes: [Int], count: Int) -> [T] {
  require count <= items.size
  decreases count

  if count <= 0 { return [] }
  before = without(items, indexes, count - 1)
  if indexes.has(count - 1) { before } else { before + [items[count - 1]] }
}

pub fn remove<T: Plain>(edit items: List<T>, indexes: [Int]) {
  require every i in 1..indexes.size { indexes[i - 1] < indexes[i] }
  require every index in indexes { 0 <= index < items.size }
  claim identical(items, without(old items, indexes, (old items).size))

  proof keeps_between(items, indexes, 0, indexes.get(0) else items.size)
  for i, index in indexes {
    invariant items.size == (old items).size and i <= (indexes.get(i) else items.size)
    invariant every at in (indexes.get(i) else items.size)..items.size {
      identical(items[at], (old items)[at])
    }

    invariant identical(
      items[..(indexes.get(i) else items.size) - i],
      without(old items, indexes, indexes.get(i) else items.size),
    )

    end = indexes.get(i + 1) else items.size
    proof keeps_between(old items, indexes, index + 1, end)
    items.copy_items(index + 1, index - i, end - index - 1)
  }

  items.truncate(items.size - indexes.size)
}

pub simd fn count(items: [u32], low_bits: LowBits) -> Int {
  var changes = u32(0)
  for i in 1..items.size {
    changes = changes +% u32((items[i - 1] ^ items[i]) >> low_bits != 0)
  }

  min(items.size, 1) + changes
}

// A bit for each of a level's cubes, from the lowest bit of the first byte. It's set if the cube
// holds several positions.
pub type SplitBits = List<u8>

pub spec fn is_split(splits: [u8], cube: Int) -> Bool {
  cube >= 0 and has_bit(splits.get(cube / 8) else 0, cube % 8)
}

// Whether there's a bit for each of the items' cubes, which is set if that holds several.
pub spec fn are_splits_of(splits: [u8], level: [Key], items: [u32], low_bits: LowBits) -> Bool {
  splits.size == level.size.ceil_div(8) and every i, cube in level {
    every item in items {
      if item >> low_bits == cube { is_split(splits, i) == not is_alone(items, item, low_bits) }
    }
  }
}

// Adds each item that's alone in its cube to `lone`, and replaces `crowded` with the others.
pub simd fn separate(
  items: [u32],
  low_bits: LowBits,
  edit lone: List<u32>,
  edit crowded: List<u32>,
  edit splits: SplitBits,
) {
  proved require ascends(items), every item in items { item < 1 << 31 }
  claim (old lone).is_prefix_of(lone)
  claim every item in lone[(old lone).size..] {
    items.has(item) and is_alone(items, item, low_bits)
  }

  claim every item in crowded { items.has(item) and not is_alone(items, item, low_bits) }
  claim every item in items { lone[(old lone).size..].has(item) or crowded.has(item) }
  claim ascends(crowded)
  claim every level: List<Key> {
    if lists_cubes(level, items, low_bits) { are_splits_of(splits, level, items, low_bits) }
  }

  crowded.clear()
  splits.grow_to(items.size / 8 + 2, 0)
  var starts = u32(1), cube_count = 0, waiting_bits = u32(0)
  spec var done = 0
  for_each_block(items, (block, next, in_list) => {
    invariant done >= 0 and starts == u32(done == 0 or is_last(items, done - 1, low_bits))
    invariant lone == old lone + items_at(items, lone_indexes(items, low_bits, done))
    invariant crowded == items_at(items, crowded_indexes(items, low_bits, done))
    invariant cube_count == last_indexes(items, low_bits, done).size
      and is_waiting(waiting_bits, splits, cube_count)

    prove is_block_at(items, done, block, next, in_list)
    ends = last_items(block, next, low_bits)
    starts |= u32(ends) << 1
    alone = u8.wrap(starts) & ends
    proof separates_block(items, low_bits, done, block, next, in_list, ends, alone)
    spec done += 8
    extend_where(edit lone, block, alone)
    extend_where(edit crowded, block, ~alone & in_list)
    starts >>= 8

    spec earlier = splits
    add_bits(edit splits, edit waiting_bits, cube_count, pick_bits(~alone, ends), ends.count_ones())
    proof marks_block(earlier, splits, items, low_bits, done - 8, ends, alone)
    cube_count += ends.count_ones()
  })

  splits.truncate(cube_count.ceil_div(8))
  proof separates_all(items, low_bits, done)
  proof marks_all(splits, items, low_bits, done)
}

// Puts `count` bits after the first `at`. Those that are waiting are those of the last byte, which
// isn't full yet.
inline fn add_bits(edit splits: [u8], edit waiting_bits: u32, at: Int, bits: u32, count: Int) {
  proved require at >= 0
    and 0 <= count <= 8
    and bits >> count == 0
    and is_waiting(waiting_bits, splits, at)
  claim is_waiting(waiting_bits, splits, at + count) and at + count <= 8 * splits.size
  claim every i in 0..at { is_split(splits, i) == is_split(old splits, i) }
  claim every n in 0..count { is_split(splits, at + n) == has_bit(bits, n) }

  waiting_bits |= bits <<% (at & 7)
  splits.store_le16(at >> 3, u16.wrap(waiting_bits))

  waiting_bits >>= ((at & 7) + count) & 8
}

// Those of the first `count` cubes that split, or those that don't.
pub spec fn cubes_where(cubes: [Key], splits: [u8], wanted: Bool, count: Int) -> [Key] {
  items_at(cubes, indexes_where(count, i => i < cubes.size and is_split(splits, i) == wanted))
}

// Adds each cube that doesn't split to `lone`, and replaces `split` with the others.
pub simd fn separate_by(cubes: [Key], splits: [u8], edit lone: List<Key>, edit split: List<Key>) {
  require splits.size == cubes.size.ceil_div(8)
  claim lone == old lone + cubes_where(cubes, splits, false, cubes.size)
  claim split == cubes_where(cubes, splits, true, cubes.size)

  split.clear()
  var blocks_done = 0
  for_each_block(cubes, (block, _next, in_list) => {
    invariant lone == old lone + cubes_where(cubes, splits, false, 8 * blocks_done)
    invariant split == cubes_where(cubes, splits, true, 8 * blocks_done)

    proof splits_block(cubes, splits, blocks_done, block, _next, in_list)
    extend_where(edit lone, block, ~splits[blocks_done] & in_list)
    extend_where(edit split, block, splits[blocks_done] & in_list)
    blocks_done += 1
  })

  proof filler_is_ignored(cubes, splits, false, 8 * blocks_done)
  proof filler_is_ignored(cubes, splits, true, 8 * blocks_done)
}

// One vector. A mask has a bit for each of its items.
type Block = [u32; 8]

// Calls `visit` with each block, the items that come after each of its own, and a mask of those
// that are in the list. The last block is filled with an item that's in a cube of its own.
inline fn for_each_block(items: [u32], visit: fn(Block, Block, u8)) {
  var at = 0
  while at + 9 <= items.size {
    visit(block_at(items, at), block_at(items, at + 1), 255)
    at += 8
  }

  if at < items.size {
    var last = [u32.max_value(); 9]
    last[..items.size - at].copy_from(items[at..])
    visit(block_at(last, 0), block_at(last, 1), u8((1 << (items.size - at)) - 1))
  }
}

inline fn block_at(items: [u32], at: Size) -> Block {
  require at + 8 <= items.size
  claim result == items[at..at + 8]

  var block = [u32(0); 8]
  for k in 0..8 { block[k] = items[at + k] }
  block
}

// Which items are the last in their cubes.
inline fn last_items(block: Block, next: Block, low_bits: LowBits) -> u8 {
  claim every k in 0..8 {
    has_bit(result, k) == (block[k] >> low_bits != next[k] >> low_bits)
  }

  var mask = u8(0)
  for k in 0..8 {
    mask |= if (block[k] ^ next[k]) >> low_bits != 0 { u8(1) << k } else { 0 }
  }

  mask
}

// Moves the items that the mask picks to the front.
inline fn pick(block: Block, mask: u8) -> Block {
  claim every k in 0..8 { result[k] == block[set_bits[mask][k] & 7] }

  var picked = [u32(0); 8]
  for k in 0..8 { picked[k] = block[set_bits[mask][k] & 7] }
  picked
}

inline fn extend_where(edit list: List<u32>, block: Block, mask: u8) {
  claim list == old list + picked(block, mask)

  extend_by_first(edit list, pick(block, mask), mask.count_ones())
}

// Storing the whole vector is quicker than storing some of it.
inline fn extend_by_first<T: Plain>(edit list: List<T>, block: [T; 8], wanted: Int) {
  size = list.size
  list.extend(block)
  list.truncate(size + wanted)
}

// Packs together those of the bits that the mask picks.
inline fn pick_bits(bits: u8, mask: u8) -> u32 {
  claim result >> mask.count_ones() == 0
  claim every n in 0..mask.count_ones() {
    has_bit(result, n) == has_bit(bits, set_bits[mask][n & 7] & 7)
  }

  low = picked_nibbles[(mask <<% 4) | (bits & 15)]
  high = picked_nibbles[(mask & 0xf0) | (bits >> 4)]
  proof nibbles_pick_bits(bits, mask, low, high)
  u32(low) | (u32(high) << (mask & 15).count_ones())
}

// By a mask in the upper nibble, and the bits in the lower.
const picked_nibbles: [u8; 256] = picked_table()

fn picked_table() -> [u8; 256] {
  var picked = [u8(0); 256]
  for pair in 0..256 {
    for k in 0..(pair >> 4).count_ones() {
      picked[pair] |= u8((pair >> set_bits[pair >> 4][k]) & 1) << k
    }
  }

  picked
}

// The positions of each byte's set bits, lowest first.
const set_bits: [[u32; 8]; 256] = set_bits_table()

fn set_bits_table() -> [[u32; 8]; 256] {
  var positions = [[u32(0); 8]; 256]
  for byte in 0..256 {
    var found = 0
    cube_sets.for_each_bit(u64(byte), bit => {
      positions[byte][found] = u32(bit)
      found += 1
    })
  }

  positions
}
