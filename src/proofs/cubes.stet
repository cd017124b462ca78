// Why the vector passes do what passes over one item at a time would.
part of cubes

// The list, as if it were surrounded by the filler that `for_each_block` uses.
spec fn padded(items: [u32], i: Int) -> u32 {
  if 0 <= i < items.size { items[i] } else { u32.max_value() }
}

spec fn is_last(items: [u32], i: Int, low_bits: LowBits) -> Bool {
  padded(items, i) >> low_bits != padded(items, i + 1) >> low_bits
}

spec fn is_block_at(items: [u32], at: Int, block: Block, next: Block, in_list: u8) -> Bool {
  0 <= at < items.size and every k in 0..8 {
    block[k] == padded(items, at + k)
      and next[k] == padded(items, at + k + 1)
      and has_bit(in_list, k) == (at + k < items.size)
  }
}

// The indexes below `count` that pass a test, in order.
spec fn indexes_where(count: Int, passes: fn(Int) -> Bool) -> [Int] {
  decreases count
  claim every i in result { 0 <= i < count and passes(i) }
  claim every i in 0..count {
    if passes(i) { result.has(i) }
  }

  claim every j in 0..result.size {
    every i in 0..j { result[i] < result[j] }
  }

  if count <= 0 { return [] }
  before = indexes_where(count - 1, passes)
  if passes(count - 1) { before + [count - 1] } else { before }
}

spec fn items_at(items: [u32], indexes: [Int]) -> [u32] { indexes.map(i => padded(items, i)) }

// What `extend_where` adds.
spec fn picked(block: Block, mask: u8) -> [u32] {
  range_list(0, mask.count_ones()).map(n => block[set_bits[mask][n & 7] & 7])
}

spec fn ones_below(mask: u8, k: Int) -> Int {
  require 0 <= k <= 8

  (mask & u8((1 << k) - 1)).count_ones()
}

proof fn table_lists_bit(mask: u8, k: Int) {
  require 0 <= k < 8
  claim ones_below(mask, k + 1) == ones_below(mask, k) + Int(has_bit(mask, k))
  claim if has_bit(mask, k) {
    ones_below(mask, k) < 8 and set_bits[mask][ones_below(mask, k)] == k
  }
}

// A mask of the tests of a block's items gives their indexes, by the table.
proof fn mask_lists_indexes(at: Int, count: Int, mask: u8, passes: fn(Int) -> Bool) {
  require at >= 0, 0 <= count <= 8, every k in 0..8 { has_bit(mask, k) == passes(at + k) }
  decreases count
  claim indexes_where(at + count, passes)
    == indexes_where(at, passes)
      + range_list(0, ones_below(mask, count)).map(n => at + (set_bits[mask][n & 7] & 7))

  if count > 0 {
    mask_lists_indexes(at, count - 1, mask, passes)
    table_lists_bit(mask, count - 1)
  }
}

proof fn mask_picks_items(items: [u32], at: Int, block: Block, mask: u8, passes: fn(Int) -> Bool) {
  require at >= 0, every k in 0..8 { block[k] == padded(items, at + k) }
  require every k in 0..8 { has_bit(mask, k) == passes(at + k) }
  claim items_at(items, indexes_where(at + 8, passes))
    == items_at(items, indexes_where(at, passes)) + picked(block, mask)

  mask_lists_indexes(at, 8, mask, passes)
}

spec fn is_lone(items: [u32], i: Int, low_bits: LowBits) -> Bool {
  is_last(items, i, low_bits) and (i == 0 or is_last(items, i - 1, low_bits))
}

spec fn lone_indexes(items: [u32], low_bits: LowBits, count: Int) -> [Int] {
  indexes_where(count, i => is_lone(items, i, low_bits))
}

spec fn crowded_indexes(items: [u32], low_bits: LowBits, count: Int) -> [Int] {
  indexes_where(count, i => i < items.size and not is_lone(items, i, low_bits))
}

proof fn separates_block(
  items: [u32],
  low_bits: LowBits,
  at: Int,
  block: Block,
  next: Block,
  in_list: u8,
  ends: u8,
  alone: u8,
) {
  require is_block_at(items, at, block, next, in_list)
  require every k in 0..8 {
    has_bit(ends, k) == (block[k] >> low_bits != next[k] >> low_bits)
  }

  require alone == ((ends <<% 1) | u8(at == 0 or is_last(items, at - 1, low_bits))) & ends
  claim items_at(items, lone_indexes(items, low_bits, at + 8))
    == items_at(items, lone_indexes(items, low_bits, at)) + picked(block, alone)
  claim items_at(items, crowded_indexes(items, low_bits, at + 8))
    == items_at(items, crowded_indexes(items, low_bits, at)) + picked(block, ~alone & in_list)
  claim every k in 0..8 { has_bit(ends, k) == is_last(items, at + k, low_bits) }
  claim every k in 0..8 { has_bit(alone, k) == is_lone(items, at + k, low_bits) }

  prove every k in 0..8 { has_bit(ends, k) == is_last(items, at + k, low_bits) }

  mask_picks_items(items, at, block, alone, i => is_lone(items, i, low_bits))
  mask_picks_items(
    items,
    at,
    block,
    ~alone & in_list,
    i => i < items.size and not is_lone(items, i, low_bits),
  )
}

// In a sorted list, only the items on either side of one need a look.
proof fn lone_is_alone(items: [u32], i: Int, low_bits: LowBits) {
  require ascends(items), every item in items { item < 1 << 31 }
  require 0 <= i < items.size
  claim is_lone(items, i, low_bits) == is_alone(items, items[i], low_bits)
}

proof fn separates_all(items: [u32], low_bits: LowBits, count: Int) {
  require ascends(items), every item in items { item < 1 << 31 }
  require count >= items.size

  spec lone = items_at(items, lone_indexes(items, low_bits, count))
  spec crowded = items_at(items, crowded_indexes(items, low_bits, count))
  claim every item in lone { items.has(item) and is_alone(items, item, low_bits) }
  claim every item in crowded { items.has(item) and not is_alone(items, item, low_bits) }
  claim every item in items { lone.has(item) or crowded.has(item) }
  claim ascends(crowded)

  prove every i in 0..items.size {
    is_lone(items, i, low_bits) == is_alone(items, items[i], low_bits)
  } by {
    lone_is_alone(items, i, low_bits)
  }
}

proof fn keeps_between<T: Exact>(items: [T], indexes: [Int], start: Int, end: Int) {
  require 0 <= start <= end <= items.size, every index in indexes { not (start <= index < end) }
  decreases end
  claim identical(without(items, indexes, end), without(items, indexes, start) + items[start..end])

  if start < end { keeps_between(items, indexes, start, end - 1) }
}

pub proof fn removing_keeps_the_rest(items: [u32], indexes: [Int], count: Int) {
  require ascends(items), 0 <= count <= items.size
  decreases count

  spec rest = without(items, indexes, count)
  claim ascends(rest)
  claim every item in rest { items[..count].has(item) }
  claim every i in 0..count { indexes.has(i) or rest.has(items[i]) }

  if count > 0 { removing_keeps_the_rest(items, indexes, count - 1) }
}

// ## Grouping

spec fn cube_at(items: [u32], low_bits: LowBits, i: Int) -> u32 { padded(items, i) >> low_bits }

spec fn part_bit(items: [u32], low_bits: LowBits, i: Int) -> u32 {
  bit_if_last(padded(items, i), padded(items, i + 1), low_bits)
}

spec fn total_before(items: [u32], low_bits: LowBits, count: Int) -> u32 {
  decreases count

  if count <= 0 {
    0
  } else {
    total_before(items, low_bits, count - 1) +% part_bit(items, low_bits, count - 1)
  }
}

spec fn last_indexes(items: [u32], low_bits: LowBits, count: Int) -> [Int] {
  indexes_where(count, i => is_last(items, i, low_bits))
}

spec fn parents_at(items: [u32], low_bits: LowBits, indexes: [Int]) -> [Key] {
  indexes.map(i => cube_at(items, low_bits, i) >> 3)
}

spec fn totals_at(items: [u32], low_bits: LowBits, indexes: [Int]) -> [u8] {
  indexes.map(i => u8.wrap(total_before(items, low_bits, i + 1)))
}

proof fn groups_block(
  items: [u32],
  low_bits: LowBits,
  at: Int,
  ends: u8,
  parents: Block,
  totals: [u8; 8],
) {
  require at >= 0, low_bits <= 28
  require every k in 0..8 { has_bit(ends, k) == is_last(items, at + k, low_bits + 3) }
  require every k in 0..8 { parents[k] == cube_at(items, low_bits, at + k) >> 3 }
  require every k in 0..8 {
    totals[k] == u8.wrap(total_before(items, low_bits, at + (set_bits[ends][k] & 7) + 1))
  }

  spec before = last_indexes(items, low_bits + 3, at)
  spec after = last_indexes(items, low_bits + 3, at + 8)
  claim parents_at(items, low_bits, after)
    == parents_at(items, low_bits, before) + picked(parents, ends)
  claim totals_at(items, low_bits, after)
    == totals_at(items, low_bits, before) + totals[..ends.count_ones()]

  mask_lists_last_items(items, low_bits + 3, at, ends)
}

proof fn mask_lists_last_items(items: [u32], low_bits: LowBits, at: Int, ends: u8) {
  require at >= 0, every k in 0..8 { has_bit(ends, k) == is_last(items, at + k, low_bits) }
  claim last_indexes(items, low_bits, at + 8)
    == last_indexes(items, low_bits, at)
      + range_list(0, ends.count_ones()).map(n => at + (set_bits[ends][n & 7] & 7))

  mask_lists_indexes(at, 8, ends, i => is_last(items, i, low_bits))
}

// Along a sorted list and the filler after it, cubes never go down.
spec fn cubes_climb(items: [u32], low_bits: LowBits) -> Bool {
  every j in 0..items.size + 1 {
    every i in 0..j { cube_at(items, low_bits, i) <= cube_at(items, low_bits, j) }
  }
}

proof fn adding_sets_bit(bits: u8, octant: u32) {
  require octant < 8, not has_bit(bits, octant)
  claim every k in 0..8 {
    has_bit(bits +% u8.wrap(u32(1) <<% octant), k) == (has_bit(bits, k) or k == octant)
  } by bits
}

// Inside one parent, the total gains the bit of each part that has been passed.
proof fn total_gains_parts(items: [u32], low_bits: LowBits, parent: Key, start: Int, end: Int) {
  require cubes_climb(items, low_bits), 0 <= start <= end <= items.size
  require every i in start..end { cube_at(items, low_bits, i) >> 3 == parent }
  decreases end

  spec gained =
    u8.wrap(total_before(items, low_bits, end)) -% u8.wrap(total_before(items, low_bits, start))
  claim every octant in 0..8 {
    has_bit(gained, octant)
      == (8 * Int(parent) + octant < cube_at(items, low_bits, end)
        and any i in start..end { cube_at(items, low_bits, i) == 8 * Int(parent) + octant })
  }

  if start < end {
    total_gains_parts(items, low_bits, parent, start, end - 1)
    spec before = u8.wrap(total_before(items, low_bits, end - 1))
      -% u8.wrap(total_before(items, low_bits, start))
    spec cube = cube_at(items, low_bits, end - 1)
    prove part_bit(items, low_bits, end - 1)
      == if is_last(items, end - 1, low_bits) { u32(1) <<% (cube & 7) } else { 0 }
    adding_sets_bit(before, cube & 7)
  }
}

// Each item's cube has a last item.
proof fn last_item(items: [u32], low_bits: LowBits, i: Int) {
  require 0 <= i < items.size, items[items.size - 1] < 1 << 31
  decreases items.size - i
  claim any j in i..items.size {
    is_last(items, j, low_bits) and cube_at(items, low_bits, j) == cube_at(items, low_bits, i)
  }

  if not is_last(items, i, low_bits) { last_item(items, low_bits, i + 1) }
}

proof fn last_items_list_cubes(items: [u32], low_bits: LowBits, count: Int) {
  require cubes_climb(items, low_bits), count >= items.size, every item in items { item < 1 << 31 }

  spec ends = last_indexes(items, low_bits, count)
  claim every end in ends { 0 <= end < items.size }
  claim lists_cubes(ends.map(i => cube_at(items, low_bits, i)), items, low_bits)
  claim every n, end in ends {
    every i in 0..items.size {
      (cube_at(items, low_bits, i) == cube_at(items, low_bits, end))
        == (i <= end and (n == 0 or ends[n - 1] < i))
    }
  }

  prove every end in ends {
    0 <= end < items.size and cube_at(items, low_bits, end) < cube_at(items, low_bits, end + 1)
  }

  prove every i in 0..items.size {
    any end in ends {
      i <= end and cube_at(items, low_bits, end) == cube_at(items, low_bits, i)
    }
  } by {
    last_item(items, low_bits, i)
  }
}

proof fn groups_all(found: Cubes, items: [u32], low_bits: LowBits, count: Int, totals: [u8]) {
  require low_bits <= 28, count >= items.size

  spec ends = last_indexes(items, low_bits + 3, count)

  require found.keys == parents_at(items, low_bits, ends),
    totals == [0] + totals_at(items, low_bits, ends)
  require found.occupancies.size == ends.size,
    every n in 0..ends.size { found.occupancies[n] == totals[n + 1] -% totals[n] }

  require ascends(items), every item in items { item < 1 << 31 }

  claim found.are_parents_of(items, low_bits)

  prove cubes_climb(items, low_bits) and cubes_climb(items, low_bits + 3)
  last_items_list_cubes(items, low_bits + 3, count)
  prove every i in 0..items.size + 1 {
    cube_at(items, low_bits, i) >> 3 == cube_at(items, low_bits + 3, i)
  }

  prove found.keys == ends.map(i => cube_at(items, low_bits + 3, i))
  prove every n, key in found.keys {
    every octant in 0..8 {
      has_bit(found.occupancies[n], octant)
        == any item in items { item >> low_bits == 8 * Int(key) + octant }
    }
  } by {
    spec start = if n == 0 { 0 } else { ends[n - 1] + 1 }
    spec end = ends[n] + 1
    prove key == cube_at(items, low_bits + 3, ends[n]) and is_last(items, ends[n], low_bits + 3)

    prove totals[n] == u8.wrap(total_before(items, low_bits, start))
    prove totals[n + 1] == u8.wrap(total_before(items, low_bits, end))
    parent_gains_parts(items, low_bits, key, start, end)
  }
}

proof fn parent_gains_parts(items: [u32], low_bits: LowBits, parent: Key, start: Int, end: Int) {
  require cubes_climb(items, low_bits),
    0 <= start < end <= items.size,
    cube_at(items, low_bits, end) >> 3 != parent
  require every i in 0..items.size {
    (cube_at(items, low_bits, i) >> 3 == parent) == (start <= i < end)
  }

  spec gained =
    u8.wrap(total_before(items, low_bits, end)) -% u8.wrap(total_before(items, low_bits, start))
  claim every octant in 0..8 {
    has_bit(gained, octant) == any item in items { item >> low_bits == 8 * Int(parent) + octant }
  }

  total_gains_parts(items, low_bits, parent, start, end)
}

// ## Listing parts

// The parts of the first `count` cubes.
spec fn parts_of(level: Cubes, count: Int) -> [Key] {
  require count <= level.keys.size, count <= level.occupancies.size
  decreases count

  if count <= 0 { return [] }
  parts_of(level, count - 1) + parts_of_cube(level.keys[count - 1], level.occupancies[count - 1])
}

spec fn parts_of_cube(key: Key, occupancy: u8) -> [Key] {
  range_list(0, occupancy.count_ones()).map(n => (key <<% 3) | set_bits[occupancy][n & 7])
}

proof fn cube_lists_parts(key: Key, occupancy: u8) {
  require key < 1 << 29

  spec parts = parts_of_cube(key, occupancy)
  claim ascends(parts) and every part in parts { part >> 3 == key and has_bit(occupancy, part & 7) }
  claim every part: Key {
    if part >> 3 == key and has_bit(occupancy, part & 7) { parts.has(part) }
  }

  spec octants = indexes_where(8, k => has_bit(occupancy, k))
  mask_lists_indexes(0, 8, occupancy, k => has_bit(occupancy, k))
  prove every n in 0..8 { set_bits[occupancy][n] < 8 }
  prove parts.size == octants.size
    and every n in 0..parts.size { parts[n] == 8 * Int(key) + octants[n] }
}

proof fn level_lists_parts(level: Cubes, count: Int) {
  require 0 <= count <= level.keys.size, level.occupancies.size == level.keys.size
  require ascends(level.keys), every key in level.keys { key < 1 << 29 }
  decreases count

  spec parts = parts_of(level, count)
  claim ascends(parts)
  claim every part: Key {
    parts.has(part) == any i in 0..count {
      part >> 3 == level.keys[i] and has_bit(level.occupancies[i], part & 7)
    }
  }

  if count > 0 {
    level_lists_parts(level, count - 1)
    cube_lists_parts(level.keys[count - 1], level.occupancies[count - 1])
    prove every part in parts_of(level, count - 1) { part >> 3 < level.keys[count - 1] }
  }
}

proof fn parts_undo_grouping(level: Cubes, items: [u32], low_bits: LowBits) {
  require level.occupancies.size == level.keys.size
  claim if level.are_parents_of(items, low_bits) {
    lists_cubes(parts_of(level, level.keys.size), items, low_bits)
  }

  if level.are_parents_of(items, low_bits) {
    prove every number: u32 { number >> low_bits >> 3 == number >> (low_bits + 3) }
    level_lists_parts(level, level.keys.size)
    prove every part: Key { part == 8 * Int(part >> 3) + (part & 7) }
  }
}

// ## Split bits

spec fn is_waiting(bits: u32, splits: [u8], count: Int) -> Bool {
  count >= 0
    and count <= 8 * splits.size
    and bits >> (count & 7) == 0
    and every k in 0..(count & 7) {
      has_bit(bits, k) == is_split(splits, count - (count & 7) + k)
    }
}

// There's a bit for each cube's last item, which is set unless that's its first too.
spec fn marks_crowded(splits: [u8], items: [u32], low_bits: LowBits, ends: [Int]) -> Bool {
  every n, end in ends { is_split(splits, n) == not is_lone(items, end, low_bits) }
}

proof fn marks_block(
  before: [u8],
  after: [u8],
  items: [u32],
  low_bits: LowBits,
  at: Int,
  ends: u8,
  alone: u8,
) {
  spec earlier = last_indexes(items, low_bits, at)

  require at >= 0, marks_crowded(before, items, low_bits, earlier)
  require every k in 0..8 { has_bit(ends, k) == is_last(items, at + k, low_bits) }
  require every k in 0..8 { has_bit(alone, k) == is_lone(items, at + k, low_bits) }
  require every i in 0..earlier.size { is_split(after, i) == is_split(before, i) }
  require every n in 0..ends.count_ones() {
    is_split(after, earlier.size + n) == has_bit(~alone, set_bits[ends][n & 7] & 7)
  }

  spec all = last_indexes(items, low_bits, at + 8)
  claim all.size == earlier.size + ends.count_ones() and marks_crowded(after, items, low_bits, all)

  mask_lists_last_items(items, low_bits, at, ends)
}

proof fn marks_all(splits: [u8], items: [u32], low_bits: LowBits, count: Int) {
  spec ends = last_indexes(items, low_bits, count)

  require ascends(items), count >= items.size, every item in items { item < 1 << 31 }
  require marks_crowded(splits, items, low_bits, ends), splits.size == ends.size.ceil_div(8)

  claim every level: List<Key> {
    if lists_cubes(level, items, low_bits) { are_splits_of(splits, level, items, low_bits) }
  } by {
    same_members_sorted(level, ends.map(i => cube_at(items, low_bits, i)), (a, b) => a < b)
  }

  last_items_list_cubes(items, low_bits, count)
  prove every end in ends {
    is_lone(items, end, low_bits) == is_alone(items, items[end], low_bits)
  } by {
    lone_is_alone(items, end, low_bits)
  }
}

proof fn splits_block(
  cubes: [Key],
  splits: [u8],
  index: Int,
  block: Block,
  next: Block,
  in_list: u8,
) {
  require is_block_at(cubes, 8 * index, block, next, in_list), index < splits.size
  claim cubes_where(cubes, splits, false, 8 * index + 8)
    == cubes_where(cubes, splits, false, 8 * index) + picked(block, ~splits[index] & in_list)
  claim cubes_where(cubes, splits, true, 8 * index + 8)
    == cubes_where(cubes, splits, true, 8 * index) + picked(block, splits[index] & in_list)

  mask_picks_cubes(cubes, splits, false, 8 * index, block, ~splits[index] & in_list)
  mask_picks_cubes(cubes, splits, true, 8 * index, block, splits[index] & in_list)
}

proof fn mask_picks_cubes(
  cubes: [Key],
  splits: [u8],
  wanted: Bool,
  at: Int,
  block: Block,
  mask: u8,
) {
  require at >= 0, every k in 0..8 { block[k] == padded(cubes, at + k) }
  require every k in 0..8 {
    has_bit(mask, k) == (at + k < cubes.size and is_split(splits, at + k) == wanted)
  }

  claim cubes_where(cubes, splits, wanted, at + 8)
    == cubes_where(cubes, splits, wanted, at) + picked(block, mask)

  mask_picks_items(cubes, at, block, mask, i => i < cubes.size and is_split(splits, i) == wanted)
}

proof fn filler_is_ignored(cubes: [Key], splits: [u8], wanted: Bool, count: Int) {
  require count >= cubes.size
  decreases count
  claim cubes_where(cubes, splits, wanted, count) == cubes_where(cubes, splits, wanted, cubes.size)

  if count > cubes.size { filler_is_ignored(cubes, splits, wanted, count - 1) }
}

// The table's entry for this pair has each bit that the mask picks, at its place among them.
proof fn table_picks_nibble(pair: u8, k: Int) {
  require 0 <= k < 4
  claim picked_nibbles[pair] >> (pair >> 4).count_ones() == 0
  claim if has_bit(pair >> 4, k) {
    has_bit(picked_nibbles[pair], ones_below(pair >> 4, k)) == has_bit(pair, k)
  }
}

proof fn table_lists_only_set_bits(mask: u8, n: Int) {
  require 0 <= n < mask.count_ones()

  spec k = Int(set_bits[mask][n & 7] & 7)
  claim has_bit(mask, k) and ones_below(mask, k) == n
}

proof fn nibbles_pick_bit(bits: u8, mask: u8, low: u8, high: u8, k: Int) {
  require 0 <= k < 8, has_bit(mask, k), low >> (mask & 15).count_ones() == 0
  require k >= 4 or has_bit(low, ones_below(mask & 15, k)) == has_bit(bits, k)
  require k < 4 or has_bit(high, ones_below(mask >> 4, k - 4)) == has_bit(bits, k)
  claim has_bit(u32(low) | (u32(high) <<% (mask & 15).count_ones()), ones_below(mask, k))
      == has_bit(bits, k) by {
    cases k
  }
}

proof fn nibbles_pick_bits(bits: u8, mask: u8, low: u8, high: u8) {
  spec low_pair = (mask <<% 4) | (bits & 15)
  spec high_pair = (mask & 0xf0) | (bits >> 4)

  require low == picked_nibbles[low_pair], high == picked_nibbles[high_pair]

  spec joined = u32(low) | (u32(high) <<% (mask & 15).count_ones())
  claim every n in 0..mask.count_ones() {
    has_bit(joined, n) == has_bit(bits, set_bits[mask][n & 7] & 7)
  } by {
    spec k = Int(set_bits[mask][n & 7] & 7)
    table_lists_only_set_bits(mask, n)
    table_picks_nibble(low_pair, k & 3)
    table_picks_nibble(high_pair, k & 3)
    prove has_bit(bits, k) == if k < 4 { has_bit(low_pair, k) } else { has_bit(high_pair, k - 4) }
    nibbles_pick_bit(bits, mask, low, high, k)
  }

  prove low_pair >> 4 == mask & 15 and high_pair >> 4 == mask >> 4
}
