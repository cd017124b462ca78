// Why the vector passes do what passes over one item at a time would.
part of cubes

// The list, as if it were surrounded by the filler that `for_each_block` uses.
spec fn padded(items: [u32], i: Int) -> u32 {
  if 0 <= i < items.size { items[i] } else { u32.max_value() }
}

spec fn is_last(items: [u32], i: Int, low_bits: LowBits) -> Bool {
  padded(items, i) >> low_bits != padded(items, i + 1) >> low_bits
}

spec fn is_block_at(items: [u32], at: Int, block: Block, next: Block, in_list: u8) -> Bool {
  0 <= at < items.size and every k in 0..8 {
    block[k] == padded(items, at + k)
      and next[k] == padded(items, at + k + 1)
      and has_bit(in_list, k) == (at + k < items.size)
  }
}

// The indexes below `count` that pass a test, in order.
spec fn indexes_where(count: Int, passes: fn(Int) -> Bool) -> [Int] {
  decreases count
  claim every i in result { 0 <= i < count and passes(i) }
  claim every i in 0..count {
    if passes(i) { result.has(i) }
  }

  claim every j in 0..result.size {
    every i in 0..j { result[i] < result[j] }
  }

  if count <= 0 { return [] }
  before = indexes_where(count - 1, passes)
  if passes(count - 1) { before + [count - 1] } else { before }
}

spec fn items_at(items: [u32], indexes: [Int]) -> [u32] { indexes.map(i => padded(items, i)) }

// What `extend_where` adds.
spec fn picked(block: Block, mask: u8) -> [u32] {
  range_list(0, mask.count_ones()).map(n => block[set_bits[mask][n & 7] & 7])
}

spec fn ones_below(mask: u8, k: Int) -> Int {
  require 0 <= k <= 8

  (mask & u8((1 << k) - 1)).count_ones()
}

proof fn table_lists_bit(mask: u8, k: Int) {
  require 0 <= k < 8
  claim ones_below(mask, k + 1) == ones_below(mask, k) + Int(has_bit(mask, k))
  claim if has_bit(mask, k) {
    ones_below(mask, k) < 8 and set_bits[mask][ones_below(mask, k)] == k
  }
}

// A mask of the tests of a block's items gives their indexes, by the table.
proof fn mask_lists_indexes(at: Int, count: Int, mask: u8, passes: fn(Int) -> Bool) {
  require at >= 0, 0 <= count <= 8, every k in 0..8 { has_bit(mask, k) == passes(at + k) }
  decreases count
  claim indexes_where(at + count, passes)
    == indexes_where(at, passes)
      + range_list(0, ones_below(mask, count)).map(n => at + (set_bits[mask][n & 7] & 7))

  if count > 0 {
    mask_lists_indexes(at, count - 1, mask, passes)
    table_lists_bit(mask, count - 1)
  }
}

proof fn mask_picks_items(items: [u32], at: Int, block: Block, mask: u8, passes: fn(Int) -> Bool) {
  require at >= 0, every k in 0..8 { block[k] == padded(items, at + k) }
  require every k in 0..8 { has_bit(mask, k) == passes(at + k) }
  claim items_at(items, indexes_where(at + 8, passes))
    == items_at(items, indexes_where(at, passes)) + picked(block, mask)

  mask_lists_indexes(at, 8, mask, passes)
}

spec fn is_lone(items: [u32], i: Int, low_bits: LowBits) -> Bool {
  is_last(items, i, low_bits) and (i == 0 or is_last(items, i - 1, low_bits))
}

spec fn lone_indexes(items: [u32], low_bits: LowBits, count: Int) -> [Int] {
  indexes_where(count, i => is_lone(items, i, low_bits))
}

spec fn crowded_indexes(items: [u32], low_bits: LowBits, count: Int) -> [Int] {
  indexes_where(count, i => i < items.size and not is_lone(items, i, low_bits))
}

proof fn separates_block(
  items: [u32],
  low_bits: LowBits,
  at: Int,
  block: Block,
  next: Block,
  in_list: u8,
  ends: u8,
  alone: u8,
) {
  require is_block_at(items, at, block, next, in_list)
  require every k in 0..8 {
    has_bit(ends, k) == (block[k] >> low_bits != next[k] >> low_bits)
  }

  require alone == ((ends <<% 1) | u8(at == 0 or is_last(items, at - 1, low_bits))) & ends
  claim items_at(items, lone_indexes(items, low_bits, at + 8))
    == items_at(items, lone_indexes(items, low_bits, at)) + picked(block, alone)
  claim items_at(items, crowded_indexes(items, low_bits, at + 8))
    == items_at(items, crowded_indexes(items, low_bits, at)) + picked(block, ~alone & in_list)
  claim has_bit(ends, 7) == is_last(items, at + 7, low_bits)

  prove every k in 0..8 { has_bit(ends, k) == is_last(items, at + k, low_bits) }
  prove every k in 1..8 {
    has_bit(alone, k) == (has_bit(ends, k) and has_bit(ends, k - 1))
  }

  prove every k in 0..8 { has_bit(alone, k) == is_lone(items, at + k, low_bits) }
  prove every k in 0..8 {
    has_bit(~alone & in_list, k) == (has_bit(in_list, k) and not has_bit(alone, k))
  }

  mask_picks_items(items, at, block, alone, i => is_lone(items, i, low_bits))
  mask_picks_items(
    items,
    at,
    block,
    ~alone & in_list,
    i => i < items.size and not is_lone(items, i, low_bits),
  )
}

// In a sorted list, only the items on either side of one need a look.
proof fn lone_is_alone(items: [u32], i: Int, low_bits: LowBits) {
  require ascends(items), every item in items { item < 1 << 31 }
  require 0 <= i < items.size
  claim is_lone(items, i, low_bits) == is_alone(items, items[i], low_bits)

  prove every j in 0..items.size {
    every k in 0..j { items[k] >> low_bits <= items[j] >> low_bits }
  }

  prove items[i] >> low_bits != u32.max_value() >> low_bits
}

proof fn separates_all(items: [u32], low_bits: LowBits, count: Int) {
  require ascends(items), every item in items { item < 1 << 31 }
  require count >= items.size

  spec lone = items_at(items, lone_indexes(items, low_bits, count))
  spec crowded = items_at(items, crowded_indexes(items, low_bits, count))
  claim every item in lone { items.has(item) and is_alone(items, item, low_bits) }
  claim every item in crowded { items.has(item) and not is_alone(items, item, low_bits) }
  claim every item in items { lone.has(item) or crowded.has(item) }
  claim ascends(crowded)

  prove every i in 0..items.size {
    is_lone(items, i, low_bits) == is_alone(items, items[i], low_bits)
  } by {
    lone_is_alone(items, i, low_bits)
  }
}

proof fn keeps_between<T: Exact>(items: [T], indexes: [Int], start: Int, end: Int) {
  require 0 <= start <= end <= items.size, every index in indexes { not (start <= index < end) }
  decreases end
  claim identical(without(items, indexes, end), without(items, indexes, start) + items[start..end])

  if start < end { keeps_between(items, indexes, start, end - 1) }
}

pub proof fn removing_keeps_the_rest(items: [u32], indexes: [Int], count: Int) {
  require ascends(items), 0 <= count <= items.size
  decreases count

  spec rest = without(items, indexes, count)
  claim ascends(rest)
  claim every item in rest { items[..count].has(item) }
  claim every i in 0..count { indexes.has(i) or rest.has(items[i]) }

  if count > 0 { removing_keeps_the_rest(items, indexes, count - 1) }
}
