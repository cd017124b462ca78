// Why a position that's alone among those in the tree is alone among all of the brick's points.
part of brick_encoder

// The bits of a position that vary inside one cube: three for each halving that's left, and the
// mark.
spec fn bits_inside(shift: Int) -> Int { 3 * (shift + 1) + 1 }

spec fn has_key(positions: [Position], key: Key) -> Bool {
  any position in positions { position >> 1 == key }
}

// There's one position for each distinct key, in order.
spec fn are_positions_of(positions: [Position], points: [Key]) -> Bool {
  (every j in 0..positions.size {
    every i in 0..j { positions[i] >> 1 < positions[j] >> 1 }
  })
    and (every position in positions { points.has(position >> 1) })
    and every key in points { has_key(positions, key) }
}

proof fn marks_position(positions: [Position], points: [Key]) {
  require positions.size > 0, are_positions_of(positions, points)

  spec last = positions.size - 1
  claim are_positions_of(positions.with_item_at(last, positions[last] | 1), points)
}

// Each of the tree's cubes whose side is 2^halvings_left still has all of its positions.
spec fn has_whole_cubes(in_tree: [Position], points: [Key], halvings_left: Int) -> Bool {
  0 <= halvings_left <= 10
    and ascends(in_tree)
    and (every position in in_tree { position < 1 << 31 and points.has(position >> 1) })
    and every position in in_tree {
      every key in points {
        if key >> (3 * halvings_left) == position >> 1 >> (3 * halvings_left) {
          has_key(in_tree, key)
        }
      }
    }
}

spec fn are_isolated(leaving: [Position], in_tree: [Position], shift: Int) -> Bool {
  0 <= shift < 10 and every position in leaving {
    in_tree.has(position) and is_alone(in_tree, position, bits_inside(shift))
  }
}

spec fn adds_isolated(
  before: [Position],
  after: [Position],
  in_tree: [Position],
  shift: Int,
) -> Bool {
  before.is_prefix_of(after) and are_isolated(after[before.size..], in_tree, shift)
}

proof fn starts_whole(points: [Key], sorted: [Key], in_tree: [Position], depth: Int) {
  require is_permutation(sorted, points), every key in points { key < 1 << 30 }
  require are_positions_of(in_tree, sorted), 0 <= depth <= 10
  claim has_whole_cubes(in_tree, points, depth)
}

proof fn isolated_in_brick(
  leaving: [Position],
  in_tree: [Position],
  points: [Key],
  shift: BrickShift,
) {
  require has_whole_cubes(in_tree, points, shift + 1), are_isolated(leaving, in_tree, shift)
  claim every position in leaving { has_cube_to_itself(points, position, shift) }

  prove every position in in_tree {
    position >> 1 >> (3 * (shift + 1)) == position >> bits_inside(shift)
  }
}

proof fn stays_whole(before: [Position], after: [Position], points: [Key], shift: BrickShift) {
  require has_whole_cubes(before, points, shift + 1), ascends(after)
  require every position in after { before.has(position) }
  require every position in before {
    after.has(position) or is_alone(before, position, bits_inside(shift))
  }

  claim has_whole_cubes(after, points, shift)

  prove every position in before {
    position >> 1 >> (3 * (shift + 1)) == position >> bits_inside(shift)
  }

  prove every position in after {
    every key in points {
      if key >> (3 * shift) == position >> 1 >> (3 * shift) { has_key(after, key) }
    }
  }
}

// ## Repeats

spec fn never_descends(items: [Key]) -> Bool {
  every j in 0..items.size {
    every i in 0..j { items[i] <= items[j] }
  }
}

spec fn RunEncoder.is_marked_by(self, points: [Key]) -> Bool {
  are_marked(@in_tree, points) and are_marked(@finished, points)
}

proof fn counts_one_more(sorted: [Key], at: Int) {
  require 0 <= at < sorted.size, never_descends(sorted)
  claim every key: Key {
    sorted[..at + 1].count_of(key) == sorted[..at].count_of(key) + Int(key == sorted[at])
  }

  claim (sorted[..at].count_of(sorted[at]) > 0) == (at > 0 and sorted[at - 1] == sorted[at])
}

proof fn counts_first_time(repeats: Repeats, positions: [Position], sorted: [Key], at: Int) {
  require 0 <= at < sorted.size, never_descends(sorted), sorted[at] < 1 << 30
  require at == 0 or sorted[at - 1] != sorted[at]
  require are_positions_of(positions, sorted[..at]), repeats.count(positions, sorted[..at])
  claim repeats.count(positions + [sorted[at] <<% 1], sorted[..at + 1])
}

proof fn counts_second_time(
  before: Repeats,
  after: Repeats,
  positions: [Position],
  sorted: [Key],
  at: Int,
) {
  require 0 < at < sorted.size, never_descends(sorted), positions.size > 0
  require sorted[at - 1] == sorted[at], at == 1 or sorted[at - 2] != sorted[at]
  require are_positions_of(positions, sorted[..at]), before.count(positions, sorted[..at])
  require after.more == before.more, after.scanned_twice == before.scanned_twice + 1

  spec last = positions.size - 1
  claim after.count(positions.with_item_at(last, positions[last] | 1), sorted[..at + 1])

  counts_one_more(sorted, at)
  prove sorted[..at].count_of(sorted[at]) == 1
  prove positions[last] >> 1 == sorted[at] and positions[last] & 1 == 0
}

proof fn counts_later_time(
  before: Repeats,
  after: Repeats,
  positions: [Position],
  sorted: [Key],
  at: Int,
) {
  require 1 < at < sorted.size, never_descends(sorted), sorted[at - 2] == sorted[at]
  require before.count(positions, sorted[..at])
  require after.more == before.more + [sorted[at]], after.scanned_twice == before.scanned_twice
  claim after.count(positions, sorted[..at + 1])

  prove sorted[..at].count_of(sorted[at]) > 1
}

proof fn counts_stretch(items: [Key], key: Key, start: Int, end: Int) {
  require 0 <= start <= end <= items.size
  require every i in 0..items.size { (items[i] == key) == (start <= i < end) }
  claim items.count_of(key) == end - start
}

// ## Direct bits

spec fn reads_back(file: [u8], at: Int, position: Position, model: LevelModel) -> Bool {
  key = position >> 1
  not model.can_write(key) or model.key_in(file, at, key >> model.key_bits()) == key
}

// Whatever is written later, the file's bits will stand for the first `count` positions.
spec fn are_written(
  before: low_bits.Writer,
  after: low_bits.Writer,
  positions: [Position],
  count: Int,
  model: LevelModel,
) -> Bool {
  0 <= count <= positions.size
    and after.position() == before.position() + count * model.direct_width()
    and every file: List<u8> {
      if direct.leads_to(after, file) {
        direct.leads_to(before, file) and every i in 0..count {
          reads_back(file, before.position() + i * model.direct_width(), positions[i], model)
        }
      }
    }
}

proof fn writes_more(
  first: low_bits.Writer,
  before: low_bits.Writer,
  after: low_bits.Writer,
  positions: [Position],
  count: Int,
  more: Int,
  model: LevelModel,
) {
  require are_written(first, before, positions, count, model),
    are_written(before, after, positions[count..], more, model)
  claim are_written(first, after, positions, count + more, model)
}

proof fn key_has_two_parts(key: Key, width: Int) {
  require 0 <= width <= 30
  claim (key >> width <<% width) | u32.wrap(direct.low_part(key, width)) == key by bits
}

spec fn are_three(three: u32, positions: [Position], width: Int) -> Bool {
  positions.size >= 3
    and 0 <= width <= 9
    and direct.low_part(three, width) == direct.low_part(positions[0] >> 1, width)
    and direct.low_part(three >> width, width) == direct.low_part(positions[1] >> 1, width)
    and three >> width >> width == direct.low_part(positions[2] >> 1, width)
}

proof fn writes_three(
  before: low_bits.Writer,
  after: low_bits.Writer,
  positions: [Position],
  three: u32,
  model: LevelModel,
) {
  spec width = model.key_bits()

  require not model.is_thin(),
    are_three(three, positions, width),
    direct.has_written(before, after, three, 3 * width)

  claim are_written(before, after, positions, 3, model)

  prove direct.low_part(three, 3 * width) == three by { cases width }
  prove every file: List<u8> {
    if direct.leads_to(after, file) {
      every i in 0..3 {
        reads_back(file, before.position() + i * width, positions[i], model)
      }
    }
  } by {
    direct.splits_three(file, before.position(), width, three)
    key_has_two_parts(positions[0] >> 1, width)
    key_has_two_parts(positions[1] >> 1, width)
    key_has_two_parts(positions[2] >> 1, width)
  }
}
