// Compares two scans' heights, and writes the listing or the summary.
import big
import parallel
import ./ground { Height, Side, Square }

// One core makes this many lines at a time.
const piece_lines = 1 << 13
const batch_lines = 32 * piece_lines

// A square that both scans cover.
data Pair { square: Square, old_z: Int, new_z: Int }

fn Pair.change(self) -> i128 { i128(@new_z) - @old_z }

spec fn Pair.is_from(self, old_heights: [Height], new_heights: [Height]) -> Bool {
  old_heights.has(Height { square: @square, z: @old_z })
    and new_heights.has(Height { square: @square, z: @new_z })
}

spec fn Pair.reaches(self, threshold: i128) -> Bool {
  @new_z - @old_z >= threshold or @old_z - @new_z >= threshold
}

spec fn Pair.swapped(self) -> Pair { Pair { square: @square, old_z: @new_z, new_z: @old_z } }

spec fn are_in_order(pairs: [Pair]) -> Bool {
  every j in 0..pairs.size {
    every i in 0..j { pairs[i].square.is_before(pairs[j].square) }
  }
}

// How many of one scan's squares the other doesn't cover.
spec fn count_unmatched(heights: [Height], others: [Height]) -> Int {
  heights.count(height => not others.any(other => other.square == height.square))
}

pub type Comparison {
  side: Side,
  compared: Size,
  only_old: Size,
  only_new: Size,
  // The pairs that reach the threshold. The listing and the summary are both made from these.
  listed: List<Pair>,
}

pub fn Comparison.new(
  old_heights: [Height],
  new_heights: [Height],
  side: Side,
  threshold: i128,
) -> Comparison {
  proved require ground.are_in_order(old_heights), ground.are_in_order(new_heights)

  // Ground that either scan doesn't cover is never listed, and no other change is left out.
  claim every pair: Pair {
    result.listed.has(pair) == (pair.is_from(old_heights, new_heights) and pair.reaches(threshold))
  }

  claim are_in_order(result.listed) and result.side == side
  claim result.only_old == count_unmatched(old_heights, new_heights)
  claim result.only_new == count_unmatched(new_heights, old_heights)
  claim result.compared == old_heights.size - result.only_old

  var pairs = pair_up(old_heights, new_heights)
  compared = pairs.size
  pairs.retain(pair => pair.change().abs() >= threshold)
  Comparison {
    side,
    compared,
    only_old: old_heights.size - compared,
    only_new: new_heights.size - compared,
    listed: pairs,
  }
}

pub proof fn swapping_negates_changes(a: [Height], b: [Height], side: Side, threshold: i128) {
  require ground.are_in_order(a), ground.are_in_order(b)

  spec forward = Comparison.new(a, b, side, threshold).listed
  spec backward = Comparison.new(b, a, side, threshold).listed
  claim backward == forward.map(pair => pair.swapped())

  spec negated = forward.map(pair => pair.swapped())
  prove every pair in backward { forward.has(pair.swapped()) and negated.has(pair) }
  same_members_sorted(backward, negated, (p, q) => p.square < q.square)
}

fn pair_up(old_heights: [Height], new_heights: [Height]) -> List<Pair> {
  proved require ground.are_in_order(old_heights), ground.are_in_order(new_heights)
  claim every pair: Pair { result.has(pair) == pair.is_from(old_heights, new_heights) }
  claim are_in_order(result)
  claim old_heights.size - result.size == count_unmatched(old_heights, new_heights)
  claim new_heights.size - result.size == count_unmatched(new_heights, old_heights)

  var pairs = List<Pair>(), i = 0, j = 0
  while i < old_heights.size and j < new_heights.size {
    invariant every a in 0..i {
      every b in j..new_heights.size { old_heights[a].square < new_heights[b].square }
    }

    invariant every b in 0..j {
      every a in i..old_heights.size { new_heights[b].square < old_heights[a].square }
    }

    invariant i - pairs.size == count_unmatched(old_heights[..i], new_heights)
    invariant j - pairs.size == count_unmatched(new_heights[..j], old_heights)

    (was, now) = (old_heights[i], new_heights[j])
    if was.square == now.square {
      pairs.push(Pair { square: was.square, old_z: was.z, new_z: now.z })
    }

    if was.square <= now.square { i += 1 }
    if now.square <= was.square { j += 1 }
  }

  pairs
}

// Passes all of the text to `add`.
pub fn Comparison.write_listing<E>(self, add: fn([u8]) fails E) fails E {
  for batch in @listed.chunks(batch_lines) {
    pieces = batch.chunks(piece_lines).list()
    for text in parallel.map(pieces, piece => format(piece, @side)) { add(text) }
  }
}

spec fn line_for(pair: Pair, side: Side) -> [u8] {
  signed_decimal(pair.square.column * side)
    + [' ']
    + signed_decimal(pair.square.row * side)
    + [' ']
    + signed_decimal(pair.old_z)
    + [' ']
    + signed_decimal(pair.new_z)
    + [' ']
    + signed_decimal(pair.new_z - pair.old_z)
    + ['\n']
}

fn format(pairs: [Pair], side: Side) -> Text {
  claim result.bytes == pairs.flat_map(pair => line_for(pair, side))

  var text = ""
  for pair in pairs {
    (x, y) = (i128(pair.square.column) * side, i128(pair.square.row) * side)
    text.add("{x} {y} {pair.old_z} {pair.new_z} {pair.change()}\n")
  }

  text
}

pub fn Comparison.summary(self) -> Text {
  (lowered, raised) = (@movement(-1), @movement(1))
  var text = "compared {@compared}\nonly-old {@only_old}\nonly-new {@only_new}\n"
  text.add("lowered {lowered.squares}\nraised {raised.squares}\n")
  text.add("volume-lost {lowered.volume}\nvolume-gained {raised.volume}\n")
  text
}

// Ten squares can have a volume that doesn't fit in an i128.
data Movement { squares: Size, volume: big.Integer }

// Adds up the listed squares whose change has this sign.
fn Comparison.movement(self, sign: Int) -> Movement {
  proved require sign == -1 or sign == 1
  spec moved = @listed.filter(pair => sign * (pair.new_z - pair.old_z) > 0)
  claim result.squares == moved.size
  claim result.volume.value() == @side * @side * moved.sum(pair => sign * (pair.new_z - pair.old_z))

  var squares = 0, depth = i128(0)
  for pair in @listed {
    if pair.change().sign() == sign {
      squares += 1
      depth += pair.change().abs()
    }
  }

  Movement { squares, volume: big.Integer.from_i128(depth).mul_int(@side * @side) }
}
