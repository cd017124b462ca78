// Compares two scans' heights, and writes the listing or the summary.
import big
import parallel
import ./ground { Height, Side, Square }

// One core makes this many lines at a time.
const piece_lines = 1 << 13
const batch_lines = 32 * piece_lines

// A square that both scans cover.
data Pair { square: Square, old_z: Int, new_z: Int }

fn Pair.change(self) -> i128 { i128(@new_z) - @old_z }

pub type Comparison {
  side: Side,
  compared: Size,
  only_old: Size,
  only_new: Size,
  // The pairs that reach the threshold. The listing and the summary are both made from these.
  listed: List<Pair>,
}

// Each scan's heights have to be in the order of their squares.
pub fn Comparison.new(
  old_heights: [Height],
  new_heights: [Height],
  side: Side,
  threshold: i128,
) -> Comparison {
  var pairs = pair_up(old_heights, new_heights)
  compared = pairs.size
  pairs.retain(pair => pair.change().abs() >= threshold)
  Comparison {
    side,
    compared,
    only_old: old_heights.size - compared,
    only_new: new_heights.size - compared,
    listed: pairs,
  }
}

fn pair_up(old_heights: [Height], new_heights: [Height]) -> List<Pair> {
  var pairs = List<Pair>(), i = 0, j = 0
  while i < old_heights.size and j < new_heights.size {
    (was, now) = (old_heights[i], new_heights[j])
    if was.square == now.square {
      pairs.push(Pair { square: was.square, old_z: was.z, new_z: now.z })
    }

    if was.square <= now.square { i += 1 }
    if now.square <= was.square { j += 1 }
  }

  pairs
}

// Passes all of the text to `add`.
pub fn Comparison.write_listing<E>(self, add: fn([u8]) fails E) fails E {
  for batch in @listed.chunks(batch_lines) {
    pieces = batch.chunks(piece_lines).list()
    for text in parallel.map(pieces, piece => format(piece, @side)) { add(text) }
  }
}

fn format(pairs: [Pair], side: Side) -> Text {
  var text = ""
  for pair in pairs {
    (x, y) = (i128(pair.square.column) * side, i128(pair.square.row) * side)
    text.add("{x} {y} {pair.old_z} {pair.new_z} {pair.change()}\n")
  }

  text
}

pub fn Comparison.summary(self) -> Text {
  (lowered, raised) = (@movement(-1), @movement(1))
  var text = "compared {@compared}\nonly-old {@only_old}\nonly-new {@only_new}\n"
  text.add("lowered {lowered.squares}\nraised {raised.squares}\n")
  text.add("volume-lost {lowered.volume}\nvolume-gained {raised.volume}\n")
  text
}

// Ten squares can have a volume that doesn't fit in an i128.
data Movement { squares: Size, volume: big.Integer }

// Adds up the listed squares whose change has this sign.
fn Comparison.movement(self, sign: Int) -> Movement {
  var squares = 0, depth = i128(0)
  for pair in @listed {
    if pair.change().sign() == sign {
      squares += 1
      depth += pair.change().abs()
    }
  }

  Movement { squares, volume: big.Integer.from_i128(depth).mul_int(@side * @side) }
}
