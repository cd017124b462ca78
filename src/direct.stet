// Writes an isolated point's coordinates as plain bits, in place of a chain of cubes with one part
// each.
//
// Only a cube that touches no other may leave the tree this way. Nothing inside it can ever touch
// another cube either, so the cubes that stay lose no clues.
import cursor/low_bits { Reader, Writer }
import ./space { Bounds, Depth, Offset }
import ./tree { Damaged }

pub fn holds_one_position(cube: [Offset]) -> Bool {
  claim result
    == (cube.size > 0 and every a in cube {
      every b in cube { a == b }
    })

  first = cube.first() else return false

  // In a sorted cube the last point nearly always settles it.
  cube[cube.size - 1] == first and cube.all(offset => offset == first)
}

// How many bits of each coordinate are still unknown, inside a cube.
pub data Widths { x: Depth, y: Depth, z: Depth }

// A scan that's thin along an axis has only zeros in that axis's higher bits, so they're left out.
pub fn Widths.new(bounds: Bounds, halvings_left: Depth) -> Widths {
  extent = bounds.extent()
  Widths {
    x: min(extent.x.bit_width(), halvings_left),
    y: min(extent.y.bit_width(), halvings_left),
    z: min(extent.z.bit_width(), halvings_left),
  }
}

// Takes all of a cube's points.
pub fn write(edit output: Writer, cube: [Offset], widths: Widths) {
  // Only one position is written, so a second one would be lost.
  proved require cube.size > 0 and every offset in cube { offset == cube[0] }

  write_bits(edit output, cube[0].x, widths.x)
  write_bits(edit output, cube[0].y, widths.y)
  write_bits(edit output, cube[0].z, widths.z)
}

// Returns the position, given its cube's lowest corner.
pub fn read(edit input: Reader, corner: Offset, widths: Widths) -> Offset fails Damaged {
  x = read_bits(edit input, widths.x)
  y = read_bits(edit input, widths.y)
  z = read_bits(edit input, widths.z)
  Offset { x: corner.x | x, y: corner.y | y, z: corner.z | z }
}

inline fn write_bits(edit output: Writer, number: u64, width: Depth) {
  output.put(u32.wrap(number), min(width, 32))
  if width > 32 { output.put(Int(number >> 32), width - 32) }
}

inline fn read_bits(edit input: Reader, width: Depth) -> u64 fails Damaged {
  {
    low = u64(input.unsigned(min(width, 32)))
    if width > 32 { low | (u64(input.unsigned(width - 32)) << 32) } else { low }
  } catch _ {
    fail Damaged {}
  }
}
