// Writes an isolated point's coordinates as plain bits, in place of a chain of cubes with one part
// each.
//
// Only a cube that touches no other may leave the tree this way. Nothing inside it can ever touch
// another cube either, so the cubes that stay lose no clues.
import cursor/low_bits { Reader, Writer }
import ./space { Bounds, Depth, Offset }
import ./tree { Damaged }

part proofs/direct

pub fn holds_one_position(cube: [Offset]) -> Bool {
  claim result
    == (cube.size > 0 and every a in cube {
      every b in cube { a == b }
    })

  first = cube.first() else return false

  // In a sorted cube the last point nearly always settles it.
  cube[cube.size - 1] == first and cube.all(offset => offset == first)
}

// How many bits of each coordinate are still unknown, inside a cube.
pub data Widths { x: Depth, y: Depth, z: Depth }

// A scan that's thin along an axis has only zeros in that axis's higher bits, so they're left out.
pub fn Widths.new(bounds: Bounds, halvings_left: Depth) -> Widths {
  extent = bounds.extent()
  Widths {
    x: min(extent.x.bit_width(), halvings_left),
    y: min(extent.y.bit_width(), halvings_left),
    z: min(extent.z.bit_width(), halvings_left),
  }
}

pub spec fn Widths.total(self) -> Int { @x + @y + @z }

// Whether a position differs from a corner only in the bits that are written.
pub spec fn Widths.reach(self, corner: Offset, position: Offset) -> Bool {
  corner.x | low_part(position.x, @x) == position.x
    and corner.y | low_part(position.y, @y) == position.y
    and corner.z | low_part(position.z, @z) == position.z
}

pub spec fn low_part(number: u64, width: Depth) -> u64 {
  if width == 64 { number } else { number & ((u64(1) <<% width) -% 1) }
}

// The position that the file's bits from `at` on stand for. Both sides are proved against this.
pub spec fn position_in(file: [u8], at: Int, corner: Offset, widths: Widths) -> Offset {
  Offset {
    x: corner.x | bits_in(file, at, widths.x),
    y: corner.y | bits_in(file, at + widths.x, widths.y),
    z: corner.z | bits_in(file, at + widths.x + widths.y, widths.z),
  }
}

pub spec fn bits_in(file: [u8], at: Int, width: Int) -> u64 {
  u64.wrap(low_bits.number_at(file, at, width))
}

// Whether the file starts with all of the bits that have been written.
pub spec fn leads_to(output: Writer, file: [u8]) -> Bool {
  output.position() <= 8 * file.size and every i in 0..output.position() {
    low_bits.bit_at(file, i) == low_bits.written_bit(output.out, output.out.size, output.buffer, i)
  }
}

// Takes all of a cube's points.
pub fn write(edit output: Writer, cube: [Offset], widths: Widths) {
  // Only one position is written, so a second one would be lost.
  proved require cube.size > 0 and every offset in cube { offset == cube[0] }
  claim output.position() == (old output).position() + widths.total()
  claim every file: List<u8> {
    if leads_to(output, file) {
      leads_to(old output, file) and every corner: Offset {
        if widths.reach(corner, cube[0]) {
          position_in(file, (old output).position(), corner, widths) == cube[0]
        }
      }
    }
  }

  write_bits(edit output, cube[0].x, widths.x)
  write_bits(edit output, cube[0].y, widths.y)
  write_bits(edit output, cube[0].z, widths.z)
}

// Returns the position, given its cube's lowest corner.
pub fn read(edit input: Reader, corner: Offset, widths: Widths) -> Offset fails Damaged {
  claim succeeds == (widths.total() <= (old input).remaining())
  claim if succeeds { has_read(old input, input, widths.total()) }
  claim if succeeds {
    result == position_in(file_of(input), old input.position, corner, widths)
  }

  x = read_bits(edit input, widths.x)
  y = read_bits(edit input, widths.y)
  z = read_bits(edit input, widths.z)
  Offset { x: corner.x | x, y: corner.y | y, z: corner.z | z }
}

pub fn finish(take output: Writer) -> List<u8> {
  claim leads_to(old output, result) and 8 * result.size - (old output).position() < 8

  output.align()
  output.finish()
}

inline fn write_bits(edit output: Writer, number: u64, width: Depth) {
  claim has_written(old output, output, number, width)

  prove width > 32 or low_part(u32.wrap(number), width) == low_part(number, width) by bits
  put(edit output, u32.wrap(number), min(width, 32))
  if width > 32 {
    put(edit output, u32(number >> 32), width - 32)
    prove every file: List<u8> {
      if leads_to(output, file) {
        bits_in(file, (old output).position(), width) == low_part(number, width)
      }
    } by {
      joins_halves(file, (old output).position(), width)
      halves_make_number(number, width)
    }
  }
}

// Writes the lowest bits of a number.
pub inline fn put(edit output: Writer, number: u32, width: Int) {
  require 0 <= width <= 32
  claim has_written(old output, output, number, width)

  output.put(number, width)
  proof puts_bits(old output, output, number, width)
}

inline fn read_bits(edit input: Reader, width: Depth) -> u64 fails Damaged {
  claim succeeds == (width <= (old input).remaining())
  claim if succeeds {
    has_read(old input, input, width)
      and result == bits_in(file_of(input), old input.position, width)
  }

  low = u64(get(edit input, min(width, 32)))
  if width <= 32 { return low }
  proof joins_halves(file_of(input), old input.position, width)
  low | (u64(get(edit input, width - 32)) << 32)
}

pub inline fn get(edit input: Reader, width: Int) -> u32 fails Damaged {
  require 0 <= width <= 32
  claim succeeds == (width <= (old input).remaining())
  claim if succeeds {
    has_read(old input, input, width)
      and result == bits_in(file_of(input), old input.position, width)
  }

  u32.wrap(input.unsigned(width) catch _ { fail Damaged {} })
}
