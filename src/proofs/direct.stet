// Why direct bits read back.
part of direct

// Any positions read back from their cubes' corners, and leave less than a byte unread. The program
// never calls this. It's here for its claim.
pub fn positions_read_back(points: [space.Point], bounds: Bounds, halvings_left: Depth) -> Bool {
  proved require every point in points { bounds.contains(point) }
  claim succeeds and result

  widths = Widths.new(bounds, halvings_left)
  positions = points.map(point => bounds.offset_of(point))
  var output = Writer.new()
  for i, position in positions {
    invariant output.position() == i * widths.total()
    invariant every file: List<u8> {
      if leads_to(output, file) {
        every j in 0..i {
          position_in(file, j * widths.total(), positions[j].cube_corner(halvings_left), widths)
            == positions[j]
        }
      }
    }

    proof widths_reach_position(position, bounds, halvings_left)
    write(edit output, [position], widths)
  }

  file = finish(output)
  var input = low_bits.reader(file)
  for i, position in positions {
    invariant file_of(input) == file and input.position == i * widths.total()

    if read(edit input, position.cube_corner(halvings_left), widths) != position { return false }
  }

  input.remaining() < 8
}

// All of a reader's bytes, which it keeps private.
pub fn file_of(input: Reader) -> List<u8> {
  var rest = input
  rest.skip(rest.remaining()) catch _ {}
  copy rest.bytes_read()
}

pub spec fn has_read(before: Reader, after: Reader, width: Int) -> Bool {
  after.position == before.position + width
    and after.remaining() == before.remaining() - width
    and file_of(after) == file_of(before)
}

pub spec fn has_written(before: Writer, after: Writer, number: u64, width: Int) -> Bool {
  0 <= width <= 64 and after.position() == before.position() + width and every file: List<u8> {
    if leads_to(after, file) {
      leads_to(before, file) and bits_in(file, before.position(), width) == low_part(number, width)
    }
  }
}

proof fn puts_bits(before: Writer, after: Writer, number: u32, width: Int) {
  require 0 <= width <= 32, after.extends(before), after.position() == before.position() + width
  require after.number_at(before.position(), width) == number % pow2(width)
  claim has_written(before, after, number, width)

  pow2_is_shift(width)
  prove number % pow2(width) == low_part(number, width)
  prove every file: List<u8> {
    if leads_to(after, file) {
      leads_to(before, file) and bits_in(file, before.position(), width) == low_part(number, width)
    }
  } by {
    low_bits.written_number_reads_back(
      file,
      after.out,
      after.out.size,
      after.buffer,
      before.position(),
      width,
    )
  }
}

// A wide number's lower bits come first.
pub proof fn splits_bits(file: [u8], at: Int, low: Int, high: Int) {
  require 0 <= low < 64, 0 <= high, low + high <= 64
  claim bits_in(file, at, low) == low_part(bits_in(file, at, low + high), low)
  claim bits_in(file, at + low, high) == bits_in(file, at, low + high) >> low

  low_bits.number_splits(file, at, low, high)
  pow2_is_shift(low)
  pow2_is_shift(high)
  pow2_is_shift(low + high)
  prove bits_in(file, at, low + high) == low_bits.number_at(file, at, low + high)
  splits_number(
    bits_in(file, at, low + high),
    bits_in(file, at, low),
    bits_in(file, at + low, high),
    low,
  )
}

proof fn splits_number(whole: u64, low: u64, high: u64, width: Int) {
  require 0 <= width < 64, low < 1 << width, whole == low + (1 << width) * high
  claim low == low_part(whole, width) and high == whole >> width
}

proof fn joins_halves(file: [u8], at: Int, width: Depth) {
  require width > 32
  claim bits_in(file, at, width)
    == bits_in(file, at, 32) | (bits_in(file, at + 32, width - 32) <<% 32)

  splits_bits(file, at, 32, width - 32)
}

proof fn halves_make_number(number: u64, width: Depth) {
  require width > 32
  claim low_part(number, width)
    == low_part(u32.wrap(number), 32) | (low_part(number >> 32, width - 32) <<% 32) by bits
}

// Leaving out a thin scan's higher bits loses nothing.
pub proof fn widths_reach_position(position: Offset, bounds: Bounds, halvings_left: Depth) {
  require bounds.has_offset(position)
  claim Widths.new(bounds, halvings_left).reach(position.cube_corner(halvings_left), position)

  width_reaches_number(position.x, bounds.extent().x.bit_width(), halvings_left)
  width_reaches_number(position.y, bounds.extent().y.bit_width(), halvings_left)
  width_reaches_number(position.z, bounds.extent().z.bit_width(), halvings_left)
}

proof fn width_reaches_number(number: u64, width: Depth, halvings_left: Depth) {
  require width == 64 or number >> width == 0

  spec corner = Offset { x: number, y: 0, z: 0 }.cube_corner(halvings_left).x
  claim corner | low_part(number, min(width, halvings_left)) == number by bits
}

pub proof fn splits_three(file: [u8], at: Int, width: Int, three: u32) {
  require 0 <= width <= 10, bits_in(file, at, 3 * width) == three
  claim bits_in(file, at, width) == low_part(three, width)
  claim bits_in(file, at + width, width) == low_part(three >> width, width)
  claim bits_in(file, at + 2 * width, width) == three >> width >> width

  splits_bits(file, at, width, 2 * width)
  splits_bits(file, at + width, width, width)
}
