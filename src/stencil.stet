// Prints many lines at once, for positions in one brick. Their lines nearly always differ only in
// the last few digits of each number, so the rest is printed once and those digits are filled in.
import ./keys { Key }
import ./space { Point }
import ./xyz

// The most lines that are printed at once. They stay in the fastest cache.
pub const batch_lines = 256

// This many digits at the end of each number may vary. They're stored as one word.
const varying_digits = 8
const varying_range = 100_000_000

// For fewer lines, a stencil takes longer to make than it saves.
const min_lines = 16

pub type Stencil {
  corner: Point,
  ending: Text,
  // Copies of the corner's line, with two spare ones for the last word to run into. It's empty if
  // the lines have to be printed one at a time.
  lines: List<u8> = [],
  line_size: Size = 0,
  fields: [Field; 3] = [Field {}; 3],
}

// One number's varying digits.
data Field {
  start: Size = 0,
  // The word that's stored at `start` has the digits without this many bits of leading zeros, and
  // then the bytes that come after them.
  unused_bits: Int where 0 <= it < 64 = 0,
  after: u64 = 0,
  // The digits' value at the corner.
  value: u32 = 0,
  is_negative: Bool = false,
}

// `ending` follows each line's coordinates, and includes the newline.
pub fn Stencil.new(ending: Str) -> Stencil {
  Stencil { corner: Point { x: 0, y: 0, z: 0 }, ending }
}

// Gets ready to print `line_count` positions of the box from `corner` to `high`.
pub fn Stencil.move_to(edit self, corner: Point, high: Point, line_count: Int) {
  @corner = corner
  @lines.clear()
  ranges = [(corner.x, high.x), (corner.y, high.y), (corner.z, high.z)]
  if line_count < min_lines or not ranges.all(((low, top)) => are_alike(low, top)) { return }

  line = xyz.format([corner], @ending)
  @line_size = line.size
  for _ in 0..min(line_count, batch_lines) + 2 { @lines.extend(line) }

  var end = -1
  for axis, (low, _) in ranges {
    end += 1 + Int(low < 0) + digit_count(low)
    count = min(digit_count(low), varying_digits)
    @fields[axis] = Field {
      start: end - count,
      unused_bits: 8 * (varying_digits - count),
      after: if count < varying_digits { @lines.load_le64(end) <<% (8 * count) } else { 0 },
      value: u32(magnitude(low) % varying_range),
      is_negative: low < 0,
    }
  }
}

fn magnitude(number: Int) -> u64 {
  if number < 0 { u64(0) -% u64.wrap(number) } else { u64(number) }
}

fn digit_count(number: Int) -> Int { max(magnitude(number), 1).ilog10() + 1 }

// Whether all the numbers from one to the other differ only in their varying digits.
fn are_alike(low: Int, high: Int) -> Bool {
  (low < 0) == (high < 0)
    and digit_count(low) == digit_count(high)
    and magnitude(low) / varying_range == magnitude(high) / varying_range
}

// The positions have to be inside the box.
pub simd fn Stencil.print(edit self, positions: [Key], edit text: List<u8>) {
  require positions.size <= batch_lines

  if @lines.is_empty() {
    for key in positions {
      (x, y, z) = (keys.x_of(key), keys.y_of(key), keys.z_of(key))
      xyz.add_line(
        edit text,
        Point { x: @corner.x + x, y: @corner.y + y, z: @corner.z + z },
        @ending,
      )
    }

    return
  }

  var words = [[u64(0); batch_lines]; 3]
  for axis in 0..3 {
    field = @fields[axis]
    for i, key in positions { words[axis][i] = field.word(keys.x_of(key >> axis)) }
  }

  // A word may run into the next number, so they're stored in order.
  (x_start, y_start, z_start) = (@fields[0].start, @fields[1].start, @fields[2].start)
  var at = 0
  for i in 0..positions.size {
    @lines.store_le64(at + x_start, words[0][i])
    @lines.store_le64(at + y_start, words[1][i])
    @lines.store_le64(at + z_start, words[2][i])
    at += @line_size
  }

  text.extend(@lines[..at])
}

// For the number that's `distance` above the corner's.
inline fn Field.word(self, distance: u32) -> u64 {
  value = if @is_negative { @value -% distance } else { @value +% distance }
  upper = value / 10_000
  digits = u64(four_digits(upper)) | (u64(four_digits(value -% upper *% 10_000)) << 32)
  (digits >> @unused_bits) | @after
}

// The first digit goes in the lowest byte. The multiplications and shifts divide by 100 and by 10.
inline fn four_digits(number: u32) -> u32 {
  hundreds = (number *% 5243) >> 19
  pairs = hundreds | ((number -% hundreds *% 100) <<% 16)
  tens = ((pairs *% 103) >> 10) & 0x000f_000f
  tens | ((pairs -% tens *% 10) <<% 8) | 0x3030_3030
}
