// Parses many lines at once, when they're laid out alike. Neighboring lines of a scan nearly always
// are: they differ only in the last few digits of each number.
import masks
import ./trail { Nearby, Trail }

// A line has to fit in one vector, with its newline.
const max_line_bytes = 64

// This many digits at the end of each number may vary. They're loaded as one word.
const varying_digits = 8

// A number that's no longer than this fits in 64 bits, whatever its digits.
const max_digits = 18

// A batch's numbers stay in the fastest cache.
const batch_lines = 256

type LineOffset = Int where 0 <= it <= max_line_bytes

pub type Layout {
  size: LineOffset,
  // A line matches if each byte is from `lowest` to `lowest + leeway`.
  lowest: [u8; max_line_bytes],
  leeway: [u8; max_line_bytes],
  fields: [Field; 3],
}

// Where a number ends in the line, and which bits of the word before that hold varying digits.
data Field { end: LineOffset, digit_bits: u64, is_negative: Bool }

// Takes a line that's known to hold a point, with its newline. Returns none if it's too long.
pub fn Layout.of(line: [u8]) -> Layout? {
  if not (0 < line.size <= max_line_bytes) { return none }
  var lowest = [u8(0); max_line_bytes], leeway = [u8(255); max_line_bytes]
  lowest[..line.size].copy_from(line)
  leeway[..line.size].fill(0)

  var fields = [Field { end: 0, digit_bits: 0, is_negative: false }; 3], end = 0
  for edit field in fields {
    start = end + line[end..].find_in_or_end(digits)
    end = line.skip(start, digits)
    if end - start > max_digits { return none }

    count = min(end - start, varying_digits)
    lowest[end - count..end].fill('0')
    leeway[end - count..end].fill(9)
    field = Field {
      end,
      digit_bits: u64(0x0f0f_0f0f_0f0f_0f0f) <<% (64 - 8 * count),
      is_negative: start > 0 and line[start - 1] == '-',
    }
  }

  Layout { size: line.size, lowest, leeway, fields }
}

const digits = ascii_set("0123456789")

// The line that ends at `start` has to have this layout, and be the trail's last point. Adds the
// matching lines that follow it, and returns their number. Lines that are near either end of the
// text are left for the caller.
pub simd fn Layout.parse_following(self, text: [u8], start: Size, edit trail: Trail) -> Size {
  var first = start - @size, total = 0
  if first < varying_digits { return 0 }

  var words = [[u64(0); batch_lines]; 3], numbers = [[Nearby(0); batch_lines]; 3]
  loop {
    // Each batch begins with a line that's in the trail already.
    count = @load_words(text, first, edit words)
    if count < 2 { return total }
    for axis in 0..3 {
      @fields[axis].convert(words[axis][..count], edit numbers[axis][..count])
    }

    trail.add_nearby(numbers[0][..count], numbers[1][..count], numbers[2][..count])

    total += count - 1
    first += (count - 1) * @size
    if count < batch_lines { return total }
  }
}

// Returns how many lines match, from the one at `first`.
inline fn Layout.load_words(
  self,
  text: [u8],
  first: Int,
  edit words: [[u64; batch_lines]; 3],
) -> Int {
  (x_end, y_end, z_end) = (@fields[0].end, @fields[1].end, @fields[2].end)
  var at = first
  for i in 0..batch_lines {
    if at < varying_digits or at > text.size - max_line_bytes or not @matches(text, at) { return i }
    words[0][i] = text.load_le64(at + x_end - varying_digits)
    words[1][i] = text.load_le64(at + y_end - varying_digits)
    words[2][i] = text.load_le64(at + z_end - varying_digits)
    at += @size
  }

  batch_lines
}

inline fn Layout.matches(self, text: [u8], at: Size) -> Bool {
  require at + max_line_bytes <= text.size

  masks.bitmask_x64(k => text[at + k] -% @lowest[k] > @leeway[k]) == 0
}

inline fn Field.convert(self, words: [u64], edit numbers: [Nearby]) {
  require numbers.size == words.size

  for i, word in words {
    // The first digit is in the lowest byte.
    ones = word & @digit_bits
    value = i32.wrap(four_digits(u32.wrap(ones)) *% 10_000 +% four_digits(u32(ones >> 32)))
    numbers[i] = if @is_negative { -value } else { value }
  }
}

inline fn four_digits(bytes: u32) -> u32 {
  pairs = (bytes *% 10 +% (bytes >> 8)) & 0x00ff_00ff
  (pairs *% (1 + (100 << 16))) >> 16
}
