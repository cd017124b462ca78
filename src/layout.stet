// Parses many lines at once, when they're laid out alike. Neighboring lines of a scan nearly always
// are: they differ only in the last few digits of each number.
import masks
import ./lines
import ./space { Point }
import ./trail { Nearby, Trail }

part proofs/layout

// A line has to fit in one vector, with its newline.
const max_line_bytes = 64

// This many digits at the end of each number may vary. They're loaded as one word.
const varying_digits = 8

// A number that's no longer than this fits in 64 bits, whatever its digits.
const max_digits = 18

// A batch's numbers stay in the fastest cache.
const batch_lines = 257

// That's whole rows of steps from one line to the next. This is whole rows of lines.
const batch_room = 264

type LineOffset = Int where 0 <= it <= max_line_bytes

pub type Layout {
  pub readonly size: LineOffset,
  // A line matches if each byte is from `lowest` to `lowest + leeway`.
  lowest: [u8; max_line_bytes],
  leeway: [u8; max_line_bytes],
  fields: [Field; 3],
}

// Where a number ends in the line, and how many bytes of the word before that come before its
// digits.
data Field { end: LineOffset, unused_bytes: u8, is_negative: Bool }

// Takes a line that's known to hold a point, with its newline. Returns none if it's too long.
pub fn Layout.of(line: [u8]) -> Layout? {
  proved require lines.point_at(line, 0) is not none
  claim if result is some(layout) { layout.describes(line) }

  if not (0 < line.size <= max_line_bytes) { return none }
  var lowest = [u8(0); max_line_bytes], leeway = [u8(255); max_line_bytes]
  lowest[..line.size].copy_from(line)
  leeway[..line.size].fill(0)

  var fields = [Field { end: 0, unused_bytes: 0, is_negative: false }; 3], end = 0
  for axis, edit field in fields {
    invariant every done in 0..axis { fields[done].describes(line, done) }
    invariant allows_digits(lowest, leeway, line, axis)

    proof finds_number(line, axis, end)
    start = end + line[end..].find_in_or_end(digits)
    end = line.skip(start, digits)
    if end - start > max_digits { return none }

    count = min(end - start, varying_digits)
    lowest[end - count..end].fill('0')
    leeway[end - count..end].fill(9)
    field = Field {
      end,
      unused_bytes: u8(varying_digits - count),
      is_negative: start > 0 and line[start - 1] == '-',
    }
  }

  Layout { size: line.size, lowest, leeway, fields }
}

const digits = ascii_set("0123456789")

// The line that ends at `start` has to have this layout, and be the trail's last point. Adds the
// matching lines that follow it, and returns their number. Lines that are near either end of the
// text are left for the caller.
pub simd fn Layout.parse_following(self, text: [u8], start: Size, edit trail: Trail) -> Size {
  proved require @size <= start <= text.size and @describes(text[start - @size..start])
  proved require trail.points.last() is some(last)
    and lines.is_line_of(text[start - @size..start], last)
  claim trail.points.size == (old trail).points.size + result
    and (old trail).points.is_prefix_of(trail.points)
  claim lines.has_lines_of(text, start, @size, trail.points[(old trail).points.size..]) by {
    added_lines_have_points(self, text, start, result, (old trail).points, trail.points)
  }

  var first = start - @size, total = 0
  if first < varying_digits { return 0 }

  var words = [[u8(0); 8 * batch_room]; 3], numbers = [[Nearby(0); batch_room]; 3]
  loop {
    invariant first == start - @size + total * @size

    // Each line so far matches, and its point differs from the first as their last digits do.
    invariant has_added(self, text, start - @size, total, (old trail).points, trail.points)

    // Each batch begins with a line that's in the trail already.
    count = @load_words(text, first, edit words)
    if count < 2 { return total }
    for axis in 0..3 {
      invariant every done in 0..axis {
        are_values(self, text, first, done, numbers[done][..count])
      }

      @fields[axis].convert(words[axis], count, edit numbers[axis])
      proof words_have_values(self, text, first, axis, words[axis], numbers[axis][..count])
    }

    spec before = trail.points
    trail.add_nearby(numbers[0][..count], numbers[1][..count], numbers[2][..count])
    proof adds_batch(
      self,
      text,
      start - @size,
      total,
      (old trail).points,
      before,
      trail.points,
      numbers[0][..count],
      numbers[1][..count],
      numbers[2][..count],
    )

    total += count - 1
    first += (count - 1) * @size
    if count < batch_lines { return total }
  }
}

// Returns how many lines match, from the one at `first`.
inline fn Layout.load_words(
  self,
  text: [u8],
  first: Int,
  edit words: [[u8; 8 * batch_room]; 3],
) -> Int {
  claim 0 <= result <= batch_lines and are_loaded(self, text, first, result, words)

  (x_end, y_end, z_end) = (@fields[0].end, @fields[1].end, @fields[2].end)
  var at = first
  for i in 0..batch_lines {
    invariant at == first + i * @size and are_loaded(self, text, first, i, words)

    if at < varying_digits or at > text.size - max_line_bytes or not @matches(text, at) { return i }
    copy_word(text, at + x_end, edit words[0], i)
    copy_word(text, at + y_end, edit words[1], i)
    copy_word(text, at + z_end, edit words[2], i)
    text.prefetch(at + 1024)
    at += @size
  }

  batch_lines
}

inline fn copy_word(text: [u8], end: Int, edit words: [u8; 8 * batch_room], i: Int) {
  claim has_word(words, i, text, end)
  claim every k in 0..words.size { 8 * i <= k < 8 * i + 8 or words[k] == (old words)[k] }

  words.store_le64(8 * i, text.load_le64(end - varying_digits))
}

inline fn Layout.matches(self, text: [u8], at: Size) -> Bool {
  require at + max_line_bytes <= text.size
  claim if result { @is_layout_at(text, at) }

  masks.bitmask_x64(k => text[at + k] -% @lowest[k] > @leeway[k]) == 0
}

// Converts whole rows, so it may go past the count.
inline fn Field.convert(
  self,
  words: [u8; 8 * batch_room],
  count: Int,
  edit numbers: [Nearby; batch_room],
) {
  require count <= batch_room
  claim every i in 0..count { numbers[i] == @value_before(words, 8 * i + 8) }

  var digit_bits = [u8(0); 64]
  for k in 0..64 {
    digit_bits[k] = if u8(k % 8) < @unused_bytes { 0 } else { 15 }
  }

  for row in 0..count.ceil_div(8) {
    var ones = [u8(0); 64], pairs = [i16(0); 32], fours = [i32(0); 16]
    for k in 0..64 { ones[k] = words[64 * row + k] & digit_bits[k] & 15 }
    for k in 0..32 { pairs[k] = 10 * i16(ones[2 * k]) + i16(ones[2 * k + 1]) }
    for k in 0..16 { fours[k] = 100 * i32(pairs[2 * k]) + i32(pairs[2 * k + 1]) }
    for k in 0..8 {
      value = 10_000 * fours[2 * k] + fours[2 * k + 1]
      numbers[8 * row + k] = if @is_negative { -value } else { value }
    }
  }
}
