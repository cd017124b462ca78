// Prints many lines at once, for positions in one brick. Their lines nearly always differ only in
// the last few digits of each number, so the rest is printed once and those digits are filled in.
import ./keys { Key }
import ./lines
import ./space { Point }
import ./xyz

part proofs/stencil

// The most lines that are printed at once. They stay in the fastest cache.
pub const batch_lines = 256

// This many digits at the end of each number may vary. They're stored as one word.
const varying_digits = 8
const varying_range = 100_000_000

// For fewer lines, a stencil takes longer to make than it saves.
const min_lines = 16

// A line has to fit in one vector.
const max_line_bytes = 64

type LineOffset = Int where 0 <= it <= max_line_bytes

// Text that's added to again and again. Its bytes past `size` are kept, so they needn't be cleared.
pub type Page { bytes: List<u8> = [], size: Size = 0 } where size <= bytes.size

pub fn Page.new() -> Page { Page {} }
pub fn Page.text(self) -> [u8] { @bytes[..@size] }
pub fn Page.clear(edit self) { @size = 0 }

pub type Stencil {
  pub readonly corner: Point,
  pub readonly high: Point,
  pub readonly ending: Text,
  // The corner's line. Its size is 0 if the lines have to be printed one at a time.
  line: [u8; max_line_bytes + 8] = [0; max_line_bytes + 8],
  line_size: LineOffset = 0,
  fields: [Field; 3] = [Field {}; 3],
}
  claim @line_size == 0 or is_cut_for(@line, @line_size, @fields, @corner, @high, @ending)

// Whether the position is inside the box.
pub spec fn Stencil.covers(self, position: Key) -> Bool {
  @corner.x + keys.x_of(position) <= @high.x
    and @corner.y + keys.y_of(position) <= @high.y
    and @corner.z + keys.z_of(position) <= @high.z
}

pub spec fn Stencil.line_for(self, position: Key) -> [u8] {
  lines.line_for(
    @corner.x + keys.x_of(position),
    @corner.y + keys.y_of(position),
    @corner.z + keys.z_of(position),
    @ending,
  )
}

// One number's varying digits.
data Field {
  start: LineOffset = 0,
  // The word that's stored at `start` has the digits without this many bits of leading zeros, and
  // then the bytes that come after them.
  unused_bits: Int where 0 <= it < 64 = 0,
  after: u64 = 0,
  is_negative: Bool = false,
  // For the brick's number that's nearest to zero: its last four digits, as a value, and the four
  // before those, as text. `upper_after_carry` is for the numbers that pass 9999.
  lower: u32 = 0,
  upper: u32 = 0,
  upper_after_carry: u32 = 0,
  // How far the brick reaches along this axis.
  length: u32 = 0,
}

// `ending` follows each line's coordinates, and includes the newline.
pub fn Stencil.new(ending: Str) -> Stencil {
  origin = Point { x: 0, y: 0, z: 0 }
  Stencil { corner: origin, high: origin, ending }
}

// Gets ready to print `line_count` positions of the box from `corner` to `high`, in one brick.
pub fn Stencil.move_to(edit self, corner: Point, high: Point, line_count: Int) {
  proved require 0 <= high.x - corner.x < 1024,
    0 <= high.y - corner.y < 1024,
    0 <= high.z - corner.z < 1024
  claim @corner == corner and @high == high and @ending == old @ending

  (@corner, @high, @line_size) = (corner, high, 0)
  if line_count < min_lines { return }
  if not (are_alike(corner.x, high.x)
      and are_alike(corner.y, high.y)
      and are_alike(corner.z, high.z)) {
    return
  }

  line = xyz.format([corner], @ending)
  @line_size = LineOffset.of(line.size) else return
  @line[..line.size].copy_from(line)

  x_end = text_size(corner.x)
  y_end = x_end + 1 + text_size(corner.y)
  z_end = y_end + 1 + text_size(corner.z)
  @fields = [
    Field.new(corner.x, high.x, @line, x_end),
    Field.new(corner.y, high.y, @line, y_end),
    Field.new(corner.z, high.z, @line, z_end),
  ]
}

// For the numbers from `low` to `high`, whose text ends at `end` in the line.
fn Field.new(low: Int, high: Int, line: [u8], end: Int) -> Field {
  proved require 0 <= high - low < 1024 and are_alike(low, high) and end + 8 <= line.size
  claim result.prints(low, high, line, end)

  count = min(digit_count(low), varying_digits)
  least = u32(min(magnitude(low), magnitude(high)) % varying_range)
  field = Field {
    start: end - count,
    unused_bits: 8 * (varying_digits - count),
    after: if count < varying_digits { line.load_le64(end) <<% (8 * count) } else { 0 },
    is_negative: low < 0,
    lower: least % 10_000,
    upper: four_digits(least / 10_000),
    upper_after_carry: four_digits((least / 10_000 + 1) % 10_000),
    length: u32(high - low),
  }

  prove every distance in 0..high - low + 1 { field.prints_one(low, u32(distance), line, end) } by {
    field_prints_number(field, low, high, u32(distance), line, end)
  }

  field
}

fn text_size(number: Int) -> Int {
  claim result == signed_decimal(number).size

  Int(number < 0) + digit_count(number)
}

fn magnitude(number: Int) -> u64 {
  claim result == max(number, -number)

  if number < 0 { u64(0) -% u64.wrap(number) } else { u64(number) }
}

fn digit_count(number: Int) -> Int {
  claim result == decimal(magnitude(number)).size

  count = max(magnitude(number), 1).ilog10() + 1
  proof has_digits(magnitude(number), count)
  count
}

// Whether all the numbers from one to the other differ only in their varying digits.
fn are_alike(low: Int, high: Int) -> Bool {
  (low < 0) == (high < 0)
    and digit_count(low) == digit_count(high)
    and magnitude(low) / varying_range == magnitude(high) / varying_range
}

pub simd fn Stencil.print(self, positions: [Key], edit page: Page) {
  require positions.size <= batch_lines
  proved require every position in positions { @covers(position) }
  claim page.text() == (old page).text() + positions.flat_map(position => @line_for(position))

  if @line_size == 0 { return @print_plainly(positions, edit page) }

  var batch = [Key(0); batch_lines], words = [[u64(0); batch_lines]; 3]
  batch[..positions.size].copy_from(positions)
  for axis in 0..3 {
    invariant every done in 0..axis {
      are_words(words[done], @fields[done], batch, done, positions.size)
    }

    field = @fields[axis]
    for row in 0..positions.size.ceil_div(16) {
      invariant are_words(words[axis], field, batch, axis, 16 * row)

      var distances = [u32(0); 16]
      for k in 0..16 { distances[k] = keys.x_of(batch[16 * row + k] >> axis) }
      row_words = field.words(distances)
      for k in 0..16 { words[axis][16 * row + k] = row_words[k] }
    }
  }

  starts = (@fields[0].start, @fields[1].start, @fields[2].start)
  var line = [u8(0); max_line_bytes]
  for k in 0..max_line_bytes { line[k] = @line[k] }
  page.bytes.grow_to(page.size + positions.size * @line_size + max_line_bytes + 8, 0)
  edit text = page.bytes[page.size..]
  for i in 0..positions.size {
    edit room = text[i * @line_size..i * @line_size + max_line_bytes + 8]
    fill_in(edit room, line, starts, (words[0][i], words[1][i], words[2][i]))
    proof filled_line_is_right(self, positions[i], room, line)
  }

  page.size += positions.size * @line_size
}

// A store may run into what comes next, so they're made in order.
inline fn fill_in(
  edit room: [u8],
  line: [u8; max_line_bytes],
  starts: (LineOffset, LineOffset, LineOffset),
  words: (u64, u64, u64),
) {
  require room.size == max_line_bytes + 8
  claim is_filled_in(room, line, starts, words)

  for k in 0..max_line_bytes { room[k] = line[k] }
  store_word(edit room, starts.0, words.0)
  store_word(edit room, starts.1, words.1)
  store_word(edit room, starts.2, words.2)
}

inline fn store_word(edit room: [u8], start: Int, word: u64) {
  claim every k in 0..room.size {
    room[k] == if start <= k < start + 8 { byte_of(word, k - start) } else { (old room)[k] }
  }

  room.store_le64(start, word)
}

fn Stencil.print_plainly(self, positions: [Key], edit page: Page) {
  claim page.text() == (old page).text() + positions.flat_map(position => @line_for(position))

  page.bytes.truncate(page.size)
  for key in positions {
    (x, y, z) = (@corner.x + keys.x_of(key), @corner.y + keys.y_of(key), @corner.z + keys.z_of(key))
    xyz.add_line(edit page.bytes, Point { x, y, z }, @ending)
  }

  page.size = page.bytes.size
}

// For the numbers that are these distances above the corner's.
inline fn Field.words(self, distances: [u32; 16]) -> [u64; 16] {
  claim every k in 0..16 { result[k] == @word(distances[k]) }

  var uppers = [u32(0); 16], lowers = [u32(0); 16], words = [u64(0); 16]
  for k in 0..16 {
    lower = @lower +% if @is_negative { @length -% distances[k] } else { distances[k] }
    uppers[k] = if lower < 10_000 { @upper } else { @upper_after_carry }
    lowers[k] = four_digits(if lower < 10_000 { lower } else { lower - 10_000 })
  }

  for k in 0..16 {
    words[k] = ((u64(uppers[k]) | (u64(lowers[k]) << 32)) >> @unused_bits) | @after
  }

  words
}

// The first digit goes in the lowest byte. The multiplications and shifts divide by 100 and by 10.
inline fn four_digits(number: u32) -> u32 {
  hundreds = (number *% 5243) >> 19
  digits_of_pairs(hundreds, number -% hundreds *% 100)
}

inline fn digits_of_pairs(first: u32, second: u32) -> u32 {
  pairs = first | (second <<% 16)
  tens = ((pairs *% 103) >> 10) & 0x000f_000f
  tens | ((pairs -% tens *% 10) <<% 8) | 0x3030_3030
}
