// Prints many lines at once, for positions in one brick. Their lines nearly always differ only in
// the last few digits of each number, so the rest is printed once and those digits are filled in.
import ./keys { Key }
import ./space { Point }
import ./xyz

// The most lines that are printed at once. They stay in the fastest cache.
pub const batch_lines = 256

// This many digits at the end of each number may vary. They're stored as one word.
const varying_digits = 8
const varying_range = 100_000_000

// For fewer lines, a stencil takes longer to make than it saves.
const min_lines = 16

// A line has to fit in one vector.
const max_line_bytes = 64

type LineOffset = Int where 0 <= it <= max_line_bytes

// Text that's added to again and again. Its bytes past `size` are kept, so they needn't be cleared.
pub type Page { bytes: List<u8> = [], size: Size = 0 } where size <= bytes.size

pub fn Page.new() -> Page { Page {} }
pub fn Page.text(self) -> [u8] { @bytes[..@size] }
pub fn Page.clear(edit self) { @size = 0 }

pub type Stencil {
  corner: Point,
  ending: Text,
  // The corner's line. Its size is 0 if the lines have to be printed one at a time.
  line: [u8; max_line_bytes + 8] = [0; max_line_bytes + 8],
  line_size: LineOffset = 0,
  fields: [Field; 3] = [Field {}; 3],
}

// One number's varying digits.
data Field {
  start: LineOffset = 0,
  // The word that's stored at `start` has the digits without this many bits of leading zeros, and
  // then the bytes that come after them.
  unused_bits: Int where 0 <= it < 64 = 0,
  after: u64 = 0,
  is_negative: Bool = false,
  // For the brick's number that's nearest to zero: its last four digits, as a value, and the four
  // before those, as text. `upper_after_carry` is for the numbers that pass 9999.
  lower: u32 = 0,
  upper: u32 = 0,
  upper_after_carry: u32 = 0,
  // How far the brick reaches along this axis.
  length: u32 = 0,
}

// `ending` follows each line's coordinates, and includes the newline.
pub fn Stencil.new(ending: Str) -> Stencil {
  Stencil { corner: Point { x: 0, y: 0, z: 0 }, ending }
}

// Gets ready to print `line_count` positions of the box from `corner` to `high`, in one brick.
pub fn Stencil.move_to(edit self, corner: Point, high: Point, line_count: Int) {
  @corner = corner
  @line_size = 0
  ranges = [(corner.x, high.x), (corner.y, high.y), (corner.z, high.z)]
  if line_count < min_lines or not ranges.all(((low, top)) => are_alike(low, top)) { return }

  line = xyz.format([corner], @ending)
  @line_size = LineOffset.of(line.size) else return
  @line[..line.size].copy_from(line)

  var end = -1
  for axis, (low, top) in ranges {
    end += 1 + Int(low < 0) + digit_count(low)
    count = min(digit_count(low), varying_digits)
    least = u32(min(magnitude(low), magnitude(top)) % varying_range)
    @fields[axis] = Field {
      start: end - count,
      unused_bits: 8 * (varying_digits - count),
      after: if count < varying_digits { @line.load_le64(end) <<% (8 * count) } else { 0 },
      is_negative: low < 0,
      lower: least % 10_000,
      upper: four_digits(least / 10_000),
      upper_after_carry: four_digits((least / 10_000 + 1) % 10_000),
      length: u32(top - low),
    }
  }
}

fn magnitude(number: Int) -> u64 {
  if number < 0 { u64(0) -% u64.wrap(number) } else { u64(number) }
}

fn digit_count(number: Int) -> Int { max(magnitude(number), 1).ilog10() + 1 }

// Whether all the numbers from one to the other differ only in their varying digits.
fn are_alike(low: Int, high: Int) -> Bool {
  (low < 0) == (high < 0)
    and digit_count(low) == digit_count(high)
    and magnitude(low) / varying_range == magnitude(high) / varying_range
}

// The positions have to be inside the box.
pub simd fn Stencil.print(self, positions: [Key], edit page: Page) {
  require positions.size <= batch_lines

  if @line_size == 0 { return @print_plainly(positions, edit page) }

  var batch = [Key(0); batch_lines], words = [[u64(0); batch_lines]; 3]
  batch[..positions.size].copy_from(positions)
  for axis in 0..3 {
    field = @fields[axis]
    for row in 0..positions.size.ceil_div(16) {
      var distances = [u32(0); 16]
      for k in 0..16 { distances[k] = keys.x_of(batch[16 * row + k] >> axis) }
      row_words = field.words(distances)
      for k in 0..16 { words[axis][16 * row + k] = row_words[k] }
    }
  }

  // A store may run into what comes next, so they're made in order.
  (x_start, y_start, z_start) = (@fields[0].start, @fields[1].start, @fields[2].start)
  var line = [u8(0); max_line_bytes]
  for k in 0..max_line_bytes { line[k] = @line[k] }
  page.bytes.grow_to(page.size + positions.size * @line_size + max_line_bytes + 8, 0)
  edit text = page.bytes[page.size..]
  for i in 0..positions.size {
    edit room = text[i * @line_size..i * @line_size + max_line_bytes + 8]
    for k in 0..max_line_bytes { room[k] = line[k] }
    room.store_le64(x_start, words[0][i])
    room.store_le64(y_start, words[1][i])
    room.store_le64(z_start, words[2][i])
  }

  page.size += positions.size * @line_size
}

fn Stencil.print_plainly(self, positions: [Key], edit page: Page) {
  page.bytes.truncate(page.size)
  for key in positions {
    (x, y, z) = (@corner.x + keys.x_of(key), @corner.y + keys.y_of(key), @corner.z + keys.z_of(key))
    xyz.add_line(edit page.bytes, Point { x, y, z }, @ending)
  }

  page.size = page.bytes.size
}

// For the numbers that are these distances above the corner's.
inline fn Field.words(self, distances: [u32; 16]) -> [u64; 16] {
  var uppers = [u32(0); 16], lowers = [u32(0); 16], words = [u64(0); 16]
  for k in 0..16 {
    lower = @lower +% if @is_negative { @length -% distances[k] } else { distances[k] }
    uppers[k] = if lower < 10_000 { @upper } else { @upper_after_carry }
    lowers[k] = four_digits(if lower < 10_000 { lower } else { lower - 10_000 })
  }

  for k in 0..16 {
    words[k] = ((u64(uppers[k]) | (u64(lowers[k]) << 32)) >> @unused_bits) | @after
  }

  words
}

// The first digit goes in the lowest byte. The multiplications and shifts divide by 100 and by 10.
inline fn four_digits(number: u32) -> u32 {
  hundreds = (number *% 5243) >> 19
  pairs = hundreds | ((number -% hundreds *% 100) <<% 16)
  tens = ((pairs *% 103) >> 10) & 0x000f_000f
  tens | ((pairs -% tens *% 10) <<% 8) | 0x3030_3030
}
