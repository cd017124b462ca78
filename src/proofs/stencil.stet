// Why filling in a stencil gives the lines that printing each number would.
part of stencil

// ## Decimal digits

// The digit that's `place` from the right, as text.
spec fn digit_at(number: Int, place: Int) -> Int {
  decreases place

  if place <= 0 { 48 + number % 10 } else { digit_at(number / 10, place - 1) }
}

proof fn has_digits(number: Int, count: Int) {
  require number >= 0,
    count >= 1,
    number < Int(10).power(count),
    count == 1 or number >= Int(10).power(count - 1)
  decreases count
  claim decimal(number).size == count

  if count > 1 { has_digits(number / 10, count - 1) }
}

proof fn decimal_has_digits(number: Int) {
  require number >= 0
  decreases number

  spec text = decimal(number)
  claim every k in 0..text.size { text[k] == digit_at(number, text.size - 1 - k) }

  if number >= 10 { decimal_has_digits(number / 10) }
}

proof fn larger_is_no_shorter(a: Int, b: Int) {
  require 0 <= a <= b
  decreases a
  claim decimal(a).size <= decimal(b).size

  if a >= 10 { larger_is_no_shorter(a / 10, b / 10) }
}

proof fn splits_four_digits(number: Int, place: Int) {
  require number >= 0, place >= 0
  claim digit_at(number, place)
    == if place < 4 {
      digit_at(number % 10_000, place)
    } else {
      digit_at(number / 10_000, place - 4)
    }
}

spec fn byte_of(word: u64, k: Int) -> u8 {
  if 0 <= k < 8 { u8.wrap(word >> (8 * k)) } else { 0 }
}

proof fn four_digits_are_right(number: u32, k: Int) {
  require number < 10_000, 0 <= k < 4
  claim byte_of(four_digits(number), k) == digit_at(number, 3 - k)

  prove (number *% 5243) >> 19 == number / 100
  prove four_digits(number) == digits_of_pairs(number / 100, number % 100)

  pairs_are_right(number / 100, number % 100)
}

proof fn pairs_are_right(first: u32, second: u32) {
  require first < 100, second < 100

  spec digits = digits_of_pairs(first, second)
  claim digits & 255 == 48 + first / 10 and (digits >> 8) & 255 == 48 + first % 10 by bits
  claim (digits >> 16) & 255 == 48 + second / 10 and digits >> 24 == 48 + second % 10 by bits
}

// ## One number

spec fn Field.eight_digits(self, distance: u32) -> u64 {
  lower = @lower +% if @is_negative { @length -% distance } else { distance }
  upper = if lower < 10_000 { @upper } else { @upper_after_carry }
  u64(upper) | (u64(four_digits(if lower < 10_000 { lower } else { lower - 10_000 })) <<% 32)
}

spec fn Field.word(self, distance: u32) -> u64 {
  (@eight_digits(distance) >> @unused_bits) | @after
}

// Storing the word turns the text of `low` into that of a higher number, and changes nothing else.
spec fn Field.prints_one(self, low: Int, distance: u32, line: [u8], end: Int) -> Bool {
  (first, text) = (signed_decimal(low), signed_decimal(low + distance))
  begin = end - first.size
  text.size == first.size
    and begin <= @start < end <= @start + 8
    and end + 8 <= line.size
    and (every k in 0..@start - begin { text[k] == first[k] })
    and every k in @start..@start + 8 {
      byte_of(@word(distance), k - @start) == if k < end { text[k - begin] } else { line[k] }
    }
}

spec fn Field.prints(self, low: Int, high: Int, line: [u8], end: Int) -> Bool {
  high - low < 1024
    and every distance in 0..high - low + 1 { @prints_one(low, u32(distance), line, end) }
}

proof fn joins_fours(upper: u32, lower: u32, k: Int) {
  require 0 <= k < 8
  claim byte_of(u64(upper) | (u64(lower) <<% 32), k)
    == if k < 4 { byte_of(upper, k) } else { byte_of(lower, k - 4) }
}

proof fn eight_digits_are_right(number: Int, word: u64, k: Int) {
  require number >= 0, 0 <= k < 8

  spec upper = u32(number / 10_000 % 10_000)
  spec lower = u32(number % 10_000)

  require word == u64(four_digits(upper)) | (u64(four_digits(lower)) <<% 32)

  claim byte_of(word, k) == digit_at(number, 7 - k)

  joins_fours(four_digits(upper), four_digits(lower), k)
  if k < 4 {
    splits_four_digits(number / 10_000, 3 - k)
    four_digits_are_right(upper, k)
  } else {
    four_digits_are_right(lower, k - 4)
  }
}

proof fn shifts_bytes(digits: u64, next: u64, count: Int, k: Int) {
  require 1 <= count <= 8, 0 <= k < 8

  spec after = if count < 8 { next <<% (8 * count) } else { u64(0) }
  claim byte_of((digits >> (8 * (8 - count))) | after, k)
    == if k < count { byte_of(digits, k + 8 - count) } else { byte_of(next, k - count) }
}

proof fn loads_bytes(line: [u8], at: Int, k: Int) {
  require 0 <= at, at + 8 <= line.size, 0 <= k < 8
  claim byte_of(line.load_le64(at), k) == line[at + k]
}

proof fn upper_digits_agree(a: Int, b: Int, place: Int) {
  require a >= 0, b >= 0, a / varying_range == b / varying_range, place >= 8
  claim digit_at(a, place) == digit_at(b, place)
}

proof fn field_prints_number(
  field: Field,
  low: Int,
  high: Int,
  distance: u32,
  line: [u8],
  end: Int,
) {
  spec first = max(low, -low)
  spec last = max(high, -high)
  spec size = decimal(first).size
  spec count = min(size, 8)
  spec least = u32(min(first, last) % varying_range)

  require distance <= high - low < 1024, 0 <= end, end + 8 <= line.size
  require (low < 0) == (high < 0),
    size == decimal(last).size,
    first / varying_range == last / varying_range
  require field.start == end - count,
    field.unused_bits == 8 * (8 - count),
    field.is_negative == (low < 0)
  require field.after == if count < 8 { line.load_le64(end) <<% (8 * count) } else { 0 }
  require field.lower == least % 10_000, field.upper == four_digits(least / 10_000)
  require field.upper_after_carry == four_digits((least / 10_000 + 1) % 10_000),
    field.length == high - low

  claim field.prints_one(low, distance, line, end)

  spec number = max(low + distance, -(low + distance))
  spec sign = Int(low < 0)
  spec text = signed_decimal(low + distance)
  larger_is_no_shorter(min(first, last), number)
  larger_is_no_shorter(number, max(first, last))
  decimal_has_digits(first)
  prove number / varying_range == first / varying_range
  prove text.size == sign + size and signed_decimal(low).size == sign + size
  prove every k in sign..sign + size { text[k] == digit_at(number, sign + size - 1 - k) }
  prove every k in 0..sign + size - count { text[k] == signed_decimal(low)[k] } by {
    if k >= sign { upper_digits_agree(number, first, sign + size - 1 - k) }
  }

  prove every k in field.start..field.start + 8 {
    byte_of(field.word(distance), k - field.start)
      == if k < end { text[k - (end - text.size)] } else { line[k] }
  } by {
    shifts_bytes(field.eight_digits(distance), line.load_le64(end), count, k - field.start)
    if k < end {
      eight_digits_are_right(number, field.eight_digits(distance), k - end + 8)
    } else {
      loads_bytes(line, end, k - end)
    }
  }
}

// ## A whole line

spec fn is_cut_for(
  line: [u8],
  size: Int,
  fields: [Field; 3],
  corner: Point,
  high: Point,
  ending: [u8],
) -> Bool {
  x_end = signed_decimal(corner.x).size
  y_end = x_end + 1 + signed_decimal(corner.y).size
  z_end = y_end + 1 + signed_decimal(corner.z).size
  0 <= size <= line.size
    and line[..size] == lines.line_for(corner.x, corner.y, corner.z, ending)
    and fields[0].prints(corner.x, high.x, line, x_end)
    and fields[1].prints(corner.y, high.y, line, y_end)
    and fields[2].prints(corner.z, high.z, line, z_end)
}

spec fn distance_along(position: Key, axis: Int) -> u32 {
  if 0 <= axis < 3 { keys.x_of(position >> axis) } else { 0 }
}

spec fn are_words(words: [u64], field: Field, positions: [Key], axis: Int, count: Int) -> Bool {
  count <= words.size
    and count <= positions.size
    and every i in 0..count { words[i] == field.word(distance_along(positions[i], axis)) }
}

spec fn is_filled_in(
  room: [u8],
  line: [u8; max_line_bytes],
  starts: (LineOffset, LineOffset, LineOffset),
  words: (u64, u64, u64),
) -> Bool {
  room.size >= max_line_bytes and every k in 0..max_line_bytes {
    room[k]
      == if starts.2 <= k < starts.2 + 8 {
        byte_of(words.2, k - starts.2)
      } else if starts.1 <= k < starts.1 + 8 {
        byte_of(words.1, k - starts.1)
      } else if starts.0 <= k < starts.0 + 8 {
        byte_of(words.0, k - starts.0)
      } else {
        line[k]
      }
  }
}

proof fn filled_line_is_right(
  stencil: Stencil,
  position: Key,
  room: [u8],
  line: [u8; max_line_bytes],
) {
  spec fields = stencil.fields
  spec corner = stencil.corner
  spec x = distance_along(position, 0)
  spec y = distance_along(position, 1)
  spec z = distance_along(position, 2)

  require stencil.line_size > 0,
    stencil.covers(position),
    every k in 0..max_line_bytes { line[k] == stencil.line[k] }
  require is_filled_in(
    room,
    line,
    (fields[0].start, fields[1].start, fields[2].start),
    (fields[0].word(x), fields[1].word(y), fields[2].word(z)),
  )

  claim room[..stencil.line_size] == stencil.line_for(position)

  spec x_end = signed_decimal(corner.x).size
  spec y_end = x_end + 1 + signed_decimal(corner.y).size
  spec z_end = y_end + 1 + signed_decimal(corner.z).size
  spec first = lines.line_for(corner.x, corner.y, corner.z, stencil.ending)
  prove fields[0].prints_one(corner.x, x, stencil.line, x_end)
  prove fields[1].prints_one(corner.y, y, stencil.line, y_end)
  prove fields[2].prints_one(corner.z, z, stencil.line, z_end)
  prove first.size == stencil.line_size and every k in 0..first.size { line[k] == first[k] }
  prove room[..x_end] == signed_decimal(corner.x + x)
  prove room[y_end + 1..z_end] == signed_decimal(corner.z + z)
  prove room[z_end..stencil.line_size] == stencil.ending
}
