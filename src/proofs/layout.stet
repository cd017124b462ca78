// Why lines that match a layout parse as they would one at a time.
part of layout

// ## The vector code

spec fn Layout.is_layout_at(self, text: [u8], at: Int) -> Bool {
  0 <= at
    and at + @size <= text.size
    and every k in 0..@size { text[at + k] -% @lowest[k] <= @leeway[k] }
}

// The value of the last few digits before `end`.
spec fn last_digits(text: [u8], end: Int, count: Int) -> Int {
  decreases count

  if count <= 0 {
    0
  } else {
    10 * last_digits(text, end - 1, count - 1) + ((text.get(end - 1) else 0) & 15)
  }
}

spec fn Field.value_before(self, text: [u8], end: Int) -> Int {
  value = last_digits(text, end, varying_digits - Int(@unused_bytes))
  if @is_negative { -value } else { value }
}

// The part of a number that may vary, in the line that starts at `at`.
spec fn Layout.value_at(self, text: [u8], at: Int, axis: Int) -> Int {
  if 0 <= axis < 3 { @fields[axis].value_before(text, at + @fields[axis].end) } else { 0 }
}

spec fn has_word(words: [u8], i: Int, text: [u8], end: Int) -> Bool {
  0 <= i
    and 8 * i + 8 <= words.size
    and 8 <= end <= text.size
    and every k in 0..8 { words[8 * i + k] == text[end - 8 + k] }
}

spec fn are_loaded(
  layout: Layout,
  text: [u8],
  first: Int,
  count: Int,
  words: [[u8; 8 * batch_room]; 3],
) -> Bool {
  every i in 0..count {
    at = first + i * layout.size
    layout.is_layout_at(text, at)
      and has_word(words[0], i, text, at + layout.fields[0].end)
      and has_word(words[1], i, text, at + layout.fields[1].end)
      and has_word(words[2], i, text, at + layout.fields[2].end)
  }
}

proof fn same_last_digits(a: [u8], a_end: Int, b: [u8], b_end: Int, count: Int) {
  require count <= a_end <= a.size, count <= b_end <= b.size
  require every k in 0..count { a[a_end - 1 - k] == b[b_end - 1 - k] }
  decreases count
  claim last_digits(a, a_end, count) == last_digits(b, b_end, count)

  if count > 0 { same_last_digits(a, a_end - 1, b, b_end - 1, count - 1) }
}

spec fn are_values(layout: Layout, text: [u8], first: Int, axis: Int, numbers: [Nearby]) -> Bool {
  every i, number in numbers {
    number == layout.value_at(text, first + i * layout.size, axis)
  }
}

proof fn words_have_values(
  layout: Layout,
  text: [u8],
  first: Int,
  axis: Int,
  words: [u8],
  numbers: [Nearby],
) {
  require 0 <= axis < 3

  spec field = layout.fields[axis]

  require every i, number in numbers {
    has_word(words, i, text, first + i * layout.size + field.end)
      and number == field.value_before(words, 8 * i + 8)
  }

  claim are_values(layout, text, first, axis, numbers)
}

// The line at `at` matches, and its point differs from the first line's as their last digits do.
spec fn is_like_first(
  layout: Layout,
  text: [u8],
  first: Int,
  first_point: Point,
  at: Int,
  point: Point,
) -> Bool {
  layout.is_layout_at(text, at)
    and point.x - first_point.x == layout.value_at(text, at, 0) - layout.value_at(text, first, 0)
    and point.y - first_point.y == layout.value_at(text, at, 1) - layout.value_at(text, first, 1)
    and point.z - first_point.z == layout.value_at(text, at, 2) - layout.value_at(text, first, 2)
}

// There's a new point for each of the `count` lines after the one at `first`.
spec fn has_added(
  layout: Layout,
  text: [u8],
  first: Int,
  count: Int,
  before: [Point],
  after: [Point],
) -> Bool {
  before.size > 0
    and count >= 0
    and after.size == before.size + count
    and before.is_prefix_of(after)
    and every i in 1..count + 1 {
      is_like_first(
        layout,
        text,
        first,
        before[before.size - 1],
        first + i * layout.size,
        after[before.size - 1 + i],
      )
    }
}

proof fn adds_batch(
  layout: Layout,
  text: [u8],
  first: Int,
  total: Int,
  original: [Point],
  before: [Point],
  after: [Point],
  xs: [Nearby],
  ys: [Nearby],
  zs: [Nearby],
) {
  spec at = first + total * layout.size

  require has_added(layout, text, first, total, original, before)
  require xs.size > 0, ys.size == xs.size, zs.size == xs.size
  require are_values(layout, text, at, 0, xs),
    are_values(layout, text, at, 1, ys),
    are_values(layout, text, at, 2, zs)
  require every i in 0..xs.size { layout.is_layout_at(text, at + i * layout.size) }
  require after.size == before.size + xs.size - 1, before.is_prefix_of(after)

  spec last = before.last() else Point { x: 0, y: 0, z: 0 }

  require every i in 0..xs.size {
    point = after[before.size - 1 + i]
    point.x - last.x == xs[i] - xs[0]
      and point.y - last.y == ys[i] - ys[0]
      and point.z - last.z == zs[i] - zs[0]
  }

  claim has_added(layout, text, first, total + xs.size - 1, original, after)
}

// ## What a layout says of its line

spec fn number_end(line: [u8], axis: Int) -> Int {
  lines.word_end(line, lines.word_start(line, 0, axis))
}

spec fn digits_start(line: [u8], axis: Int) -> Int {
  start = lines.word_start(line, 0, axis)
  start + Int(line.get(start) == '-' or line.get(start) == '+')
}

spec fn varying_count(line: [u8], axis: Int) -> Int {
  min(number_end(line, axis) - digits_start(line, axis), varying_digits)
}

spec fn may_vary(line: [u8], axis: Int, k: Int) -> Bool {
  number_end(line, axis) - varying_count(line, axis) <= k < number_end(line, axis)
}

spec fn Field.describes(self, line: [u8], axis: Int) -> Bool {
  @end == number_end(line, axis)
    and @unused_bytes == varying_digits - varying_count(line, axis)
    and @is_negative == (line.get(lines.word_start(line, 0, axis)) == '-')
}

// The last digits of the first few numbers may be any digits, and every other byte is fixed.
spec fn allows_digits(lowest: [u8], leeway: [u8], line: [u8], axes: Int) -> Bool {
  line.size <= lowest.size and line.size <= leeway.size and every k in 0..line.size {
    if (axes > 0 and may_vary(line, 0, k))
        or (axes > 1 and may_vary(line, 1, k))
        or (axes > 2 and may_vary(line, 2, k)) {
      lowest[k] == '0' and leeway[k] == 9
    } else {
      lowest[k] == line[k] and leeway[k] == 0
    }
  }
}

pub spec fn Layout.describes(self, line: [u8]) -> Bool {
  @size == line.size
    and allows_digits(@lowest, @leeway, line, 3)
    and every axis in 0..3 { @fields[axis].describes(line, axis) }
}

proof fn number_has_digits(line: [u8], axis: Int) {
  require lines.point_at(line, 0) is not none, 0 <= axis < 3

  spec word = lines.word_start(line, 0, axis)
  spec start = digits_start(line, axis)
  spec end = number_end(line, axis)
  claim 0 <= word <= start < end <= line.size and every k in start..end { lines.is_digit(line[k]) }
  claim lines.integer_at(line, word)
    == value_of_digits(line[start..end], 10) * if line[word] == '-' { -1 } else { 1 }
  claim end <= lines.word_start(line, 0, axis + 1)

  prove lines.integer_at(line, word) is not none
}

// In a line that holds a point, the next run of digits is that of the next number.
proof fn finds_number(line: [u8], axis: Int, from: Int) {
  require lines.point_at(line, 0) is not none, 0 <= axis < 3
  require from == if axis == 0 { 0 } else { number_end(line, axis - 1) }

  spec start = digits_start(line, axis)
  claim 0 <= from <= start < number_end(line, axis) <= line.size
  claim from + line[from..].find_in_or_end(digits) == start
    and line.skip(start, digits) == number_end(line, axis)
  claim (start > 0 and line[start - 1] == '-') == (line.get(lines.word_start(line, 0, axis)) == '-')

  number_has_digits(line, axis)
  prove digits.has(line[from..][start - from])
}

proof fn matching_line_is_alike(layout: Layout, line: [u8], point: Point, text: [u8], at: Int) {
  require layout.describes(line), lines.is_line_of(line, point), layout.is_layout_at(text, at)
  claim lines.is_alike(line, text, at)
  claim every axis in 0..3 {
    every k in lines.word_start(line, 0, axis)..number_end(line, axis) - varying_count(line, axis) {
      0 <= k < line.size and text[at + k] == line[k]
    }
  }

  number_has_digits(line, 0)
  number_has_digits(line, 1)
  number_has_digits(line, 2)
}

// Two numbers that start alike differ as their last digits do.
proof fn last_digits_differ(line: [u8], text: [u8], at: Int, start: Int, end: Int, count: Int) {
  require 0 <= start, 0 <= count <= end - start, end <= line.size, 0 <= at, at + end <= text.size
  require every k in start..end { lines.is_digit(line[k]) and lines.is_digit(text[at + k]) }
  require every k in start..end - count { text[at + k] == line[k] }
  decreases count
  claim value_of_digits(text[at + start..at + end], 10) - value_of_digits(line[start..end], 10)
    == last_digits(text, at + end, count) - last_digits(line, end, count)

  if count == 0 {} else {
    last_digits_differ(line, text, at, start, end - 1, count - 1)
  }
}

proof fn matching_number_parses(
  layout: Layout,
  line: [u8],
  point: Point,
  text: [u8],
  at: Int,
  axis: Int,
) {
  require layout.describes(line),
    lines.is_line_of(line, point),
    layout.is_layout_at(text, at),
    0 <= axis < 3

  spec start = lines.word_start(text, at, axis)
  claim start <= text.size
    and parsed_int(text[start..lines.word_end(text, start)])
      == (lines.integer_at(line, lines.word_start(line, 0, axis)) else 0)
        + layout.value_at(text, at, axis)
        - layout.value_at(line, 0, axis)

  spec first = digits_start(line, axis)
  spec end = number_end(line, axis)
  matching_line_is_alike(layout, line, point, text, at)
  number_has_digits(line, axis)
  lines.words_are_alike(line, text, at, axis)
  last_digits_differ(line, text, at, first, end, varying_count(line, axis))
}

proof fn cut_keeps_value(layout: Layout, text: [u8], first: Int, axis: Int) {
  require 0 <= first, first + layout.size <= text.size, 0 <= axis < 3

  spec line = text[first..first + layout.size]

  require layout.describes(line), lines.point_at(line, 0) is not none

  claim layout.value_at(text, first, axis) == layout.value_at(line, 0, axis)

  same_last_digits(
    text,
    first + number_end(line, axis),
    line,
    number_end(line, axis),
    varying_count(line, axis),
  )
}

proof fn matching_line_has_point(
  layout: Layout,
  text: [u8],
  first: Int,
  first_point: Point,
  at: Int,
  point: Point,
) {
  require 0 <= first, first + layout.size <= text.size

  spec line = text[first..first + layout.size]

  require layout.describes(line), lines.is_line_of(line, first_point)
  require is_like_first(layout, text, first, first_point, at, point)

  claim lines.is_line_at(text, at, layout.size, point)

  matching_line_is_alike(layout, line, first_point, text, at)
  matching_number_parses(layout, line, first_point, text, at, 0)
  matching_number_parses(layout, line, first_point, text, at, 1)
  matching_number_parses(layout, line, first_point, text, at, 2)
  cut_keeps_value(layout, text, first, 0)
  cut_keeps_value(layout, text, first, 1)
  cut_keeps_value(layout, text, first, 2)
  lines.words_are_alike(line, text, at, 3)
}

proof fn added_lines_have_points(
  layout: Layout,
  text: [u8],
  start: Int,
  count: Int,
  before: [Point],
  after: [Point],
) {
  spec first = start - layout.size

  require 0 <= first, start <= text.size, layout.describes(text[first..start])
  require has_added(layout, text, first, count, before, after)
  require lines.is_line_of(text[first..start], before[before.size - 1])

  claim lines.has_lines_of(text, start, layout.size, after[before.size..])

  prove every i, point in after[before.size..] {
    lines.is_line_at(text, start + i * layout.size, layout.size, point)
  } by {
    matching_line_has_point(
      layout,
      text,
      first,
      before[before.size - 1],
      start + i * layout.size,
      point,
    )
  }
}
