// Facts about lines that differ only in their digits.
part of lines

// The text has the line at `at`, perhaps with other digits.
pub spec fn is_alike(line: [u8], text: [u8], at: Int) -> Bool {
  line.last() == '\n' and 0 <= at and at + line.size <= text.size and every k in 0..line.size {
    text[at + k] == line[k] or (is_digit(line[k]) and is_digit(text[at + k]))
  }
}

pub spec fn is_digit(byte: u8) -> Bool { '0' <= byte <= '9' }

proof fn runs_end_alike(line: [u8], text: [u8], at: Int, k: Int) {
  require is_alike(line, text, at), 0 <= k < line.size
  decreases line.size - k
  claim word_end(line, k) < line.size and word_end(text, at + k) == at + word_end(line, k)
  claim blanks_end(line, k) < line.size and blanks_end(text, at + k) == at + blanks_end(line, k)

  if k + 1 < line.size { runs_end_alike(line, text, at, k + 1) }
}

pub proof fn words_are_alike(line: [u8], text: [u8], at: Int, index: Int) {
  require is_alike(line, text, at), index >= 0
  decreases index

  spec start = word_start(line, 0, index)
  claim start < line.size and word_start(text, at, index) == at + start
  claim word_end(line, start) < line.size
    and word_end(text, at + start) == at + word_end(line, start)

  if index == 0 {} else {
    words_are_alike(line, text, at, index - 1)
    runs_end_alike(line, text, at, word_end(line, word_start(line, 0, index - 1)))
  }
}

// One line, with its newline, that holds this point.
pub spec fn is_line_of(line: [u8], point: Point) -> Bool {
  line.last() == '\n' and point_at(line, 0) == point and word_start(line, 0, 3) == line.size - 1
}

proof fn cut_keeps_integer(line: [u8], text: [u8], at: Int, index: Int) {
  require is_alike(line, text, at), line == text[at..at + line.size], index >= 0

  spec start = word_start(line, 0, index)
  claim integer_at(line, start) == integer_at(text, word_start(text, at, index))

  words_are_alike(line, text, at, index)
}

pub proof fn line_can_be_cut_out(text: [u8], at: Int, point: Point) {
  require at >= 0, point_at(text, at) == point, word_start(text, at, 3) < text.size

  spec line = text[at..word_start(text, at, 3) + 1]
  claim is_line_of(line, point)

  cut_keeps_integer(line, text, at, 0)
  words_are_alike(line, text, at, 3)
}

// Each of the points has a line of this size, one after another.
pub spec fn has_lines_of(text: [u8], start: Int, size: Int, points: [Point]) -> Bool {
  start >= 0
    and size > 0
    and every i, point in points { is_line_at(text, start + i * size, size, point) }
}

pub spec fn is_line_at(text: [u8], at: Int, size: Int, point: Point) -> Bool {
  at + size <= text.size
    and point_at(text, at) == point
    and word_start(text, at, 3) == at + size - 1
}

pub proof fn passes_point(text: [u8], at: Int, point: Point) {
  require at >= 0, point_at(text, at) == point
  claim parse_from(text, at)
    == parse_from(text, word_start(text, at, 3) + 1).after_lines([point], 1)
}

pub proof fn passes_lines(text: [u8], start: Int, size: Int, points: [Point]) {
  require has_lines_of(text, start, size, points)
  decreases points.size
  claim parse_from(text, start)
    == parse_from(text, start + points.size * size).after_lines(points, points.size)

  if points.size > 0 {
    spec last = points.size - 1
    passes_lines(text, start, size, points[..last])
  }
}

proof fn printed_word_reads_back(text: [u8], at: Int, number: Int) {
  spec end = at + signed_decimal(number).size

  require Int.min_value() <= number <= Int.max_value(), 0 <= at, end < text.size
  require text[at..end] == signed_decimal(number), text[end] <= ' '

  claim is_in_word(text, at) and word_end(text, at) == end and integer_at(text, at) == number
}
