// What a scan's text means, a byte at a time. None of this is compiled: the parser and the printer
// are proved against it.
import ./space { Point }

part proofs/lines

// The points before the first bad line, and how many lines come before that one.
pub spec data Parsed { points: List<Point>, good_lines: Int, has_bad_line: Bool }

// Reads the lines from the one that starts at `line`.
pub spec fn parse_from(text: [u8], line: Int) -> Parsed {
  decreases text.size - line

  if not (0 <= line < text.size) {
    return Parsed { points: [], good_lines: 0, has_bad_line: false }
  }

  first_word = word_start(text, line, 0)
  if is_line_end(text, first_word) { return parse_from(text, first_word + 1).after_lines([], 1) }
  point = point_at(text, line) else return Parsed { points: [], good_lines: 0, has_bad_line: true }
  parse_from(text, word_start(text, line, 3) + 1).after_lines([point], 1)
}

pub spec fn Parsed.after_lines(self, points: [Point], count: Int) -> Parsed {
  Parsed { ..self, points: points + @points, good_lines: count + @good_lines }
}

// A line holds a point if it has three words, and each is an integer that fits in 64 bits.
pub spec fn point_at(text: [u8], line: Int) -> Point? {
  x = integer_at(text, word_start(text, line, 0)) else return none
  y = integer_at(text, word_start(text, line, 1)) else return none
  z = integer_at(text, word_start(text, line, 2)) else return none
  if is_line_end(text, word_start(text, line, 3)) { Point { x, y, z } } else { none }
}

pub spec fn integer_at(text: [u8], at: Int) -> Int? {
  if not (0 <= at <= text.size) { return none }
  number = parsed_int(text[at..word_end(text, at)]) else return none
  if Int.min_value() <= number <= Int.max_value() { number } else { none }
}

// Where a line's word starts, counting from 0, or else where its words run out.
pub spec fn word_start(text: [u8], line: Int, index: Int) -> Int {
  decreases index
  claim line <= result <= max(line, text.size)

  blanks_end(
    text,
    if index <= 0 { line } else { word_end(text, word_start(text, line, index - 1)) },
  )
}

pub spec fn word_end(text: [u8], at: Int) -> Int {
  decreases text.size - at
  claim at <= result <= max(at, text.size) and not is_in_word(text, result)
  claim every i in at..result { is_in_word(text, i) }

  if is_in_word(text, at) { word_end(text, at + 1) } else { at }
}

pub spec fn blanks_end(text: [u8], at: Int) -> Int {
  decreases text.size - at
  claim at <= result <= max(at, text.size) and not is_blank(text, result)
  claim every i in at..result { is_blank(text, i) }

  if is_blank(text, at) { blanks_end(text, at + 1) } else { at }
}

pub spec fn is_in_word(text: [u8], at: Int) -> Bool { 0 <= at < text.size and text[at] > ' ' }

pub spec fn is_blank(text: [u8], at: Int) -> Bool {
  0 <= at < text.size and text[at] is ' ' | '\t' | '\r'
}

pub spec fn is_line_end(text: [u8], at: Int) -> Bool { at >= text.size or text.get(at) == '\n' }

// The line that's printed for a point. `ending` includes the newline.
pub spec fn line_for(x: Int, y: Int, z: Int, ending: [u8]) -> [u8] {
  signed_decimal(x) + [' '] + signed_decimal(y) + [' '] + signed_decimal(z) + ending
}

// Printing and then parsing changes no coordinate.
pub proof fn printed_line_reads_back(point: Point) {
  spec line = line_for(point.x, point.y, point.z, "\n")
  claim parse_from(line, 0) == Parsed { points: [point], good_lines: 1, has_bad_line: false }

  spec y_start = signed_decimal(point.x).size + 1
  spec z_start = y_start + signed_decimal(point.y).size + 1
  printed_word_reads_back(line, 0, point.x)
  printed_word_reads_back(line, y_start, point.y)
  printed_word_reads_back(line, z_start, point.z)
  prove word_start(line, 0, 0) == 0
  prove word_start(line, 0, 1) == y_start
  prove word_start(line, 0, 2) == z_start
  passes_point(line, 0, point)
}
