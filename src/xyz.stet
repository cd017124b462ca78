// Reads and writes scans as text, with a line such as "12 -7 300" for each point.
import parallel
import ./space { Point }

// Text is parsed in pieces of about this many bytes, on all cores.
const piece_bytes = 1 << 18

const piece_points = 1 << 13
const batch_points = 32 * piece_points

pub data BadLine { number: Int }

BadLine is Shown {
  fn text(self) -> LogLine {
    "line {@number}: expected three integers that each fit in 64 bits"
  }
}

// Collects a scan's points, as its text arrives.
pub type Parser { points: List<Point> = [], lines_read: Int = 0 }

pub fn Parser.new() -> Parser { Parser {} }

// The text has to stop at the end of a line, or at the end of the scan.
pub fn Parser.add(edit self, text: [u8], piece_size: Size = piece_bytes) fails BadLine {
  for piece in parallel.map(split_at_lines(text, piece_size), lines => parse_piece(lines)) {
    @lines_read += piece.good_lines
    if piece.has_bad_line { fail BadLine { number: @lines_read + 1 } }
    @points.extend(piece.points)
  }
}

pub fn Parser.finish(take self) -> List<Point> { take @points }

fn split_at_lines(text: [u8], piece_size: Size) -> List<[u8]> {
  var pieces = List<[u8]>(), start = 0
  while start < text.size {
    cut = min(start + piece_size, text.size)
    end = min(cut + text[cut..].find_or_end('\n') + 1, text.size)
    pieces.push(text[start..end])
    start = end
  }

  pieces
}

// What a piece of text holds, up to its first bad line.
data Piece { points: List<Point>, good_lines: Int, has_bad_line: Bool }

fn parse_piece(text: [u8]) -> Piece {
  var points = List<Point>(), good_lines = 0, at: Size = 0
  while at < text.size {
    skip_blanks(text, edit at)
    if not is_line_end(text, at) {
      point = parse_point(text, edit at)
        else return Piece { points, good_lines, has_bad_line: true }
      points.push(point)
    }

    at += 1
    good_lines += 1
  }

  Piece { points, good_lines, has_bad_line: false }
}

// Reads up to the end of the line.
inline fn parse_point(text: [u8], edit at: Size) -> Point? {
  x = try parse_integer(text, edit at)
  y = try parse_integer(text, edit at)
  z = try parse_integer(text, edit at)
  if is_line_end(text, at) { Point { x, y, z } } else { none }
}

// Reads a word, and the blanks after it.
inline fn parse_integer(text: [u8], edit at: Size) -> Int? {
  start = at
  while at < text.size and text[at] > ' ' { at += 1 }
  word = text[start..at]
  skip_blanks(text, edit at)
  word.to_int()
}

fn skip_blanks(text: [u8], edit at: Size) {
  while at < text.size and text[at] is ' ' | '\t' | '\r' { at += 1 }
}

fn is_line_end(text: [u8], at: Size) -> Bool { at >= text.size or text[at] == '\n' }

// Collects points, and formats each batch of them on all cores.
pub type Printer { ending: Text, waiting: List<Point> = [] }

pub fn Printer.new(ending: Str) -> Printer { Printer { ending } }

pub inline fn Printer.print<E>(edit self, point: Point, add: fn([u8]) fails E) fails E {
  @waiting.push(point)
  if @waiting.size == batch_points { @flush(add) }
}

// Call this after the last point.
pub fn Printer.flush<E>(edit self, add: fn([u8]) fails E) fails E {
  pieces = @waiting.chunks(piece_points).list()
  for text in parallel.map(pieces, piece => format(piece, @ending)) { add(text) }
  @waiting.clear()
}

// Returns a line for each point. `ending` follows its coordinates, and includes the newline.
pub fn format(points: [Point], ending: [u8]) -> List<u8> {
  var text = List<u8>()
  for point in points {
    text.extend_number(point.x, 10)
    text.push(' ')
    text.extend_number(point.y, 10)
    text.push(' ')
    text.extend_number(point.z, 10)
    text.extend(ending)
  }

  text
}
