// Reads and writes scans as text, with a line such as "12 -7 300" for each point.
import parallel
import ./layout { Layout }
import ./space { Point }
import ./trail { Trail }

// Working out a layout costs about as much as parsing a few lines, so it's put off for a while
// after one that didn't pay.
const lines_worth_a_try = 4
const lines_between_tries = 32

const piece_points = 1 << 13
const batch_points = 32 * piece_points

pub data BadLine { number: Int }

BadLine is Shown {
  fn text(self) -> LogLine {
    "line {@number}: expected three integers that each fit in 64 bits"
  }
}

// What a piece of text holds, up to its first bad line.
pub data Piece { trail: Trail, good_lines: Int, has_bad_line: Bool }

// Collects a scan's pieces, which have to come in order.
pub type Collector { trails: List<Trail> = [], lines_read: Int = 0 }

pub fn Collector.new() -> Collector { Collector {} }

pub fn Collector.add(edit self, take piece: Piece) fails BadLine {
  @lines_read += piece.good_lines
  if piece.has_bad_line { fail BadLine { number: @lines_read + 1 } }
  @trails.push(take piece.trail)
}

pub fn Collector.finish(take self) -> List<Trail> { take @trails }

// Makes room for `size` bytes of text that begins like `start`, with a little to spare.
pub fn Piece.new(start: [u8], size: Size) -> Piece {
  sample = start.first_items(1 << 14)
  lines = (sample.count(byte => byte == '\n') + 2) * size.ceil_div(max(sample.size, 1))
  Piece { trail: Trail.new(min(lines, size / "0 0 0\n".size)), good_lines: 0, has_bad_line: false }
}

pub fn parse(text: [u8]) -> Piece {
  var piece = Piece.new(text, text.size)
  piece.add(text)
  piece
}

// The text has to stop at the end of a line, or at the end of the scan.
pub fn Piece.add(edit self, text: [u8]) {
  require not @has_bad_line

  var at: Size = 0, next_try = 0
  while at < text.size {
    start = at
    skip_blanks(text, edit at)
    is_blank = is_line_end(text, at)
    if not is_blank {
      point = parse_point(text, edit at) else {
        @has_bad_line = true
        return
      }

      @trail.add(point)
    }

    at += 1
    @good_lines += 1
    if not is_blank and @good_lines >= next_try and at < text.size {
      alike = Layout.of(text[start..at])?.parse_following(text, at, edit @trail) else 0
      at += alike * (at - start)
      @good_lines += alike
      if alike < lines_worth_a_try { next_try = @good_lines + lines_between_tries }
    }
  }
}

// Reads up to the end of the line.
inline fn parse_point(text: [u8], edit at: Size) -> Point? {
  x = try parse_integer(text, edit at)
  y = try parse_integer(text, edit at)
  z = try parse_integer(text, edit at)
  if is_line_end(text, at) { Point { x, y, z } } else { none }
}

// Reads a word, and the blanks after it.
inline fn parse_integer(text: [u8], edit at: Size) -> Int? {
  start = at
  while at < text.size and text[at] > ' ' { at += 1 }
  word = text[start..at]
  skip_blanks(text, edit at)
  word.to_int()
}

fn skip_blanks(text: [u8], edit at: Size) {
  while at < text.size and text[at] is ' ' | '\t' | '\r' { at += 1 }
}

fn is_line_end(text: [u8], at: Size) -> Bool { at >= text.size or text[at] == '\n' }

// Collects points, and formats each batch of them on all cores.
pub type Printer { ending: Text, waiting: List<Point> = [] }

pub fn Printer.new(ending: Str) -> Printer { Printer { ending } }

pub inline fn Printer.print<E>(edit self, point: Point, add: fn([u8]) fails E) fails E {
  @waiting.push(point)
  if @waiting.size == batch_points { @flush(add) }
}

// Call this after the last point.
pub fn Printer.flush<E>(edit self, add: fn([u8]) fails E) fails E {
  pieces = @waiting.chunks(piece_points).list()
  for text in parallel.map(pieces, piece => format(piece, @ending)) { add(text) }
  @waiting.clear()
}

// Returns a line for each point. `ending` follows its coordinates, and includes the newline.
pub fn format(points: [Point], ending: [u8]) -> List<u8> {
  var text = List<u8>()
  for point in points { add_line(edit text, point, ending) }
  text
}

pub inline fn add_line(edit text: List<u8>, point: Point, ending: [u8]) {
  text.extend_number(point.x, 10)
  text.push(' ')
  text.extend_number(point.y, 10)
  text.push(' ')
  text.extend_number(point.z, 10)
  text.extend(ending)
}
