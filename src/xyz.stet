// Reads and writes scans as text, with a line such as "12 -7 300" for each point.
import parallel
import ./layout { Layout }
import ./lines { Parsed }
import ./space { Point }
import ./trail { Trail }

// Working out a layout costs about as much as parsing a few lines, so it's put off for a while
// after one that didn't pay.
const lines_worth_a_try = 4
const lines_between_tries = 32

const piece_points = 1 << 13
const batch_points = 32 * piece_points

pub data BadLine { number: Int }

BadLine is Shown {
  fn text(self) -> LogLine {
    "line {@number}: expected three integers that each fit in 64 bits"
  }
}

// What a piece of text holds, up to its first bad line.
pub data Piece {
  trail: Trail,
  good_lines: Int,
  has_bad_line: Bool,
  lacks_newline: Bool = false,  // The text ends on a point's line, which may have been cut short.
}

pub spec fn Piece.parsed(self) -> Parsed {
  Parsed { points: @trail.points, good_lines: @good_lines, has_bad_line: @has_bad_line }
}

// What the piece will hold once it has the lines from `at` on.
pub spec fn Piece.followed_by(self, text: [u8], at: Int) -> Parsed {
  lines.parse_from(text, at).after_lines(@trail.points, @good_lines)
}

// Collects a scan's pieces, which have to come in order.
pub type Collector {
  trails: List<Trail> = [],
  lines_read: Int = 0,
  pub readonly lacks_newline: Bool = false,
}

pub fn Collector.new() -> Collector { Collector {} }

pub fn Collector.add(edit self, take piece: Piece) fails BadLine {
  @lines_read += piece.good_lines
  if piece.has_bad_line { fail BadLine { number: @lines_read + 1 } }

  // A piece in which no line begins may follow the one that has the last line.
  if piece.lacks_newline { @lacks_newline = true }
  @trails.push(take piece.trail)
}

pub fn Collector.finish(take self) -> List<Trail> { take @trails }

// Makes room for `size` bytes of text that begins like `start`, with a little to spare.
pub fn Piece.new(start: [u8], size: Size) -> Piece {
  claim result.parsed() == Parsed { points: [], good_lines: 0, has_bad_line: false }

  sample = start.first_items(1 << 14)
  line_count = (sample.count(byte => byte == '\n') + 2) * size.ceil_div(max(sample.size, 1))
  Piece {
    trail: Trail.new(min(line_count, size / "0 0 0\n".size)),
    good_lines: 0,
    has_bad_line: false,
  }
}

pub fn parse(text: [u8]) -> Piece {
  claim result.parsed() == lines.parse_from(text, 0)

  var piece = Piece.new(text, text.size)
  piece.add(text)
  piece
}

// The text has to stop at the end of a line, or at the end of the scan.
pub fn Piece.add(edit self, text: [u8]) {
  require not @has_bad_line
  claim @parsed() == (old self).followed_by(text, 0)

  var at: Size = 0, next_try = 0
  while at < text.size {
    invariant not @has_bad_line and @followed_by(text, at) == (old self).followed_by(text, 0)

    start = at
    skip_blanks(text, edit at)
    is_blank = is_line_end(text, at)
    if not is_blank {
      point = parse_point(text, edit at, proof_only(start)) else {
        @has_bad_line = true
        return
      }

      @trail.add(point)
      if at == text.size { @lacks_newline = true }
      proof lines.passes_point(text, start, point)
    }

    at += 1
    @good_lines += 1
    if not is_blank and @good_lines >= next_try and at < text.size {
      proof lines.line_can_be_cut_out(text, start, @trail.last)
      spec known = @trail.points.size
      alike = Layout.of(text[start..at])?.parse_following(text, at, edit @trail) else 0
      proof lines.passes_lines(text, at, at - start, @trail.points[known..])
      at += alike * (at - start)
      @good_lines += alike
      if alike < lines_worth_a_try { next_try = @good_lines + lines_between_tries }
    }
  }
}

// Reads up to the end of the line.
inline fn parse_point(text: [u8], edit at: Size, line: ProofOnly<Int>) -> Point? {
  proved require at <= text.size and at == lines.word_start(text, line, 0)
  claim result == lines.point_at(text, line)
  claim result is none or at == lines.word_start(text, line, 3)

  x = try parse_integer(text, edit at)
  y = try parse_integer(text, edit at)
  z = try parse_integer(text, edit at)
  if is_line_end(text, at) { Point { x, y, z } } else { none }
}

// Reads a word, and the blanks after it.
inline fn parse_integer(text: [u8], edit at: Size) -> Int? {
  claim result == lines.integer_at(text, old at)
  claim at == lines.blanks_end(text, lines.word_end(text, old at))

  start = at
  while at < text.size and text[at] > ' ' { at += 1 }

  word = text[start..at]
  skip_blanks(text, edit at)
  word.to_int()
}

fn skip_blanks(text: [u8], edit at: Size) {
  claim at == lines.blanks_end(text, old at)

  while at < text.size and text[at] is ' ' | '\t' | '\r' { at += 1 }
}

fn is_line_end(text: [u8], at: Size) -> Bool { at >= text.size or text[at] == '\n' }

// Collects points, and formats each batch of them on all cores.
pub type Printer { ending: Text, waiting: List<Point> = [] }

pub fn Printer.new(ending: Str) -> Printer { Printer { ending } }

pub inline fn Printer.print<E>(edit self, point: Point, add: fn([u8]) fails E) fails E {
  @waiting.push(point)
  if @waiting.size == batch_points { @flush(add) }
}

// Call this after the last point.
pub fn Printer.flush<E>(edit self, add: fn([u8]) fails E) fails E {
  pieces = @waiting.chunks(piece_points).list()
  for text in parallel.map(pieces, piece => format(piece, @ending)) { add(text) }
  @waiting.clear()
}

// Returns a line for each point. `ending` follows its coordinates, and includes the newline.
pub fn format(points: [Point], ending: [u8]) -> List<u8> {
  claim result == points.flat_map(point => lines.line_for(point.x, point.y, point.z, ending))

  var text = List<u8>()
  for point in points { add_line(edit text, point, ending) }
  text
}

pub inline fn add_line(edit text: List<u8>, point: Point, ending: [u8]) {
  claim text == old text + lines.line_for(point.x, point.y, point.z, ending)

  text.extend_number(point.x, 10)
  text.push(' ')
  text.extend_number(point.y, 10)
  text.push(' ')
  text.extend_number(point.z, 10)
  text.extend(ending)
}
