import random
import ./samples

// Parses each of the texts as a piece.
fn parse_pieces(texts: [[u8]]) -> List<Point> {
  var collector = Collector.new()
  for text in texts { collector.add(parse(text)) }
  collector.finish().flat_map(trail => samples.points_on(trail))
}

fn points_in(text: [u8]) -> List<Point> { parse_pieces([text]) }

// The plain version, which takes a line at a time. Returns the points before the first bad line,
// and that line's number.
fn plain_parse(text: [u8]) -> (List<Point>, Int?) {
  var points = List<Point>()
  for i, line in text.split('\n').list() {
    words = line.split_in(blanks).filter(word => not word.is_empty())
    if words.is_empty() { continue }
    numbers = words.filter_map(word => word.to_int())
    if words.size != 3 or numbers.size != 3 { return (points, i + 1) }
    points.push(Point { x: numbers[0], y: numbers[1], z: numbers[2] })
  }

  (points, none)
}

const blanks = ascii_set(" \t\r")

fn check_against_plain(text: [u8]) {
  piece = parse(text)
  bad_line = if piece.has_bad_line { some(piece.good_lines + 1) } else { none }
  (points, expected_bad_line) = plain_parse(text)
  expect bad_line == expected_bad_line
  expect samples.contents_of(piece.trail) == samples.contents_of(samples.trail_of(points))
}

// Lines as a scanner writes them, in which each number wanders from where it starts.
fn wandering_lines(edit rng: random.Rng, count: Int) -> List<u8> {
  starts = [0, 995, -1003, 99_999_990, -43_210_000_001, 10.pow(18) - 5, Int.max_value() - 9999]
  var numbers = List.filled_by(3, _ => starts[rng.below(starts.size)])
  signs = List.filled_by(3, _ => ["", "", "", "+", "00"][rng.below(5)])
  (indent, gap) = (["", "", " "][rng.below(3)], [" ", " ", "\t", "      "][rng.below(4)])
  ending = ["\n", "\r\n", " \n"][rng.below(3)]

  var text = ""
  for _ in 0..count {
    text.add(indent)
    for axis, edit number in numbers {
      number += rng.below(7) - 3
      stray = if rng.below(100) == 0 { rng.below(2000) } else { 0 }
      sign = if number + stray < 0 { "" } else { signs[axis] }
      text.add("{sign}{number + stray}{if axis < 2 { gap } else { ending }}")
    }
  }

  text.into_bytes()
}

test "lines that are laid out alike parse as they do one at a time" (seed: Int, count: u8) {
  var rng = random.new(seed)
  var text = wandering_lines(edit rng, 3 * Int(count)) + wandering_lines(edit rng, 40)
  check_against_plain(text)

  text[rng.below(text.size)] = "/:-+ \n\t0x".bytes[rng.below(9)]
  check_against_plain(text)
}

test "any byte of a line is checked, even among lines that are laid out alike" {
  line = "12345678901 -45 7\n"
  var text = line.repeat(45).into_bytes()
  text[38 * line.size + each(0..line.size)] = each('/', ':', '9', ' ', '-', '\n', 0xb0)
  check_against_plain(text)
}

test "a number that's too large is refused, even among lines that are laid out alike" {
  good = "9223372036854775807 0 0\n".repeat(40)
  expect points_in(good + "9223372036854775808 0 0\n" + good) fails BadLine { number: 41 }
}

test "what's written reads back the same" (points: List<Point>) {
  expect points_in(format(points, "\n")) == points
}

test "blanks, signs, CR LF and a missing last newline are accepted" {
  expect points_in("\n  1\t-2  +3 \r\n \r\n007 0 -0")
    == [Point { x: 1, y: -2, z: 3 }, Point { x: 7, y: 0, z: 0 }]
}

test "the whole range of 64 bits is accepted" {
  expect points_in("-9223372036854775808 9223372036854775807 0")
    == [Point { x: Int.min_value(), y: Int.max_value(), z: 0 }]
}

test "a bad line is refused by its number" {
  line = each(
    "1 2",
    "1 2 3 4",
    "1 2 3.5",
    "1,2,3",
    "1 2-3",
    "1 - 3",
    "1 2 3\0",
    "x y z",
    "9223372036854775808 0 0",
    "0 -9223372036854775809 0",
  )
  expect points_in("1 2 3\n\n{line}\n4 5 6\nbad\n") fails BadLine { number: 3 }
}

test "lines are counted across pieces" {
  expect parse_pieces(["1 2 3\n\n", "4 5 6\n7\n"]) fails BadLine { number: 4 }
}
