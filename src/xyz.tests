fn parse(text: [u8], piece_size: Size = piece_bytes) -> List<Point> {
  var parser = Parser.new()
  parser.add(text, piece_size)
  parser.finish()
}

test "what's written reads back the same" (points: List<Point>, piece_size: u8) {
  expect parse(format(points, "\n"), piece_size) == points
}

test "blanks, signs, CR LF and a missing last newline are accepted" {
  expect parse("\n  1\t-2  +3 \r\n \r\n007 0 -0")
    == [Point { x: 1, y: -2, z: 3 }, Point { x: 7, y: 0, z: 0 }]
}

test "the whole range of 64 bits is accepted" {
  expect parse("-9223372036854775808 9223372036854775807 0")
    == [Point { x: Int.min_value(), y: Int.max_value(), z: 0 }]
}

test "a bad line is refused by its number" {
  line = each(
    "1 2",
    "1 2 3 4",
    "1 2 3.5",
    "1,2,3",
    "1 2-3",
    "1 - 3",
    "1 2 3\0",
    "x y z",
    "9223372036854775808 0 0",
    "0 -9223372036854775809 0",
  )
  expect parse("1 2 3\n\n{line}\n4 5 6\nbad\n", each(0, 7, 100)) fails BadLine { number: 3 }
}

test "lines are counted across calls" {
  var parser = Parser.new()
  parser.add("1 2 3\n\n")
  expect parser.add("4 5 6\n7\n") fails BadLine { number: 4 }
}
