fn height(column: Int, row: Int, z: Int) -> Height { Height { square: Square { column, row }, z } }

fn listing_of(comparison: Comparison) -> Text {
  var text = List<u8>()
  comparison.write_listing(piece => text.extend(piece))
  text.utf8_lossy()
}

const earlier = [
  height(-2, 0, 5),
  height(-1, 9, 50),
  height(-1, 10, 50),
  height(0, 0, 7),
  height(2, -1, 0),
]

const later = [
  height(-1, 9, 47),
  height(-1, 10, 52),
  height(0, 0, 7),
  height(0, 1, 7),
  height(1, 0, 7),
]

test "only the squares that both scans cover are listed, if they reach the threshold" {
  (threshold, expected) = each(
    (0, "-10 90 50 47 -3\n-10 100 50 52 2\n0 0 7 7 0\n"),
    (2, "-10 90 50 47 -3\n-10 100 50 52 2\n"),
    (3, "-10 90 50 47 -3\n"),
    (4, ""),
  )
  expect listing_of(Comparison.new(earlier, later, 10, threshold)) == expected
}

test "the threshold changes only the summary's last four lines" {
  (threshold, expected) = each(
    (0, "lowered 1\nraised 1\nvolume-lost 300\nvolume-gained 200\n"),
    (3, "lowered 1\nraised 0\nvolume-lost 300\nvolume-gained 0\n"),
    (4, "lowered 0\nraised 0\nvolume-lost 0\nvolume-gained 0\n"),
  )
  expect Comparison.new(earlier, later, 10, threshold).summary()
    == "compared 3\nonly-old 2\nonly-new 2\n{expected}"
}

test "a corner and a change can pass 64 bits, and a volume 128" {
  side = 1_000_000_000
  column = Int.min_value().floor_div(side)
  high = List.filled_by(40, row => height(column, row, Int.max_value()))
  low = List.filled_by(40, row => height(column, row, Int.min_value()))
  worn = Comparison.new(high, low, side, u64.max_value())
  expect listing_of(worn).lines()[1]
    == "-9223372037000000000 1000000000 9223372036854775807 -9223372036854775808 -18446744073709551615"

  volume = "737869762948382064600000000000000000000"
  expect worn.summary().ends_with("volume-lost {volume}\nvolume-gained 0\n")
  expect Comparison.new(low, high, side, 0)
    .summary()
    .ends_with("volume-lost 0\nvolume-gained {volume}\n")
}

test "a listing of more than one batch has every line, in order" {
  heights = List.filled_by(batch_lines + 5, row => height(0, row, 1))
  expected = heights.map(each => "0 {each.square.row} 1 1 0\n").join("")
  expect listing_of(Comparison.new(heights, heights, 1, 0)) == expected
}
