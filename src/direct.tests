fn without_low_bits(number: u64, width: Depth) -> u64 {
  if width == 64 { 0 } else { (number >> width) << width }
}

test "a position reads back from its cube's corner" (position: Offset, widths: Widths) {
  var output = Writer.new()
  write(edit output, [position], widths)
  bytes = output.finish()
  expect bytes.size == (widths.x + widths.y + widths.z).ceil_div(8)

  corner = Offset {
    x: without_low_bits(position.x, widths.x),
    y: without_low_bits(position.y, widths.y),
    z: without_low_bits(position.z, widths.z),
  }

  var input = low_bits.reader(bytes)
  expect read(edit input, corner, widths) == position
}

test "bits that run out are refused" {
  var input = low_bits.reader([0xff])
  expect read(edit input, Offset { x: 0, y: 0, z: 0 }, Widths { x: 3, y: 3, z: 3 }) fails Damaged {}
}
