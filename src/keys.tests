test "a key is a position's octants" (x: u16, y: u16, z: u16) {
  position = Offset { x: x % 1024, y: y % 1024, z: z % 1024 }
  key = of(x % 1024, y % 1024, z % 1024)
  for shift in 0..brick_bits {
    expect Int((key >> (3 * shift)) & 7) == position.octant(shift)
  }

  expect to_offset(key) == position
}
