// The middle one of three shares, of which the others may be empty.
data Share { below: u16, size: u16, above: u32 }

fn Share.parts(self) -> (u32, u32, u32) {
  size = u32(@size) + 1
  (u32(@below), size, @below + size + @above / 2)
}

fn encode(shares: [Share]) -> List<u8> {
  var encoder = Encoder.new()
  for share in shares {
    (start, size, total) = share.parts()
    encoder.put(start, size, total)
  }

  encoder.finish()
}

fn reads_back(bytes: [u8], shares: [Share]) -> Bool {
  var decoder = Decoder.new(bytes)
  for share in shares {
    (start, size, total) = share.parts()
    is_inside = decoder.get(total, number => {
      if start <= number < start + size { (1, start, size) } else { (0, number, 1) }
    })

    if is_inside == 0 { return false }
  }

  decoder.is_at_end()
}

test "symbols read back, whatever their shares" (shares: List<Share>) {
  expect reads_back(encode(shares), shares)
}

test "bits read back, whatever their chances" (steps: List<(Bool, Chance)>) {
  var encoder = Encoder.new()
  for (bit, chance) in steps { _ = encoder.code(bit, chance) }
  bytes = encoder.finish()

  var decoder = Decoder.new(bytes)
  for (bit, chance) in steps { expect decoder.code(false, chance) == bit }
  expect decoder.is_at_end()
}

test "putting many is like putting each" (shares: List<(u16, u16)>) {
  // Each share is cut to fit.
  fitting = shares.map(((start, size)) => (start, u16(min(max(size, 1), many_total - Int(start)))))
  var plain = Encoder.new(), fast = Encoder.new()
  for (start, size) in fitting { plain.put(start, size, many_total) }
  for batch in fitting.chunks(each(1, 1000)) { fast.put_many(batch.size, i => batch[i]) }
  expect (fast.low, fast.range, fast.output) == (plain.low, plain.range, plain.output)
}

// The middle third, again and again, closes in on one half from below.
test "a carry runs through many words" {
  shares = List.filled(200, Share { below: 1, size: 0, above: 2 })
    + [Share { below: each(0, 2), size: 0, above: 0 }, Share { below: 9, size: 0, above: 0 }]
  expect reads_back(encode(shares), shares)

  var number: List<u8> = [7, 255, 255]
  add_one(edit number)
  expect number == [8, 0, 0]
}

test "input that's too short or too long isn't at its end" {
  shares = List.filled(100, Share { below: 0, size: 0, above: 1000 })
  bytes = encode(shares)
  expect not reads_back(bytes[..bytes.size - 4], shares)
  expect not reads_back(bytes + [0], shares)
}
