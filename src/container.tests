import ./samples

fn to_bytes(header: Header, levels: [Level]) -> List<u8> {
  samples.file_bytes(Encoded { version: each(Version.all), header, levels })
}

fn take_bytes(bytes: [u8], edit position: Int, size: Size) -> List<u8> {
  piece = bytes[position..].first_items(size)
  position += piece.size
  piece
}

fn from_bytes(bytes: [u8], level_count: Int) -> (Header, List<Level>) {
  var position = 0, levels = List<Level>()
  var reader = Reader.open(size => take_bytes(bytes, edit position, size))
  for _ in 0..level_count {
    levels.push(reader.next_level(size => take_bytes(bytes, edit position, size)))
  }

  expect_end(size => take_bytes(bytes, edit position, size))
  (reader.header, levels)
}

const sample_header = Header {
  bounds: Bounds { low: Point { x: -1, y: 2, z: 3 }, high: Point { x: 0, y: 2, z: 4 } },
  point_count: 5,
}

fn sample() -> List<u8> {
  to_bytes(sample_header, [[RunBytes { coded: [1], direct: [2] }], [RunBytes { coded: [3, 4] }]])
}

test "a file reads back" (header: Header, levels: List<Level>) {
  expect from_bytes(to_bytes(header, levels), levels.size) == (header, levels)
}

test "a file that's cut anywhere is refused" {
  bytes = sample()
  for size in 0..bytes.size { expect from_bytes(bytes[..size], 2) fails Problem.cut_short }
}

test "a file with any bit flipped is refused" {
  good = sample()
  for bit in 0..8 * good.size {
    var bytes = copy good
    bytes[bit / 8] ^= u8(1) << (bit % 8)
    expect from_bytes(bytes, 2) fails _
  }
}

test "levels in the wrong order are refused" {
  bytes = sample()
  expect bytes.size == 100
  expect from_bytes(bytes[..68] + bytes[84..] + bytes[68..84], 2) fails Damaged {}
}

test "other files, other versions and extra bytes are told apart" {
  expect from_bytes("1 2 3\n", 0) fails Problem.not_a_scan
  expect from_bytes(concat(["FSO", [3]]), 0) fails Problem.other_version
  expect from_bytes(sample() + [0], 2) fails Problem.extra_bytes
}

test "a file doesn't pass as the other version" {
  var bytes = sample()
  bytes[3] = 3 - bytes[3]
  expect from_bytes(bytes, 2) fails Damaged {}
}

test "impossible contents are refused, even with the right checksum" {
  good = encode_header(sample_header)
  expect decode_header(good + [0]) is none
  expect decode_header(good[24..48] + good[..24] + good[48..]) is none
  expect decode_header(good[..48] + [0, 0, 0, 0]) is none

  // A run that's longer than its level, one with no direct bytes, and a size that never ends.
  level: List<u8> = each([2, 0], [1, 0], List.filled(12, 0x80))
  var bytes = sample()[..68].list(), checksum = bytes.load_le32(64)
  write_block([level], edit checksum, piece => bytes.extend(piece))
  expect from_bytes(bytes, 1) fails Damaged {}
}
