import crc
import random

fn encode(bytes: [u8]) -> List<u8> {
  var histogram = Histogram.new(), coder = Encoder.new()
  histogram.encode(edit coder, bytes)
  coder.finish()
}

fn check_reads_back(bytes: [u8]) {
  coded = encode(bytes)
  var histogram = Histogram.new(), coder = Decoder.new(coded)
  expect bytes.map(_ => histogram.decode(edit coder)) == bytes and coder.is_at_end()
}

test "bytes read back" (bytes: List<u8>) { check_reads_back(bytes) }

test "any input decodes to some bytes" (coded: List<u8>) {
  input = each(coded, List.filled(40, u8(255)))
  var histogram = Histogram.new(), coder = Decoder.new(input)
  for _ in 0..100 { _ = histogram.decode(edit coder) }
}

test "every byte reads back after a long series of one" {
  check_reads_back(List.filled(150_000, u8(each(0, 100, 255))) + List.filled_by(256, i => u8(i)))
}

test "the size is close to the entropy" {
  // That's 3 bits each, or 7,500 bytes in all. Learning that the others never come may add 2%.
  var rng = random.new(1)
  expect 7500 < encode(List.filled_by(20_000, _ => u8(1) << rng.below(8))).size < 7650
}

// Only a large scan gets as far as halving the counts.
test "the format hasn't changed" {
  var rng = random.new(1)
  coded = encode(List.filled_by(70_000, i => u8(rng.below(1 + i / 300))))
  expect crc.crc32(0, coded) == 0x31363d86
}
