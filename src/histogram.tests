import random

fn encode(batches: [List<u8>]) -> List<u8> {
  var histogram = Histogram.new(), coder = Encoder.new()
  for batch in batches { histogram.encode(edit coder, batch) }
  coder.finish()
}

fn check_reads_back(batches: [List<u8>]) {
  coded = encode(batches)
  var histogram = Histogram.new(), coder = Decoder.new(coded)
  var bytes = List.filled(batches.sum(batch => batch.size), u8(0))
  histogram.decode(edit coder, edit bytes)
  expect bytes == batches.flatten() and coder.is_at_end()
}

test "bytes read back, however they're batched" (batches: List<List<u8>>) {
  check_reads_back(batches)
}

test "every byte reads back after a long series of one" {
  check_reads_back([List.filled(100_000, each(0, 100, 255)), List.filled_by(256, i => u8(i))])
}

test "the size is close to the entropy" {
  // That's 3 bits each, or 7,500 bytes in all. Learning may add 1%.
  var rng = random.new(1)
  expect 7500 < encode([List.filled_by(20_000, _ => u8(1) << rng.below(8))]).size < 7575
}
