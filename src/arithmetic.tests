import random

data Step { bit: Bool, chance: Chance }

fn encode(steps: [Step]) -> List<u8> {
  var encoder = Encoder.new()
  for step in steps { _ = encoder.code(step.bit, step.chance) }
  encoder.finish()
}

fn reads_back(bytes: [u8], steps: [Step]) -> Bool {
  var decoder = Decoder.new(bytes)
  for step in steps {
    if decoder.code(false, step.chance) != step.bit { return false }
  }

  decoder.is_at_end()
}

test "bits read back, whatever their chances" (steps: List<Step>) {
  expect reads_back(encode(steps), steps)
}

test "a long series of wrong predictions reads back" {
  steps = List.filled(300, Step { bit: each(false, true), chance: each(0, 1, 32_768, 65_535) })
  expect reads_back(encode(steps), steps)
}

// Without carries, an interval that keeps straddling a word's boundary shrinks to two numbers.
test "bits read back when the interval is as narrow as it can be" {
  var encoder = Encoder.new(), steps = List<Step>()
  while encoder.interval.high - encoder.interval.low > 1 {
    chance: Chance = if encoder.interval.split(32_768) == (1 << 63) - 1 { 16_384 } else { 32_768 }
    if encoder.interval.split(chance) == (1 << 63) - 1 { break }
    bit = encoder.code(encoder.interval.split(chance) >= 1 << 63, chance)
    steps.push(Step { bit, chance })
  }

  expect encoder.output.is_empty() and encoder.interval.high - encoder.interval.low < 4
  steps.extend(List.filled(70, Step { bit: each(false, true), chance: each(0, 65_535) }))
  expect reads_back(encode(steps), steps)
}

test "the size is close to the entropy" {
  // One bit in 16 is set, which is 0.337 bits of information each, or 843 bytes in all.
  var rng = random.new(1)
  steps = List.filled_by(20_000, _ => Step { bit: rng.below(16) == 0, chance: 4096 })
  expect 800 < encode(steps).size < 890
}

test "input that's too short or too long isn't at its end" {
  steps = List.filled(100, Step { bit: true, chance: 1000 })
  bytes = encode(steps)
  expect not reads_back(bytes[..bytes.size - 4], steps)
  expect not reads_back(bytes + [0], steps)
}
