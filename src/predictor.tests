import crc
import random
import ./range_coder { Decoder, Encoder }

data Cube { around: Surroundings, octant: Octant, occupancy: Occupancy }

fn encode(cubes: [Cube]) -> List<u8> {
  var predictor = Predictor.new(), coder = Encoder.new()
  for cube in cubes {
    _ = predictor.code(edit coder, cube.around, cube.octant, cube.occupancy)
  }

  coder.finish()
}

fn check_reads_back(cubes: [Cube]) {
  bytes = encode(cubes)
  var predictor = Predictor.new(), coder = Decoder.new(bytes)
  for cube in cubes {
    expect predictor.code(edit coder, cube.around, cube.octant, 0) == cube.occupancy
  }

  expect coder.is_at_end()
}

// The cube has one neighbor, just before it along x.
fn after(neighbor: Occupancy, occupancy: Occupancy) -> Cube {
  around = Surroundings { below: 0, beside: 0b11_000, above: 0, earlier: [neighbor, 0, 0] }
  Cube { around, octant: 0, occupancy }
}

test "occupancies read back" (cubes: List<Cube>) { check_reads_back(cubes) }

test "every occupancy reads back, after the predictor has become sure of one" {
  cubes = List.filled(30_000, after(1, 0x0f)) + List.filled_by(256, i => after(1, u8(i)))
  check_reads_back(cubes)
}

test "a cube that continues its neighbor's surface costs little" {
  // A floor or a ceiling, at random. Without the clue that's 250 bytes.
  var rng = random.new(1)
  cubes = List.filled_by(2000, _ => {
    surface: Occupancy = if rng.below(2) == 0 { 0x0f } else { 0xf0 }
    after(surface, surface)
  })

  expect encode(cubes).size < 50
}

test "any scores give every value a share, and a total that fits" (scores: Row) {
  shares = shares_of(each(scores, [i16.min_value(); 32], [i16.max_value(); 32]), 16)
  ends = running_totals(shares)
  for k in 0..16 {
    expect shares[k] > 0 and ends[k] == shares[..k + 1].sum(share => Int(share))
  }

  expect ends[15] < 1 << 27
}

// Only a large scan gets near the final rate.
test "the format hasn't changed" {
  var rng = random.new(1)
  cubes = List.filled_by(150_000, i => after(u8(i % 7), u8(1 + rng.below(1 << (i % 7)))))
  expect crc.crc32(0, encode(cubes)) == 0xcdab7344
}
