import random
import ./brick_encoder { RunEncoder }
import ./samples
import ./space { Point }

// Bricks of a scan that has these extents.
data Sample { extent: [u32; 3], bricks: List<List<Key>> }

fn Sample.bounds(self) -> Bounds {
  high = Point { x: @extent[0], y: @extent[1], z: @extent[2] }
  Bounds { low: Point { x: 0, y: 0, z: 0 }, high }
}

// Clumps of every tightness, which may be thin along any axis.
fn any_sample(seed: Int) -> Sample {
  var rng = random.new(seed), extent = [u32(0); 3]
  for edit length in extent { length = u32([0, 1, 5, 100, 1023, 1023, 1023][rng.below(7)]) }
  bricks = List.filled_by(1 + rng.below(3), _ => {
    List.filled(1 + rng.below(3), 0).flat_map(_ => {
      (corner, width) = (extent.map(length => rng.below(length + 1)), 1 << rng.below(8))
      List.filled_by(1 + rng.below(1 << rng.below(8)), _ => {
        at = List.filled_by(3, axis => u32(min(corner[axis] + rng.below(width), extent[axis])))
        keys.of(at[0], at[1], at[2])
      })
    })
  })

  Sample { extent, bricks }
}

fn Sample.encode(self, is_noisy: Bool) -> List<Level> {
  var encoder = RunEncoder.new(@bounds(), u32(@bricks.size), is_noisy)
  var bricks = copy @bricks
  for edit brick in bricks { encoder.add_brick(edit brick) }
  encoder.finish().map(part => [part])
}

// Returns each brick's keys, sorted, and as many times as they were scanned.
fn decode(bounds: Bounds, levels: [Level]) -> List<List<Key>> {
  var decoder = RunDecoder.new(bounds, levels, 0), brick = DecodedBrick {}
  bricks = List.filled_by(decoder.brick_count, _ => {
    decoder.next(edit brick, 1000)
    extras =
      brick.repeats.flat_map(repeat => List.filled(repeat.extra_times, brick.keys[repeat.index]))
    (brick.keys + extras).sorted()
  })

  decoder.expect_end()
  bricks
}

test "bricks read back, with duplicates" (seed: Int, is_noisy: Bool) {
  sample = any_sample(seed)
  expect decode(sample.bounds(), sample.encode(is_noisy))
    == sample.bricks.map(brick => brick.sorted())
}

test "the levels so far give precisely the cubes that hold points" (seed: Int, is_noisy: Bool) {
  sample = any_sample(seed)
  (levels, depth) = (sample.encode(is_noisy), sample.bounds().depth())
  for level_count in 1..=depth {
    size = u32(8).pow(depth - level_count)
    expect decode(sample.bounds(), levels[..level_count])
      == sample.bricks.map(brick => Set.of(brick.map(key => key - key % size)).keys().sorted())
  }
}

// How many cubes apart two positions are along the farthest axis, where a side is 2^halvings_left.
fn distance(a: Key, b: Key, halvings_left: Int) -> Int {
  (p, q) = (samples.cell_of(a >> (3 * halvings_left)), samples.cell_of(b >> (3 * halvings_left)))
  max((p.0 - q.0).abs(), max((p.1 - q.1).abs(), (p.2 - q.2).abs()))
}

test "an isolated position leaves the tree, and one that shares its cube doesn't" (
  seed: Int,
  is_noisy: Bool,
) {
  sample = any_sample(seed)
  (levels, depth) = (sample.encode(is_noisy), sample.bounds().depth())
  positions = Set.of(sample.bricks[0]).keys()
  for level_count in 1..=depth {
    var decoder = RunDecoder.new(sample.bounds(), levels[..level_count], 0), brick = DecodedBrick {}
    decoder.next(edit brick, 1000)

    // A preview leaves them here.
    written_directly = decoder.in_tree
    expect written_directly.all(key => positions.has(key))
    for key in positions {
      others = positions.filter(other => other != key)
      nearest = others.map(other => distance(key, other, depth - level_count + 1)).min() else 2
      if nearest == 0 { expect not written_directly.has(key) }
      if nearest > 1 { expect written_directly.has(key) }
    }
  }
}

test "a brick with more positions than the scan is refused" {
  sample = Sample { extent: [7, 7, 7], bricks: [[0, 1, 2, 500]] }
  levels = sample.encode(each(false, true))
  var decoder = RunDecoder.new(sample.bounds(), levels, 0), brick = DecodedBrick {}
  expect decoder.next(edit brick, 3) fails Damaged {}
}
