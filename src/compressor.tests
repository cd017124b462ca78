import random
import ./decoder { Decoder, Spot }
import ./samples
import ./space { Point }

fn compress_points(points: [Point], choices: Choices = Choices {}) -> Encoded {
  compress([samples.trail_of(points)], choices)
}

// A slope of 60 x 60 points, which are up to `noise` from their places.
fn slope(spacing: Int, noise: Int) -> List<Point> {
  var rng = random.new(1)
  List.filled_by(3600, i => Point {
    x: i % 60 * spacing + rng.below(noise + 1),
    y: i / 60 * spacing + rng.below(noise + 1),
    z: i % 60 * spacing / 5 + rng.below(noise + 1),
  })
}

test "a scan is coded as noisy only if that costs little" {
  (points, is_noisy) = each((slope(7, 10), true), (slope(1, 0), false), (slope(4, 0), false))
  expect compress_points(points) == compress_points(points, Choices { is_noisy })
}

test "a stray point is written directly above the bricks, however often it was scanned" {
  stray = Point { x: 1 << 20, y: 3, z: 0 }
  scan = compress_points([Point { x: 0, y: 0, z: 0 }, stray, Point { x: 1, y: 0, z: 0 }, stray])
  var upper = Decoder.new(scan.header)
  for level in scan.levels[..11] { upper.add_level(level) }
  expect upper.corners == [Offset { x: 0, y: 0, z: 0 }]
  expect upper.into_spots().join([]) == [Spot { point: stray, count: 2 }]
}

test "runs have every brick once, in order" (sizes: List<u16>, wanted: u8) {
  all = List.filled_by(sizes.size, i => Brick {
    start: u32(i),
    end: 0,
    point_count: u32(sizes[i]) + 1,
  })

  runs = cut_into_runs(all, Int(wanted) + 1)
  expect runs.flat_map(run => run.list()) == all
  expect runs.size <= Int(wanted) + 1 and runs.all(run => run.size > 0)
}

// slow/too-many.sh tries the real limit.
test "a scan is refused if it has too many points, counting duplicates and every trail" {
  point = Point { x: 1, y: 2, z: 3 }
  trails = [samples.trail_of([point, point]), Trail.new(), samples.trail_of([point])]
  expect compress(trails, Choices { max_points: 3 }).header.point_count == 3
  expect compress(trails, Choices { max_points: 2 }) fails TooManyPoints {}
  expect "{TooManyPoints {}}"
    == "a scan can have at most {Int(Choices {}.max_points).with_commas()} points"
}

test "the largest scan has no more runs than a decoder takes" {
  expect best_run_count(u32.max_value()) <= brick_format.max_runs
}

// A round trip still passes after a change to a model, but rangers' old files wouldn't decode.
test "version 2 of the format hasn't changed" {
  (is_noisy, size, checksum) = each((false, 9300, 0x14e930eb), (true, 10_792, 0x3ef25b8e))
  points = slope(20, 12) + slope(1, 1) + List.filled(6, Point { x: -1 << 40, y: 77, z: 5 })
  bytes = samples.file_bytes(compress_points(points, Choices { is_noisy, run_count: 2 }))

  // The last checksum covers every block.
  expect bytes.size == size and bytes.load_le32(bytes.size - 4) == checksum
}
