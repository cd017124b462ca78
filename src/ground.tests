import ./compressor { Choices }
import ./samples { Shapes }
import ./version_1

fn compress(points: [Point]) -> Encoded { compressor.compress([samples.trail_of(points)]) }

// As (x, y, z), where x and y are a square's lowest corner.
fn found_heights(scan: Encoded, side: Side, min_points: Int = 1) -> List<(i128, i128, Int)> {
  heights(scan, Survey { side, min_points }).map(height => {
    (i128(height.square.column) * side, i128(height.square.row) * side, height.z)
  })
}

fn check_heights(points: [Point], scan: Encoded, side: Side, min_points: Int) {
  plain = samples.plain_heights(points, side, min_points)
  expect found_heights(scan, side, min_points) == plain.map(((x, y), z) => (x, y, z)).sorted()
}

test "a square includes its low edges, and not its high ones" {
  (at, corner) = each((-11, -20), (-10, -10), (-1, -10), (0, 0), (9, 0), (10, 10))
  expect found_heights(compress([Point { x: at, y: 5, z: 7 }]), 10) == [(corner, 0, 7)]
  expect found_heights(compress([Point { x: 5, y: at, z: 7 }]), 10) == [(0, corner, 7)]
}

test "a height is the lower median, with repeats and isolated points counted" {
  (zs, median): (List<Int>, Int) = each(
    ([5], 5),
    ([9, 5], 5),
    ([9, 5, 7], 7),
    ([1, 2, 3, 1 << 40], 2),
    ([1, 2, 9, 9, 9], 9),
    ([1, 2, 1 << 40, 1 << 40, 1 << 40], 1 << 40),
    ([Int.max_value(), Int.min_value()], Int.min_value()),
  )
  scan = compress(zs.map(z => Point { x: 3, y: 3, z }))
  expect found_heights(scan, 10, zs.size) == [(0, 0, median)]
  expect found_heights(scan, 10, zs.size + 1) == []
}

test "any scan has the same heights as in a plain model" (
  shapes: Shapes,
  side: Side,
  min_points: u8,
  is_noisy: Bool,
) {
  points = samples.points_of(shapes)
  scan = each(
    compressor.compress([samples.trail_of(points)], Choices { run_count: 3, is_noisy }),
    version_1.encode(points),
  )
  check_heights(points, scan, side, 1 + min_points % 4)
}

test "a square that lies across several bricks and runs gets one height" (seed: Int, side: u8) {
  points = samples.patch(seed)
  scan = compressor.compress([samples.trail_of(points)], Choices { run_count: 4 })
  check_heights(points, scan, Int(side) + 1, each(1, 3))
}

test "the corners of all space have their squares" {
  points = samples.corners_of_all_space()
  check_heights(points, compress(points), each(1, 2, 3, 10, 1_000_000_000), each(1, 2, 3))
}
