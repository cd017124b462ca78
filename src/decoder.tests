import random
import ./samples { Shapes }
import ./tree { Encoded }
import ./version_1

// Small runs give even a small scan several in a level.
type RunSize = u32 where 8 <= it <= 100

fn decode(encoded: Encoded, run_size: u32 = tree.standard_run_size) -> List<Point> {
  var decoder = Decoder.new(encoded.header, run_size)
  for level in encoded.levels { decoder.add_level(level) }
  decoder.finish().join([]).flat_map(spot => List.filled(spot.count, spot.point))
}

fn check_round_trip(points: [Point], run_size: u32 = tree.standard_run_size) {
  decoded = decode(version_1.encode(points, run_size), run_size)
  expect samples.sorted(decoded) == samples.sorted(points)
}

test "decoding returns the same points, with duplicates" (shapes: Shapes, run_size: RunSize) {
  check_round_trip(samples.points_of(shapes), run_size)
}

test "the extreme scans come back" {
  point = Point { x: -5, y: 0, z: 9 }
  check_round_trip([])
  check_round_trip([point])
  check_round_trip(List.filled(1000, point))
  check_round_trip(samples.corners_of_all_space())
  check_round_trip(List.filled_by(512, i => Point { x: i % 8, y: i / 8 % 8, z: i / 64 }), 20)
}

test "every scan of two positions in a row of 9 comes back" {
  check_round_trip([0, each(0..9), each(0..9)].map(z => Point { x: 1, y: 2, z }), 2)
}

test "a header that disagrees with the levels is refused" {
  encoded = version_1.encode([0, 1, 7, 7].map(x => Point { x, y: 0, z: 0 }))
  header = encoded.header
  narrower = Bounds { ..header.bounds, high: Point { x: 6, y: 0, z: 0 } }
  wrong = each(
    Header { ..header, point_count: 1 },
    Header { ..header, point_count: 3 },
    Header { ..header, point_count: 5 },
    Header { ..header, bounds: narrower },
  )
  expect decode(Encoded { ..encoded, header: wrong }) fails Damaged {}
}

test "a level with a run or a byte too many is refused" {
  var encoded = version_1.encode([0, 1, 2, 3].map(x => Point { x, y: 0, z: 0 }))
  edit level = encoded.levels[each(0..3)]
  match each(0..3) {
    0 => level.push(RunBytes { coded: [] })
    1 => level[0].coded.push(0)
    else => level[0].direct.push(0)
  }

  expect decode(encoded) fails Damaged {}
}

// A point's cube, as its place in the grid of cubes whose side is 2^halvings_left.
fn cell_of(point: Point, low: Point, halvings_left: Int) -> (i128, i128, i128) {
  side = i128(1) << halvings_left
  ((i128(point.x) - low.x) / side, (i128(point.y) - low.y) / side, (i128(point.z) - low.z) / side)
}

// Whether no other position is in the point's cube, or in one that touches it.
fn is_isolated(point: Point, points: [Point], low: Point, halvings_left: Int) -> Bool {
  (x, y, z) = cell_of(point, low, halvings_left)
  points.all(other => {
    cell = cell_of(other, low, halvings_left)
    other == point or (cell.0 - x).abs() > 1 or (cell.1 - y).abs() > 1 or (cell.2 - z).abs() > 1
  })
}

test "a position leaves the tree exactly when it's isolated" (shapes: Shapes, run_size: RunSize) {
  points = samples.points_of(shapes)
  distinct_points = Set.of(points).keys()
  encoded = version_1.encode(points, run_size)
  bounds = encoded.header.bounds
  var decoder = Decoder.new(encoded.header, run_size)
  for depth in 0..bounds.depth() {
    decoder.add_level(encoded.levels[depth])
    written_directly = decoder.spots.join([]).map(spot => spot.point)
    isolated = distinct_points.filter(point => {
      is_isolated(point, distinct_points, bounds.low, bounds.depth() - depth)
    })

    expect samples.sorted(written_directly) == samples.sorted(isolated)
  }
}

test "a stray point is written directly, however often it was scanned" {
  stray = Point { x: 1000, y: 3, z: 0 }
  encoded = version_1.encode([Point { x: 0, y: 0, z: 0 }, Point { x: 1, y: 0, z: 0 }, stray, stray])
  var decoder = Decoder.new(encoded.header)
  for level in encoded.levels[..3] { decoder.add_level(level) }
  expect decoder.spots.join([]) == [Spot { point: stray, count: 2 }]

  // Its cube's side is 256, and y needs only two bits.
  expect encoded.levels[2][0].direct == [1000 % 256, 3]
}

fn check_previews(points: [Point], run_size: u32) {
  encoded = version_1.encode(points, run_size)
  var decoder = Decoder.new(encoded.header, run_size)
  for depth, level in encoded.levels {
    expect samples.sorted(decoder.occupied_cubes()) == samples.plain_preview(points, depth).0
    decoder.add_level(level)
  }
}

test "each preview shows precisely the cubes that hold points" (shapes: Shapes, run_size: RunSize) {
  check_previews(samples.points_of(shapes), run_size)
}

test "the extreme scans have the right previews" {
  check_previews([], 10)
  check_previews(List.filled(3, Point { x: -5, y: 0, z: 9 }), 10)
  check_previews(samples.corners_of_all_space(), 10)
}

// Checksums stop accidents, but anyone can forge one. So the decoder has to cope with any bytes.
test "forged levels are refused, or give as many points as the header says" (
  seed: Int,
  run_size: RunSize,
) {
  var rng = random.new(seed)
  original = version_1.encode(
    samples.points_of([
      :slope(x: 0, y: 0, z: 0, spacing: u8(rng.below(9))),
      :cluster(x: 20, y: 9, z: 3, seed: u8(rng.below(256))),
      :repeated(Point { x: -100, y: 77, z: 5 }, times: 3),
    ]),
    run_size,
  )

  var forged = copy original
  edit level = forged.levels[rng.below(forged.levels.size)]
  edit run = level[rng.below(level.size)]
  edit bytes = if run.direct.is_empty() or rng.below(2) == 0 { run.coded } else { run.direct }
  bytes[rng.below(bytes.size)] = u8(rng.below(256))

  var decoder = Decoder.new(forged.header, run_size)
  found = {
    for next in forged.levels {
      _ = decoder.occupied_cubes()
      decoder.add_level(next)
    }

    decoder.finish().join([])
  } catch Damaged(_) {
    return
  }

  expect found.sum(spot => Int(spot.count)) == forged.header.point_count
}
