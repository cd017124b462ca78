import ./encoder { Encoded }
import ./samples { Shapes }

// Small runs give even a small scan several in a level.
type RunSize = u32 where 8 <= it <= 100

fn decode(encoded: Encoded, run_size: u32 = tree.standard_run_size) -> List<Point> {
  var decoder = Decoder.new(encoded.header, run_size)
  for level in encoded.levels { decoder.add_level(level) }
  decoder.finish().join([]).flat_map(spot => List.filled(spot.count, spot.point))
}

fn check_round_trip(points: [Point], run_size: u32 = tree.standard_run_size) {
  decoded = decode(encoder.encode(points, run_size), run_size)
  expect samples.sorted(decoded) == samples.sorted(points)
}

test "decoding returns the same points, with duplicates" (shapes: Shapes, run_size: RunSize) {
  check_round_trip(samples.points_of(shapes), run_size)
}

test "the extreme scans come back" {
  point = Point { x: -5, y: 0, z: 9 }
  check_round_trip([])
  check_round_trip([point])
  check_round_trip(List.filled(1000, point))
  check_round_trip(samples.corners_of_all_space())
  check_round_trip(List.filled_by(512, i => Point { x: i % 8, y: i / 8 % 8, z: i / 64 }), 20)
}

test "every scan of two positions in a row of 9 comes back" {
  check_round_trip([0, each(0..9), each(0..9)].map(z => Point { x: 1, y: 2, z }), 2)
}

test "a header that disagrees with the levels is refused" {
  encoded = encoder.encode([0, 1, 7, 7].map(x => Point { x, y: 0, z: 0 }))
  header = encoded.header
  narrower = Bounds { ..header.bounds, high: Point { x: 6, y: 0, z: 0 } }
  wrong = each(
    Header { ..header, point_count: 1 },
    Header { ..header, point_count: 3 },
    Header { ..header, point_count: 5 },
    Header { ..header, bounds: narrower },
  )
  expect decode(Encoded { ..encoded, header: wrong }) fails Damaged {}
}

test "a level with a run or a byte too many is refused" {
  var encoded = encoder.encode([0, 1, 2, 3].map(x => Point { x, y: 0, z: 0 }))
  edit level = encoded.levels[each(0..3)]
  if each(false, true) { level.push([]) } else { level[0].push(0) }
  expect decode(encoded) fails Damaged {}
}
