// These test scan_decoder too, since its positions and a listing's lines have to agree.
import random
import ./compressor { Choices }
import ./keys { brick_bits }
import ./samples { Shapes, patch }
import ./space { Bounds }
import ./tree { Header }
import ./version_1

// These give even a small scan several runs, and both kinds of level.
type RunCount = Int where 1 <= it <= 4

fn compress(points: [Point], is_noisy: Bool, run_count: RunCount = 3) -> Encoded {
  trails = points.chunks(50).map(piece => samples.trail_of(piece))
  compressor.compress(trails, Choices { run_count, is_noisy })
}

fn sorted_lines(take listing: Listing) -> List<Text> {
  var text = List<u8>()
  listing.write(piece => text.extend(piece))
  text.utf8_lossy().lines().map(line => "{line}").sorted()
}

fn point_lines(scan: Encoded) -> List<Text> { sorted_lines(Listing.of_points(scan)) }

fn cube_lines(scan: Encoded, depth: Int) -> List<Text> {
  sorted_lines(Listing.of_cubes(Encoded { ..scan, levels: scan.levels[..depth] }))
}

fn digested_points(scan: Encoded) -> List<Point> {
  spots = scan_decoder.digest_spots(scan, found => copy found)
  samples.sorted(spots.flat_map(spot => List.filled(spot.count, spot.point)))
}

fn check_round_trip(points: [Point], scan: Encoded) {
  expect point_lines(scan) == points.map(p => "{p.x} {p.y} {p.z}").sorted()
  expect digested_points(scan) == samples.sorted(points)
}

// Bricks only come into it at the last ten depths.
fn check_previews(points: [Point], scan: Encoded) {
  deepest = scan.header.bounds.depth()
  for depth in max(deepest - brick_bits - 1, 0)..=deepest {
    (corners, side) = samples.plain_preview(points, depth)
    expect cube_lines(scan, depth) == corners.map(p => "{p.x} {p.y} {p.z} {side}").sorted()
  }
}

test "any scan comes back, with duplicates" (shapes: Shapes, is_noisy: Bool, runs: RunCount) {
  points = samples.points_of(shapes)
  check_round_trip(points, compress(points, is_noisy, runs))
}

test "a patch comes back, and has the right previews" (seed: Int, is_noisy: Bool, runs: RunCount) {
  points = patch(seed)
  scan = compress(points, is_noisy, runs)
  check_round_trip(points, scan)
  check_previews(points, scan)
}

test "both versions list the same points and cubes" (shapes: Shapes, is_noisy: Bool, depth: u8) {
  points = samples.points_of(shapes)
  (scan, plain) = (compress(points, is_noisy), version_1.encode(points))
  expect scan.header == plain.header
  expect point_lines(scan) == point_lines(plain)
  expect digested_points(scan) == digested_points(plain)

  wanted = depth % (plain.header.bounds.depth() + 1)
  expect cube_lines(scan, wanted) == cube_lines(plain, wanted)
}

test "the extreme scans come back, and have the right previews" {
  point = Point { x: -5, y: 0, z: 9 }
  top = Int.max_value()
  points: List<Point> = each(
    [],
    [point],
    List.filled(1000, point),
    List.filled(600, point) + List.filled(257, Point { ..point, x: -4 }),
    samples.corners_of_all_space(),
    samples.corners_of_all_space()
      .flat_map(corner => [corner, Point { ..corner, x: corner.x ^ 1 }]),
    List.filled_by(40, i => Point { x: top - 37 * i, y: -top + i, z: top }),
    List.filled_by(512, i => Point { x: i % 8, y: i / 8 % 8, z: i / 64 }),
  )
  scan = compress(points, each(false, true))
  check_round_trip(points, scan)
  check_previews(points, scan)
}

test "a position that's repeated fills pages of a limited size" {
  points =
    [Point { x: 0, y: 0, z: 0 }] + List.filled(lines_per_round + 5, Point { x: 1, y: 0, z: 0 })
  scan = compressor.compress([samples.trail_of(points)])
  var listing = Listing.of_points(scan), sizes = List<Int>()
  listing.write(page => sizes.push(page.size))
  expect sizes.filter(size => size > 0) == [6 * lines_per_round, 6 * 6]
}

test "the order of the points doesn't change the file" (seed: Int) {
  points = patch(seed)
  expect compressor.compress([samples.trail_of(points)])
    == compressor.compress(points.reversed().chunks(7).map(piece => samples.trail_of(piece)))
}

test "a header that disagrees with the bricks is refused" {
  scan = compress([0, 1, 7, 7].map(x => Point { x, y: 0, z: 0 }), each(false, true))
  header = scan.header
  wrong = each(
    Header { ..header, point_count: 1 },
    Header { ..header, point_count: 3 },
    Header { ..header, point_count: 5 },
    Header { ..header, bounds: Bounds { ..header.bounds, high: Point { x: 6, y: 0, z: 0 } } },
  )
  expect point_lines(Encoded { ..scan, header: wrong }) fails Damaged {}
  expect digested_points(Encoded { ..scan, header: wrong }) fails Damaged {}
}

test "a stray point that's counted more often than the whole scan is refused before it's listed" {
  stray = Point { x: 1 << 20, y: 0, z: 0 }
  scan = compress([Point { x: 0, y: 0, z: 0 }] + List.filled(1000, stray), false)
  forged = Encoded { ..scan, header: Header { ..scan.header, point_count: 2 } }
  expect Listing.of_points(forged) fails Damaged {}
}

test "a level of bricks with a run or a byte too many, or too few, is refused" {
  var scan = compress([0, 1, 2, 3].map(x => Point { x, y: 0, z: 0 }), each(false, true))
  edit level = scan.levels[each(0..3)]
  match each(0..5) {
    0 => level.push(level[0])
    1 => level[0].coded.push(0)
    2 => level[0].direct.push(0)
    3 => level[0].coded.pop()
    else => level.clear()
  }

  expect point_lines(scan) fails Damaged {}
  expect digested_points(scan) fails Damaged {}
}

// Counts the lines that are given, even if the scan is then refused.
fn lines_given(scan: Encoded) -> Int {
  var count = 0
  {
    is_whole = scan.levels.size == scan.header.level_count()
    var listing = if is_whole { Listing.of_points(scan) } else { Listing.of_cubes(scan) }
    listing.write(text => count += text.count(byte => byte == '\n'))
  } catch Damaged(_) {}

  count
}

// So `info` says how much room a listing can take.
test "no listing has more lines than the header has points" (
  shapes: Shapes,
  seed: Int,
  is_noisy: Bool,
  runs: RunCount,
) {
  var rng = random.new(seed)
  points = samples.points_of(shapes) + patch(seed)
  scan = if rng.below(4) == 0 { version_1.encode(points) } else { compress(points, is_noisy, runs) }
  levels = scan.levels[..scan.levels.size - min(each(0, 1, 5, 11), scan.levels.size)]
  honest = lines_given(Encoded { ..scan, levels })
  for claimed in [honest - 1, rng.below(honest)] {
    header = Header { ..scan.header, point_count: u32(max(claimed, 1)) }
    expect lines_given(Encoded { ..scan, header, levels }) <= header.point_count
  }
}

// Checksums stop accidents, but anyone can forge one. So the decoder has to cope with any bytes.
test "forged bricks are refused, or give as many points as the header says" (
  seed: Int,
  is_noisy: Bool,
) {
  var rng = random.new(seed), forged = compress(patch(seed), is_noisy)
  depth = rng.below(forged.levels.size)
  edit level = forged.levels[depth]
  if level.is_empty() { return }
  edit run = level[rng.below(level.size)]
  edit bytes = if run.direct.is_empty() or rng.below(2) == 0 { run.coded } else { run.direct }
  if rng.below(4) == 0 {
    bytes.fill(255)
  } else {
    bytes[rng.below(bytes.size)] = u8(rng.below(256))
  }

  _ = cube_lines(forged, min(depth + 1, forged.levels.size - 1)) catch Damaged(_) {}
  lines = point_lines(forged) catch Damaged(_) {
    expect digested_points(forged) fails Damaged {}
    return
  }

  expect lines.size == forged.header.point_count
  check_round_trip(digested_points(forged), forged)
}
