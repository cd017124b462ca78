// Decodes a compressed scan of either version, and checks it against its header. The upper levels
// are decoded at once, and the bricks only as they're asked for, so few are ever in memory.
import parallel
import ./brick_decoder { DecodedBrick, RunDecoder, extra_times_at }
import ./brick_format
import ./decoder { Decoder, Spot }
import ./keys
import ./space { Offset, Point }
import ./tree { Damaged, Encoded, Header }

// What's left to decode below the upper levels. In version 1 that's nothing.
pub data BrickRuns { readers: List<RunReader> = [], quota: Quota = Quota {} }

// How many points the header leaves for all of the runs. A preview's cube counts as one point.
pub data Quota { fewest: Size = 0, most: Size = 0 }

pub fn Quota.check(self, points_read: Int, is_at_end: Bool) fails Damaged {
  if points_read > @most or (is_at_end and points_read < @fewest) { fail Damaged {} }
}

// Returns the positions that the upper levels give, and the runs that have the rest.
pub fn start_points(scan: Encoded) -> (List<List<Spot>>, BrickRuns) fails Damaged {
  require scan.levels.size == scan.header.level_count()

  upper = decode_upper_levels(scan)
  if scan.version is :linked { return (upper.finish(), BrickRuns {}) }

  readers = open_runs(scan, upper.corners)
  spots = upper.into_spots()
  left = points_left(scan, spots.sum(found => found.sum(spot => i128(spot.count))))
  (spots, BrickRuns { readers, quota: Quota { fewest: left, most: left } })
}

// The same for the lowest corner of each cube, at the depth that the levels lead to.
pub fn start_cubes(scan: Encoded) -> (List<Point>, BrickRuns) fails Damaged {
  require scan.levels.size <= scan.header.bounds.depth()

  upper = decode_upper_levels(scan)
  if upper_level_count(scan) == scan.levels.size { return (upper.occupied_cubes(), BrickRuns {}) }

  corners = upper.lone_cubes(scan.header.bounds.depth() - scan.levels.size)
  quota = Quota { most: points_left(scan, corners.size) }
  (corners, BrickRuns { readers: open_runs(scan, upper.corners), quota })
}

fn points_left(scan: Encoded, used: i128) -> Size fails Damaged {
  Size.of(scan.header.point_count - used) else fail Damaged {}
}

fn upper_level_count(scan: Encoded) -> Int {
  bounds = scan.header.bounds
  match scan.version {
    :linked => scan.levels.size
    :bricks => min(scan.levels.size, bounds.depth() - brick_format.brick_depth(bounds))
  }
}

fn decode_upper_levels(scan: Encoded) -> Decoder fails Damaged {
  var upper = Decoder.new(scan.header)
  for level in scan.levels[..upper_level_count(scan)] { upper.add_level(level) }
  upper
}

// `corners` has every brick's lowest corner.
fn open_runs(scan: Encoded, corners: [Offset]) -> List<RunReader> fails Damaged {
  from scan

  levels = scan.levels[upper_level_count(scan)..]
  run_count = levels[0].size
  if run_count > brick_format.max_runs or levels.any(level => level.size != run_count) {
    fail Damaged {}
  }

  var readers = List<RunReader>(), start = 0
  for run in 0..run_count {
    decoder = RunDecoder.new(scan.header.bounds, levels, run)
    end = start + decoder.brick_count
    readers.push(RunReader {
      decoder,
      header: scan.header,
      corners: corners.slice(start, end) else fail Damaged {},
    })

    start = end
  }

  if start != corners.size { fail Damaged {} }
  readers
}

// Gives one run's bricks in turn, each with its place in the scan.
pub type RunReader {
  decoder: RunDecoder,
  header: Header,
  corners: List<Offset>,
  bricks_read: Size = 0,
  pub readonly points_read: Int = 0,
}

// A brick has this many points in the box from `corner` to `high`, in the scan's coordinates.
pub data Extent { corner: Point, high: Point, point_count: Int }

pub spec fn RunReader.next_corner(self) -> Point? {
  @header.bounds.point_at(try @corners.get(@bricks_read))
}

pub fn RunReader.has_next(self) -> Bool { @bricks_read < @corners.size }

// Replaces `brick` with the next one.
pub fn RunReader.next(edit self, edit brick: DecodedBrick) -> Extent fails Damaged {
  claim brick.has_repeats_in_order()
  claim if succeeds { (old self).next_corner() == result.corner }
  claim if succeeds {
    0 <= result.high.x - result.corner.x < 1024
      and 0 <= result.high.y - result.corner.y < 1024
      and 0 <= result.high.z - result.corner.z < 1024
  }

  claim if succeeds {
    every key in brick.keys {
      result.corner.x + keys.x_of(key) <= result.high.x
        and result.corner.y + keys.y_of(key) <= result.high.y
        and result.corner.z + keys.z_of(key) <= result.high.z
    }
  }

  most_points = @header.point_count - @points_read
  @decoder.next(edit brick, most_points)
  point_count = brick.keys.size + brick.repeats.sum(repeat => Int(repeat.extra_times))
  if point_count > most_points { fail Damaged {} }

  // A brick may reach outside the scan's bounds, but its positions may not.
  corner = @corners[@bricks_read]
  reach = keys.highest(brick.keys)
  high = Offset { x: corner.x + reach.x, y: corner.y + reach.y, z: corner.z + reach.z }
  extent = Extent {
    corner: @header.bounds.point_at(corner) else fail Damaged {},
    high: @header.bounds.point_at(high) else fail Damaged {},
    point_count,
  }

  @bricks_read += 1
  @points_read += point_count
  extent
}

// Call this after the last brick.
pub fn RunReader.expect_end(self) fails Damaged { @decoder.expect_end() }

// Gives `digest` each of the scan's positions once, with its count, and joins what it returns. It
// gets at most a brick or an upper run at a time, on all cores.
pub fn digest_spots<T: Plain>(scan: Encoded, digest: pure fn([Spot]) -> List<T>) -> List<T>
    fails Damaged {
  require scan.levels.size == scan.header.level_count()

  (spots, runs) = start_points(scan)
  var waiting = List<RunReader?>()
  for reader in take runs.readers { waiting.push(reader) }

  // A core moves its reader out of the list, where it would share a cache line with another's.
  var parts = List.filled(waiting.size, List<T>()), counts = List.filled(waiting.size, 0)
  parallel.each_index(waiting.size, i => {
    var reader = waiting[i].take() else panic("each run is read once")
    parts[i] = reader.digest_bricks(digest)
    counts[i] = reader.points_read
  })

  runs.quota.check(counts.sum(), is_at_end: true)

  // Each part is freed as soon as it's copied.
  parts.append(parallel.map(spots, found => digest(found)))
  var joined = List<T>()
  joined.reserve(parts.sum(part => part.size))
  for part in take parts { joined.append(part) }
  joined
}

fn RunReader.digest_bricks<T: Plain>(edit self, digest: pure fn([Spot]) -> List<T>) -> List<T>
    fails Damaged {
  var brick = DecodedBrick {}, digested = List<T>()
  while @has_next() {
    extent = @next(edit brick)
    digested.append(digest(spots_in(brick, extent.corner)))
  }

  @expect_end()
  digested
}

fn spots_in(brick: DecodedBrick, corner: Point) -> List<Spot> {
  proved require brick.has_repeats_in_order()
  claim result.size == brick.keys.size
  claim every i, key in brick.keys {
    result[i].point.x == corner.x + keys.x_of(key)
      and result[i].point.y == corner.y + keys.y_of(key)
      and result[i].point.z == corner.z + keys.z_of(key)
      and result[i].count == 1 + extra_times_at(brick, i)
  }

  var spots = brick.keys.map(key => {
    (x, y, z) = (corner.x + keys.x_of(key), corner.y + keys.y_of(key), corner.z + keys.z_of(key))
    Spot { point: Point { x, y, z }, count: 1 }
  })

  for repeat in brick.repeats { spots[repeat.index].count = 1 + repeat.extra_times }
  spots
}
