// Turns a scan into version 2 of the format: the upper levels of its tree, and then its bricks.
import parallel
import cursor/low_bits
import sorted/numbers
import ./brick_encoder { RunEncoder }
import ./brick_format
import ./bricks { Brick, Bricks }
import ./encoder
import ./keys { Key, brick_bits }
import ./morton
import ./space { Bounds, Offset }
import ./trail { Trail }
import ./tree { Encoded, Header, Level, RunBytes }

part proofs/compressor

// Cubes link to their neighbors by 32-bit positions.
pub data TooManyPoints {}

TooManyPoints is Shown {
  fn text(self) -> LogLine { "a scan can have at most 4,294,967,295 points" }
}

// Only tests pass these, since a small scan would never get them.
pub data Choices {
  run_count: Int? = none,
  is_noisy: Bool? = none,
  max_points: u32 = u32.max_value(),
}

pub fn compress(take trails: List<Trail>, choices: Choices = Choices {}) -> Encoded {
  // Only a scan with too many points is refused, and any other has them all in its header.
  spec scanned = (old trails).sum(trail => trail.size())
  claim fails == (scanned > choices.max_points)
  claim if succeeds { result.header.point_count == scanned }

  // The header has the smallest box that holds every point.
  spec points = trail.points_of(old trails)
  claim if succeeds {
    every point in points { result.header.bounds.contains(point) }
  }

  claim if succeeds and points.size > 0 {
    space.touches_every_side(points, result.header.bounds.low, result.header.bounds.high)
  }

  // No plain bits are written but a run's first 33, and those that keep the rule for direct coding.
  claim never uses low_bits.Writer.put except [
    encoder.write_directly,
    brick_encoder.LevelEncoder.write_directly,
    RunEncoder.new,
  ]

  // Only a trial, whose bytes are dropped, may code less than all of a brick.
  claim never uses RunEncoder.add_brick except [add_whole_brick, trial_size]

  total = trails.sum(trail => trail.size())
  if total > choices.max_points { fail TooManyPoints {} }
  point_count = u32(total)
  bounds = trail.bounds_of(trails)
  scan = Bricks.of(trails, bounds)
  prove every point in trail.points_of(old trails) {
    bounds.offset_of(point).fits(bounds.depth()) and bounds.has_offset(bounds.offset_of(point))
  } by {
    space.point_fits(point, bounds)
  }

  (upper_levels, in_tree) = encode_upper_levels(scan, bounds)

  is_noisy = choices.is_noisy else seems_noisy(scan, in_tree, bounds)
  runs = cut_into_runs(in_tree, choices.run_count else best_run_count(point_count))
  var lower_levels = List.filled(brick_format.brick_depth(bounds) + 1, Level())
  for parts in take parallel.map(runs, run => encode_run(scan, run, bounds, is_noisy)) {
    for i, part in take parts { lower_levels[i].push(part) }
  }

  var levels = upper_levels
  levels.append(lower_levels)
  Encoded { version: :bricks, header: Header { bounds, point_count }, levels }
}

// Returns the levels above the bricks, and the bricks that are still in the tree after them.
fn encode_upper_levels(scan: Bricks, bounds: Bounds) -> (List<Level>, List<Brick>) {
  proved require every offset in scan.scanned {
    offset.fits(bounds.depth()) and bounds.has_offset(offset)
  }

  claim every brick in result.1 { scan.has_brick(brick) }

  var all = scan.list()
  stand_ins = all_stand_ins(scan, all)
  (levels, cubes) =
    encoder.encode_levels(stand_ins, scan.scanned, bounds, brick_format.brick_depth(bounds))

  var found = 0
  all.retain(brick => {
    stays = cubes.get(found) is some(cube)
      and stand_ins[cube.start].cube_corner(brick_bits) == scan.corner(brick)
    found += Int(stays)
    stays
  })

  (levels, all)
}

fn all_stand_ins(scan: Bricks, all: [Brick]) -> List<Offset> {
  proved require scan.has_in_order(all)
  claim are_stand_ins(result, scan, all)

  groups = all.chunks(1024).list()
  prove groups.flat_map(group => group) == all
  by_group = parallel.map(groups, some_bricks => stand_ins_for(scan, some_bricks))
  proof joins_groups(by_group, scan, groups)
  by_group.flatten()
}

// The upper levels only ask whether a cube holds one position, and if so how many times. So two
// positions stand in for any more.
fn stand_ins_for(scan: Bricks, some_bricks: [Brick]) -> List<Offset> {
  proved require scan.has_in_order(some_bricks)
  claim are_stand_ins(result, scan, some_bricks)

  var positions = List<Offset>()
  for i, brick in some_bricks {
    // The positions so far stand in for the bricks so far.
    invariant are_stand_ins(positions, scan, some_bricks[..i])

    spec before = positions
    match scan.two_positions(brick) {
      (first, some(second)) => positions.extend([first, second])
      (only, none) => positions.grow_by(brick.point_count, only)
    }

    spec added = positions[before.size..]
    prove every j in 0..added.size {
      every k in 0..j { morton.is_in_order(added[k], added[j], brick_bits, 64) }
    } by {
      morton.shared_levels_tie(added[k], added[j], brick_bits, brick_bits, 64)
    }

    prove are_stand_ins(added, scan, [brick])
    proof joins_stand_ins(before, added, scan, some_bricks[..i], [brick])
  }

  positions
}

// Each run has to learn for itself, so there are only enough to keep the cores busy.
fn best_run_count(point_count: Int) -> Int {
  if point_count < 1 << 18 {
    1
  } else {
    min(4 * point_count.ceil_div(1 << 23), brick_format.max_runs)
  }
}

// Returns at most `run_count` runs, with about as many points in each.
fn cut_into_runs(all: [Brick], run_count: Int) -> List<[Brick]> {
  claim result.flat_map(run => run) == all

  total = all.sum(brick => Int(brick.point_count))
  var runs = List<[Brick]>(), start = 0, points_before = 0, last_run = 0
  for i, brick in all {
    invariant 0 <= start <= i and runs.flat_map(each => each) == all[..start]

    run = (points_before + brick.point_count / 2) * run_count / total
    if i > 0 and run != last_run {
      runs.push(all[start..i])
      start = i
    }

    last_run = run
    points_before += brick.point_count
  }

  if start < all.size { runs.push(all[start..]) }
  runs
}

fn encode_run(scan: Bricks, run: [Brick], bounds: Bounds, is_noisy: Bool) -> List<RunBytes> {
  proved require every brick in run { scan.has_brick(brick) }

  var coder = RunEncoder.new(bounds, u32(run.size), is_noisy), points = List<Key>()
  for brick in run {
    scan.find_keys(brick, edit points)
    add_whole_brick(edit coder, scan, brick, edit points)
  }

  coder.finish()
}

fn add_whole_brick(edit coder: RunEncoder, scan: Bricks, brick: Brick, edit points: [Key]) {
  // So a position that's alone among these points is alone in the scan.
  proved require scan.has_keys(brick, points)

  coder.add_brick(edit points)
}

// A trial takes no more points than this, and tells nothing with too few.
const max_trial_points = 1 << 15
const min_trial_points = 1 << 6

// A scan is coded several times faster as noisy, so its trial may take this much more space.
const max_percent_larger = 12

// Codes a typical brick both ways.
fn seems_noisy(scan: Bricks, all: [Brick], bounds: Bounds) -> Bool {
  proved require every brick in all { scan.has_brick(brick) }

  brick = typical_brick(all) else return false
  if brick.point_count < min_trial_points { return false }

  var points = List<Key>()
  scan.find_keys(brick, edit points)
  numbers.sort_u32s(edit points)
  sample = points.first_items(max_trial_points)
  sizes = parallel.map([false, true], is_noisy => trial_size(sample, bounds, is_noisy))
  sizes is [some(clean), some(noisy)] and 100 * noisy <= (100 + max_percent_larger) * clean
}

// Half of the points are in bricks that are no larger than this one.
fn typical_brick(all: [Brick]) -> Brick? {
  claim if result is some(brick) { all.has(brick) }

  var by_width = [0; 33]
  for brick in all { by_width[brick.point_count.bit_width()] += brick.point_count }

  var left = by_width.sum() / 2, width = 0
  while width < 32 and by_width[width] <= left {
    left -= by_width[width]
    width += 1
  }

  // Bricks that are within a factor of two count as equal, and the middle one of them is taken.
  var alike_left = all.count(brick => brick.point_count.bit_width() == width) / 2
  all.first_where(brick => {
    alike_left -= Int(brick.point_count.bit_width() == width)
    alike_left < 0
  })
}

// Returns none if it's meant to be noisy, but has no scattered level.
fn trial_size(take points: List<Key>, bounds: Bounds, is_noisy: Bool) -> Int? {
  proved require every key in points { key < 1 << 30 }

  var coder = RunEncoder.new(bounds, 1, is_noisy)
  coder.add_brick(edit points)
  if is_noisy and not coder.has_scattered_level { return none }
  coder.finish().sum(part => part.coded.size + part.direct.size)
}
