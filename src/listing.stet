// Turns a compressed scan's levels into text: all of its points, or a preview's cubes. It can also
// hand over the points themselves, after the same checks.
//
// Bricks are decoded only as their lines are wanted, so little is ever in memory. The runs take
// turns to give a page of lines each, on all cores.
import parallel
import ./brick_decoder { Brick, RunDecoder }
import ./brick_format
import ./decoder { Decoder, Spot }
import ./keys { Key, brick_bits }
import ./space { Bounds, Offset, Point }
import ./stencil { Page, Stencil }
import ./tree { Damaged, Encoded, Level }
import ./xyz

// The pages of one round have about this many lines in all.
const lines_per_round = 1 << 18

pub type Listing {
  // What follows each line's coordinates.
  ending: Text,
  // The lines that come from the upper levels. In version 1 that's all of them.
  corners: List<Point> = [],
  spots: List<List<Spot>> = [],
  runs: List<RunLister> = [],
  // How many of the header's points are left for the runs. They can't give more lines than that,
  // and only a preview's may give fewer.
  points_in_runs: Size = 0,
  is_preview: Bool = false,
}

// Lists each point as many times as it was scanned.
pub fn Listing.of_points(scan: Encoded) -> Listing fails Damaged {
  require scan.levels.size == scan.header.level_count()
  claim if succeeds {
    every run in result.runs { run.keys_left() == [] }
  }

  upper = decode_upper_levels(scan)
  if scan.version is :linked { return Listing { ending: "\n", spots: upper.finish() } }

  runs = list_runs(scan, upper.corners, "\n")
  spots = upper.into_spots()
  upper_points = spots.sum(found => found.sum(spot => i128(spot.count)))
  Listing { ending: "\n", spots, runs, points_in_runs: points_left(scan, upper_points) }
}

// Lists the lowest corner and the side of each cube, at the depth that the levels lead to.
pub fn Listing.of_cubes(scan: Encoded) -> Listing fails Damaged {
  require scan.levels.size <= scan.header.bounds.depth()

  ending = " {scan.header.bounds.cube_side(scan.levels.size)}\n"
  upper = decode_upper_levels(scan)
  if upper_level_count(scan) == scan.levels.size {
    return Listing { ending, corners: upper.occupied_cubes(), is_preview: true }
  }

  corners = upper.lone_cubes(scan.header.bounds.depth() - scan.levels.size)
  points_in_runs = points_left(scan, corners.size)
  runs = list_runs(scan, upper.corners, ending)
  Listing { ending, corners, runs, points_in_runs, is_preview: true }
}

pub fn Listing.is_empty_scan(self) -> Bool {
  not @is_preview and @points_in_runs == 0 and @spots.all(found => found.is_empty())
}

fn points_left(scan: Encoded, used: i128) -> Size fails Damaged {
  Size.of(scan.header.point_count - used) else fail Damaged {}
}

fn upper_level_count(scan: Encoded) -> Int {
  bounds = scan.header.bounds
  match scan.version {
    :linked => scan.levels.size
    :bricks => min(scan.levels.size, bounds.depth() - brick_format.brick_depth(bounds))
  }
}

fn decode_upper_levels(scan: Encoded) -> Decoder fails Damaged {
  var upper = Decoder.new(scan.header)
  for level in scan.levels[..upper_level_count(scan)] { upper.add_level(level) }
  upper
}

// `corners` has every brick's lowest corner.
fn list_runs(scan: Encoded, corners: [Offset], ending: Str) -> List<RunLister> fails Damaged {
  from scan
  claim if succeeds {
    every run in result { run.keys_left() == [] }
  }

  levels = scan.levels[upper_level_count(scan)..]
  run_count = levels[0].size
  if run_count > brick_format.max_runs or levels.any(level => level.size != run_count) {
    fail Damaged {}
  }

  var runs = List<RunLister>(), start = 0
  for run in 0..run_count {
    decoder = RunDecoder.new(scan.header.bounds, levels, run)
    end = start + decoder.brick_count
    runs.push(RunLister {
      decoder,
      header: scan.header,
      corners: corners.slice(start, end) else fail Damaged {},
      stencil: Stencil.new(ending),
    })

    start = end
  }

  if start != corners.size { fail Damaged {} }
  runs
}

// Passes all of the text to `add`.
pub fn Listing.write<E>(edit self, add: fn([u8]) fails E) fails E | Damaged {
  @write_upper_lines(add)
  var pages = List<Page>()
  while @next_round(edit pages) {
    for page in pages { add(page.text()) }
  }
}

// The same, but the other cores make the next pages while `add` takes these. So that can't wait,
// and `pause`, which can, is called every few megabytes.
pub fn Listing.write_ahead<E>(edit self, add: nonblocking fn([u8]) fails E, pause: fn() fails E)
    fails E | Damaged {
  @write_upper_lines(text => {
    add(text)
    pause()
  })

  var pages = List<Page>(), next_pages = List<Page>(), has_pages = true
  while has_pages {
    (_, has_next) = parallel.both_complete(
      () => {
        for page in pages { add(page.text()) }
      },
      () => @next_round(edit next_pages),
    )

    swap(edit pages, edit next_pages)
    has_pages = has_next
    pause()
  }
}

fn Listing.write_upper_lines<E>(self, add: fn([u8]) fails E) fails E {
  var printer = xyz.Printer.new(@ending)
  for corner in @corners { printer.print(corner, add) }
  for spots in @spots {
    for spot in spots {
      for _ in 0..spot.count { printer.print(spot.point, add) }
    }
  }

  printer.flush(add)
}

// Replaces the pages with the next from each run. Returns false if they're all empty.
fn Listing.next_round(edit self, edit pages: List<Page>) -> Bool fails Damaged {
  edit runs = @runs[..]
  pages.grow_to(runs.size, Page.new())
  lines_per_page = lines_per_round / max(runs.size, 1)
  parallel.each_index(runs.size, i => runs[i].next_page(lines_per_page, edit pages[i]))
  lines_given = runs.sum(run => run.lines_given)
  if lines_given > @points_in_runs { fail Damaged {} }
  if pages.any(page => not page.text().is_empty()) { return true }

  if lines_given < @points_in_runs and not @is_preview { fail Damaged {} }
  false
}

// Gives `digest` each of the scan's positions once, with its count, and joins what it returns. It
// gets at most a brick or an upper run at a time, on all cores.
pub fn digest_spots<T: Plain>(scan: Encoded, digest: pure fn([Spot]) -> List<T>) -> List<T>
    fails Damaged {
  require scan.levels.size == scan.header.level_count()

  Listing { spots, runs, points_in_runs, .. } = Listing.of_points(scan)
  var listers = runs, parts = List.filled(listers.size, List<T>())
  parallel.each_index(listers.size, i => listers[i].digest_bricks(digest, edit parts[i]))
  if listers.sum(run => run.lines_given) != points_in_runs { fail Damaged {} }

  // Each part is freed as soon as it's copied.
  parts.append(parallel.map(spots, found => digest(found)))
  var joined = List<T>()
  joined.reserve(parts.sum(part => part.size))
  for part in take parts { joined.append(part) }
  joined
}

type RunLister {
  decoder: RunDecoder,
  header: tree.Header,
  corners: List<Offset>,
  stencil: Stencil,
  bricks_read: Size = 0,
  // This includes all of the latest brick's.
  lines_given: Int = 0,
  brick: Brick = Brick {},
  // The brick's next position and repeat, and how many more lines the position before needs.
  next_key: Size = 0,
  next_repeat: Size = 0,
  extra_times: Size = 0,
}
  // The repeats that have been used are those of the positions that have been given.
  claim @brick.has_repeats_in_order()
  claim @next_key <= @brick.keys.size and @next_repeat <= @brick.repeats.size
  claim every i, repeat in @brick.repeats { (i < @next_repeat) == (repeat.index < @next_key) }
  claim every key in @brick.keys { @stencil.covers(key) }

// A key for each of the brick's lines that hasn't been given yet.
spec fn RunLister.keys_left(self) -> [Key] {
  copies(@brick.keys.get(@next_key - 1) else 0, @extra_times) + keys_from(@brick, @next_key)
}

// Each of the brick's positions from `index` on, once and then as many more times as it repeats.
spec fn keys_from(brick: Brick, index: Int) -> [Key] {
  decreases brick.keys.size - index

  key = brick.keys.get(index) else return []
  [key] + copies(key, extra_times_at(brick, index)) + keys_from(brick, index + 1)
}

spec fn extra_times_at(brick: Brick, index: Int) -> Int {
  if brick.repeats.first_where(repeat => repeat.index == index) is some(found) {
    Int(found.extra_times)
  } else {
    0
  }
}

spec fn copies(key: Key, count: Int) -> [Key] { range_list(0, max(count, 0)).map(_ => key) }

fn RunLister.next_page(edit self, line_count: Int, edit page: Page) fails Damaged {
  page.clear()
  var batch = List<Key>(), lines_left = line_count
  while lines_left > 0 {
    @next_batch(edit batch)
    if batch.is_empty() {
      if @bricks_read == @corners.size { return @decoder.expect_end() }
      @read_brick()
    } else {
      @stencil.print(batch, edit page)
      lines_left -= batch.size
    }
  }
}

fn RunLister.read_brick(edit self) fails Damaged {
  // No line of one brick is dropped, and the next starts with all of its own.
  proved require @keys_left() == []
  claim if succeeds { @keys_left() == keys_from(@brick, 0) }
  claim if succeeds {
    @header.bounds.point_at(@corners[old @bricks_read]) == @stencil.corner
  }

  (@next_key, @next_repeat) = (0, 0)
  most_lines = @header.point_count - @lines_given
  var brick = replace(edit @brick, Brick {})
  @decoder.next(edit brick, most_lines)
  line_count = brick.keys.size + brick.repeats.sum(repeat => Int(repeat.extra_times))
  if line_count > most_lines { fail Damaged {} }

  // A brick may reach outside the scan's bounds, but its positions may not.
  corner = @corners[@bricks_read]
  reach = keys.highest(brick.keys)
  high = Offset { x: corner.x + reach.x, y: corner.y + reach.y, z: corner.z + reach.z }
  @stencil.move_to(
    @header.bounds.point_at(corner) else fail Damaged {},
    @header.bounds.point_at(high) else fail Damaged {},
    line_count,
  )

  @brick = brick
  @bricks_read += 1
  @lines_given += line_count
}

fn RunLister.digest_bricks<T: Plain>(
  edit self,
  digest: pure fn([Spot]) -> List<T>,
  edit digested: List<T>,
) fails Damaged {
  proved require @keys_left() == []

  while @bricks_read < @corners.size {
    @read_brick()
    digested.append(digest(@take_spots()))
  }

  @decoder.expect_end()
}

// Gives the whole of a brick that has just been read, in place of its lines.
fn RunLister.take_spots(edit self) -> List<Spot> {
  claim @keys_left() == []
  claim result.size == @brick.keys.size
  claim every i, key in @brick.keys {
    result[i].point.x == @stencil.corner.x + keys.x_of(key)
      and result[i].point.y == @stencil.corner.y + keys.y_of(key)
      and result[i].point.z == @stencil.corner.z + keys.z_of(key)
      and result[i].count == 1 + extra_times_at(@brick, i)
  }

  corner = @stencil.corner
  var spots = @brick.keys.map(key => {
    (x, y, z) = (corner.x + keys.x_of(key), corner.y + keys.y_of(key), corner.z + keys.z_of(key))
    Spot { point: Point { x, y, z }, count: 1 }
  })

  for repeat in @brick.repeats { spots[repeat.index].count = 1 + repeat.extra_times }
  (@next_key, @next_repeat, @extra_times) = (@brick.keys.size, @brick.repeats.size, 0)
  spots
}

// Replaces the batch with a key for each of the brick's next lines.
fn RunLister.next_batch(edit self, edit batch: List<Key>) {
  claim batch + @keys_left() == (old self).keys_left()
  claim batch.size == stencil.batch_lines or @keys_left() == []
  claim every key in batch { @brick.keys.has(key) }

  batch.clear()
  loop {
    room = stencil.batch_lines - batch.size
    if @extra_times > 0 and room > 0 {
      count = min(@extra_times, room)
      batch.grow_by(count, @brick.keys[@next_key - 1])
      @extra_times -= count
      continue
    }

    repeat = @brick.repeats.get(@next_repeat)
    end = if repeat is some(found) { found.index + 1 } else { @brick.keys.size }
    count = min(end - @next_key, room)
    if count == 0 { return }

    spec last = @next_key + count - 1
    proof passes_single_keys(@brick, @next_key, last)
    prove extra_times_at(@brick, last)
      == if last + 1 == end and repeat is some(found) { Int(found.extra_times) } else { 0 }
    batch.extend(@brick.keys[@next_key..@next_key + count])
    @next_key += count
    if @next_key == end and repeat is some(found) {
      @extra_times = found.extra_times
      @next_repeat += 1
    }
  }
}

proof fn passes_single_keys(brick: Brick, start: Int, end: Int) {
  require 0 <= start <= end <= brick.keys.size
  require every repeat in brick.repeats { not (start <= repeat.index < end) }
  decreases end - start
  claim keys_from(brick, start) == brick.keys[start..end] + keys_from(brick, end)

  if start < end { passes_single_keys(brick, start + 1, end) }
}
