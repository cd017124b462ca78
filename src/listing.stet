// Turns what scan_decoder finds into text: all of a scan's points, or a preview's cubes.
//
// A brick is asked for only when its lines are wanted, so little is ever in memory. The runs take
// turns to give a page of lines each, on all cores.
import parallel
import ./brick_decoder { DecodedBrick, extra_times_at }
import ./decoder { Spot }
import ./keys { Key }
import ./scan_decoder { BrickRuns, Quota, RunReader }
import ./space { Point }
import ./stencil { Page, Stencil }
import ./tree { Damaged, Encoded }
import ./xyz

// The pages of one round have about this many lines in all.
const lines_per_round = 1 << 18

pub type Listing {
  // What follows each line's coordinates.
  ending: Text,
  upper: UpperLines,
  runs: List<RunLister>,
  quota: Quota,
}

// The lines that come from the upper levels. In version 1 that's all of them.
type UpperLines = points(List<List<Spot>>) | cubes(corners: List<Point>)

// Lists each point as many times as it was scanned.
pub fn Listing.of_points(scan: Encoded) -> Listing fails Damaged {
  require scan.levels.size == scan.header.level_count()
  claim if succeeds {
    every run in result.runs { run.keys_left() == [] }
  }

  (spots, runs) = scan_decoder.start_points(scan)
  Listing.new(:points(spots), runs, "\n")
}

// Lists the lowest corner and the side of each cube, at the depth that the levels lead to.
pub fn Listing.of_cubes(scan: Encoded) -> Listing fails Damaged {
  require scan.levels.size <= scan.header.bounds.depth()

  (corners, runs) = scan_decoder.start_cubes(scan)
  Listing.new(:cubes(corners), runs, " {scan.header.bounds.cube_side(scan.levels.size)}\n")
}

fn Listing.new(take upper: UpperLines, take lower: BrickRuns, take ending: Text) -> Listing {
  claim every run in result.runs { run.keys_left() == [] }

  BrickRuns { readers, quota } = take lower
  var runs = List<RunLister>()
  for reader in take readers {
    runs.push(RunLister { reader, stencil: Stencil.new(ending) })
  }

  Listing { ending, upper, runs, quota }
}

// A preview isn't a scan, even if it has no lines.
pub fn Listing.is_empty_scan(self) -> Bool {
  @upper is :points(spots) and spots.all(found => found.is_empty()) and @quota.most == 0
}

// Passes all of the text to `add`.
pub fn Listing.write<E>(edit self, add: fn([u8]) fails E) fails E | Damaged {
  @write_upper_lines(add)
  var pages = List<Page>()
  while @next_round(edit pages) {
    for page in pages { add(page.text()) }
  }
}

// The same, but the other cores make the next pages while `add` takes these. So that can't wait,
// and `pause`, which can, is called every few megabytes.
pub fn Listing.write_ahead<E>(edit self, add: nonblocking fn([u8]) fails E, pause: fn() fails E)
    fails E | Damaged {
  @write_upper_lines(text => {
    add(text)
    pause()
  })

  var pages = List<Page>(), next_pages = List<Page>(), has_pages = true
  while has_pages {
    (_, has_next) = parallel.both_complete(
      () => {
        for page in pages { add(page.text()) }
      },
      () => @next_round(edit next_pages),
    )

    swap(edit pages, edit next_pages)
    has_pages = has_next
    pause()
  }
}

fn Listing.write_upper_lines<E>(self, add: fn([u8]) fails E) fails E {
  var printer = xyz.Printer.new(@ending)
  match @upper {
    :points(by_run) => for spots in by_run {
      for spot in spots {
        for _ in 0..spot.count { printer.print(spot.point, add) }
      }
    }
    :cubes(corners) => for corner in corners { printer.print(corner, add) }
  }

  printer.flush(add)
}

// Replaces the pages with the next from each run. Returns false if they're all empty.
fn Listing.next_round(edit self, edit pages: List<Page>) -> Bool fails Damaged {
  edit runs = @runs[..]
  pages.grow_to(runs.size, Page.new())
  lines_per_page = lines_per_round / max(runs.size, 1)
  parallel.each_index(runs.size, i => runs[i].next_page(lines_per_page, edit pages[i]))
  has_lines = pages.any(page => not page.text().is_empty())
  @quota.check(runs.sum(run => run.reader.points_read), is_at_end: not has_lines)
  has_lines
}

type RunLister {
  reader: RunReader,
  stencil: Stencil,
  brick: DecodedBrick = DecodedBrick {},
  // The brick's next position and repeat, and how many more lines the position before needs.
  next_key: Size = 0,
  next_repeat: Size = 0,
  extra_times: Size = 0,
}
  // The repeats that have been used are those of the positions that have been given.
  claim @brick.has_repeats_in_order()
  claim @next_key <= @brick.keys.size and @next_repeat <= @brick.repeats.size
  claim every i, repeat in @brick.repeats { (i < @next_repeat) == (repeat.index < @next_key) }
  claim every key in @brick.keys { @stencil.covers(key) }

// A key for each of the brick's lines that hasn't been given yet.
spec fn RunLister.keys_left(self) -> [Key] {
  copies(@brick.keys.get(@next_key - 1) else 0, @extra_times) + keys_from(@brick, @next_key)
}

// Each of the brick's positions from `index` on, once and then as many more times as it repeats.
spec fn keys_from(brick: DecodedBrick, index: Int) -> [Key] {
  decreases brick.keys.size - index

  key = brick.keys.get(index) else return []
  [key] + copies(key, extra_times_at(brick, index)) + keys_from(brick, index + 1)
}

spec fn copies(key: Key, count: Int) -> [Key] { range_list(0, max(count, 0)).map(_ => key) }

fn RunLister.next_page(edit self, line_count: Int, edit page: Page) fails Damaged {
  page.clear()
  var batch = List<Key>(), lines_left = line_count
  while lines_left > 0 {
    @next_batch(edit batch)
    if batch.is_empty() {
      if not @reader.has_next() { return @reader.expect_end() }
      @read_brick()
    } else {
      @stencil.print(batch, edit page)
      lines_left -= batch.size
    }
  }
}

fn RunLister.read_brick(edit self) fails Damaged {
  // No line of one brick is dropped, and the next starts with all of its own.
  proved require @keys_left() == []
  claim if succeeds { @keys_left() == keys_from(@brick, 0) }
  claim if succeeds { (old @reader).next_corner() == @stencil.corner }

  (@next_key, @next_repeat) = (0, 0)
  var brick = replace(edit @brick, DecodedBrick {})
  extent = @reader.next(edit brick)
  @stencil.move_to(extent.corner, extent.high, extent.point_count)
  @brick = brick
}

// Replaces the batch with a key for each of the brick's next lines.
fn RunLister.next_batch(edit self, edit batch: List<Key>) {
  claim batch + @keys_left() == (old self).keys_left()
  claim batch.size == stencil.batch_lines or @keys_left() == []
  claim every key in batch { @brick.keys.has(key) }

  batch.clear()
  loop {
    room = stencil.batch_lines - batch.size
    if @extra_times > 0 and room > 0 {
      count = min(@extra_times, room)
      batch.grow_by(count, @brick.keys[@next_key - 1])
      @extra_times -= count
      continue
    }

    repeat = @brick.repeats.get(@next_repeat)
    end = if repeat is some(found) { found.index + 1 } else { @brick.keys.size }
    count = min(end - @next_key, room)
    if count == 0 { return }

    spec last = @next_key + count - 1
    proof passes_single_keys(@brick, @next_key, last)
    prove extra_times_at(@brick, last)
      == if last + 1 == end and repeat is some(found) { Int(found.extra_times) } else { 0 }
    batch.extend(@brick.keys[@next_key..@next_key + count])
    @next_key += count
    if @next_key == end and repeat is some(found) {
      @extra_times = found.extra_times
      @next_repeat += 1
    }
  }
}

proof fn passes_single_keys(brick: DecodedBrick, start: Int, end: Int) {
  require 0 <= start <= end <= brick.keys.size
  require every repeat in brick.repeats { not (start <= repeat.index < end) }
  decreases end - start
  claim keys_from(brick, start) == brick.keys[start..end] + keys_from(brick, end)

  if start < end { passes_single_keys(brick, start + 1, end) }
}
