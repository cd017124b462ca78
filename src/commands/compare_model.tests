// `compare` against a plain model, on made-up seasons.
import big
import random
import server/scenarios { CommandResult, run_command }
import ../ground { Rectangle }
import ../main { with_seasons }
import ../samples { Shapes }
import ../space { Point }
import ../xyz
import ./seasons { cut_warning, no_square_warning, summary_of }

// ## The model

// What `compare` has to print, without `--summary` and with it, from the read-me's words alone.
fn plain_comparison(
  earlier: [Point],
  later: [Point],
  side: Int,
  min_points: Int,
  threshold: Int,
) -> (Text, Text) {
  old_heights = samples.plain_heights(earlier, side, min_points)
  new_heights = samples.plain_heights(later, side, min_points)
  var lines = "", compared = 0
  for (x, y) in old_heights.keys().sorted() {
    (some(was), some(now)) = (old_heights.get((x, y)), new_heights.get((x, y))) else continue
    compared += 1
    change = i128(now) - was
    if change >= threshold or change <= -threshold { lines.add("{x} {y} {was} {now} {change}\n") }
  }

  only_old = old_heights.count((corner, _) => not new_heights.has(corner))
  only_new = new_heights.count((corner, _) => not old_heights.has(corner))
  (lines, summary_of([compared, only_old, only_new].map(n => "{n}") + totals_of(lines, side)))
}

// The summary's last four numbers, worked out from a listing's text.
fn totals_of(lines: Str, side: Int) -> List<Text> {
  changes = lines.lines().map(line => i128.parse(line.words().list()[4]))
  groups = [changes.filter(change => change < 0), changes.filter(change => change > 0)]
  volumes = groups.map(group => {
    var volume = big.Integer.from_int(0)
    for change in group {
      volume = volume.add(big.Integer.from_i128(change.abs() * side * side))
    }

    "{volume}"
  })

  groups.map(group => "{group.size}") + volumes
}

fn swapped(line: Str) -> Text {
  [x, y, was, now, change] = line.words().list() else panic("a line has five numbers")
  "{x} {y} {now} {was} {-i128.parse(change)}\n"
}

// The points of the squares that have no ground outside the rectangle.
fn plain_crop(points: [Point], side: Int, within: Rectangle) -> List<Point> {
  points.filter(p => {
    (x, y) = (i128(p.x) - p.x.floor_mod(side), i128(p.y) - p.y.floor_mod(side))
    [x, x + side - 1].all(at => within.low_x <= at < within.high_x)
      and [y, y + side - 1].all(at => within.low_y <= at < within.high_y)
  })
}

// Each edge moves inward to the nearest multiple of the side.
fn plain_warning(within: Rectangle, side: Int) -> Text {
  (lows, highs) = ([within.low_x, within.low_y], [within.high_x, within.high_y])
  if lows.all(at => at % side == 0) and highs.all(at => at % side == 0) { return "" }
  from_here = lows.map(at => i128(at) + (side - at.floor_mod(side)) % side)
  up_to = highs.map(at => i128(at) - at.floor_mod(side))
  if up_to[0] - from_here[0] < side or up_to[1] - from_here[1] < side { return no_square_warning }
  cut_warning("{from_here[0]},{from_here[1]},{up_to[0]},{up_to[1]}")
}

// ## The tests

// Most of the ground is still there a season later, at about the same height.
fn weathered(points: [Point], seed: Int) -> List<Point> {
  var rng = random.new(seed)
  points.filter_map(p => {
    if rng.below(4) == 0 { return none }
    Point { ..p, z: if rng.below(20) == 0 { ~p.z } else { p.z ^ rng.below(8) } }
  })
}

fn as_text(points: [Point]) -> Text { xyz.format(points, "\n").utf8_lossy() }

// Two made-up seasons, and the options to compare them with.
data Trial { earlier: List<Point>, later: List<Point>, side: Int, min_points: Int, threshold: Int }

fn Trial.new(
  shapes: Shapes,
  added: Shapes,
  seed: Int,
  side: Int,
  min_points: Int,
  threshold: Int,
) -> Trial {
  earlier = samples.points_of(shapes) + samples.patch(seed)
  later = weathered(earlier, seed) + samples.points_of(added)
  Trial { earlier, later, side, min_points, threshold }
}

// Checks the listing, the summary and the swapped listing against the plain model, for each
// rectangle. None stands for the whole site.
fn Trial.check(self, rectangles: [Rectangle?]) {
  with_seasons(as_text(@earlier), as_text(@later), () => {
    for rectangle in rectangles {
      var options = "--cell {@side} --min-points {@min_points} --threshold {@threshold}"
      var was = @earlier, now = @later, stderr = ""
      if rectangle is some(within) {
        options += " --within {within}"
        (was, now) = (plain_crop(was, @side, within), plain_crop(now, @side, within))
        stderr = plain_warning(within, @side)
      }

      (lines, summary) = plain_comparison(was, now, @side, @min_points, @threshold)
      expect run_command("compare old.fso new.fso {options}")
        == CommandResult { stdout: lines, stderr }
      expect run_command("compare old.fso new.fso {options} --summary")
        == CommandResult { stdout: summary, stderr }
      expect run_command("compare new.fso old.fso {options}").stdout
        == lines.lines().map(line => swapped(line)).join("")
    }
  })
}

test "any two seasons compare as in a plain model, and swapping them negates each change" (
  shapes: Shapes,
  added: Shapes,
  seed: Int,
  any_side: ground.Side,
) with scenarios {
  var rng = random.new(seed)
  side = if rng.below(3) == 0 { any_side } else { 1 + rng.below(40) }
  (min_points, threshold) = (1 + rng.below(3), rng.below(4))
  Trial.new(shapes, added, seed, side, min_points, threshold).check([none])
}

// Its edges pass near two of the points, and run between squares or cut through them.
fn rectangle_among(points: [Point], side: Int, edit rng: random.Rng) -> Rectangle {
  ends = List.filled_by(2, _ => points[rng.below(points.size)])
  [(low_x, high_x), (low_y, high_y)] = [ends.map(p => p.x), ends.map(p => p.y)].map(places => {
    edges = places.sorted().map(at => {
      i128(at)
        - at.floor_mod(side) * rng.below(2)
        + side * (rng.below(3) - 1)
        + [0, 0, -1, 1][rng.below(4)]
    })

    low = Int(edges[0].clamp(Int.min_value(), Int.max_value() - 1))
    (low, Int(edges[1].clamp(low + 1, Int.max_value())))
  }) else panic("there are two axes")

  Rectangle { low_x, low_y, high_x, high_y }
}

test "within any rectangle, two seasons compare as if nothing outside it had been scanned" (
  shapes: Shapes,
  added: Shapes,
  seed: Int,
  any_side: ground.Side,
) with scenarios {
  var rng = random.new(seed)
  side = if rng.below(6) == 0 { any_side } else { 1 + rng.below(1 << rng.below(6)) }
  (min_points, threshold) = (1 + rng.below(2), rng.below(4))
  trial = Trial.new(shapes, added, seed, side, min_points, threshold)
  trial.check(
    List.filled_by(4, _ => some(rectangle_among(trial.earlier + trial.later, side, edit rng)))
  )
}

// The other points move the bounding cube and the bricks, and change which points are isolated.
test "a square's line is the same whatever lies outside it" (outside: Shapes, seed: Int, side: u8)
    with scenarios {
  var rng = random.new(seed)
  size = Int(side) + 1
  inside = List.filled_by(2 + rng.below(20), _ => {
    Point { x: -1 - rng.below(size), y: rng.below(size), z: rng.below(2 << rng.below(20)) }
  })

  (earlier, later) = (inside[..inside.size / 2], inside[inside.size / 2..])
  others = samples.points_of(outside).filter(p => not (-size <= p.x < 0 and 0 <= p.y < size))
  (line, _) = plain_comparison(earlier, later, size, 1, 0)
  with_seasons(as_text(others + earlier), as_text(weathered(others, seed) + later), () => {
    lines = run_command("compare old.fso new.fso --cell {size}").stdout.lines()
    expect lines.filter(each => each.starts_with("{-size} 0 ")) == [line.trim()]
  })
}
