// Scans for tests, and plain ways to compare them.
import random
import ./container
import ./keys { Key }
import ./morton
import ./plain_bounds
import ./space { Bounds, Offset, Point }
import ./trail { Trail, Triple }
import ./tree { Encoded }

// Generated points are nearly always far apart, so these shapes make cubes that touch.
pub type Shape =
  | lone(Point)
  | pair(Point, gap: u8)
  | repeated(Point, times: u8)
  | cluster(x: i8, y: i8, z: i8, seed: u8)
  | slope(x: i8, y: i8, z: i8, spacing: u8)

pub type Shapes = List<Shape> where it.size <= 6

pub fn points_of(shapes: [Shape]) -> List<Point> {
  shapes.flat_map(shape => match shape {
    :lone(point) => [point]
    :pair(point, gap) => [point, Point { ..point, y: point.y ^ gap }]
    :repeated(point, times) => List.filled(times, point)
    :cluster(x, y, z, seed) => {
      var rng = random.new(seed)
      List.filled_by(30, _ => Point {
        x: x + rng.below(5),
        y: y + rng.below(5),
        z: z + rng.below(5),
      })
    }
    :slope(x, y, z, spacing) => List.filled_by(36, i => {
      Point { x: x + i % 6 * (spacing % 9), y: y + i / 6 * (spacing % 9), z: z + i % 6 }
    })
  })
}

// A rough patch across the corner of eight bricks, with repeats and strays. It may be flat.
pub fn patch(seed: Int) -> List<Point> {
  var rng = random.new(seed)
  (width, height) = (2 << rng.below(8), 1 << rng.below(6))
  origin = [0, -1000, 43_210_980_000][rng.below(3)]
  points = List.filled_by(1 + rng.below(200), _ => {
    (spread_x, spread_z) = if rng.below(30) == 0 {
      (2000, 60 * height - 59)
    } else {
      (width, height)
    }

    Point {
      x: origin + 1024 - spread_x / 2 + rng.below(spread_x),
      y: origin + 1024 - width / 2 + rng.below(width),
      z: origin + 1024 - spread_z / 2 + rng.below(spread_z),
    }
  })

  lowest = Point { x: origin, y: origin, z: origin + 1024 * Int(height == 1) }
  points + points.first_items(rng.below(5)) + [lowest]
}

pub fn sorted(points: [Point]) -> List<Point> { points.sorted_by(p => (p.x, p.y, p.z)) }

pub fn trail_of(points: [Point]) -> Trail {
  var made = Trail.new()
  for point in points { made.add(point) }
  made
}

// All that a trail stores. It has no `==`, since it has a field for proofs.
pub fn contents_of(kept: Trail) -> ((List<Triple>, List<Point>), Point, Bounds) {
  (kept.into_parts(), kept.last, trail.bounds_of([kept]))
}

// Follows the trail a step at a time.
pub fn points_on(take followed: Trail) -> List<Point> {
  (steps, jumps) = followed.into_parts()
  var point = Point { x: 0, y: 0, z: 0 }, jumps_made = 0
  steps.map(step => {
    if step == trail.jump {
      point = jumps[jumps_made]
      jumps_made += 1
    } else {
      (x, y, z) = trail.parts_of(step)
      point = Point {
        x: point.x +% (Int(x) - trail.step_bias),
        y: point.y +% (Int(y) - trail.step_bias),
        z: point.z +% (Int(z) - trail.step_bias),
      }
    }

    point
  })
}

pub fn file_bytes(scan: Encoded) -> List<u8> {
  var bytes = List<u8>()
  container.write(scan, piece => bytes.extend(piece))
  bytes
}

// In Morton order.
pub fn sorted_offsets(points: [Point]) -> List<Offset> {
  bounds = plain_bounds.around(points)
  var offsets = points.map(point => bounds.offset_of(point))
  morton.sort(edit offsets, 0, bounds.depth(), offset => offset)
  offsets
}

pub fn corners_of_all_space() -> List<Point> {
  ends = [Int.min_value(), Int.max_value()]
  List.filled_by(8, i => Point { x: ends[i % 2], y: ends[i / 2 % 2], z: ends[i / 4] })
}

// What a preview has to show, worked out from the spec alone.
pub fn plain_preview(points: [Point], depth: Int) -> (List<Point>, i128) {
  if points.is_empty() { return ([], 1) }
  axes = [points.map(p => p.x), points.map(p => p.y), points.map(p => p.z)]
  lows = axes.map(axis => i128(axis.sorted()[0]))

  var side = i128(1)
  for i, axis in axes {
    while axis.any(value => value >= lows[i] + side) { side *= 2 }
  }

  for _ in 0..depth {
    if side > 1 { side /= 2 }
  }

  corners = points.map(p => Point {
    x: Int(p.x - (p.x - lows[0]) % side),
    y: Int(p.y - (p.y - lows[1]) % side),
    z: Int(p.z - (p.z - lows[2]) % side),
  })

  (sorted(Set.of(corners).keys()), side)
}

// The height at each covered square's lowest corner, worked out from the read-me's words alone.
pub fn plain_heights(points: [Point], side: Int, min_points: Int) -> Map<(i128, i128), Int> {
  var heights = Map<(i128, i128), Int>()
  for corner, inside in points.group_by(
    p => (multiple_below(p.x, side), multiple_below(p.y, side))
  ) {
    if inside.size >= min_points {
      heights[corner] = inside.map(p => p.z).sorted()[(inside.size - 1) / 2]
    }
  }

  heights
}

fn multiple_below(number: Int, side: Int) -> i128 { i128(number) - (number % side + side) % side }

// Sorted cubes of a brick, which straddle the edges of cells, of blocks and of the brick.
pub fn cubes_at_edges(seed: Int) -> List<Key> {
  var rng = random.new(seed)
  corner = List.filled_by(3, _ => [0, 5, 60, 507][rng.below(4)])
  cubes = List.filled_by(rng.below(80), _ => {
    at = corner.map(low => u32(low + rng.below(5)))
    keys.of(at[0], at[1], at[2])
  })

  Set.of(cubes).keys().sorted()
}

pub type Cell = (Int, Int, Int)

pub fn cell_of(cube: Key) -> Cell { (keys.x_of(cube), keys.y_of(cube), keys.z_of(cube)) }

pub fn share_block(a: Cell, b: Cell) -> Bool {
  [(a.0, b.0), (a.1, b.1), (a.2, b.2)].all(((p, q)) => p.floor_div(64) == q.floor_div(64))
}
