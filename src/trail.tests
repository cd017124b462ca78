import ./plain_bounds
import ./samples { Shapes }

test "a trail gives back its points, and their bounds" (shapes: Shapes) {
  points = samples.points_of(shapes)
  expect samples.points_on(samples.trail_of(points)) == points
  expect bounds_of([Trail.new(), samples.trail_of(points)]) == plain_bounds.around(points)
}

test "steps are kept up to their limit, even from one end of the range to the other" {
  (start, length) = (each(0, Int.min_value(), Int.max_value()), each(-513, -512, 511, 512))
  first = Point { x: start, y: start, z: start }
  second = each(
    Point { ..first, x: start +% length },
    Point { ..first, y: start +% length },
    Point { ..first, z: start +% length },
  )
  trail = samples.trail_of([first, second])
  expect samples.points_on(trail) == [first, second]
  expect trail.jumps.size == if -512 <= length <= 511 { 1 } else { 2 }
}

test "adding many points is like adding each" (moves: List<(i16, i8, i8)>, far: Nearby) {
  xs: List<Nearby> = [far] + moves.map(move => i32(move.0))
  ys: List<Nearby> = [3] + moves.map(move => 3 * i32(move.1))
  zs: List<Nearby> = [0] + moves.map(move => i32(move.2))
  origin = Point { x: 1 << 40, y: -7, z: 0 }
  points = List.filled_by(xs.size, i => moved(origin, xs[i], ys[i], zs[i]))

  var trail = samples.trail_of(points[..1])
  trail.add_nearby(xs, ys, zs)
  expect samples.contents_of(trail) == samples.contents_of(samples.trail_of(points))
}
