// The plain version of `trail.bounds_of`, which only tests use. It isn't in a .tests file, so that
// its claim is proved.
import ./space { Bounds, Point }

must not panic

// An empty scan gets a box around the origin.
pub fn around(points: [Point]) -> Bounds {
  claim every point in points { result.contains(point) }

  var low = points.first() else Point { x: 0, y: 0, z: 0 }
  var high = low
  for point in points {
    low = Point { x: min(low.x, point.x), y: min(low.y, point.y), z: min(low.z, point.z) }
    high = Point { x: max(high.x, point.x), y: max(high.y, point.y), z: max(high.z, point.z) }
  }

  Bounds { low, high }
}
