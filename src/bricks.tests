import ./plain_bounds
import ./samples { Shapes }

fn check_bricks(points: [Point], trail_size: Int) {
  bounds = plain_bounds.around(points)
  bricks = Bricks.of(points.chunks(trail_size).map(piece => samples.trail_of(piece)), bounds)
  expected = samples.sorted_offsets(points)
    .chunks_by(offset => offset.cube_corner(brick_bits))
    .map(offsets => offsets.list())

  expect bricks.list().size == expected.size
  for i, brick in bricks.list() {
    var found: List<Key> = [1]
    bricks.find_keys(brick, edit found)
    corner = bricks.corner(brick)
    expect brick.point_count == found.size
    expect expected[i] == found.sorted().map(key => {
      moved(corner, trail.triple(keys.x_of(key), keys.y_of(key), keys.z_of(key)), 0)
    })

    (first, other) = bricks.two_positions(brick)
    expect expected[i].has(first)
    if other is some(second) {
      expect second != first and expected[i].has(second)
    } else {
      expect expected[i].all(offset => offset == first)
    }
  }
}

test "each brick gets its own points" (shapes: Shapes, trail_size: u8) {
  check_bricks(samples.points_of(shapes), Int(trail_size) + 1)
}

test "a walk may cross between bricks in any direction" (moves: List<(i8, i8, i8)>) {
  var at = Point { x: 1024, y: 1024, z: 1024 }
  walk = moves.map(((x, y, z)) => {
    at = Point { x: at.x + 4 * Int(x), y: at.y + 4 * Int(y), z: at.z + 4 * Int(z) }
    at
  })

  check_bricks([Point { x: 0, y: 0, z: 0 }] + walk, 50)
}

test "a step may cross from one end of the range to the other" {
  check_bricks(samples.corners_of_all_space(), 8)
}
