import ./plain_bounds

fn on_x_axis(xs: [Int]) -> List<Point> { xs.map(x => Point { x, y: 0, z: 0 }) }

test "the bounding cube is the smallest whose side is a power of two" {
  expect plain_bounds.around([]).depth() == 0
  expect plain_bounds.around(on_x_axis([7, 7])).depth() == 0
  expect plain_bounds.around(on_x_axis([4, -3])).depth() == 3
  expect plain_bounds.around(on_x_axis([5, -3])).depth() == 4
  expect plain_bounds.around(on_x_axis([Int.min_value(), Int.max_value()])).depth() == 64
}

test "an offset outside the box has no point" {
  bounds = plain_bounds.around(on_x_axis([-3, 4]))
  expect bounds.point_at(Offset { x: 7, y: 0, z: 0 }) == Point { x: 4, y: 0, z: 0 }
  expect bounds.point_at(Offset { x: 8, y: 0, z: 0 }) is none
  expect bounds.point_at(Offset { x: 0, y: u64.max_value(), z: 0 }) is none
}

test "an octant takes one bit from each axis" {
  offset = Offset { x: 0b001, y: 0b011, z: 0b100 }
  expect [offset.octant(0), offset.octant(1), offset.octant(2)] == [3, 2, 4]
}
