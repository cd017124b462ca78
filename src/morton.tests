import ./plain_bounds
import ./samples
import ./space { Bounds, Point }

// The octants that lead to a position, from the bounding cube down.
fn path(offset: Offset) -> List<Int> { List.filled_by(64, level => offset.octant(63 - level)) }

test "sorting orders positions by their paths" (numbers: List<(u64, u64, u64)>, shift: Shift) {
  var offsets = numbers.map(((x, y, z)) => Offset { x: x >> shift, y: y >> shift, z: z >> shift })
  expected = offsets.sorted_by(offset => path(offset))
  sort(edit offsets, 0, 64 - shift, offset => offset)
  expect offsets == expected
}

test "the sort is right on either side of the depth that one key holds" {
  top = (1 << each(20, 21, 22)) - 1
  values = [top, 0, top / 2 + 1, 1, top / 2]
  points =
    List.filled_by(250, i => Point { x: values[i % 5], y: values[i / 5 % 5], z: values[i / 50] })
  bounds = plain_bounds.around(points)
  expect samples.sorted_offsets(points)
    == points.map(point => bounds.offset_of(point)).sorted_by(offset => path(offset))
}

test "every bit of every axis counts" {
  var expected = List<Offset>()
  for shift in 0..64 {
    bit = u64(1) << shift
    expected.push(Offset { x: bit, y: 0, z: 0 })
    expected.push(Offset { x: 0, y: bit, z: 0 })
    expected.push(Offset { x: 0, y: 0, z: bit })
  }

  var offsets = expected.reversed()
  sort(edit offsets, 0, 64, offset => offset)
  expect offsets == expected
}

test "a cube splits into the parts that have points" {
  cube = [
    Offset { x: 0, y: 0, z: 0 },
    Offset { x: 1, y: 1, z: 0 },
    Offset { x: 2, y: 0, z: 2 },
    Offset { x: 3, y: 3, z: 3 },
    Offset { x: 3, y: 3, z: 3 },
  ]
  var parts = List<(Int, Int, Int)>()
  for_each_part(cube, 1, (octant, start, end) => parts.push((octant, start, end)))
  expect parts == [(0, 0, 2), (5, 2, 3), (7, 3, 5)]
}
