// Why each span of the sorted list is a whole cube.
part of encoder

spec fn is_cube(sorted: [Offset], span: Span, halvings_left: Int) -> Bool {
  0 <= halvings_left <= 64 and span.start < span.end <= sorted.size and every i in 0..sorted.size {
    (span.start <= i < span.end) == sorted[i].shares_cube(sorted[span.start], halvings_left)
  }
}

proof fn octants_ascend(sorted: [Offset], cube: Span, halvings_left: Depth, shift: Shift) {
  require halvings_left <= shift,
    morton.is_sorted(sorted, halvings_left),
    is_cube(sorted, cube, shift + 1)

  spec points = sorted[cube.start..cube.end]
  claim every j in 0..points.size {
    every i in 0..j { points[i].octant(shift) <= points[j].octant(shift) }
  } by {
    morton.shared_levels_tie(points[i], points[j], halvings_left, shift + 1, 64)
  }
}

proof fn octant_is_cube(sorted: [Offset], cube: Span, shift: Shift, start: Int, end: Int) {
  require is_cube(sorted, cube, shift + 1), 0 <= start < end <= cube.end - cube.start

  spec points = sorted[cube.start..cube.end]

  require every i in 0..points.size {
    (start <= i < end) == (points[i].octant(shift) == points[start].octant(shift))
  }

  spec part = Span { start: cube.start + u32(start), end: cube.start + u32(end) }
  claim is_cube(sorted, part, shift)

  prove every i in 0..sorted.size {
    (part.start <= i < part.end) == sorted[i].shares_cube(sorted[part.start], shift)
  } by {
    morton.part_has_octant(sorted[i], sorted[part.start], shift)
  }
}

proof fn one_stand_in_is_one_position(
  sorted: [Offset],
  scanned: [Offset],
  cube: Span,
  halvings_left: Depth,
  size: Depth,
) {
  require stands_for(sorted, scanned, halvings_left),
    halvings_left <= size,
    is_cube(sorted, cube, size)

  spec points = sorted[cube.start..cube.end]
  spec only = sorted[cube.start]

  require every point in points { point == only }

  claim every other in scanned {
    if other.shares_cube(only, size) { other == only }
  }

  claim scanned.count_of(only) == points.size

  prove every other in scanned {
    if other.shares_cube(only, size) {
      other == only and sorted.count_of(other) == scanned.count_of(other)
    }
  } by {
    prove every a in sorted {
      if a.shares_cube(other, halvings_left) { a == only }
    } by {
      morton.larger_cube_is_shared(a, other, halvings_left, size)
    }
  }

  prove points.count_of(only) == points.size
}
