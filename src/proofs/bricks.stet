// Why the piles have each of a scan's points, as many times as it was scanned.
part of bricks

// ## Places

spec fn is_jump_or_move(from: Offset, step: Triple, to: Offset) -> Bool {
  step == trail.jump or (trail.is_triple(step) and to == moved(from, step, step_bias))
}

proof fn measures_step(from: Point, step: Triple, to: Point, bounds: Bounds) {
  require trail.is_step(from, step, to)
  claim bounds.offset_of(to) == moved(bounds.offset_of(from), step, step_bias)
}

proof fn measures_steps(steps: [Triple], points: [Point], bounds: Bounds) {
  require steps.size == points.size
  require every i in 1..steps.size {
    steps[i] == trail.jump or trail.is_step(points[i - 1], steps[i], points[i])
  }

  spec offsets = offsets_of(points, bounds)
  claim every i in 1..steps.size { is_jump_or_move(offsets[i - 1], steps[i], offsets[i]) } by {
    if steps[i] != trail.jump { measures_step(points[i - 1], steps[i], points[i], bounds) }
  }
}

proof fn place_holds_offset(offset: Offset) {
  spec corner = offset.cube_corner(brick_bits)
  claim moved(corner, place_of(offset), 0) == offset by bits
  claim trail.is_triple(place_of(offset)) and corner.cube_corner(brick_bits) == corner by bits
}

// One addition moves along all three axes, and a spare bit is set if that leaves the brick.
proof fn one_sum_moves(from: Offset, step: Triple, to: Offset) {
  require is_jump_or_move(from, step, to)

  spec place =
    u64(place_of(from)) +% (u64(step) -% u64(trail.triple(step_bias, step_bias, step_bias)))
  claim if (place | step) & (u64(trail.triple(1, 1, 1)) << brick_bits) == 0 {
    step != trail.jump and place == place_of(to) and to.shares_cube(from, brick_bits)
  } by bits
}

// ## One trail

spec fn corners_of(piles: [Pile]) -> [Offset] { piles.map(pile => pile.corner) }

spec fn are_distinct(corners: [Offset]) -> Bool {
  every j in 0..corners.size {
    every i in 0..j { corners[i] != corners[j] }
  }
}

// The places of those of the first `count` offsets that are in one brick.
spec fn places_in(offsets: [Offset], corner: Offset, count: Int) -> [Triple] {
  require count <= offsets.size
  decreases count

  if count <= 0 { return [] }
  (before, last) = (places_in(offsets, corner, count - 1), offsets[count - 1])
  if last.cube_corner(brick_bits) == corner { before + [place_of(last)] } else { before }
}

proof fn places_count_offsets(offsets: [Offset], corner: Offset, count: Int) {
  require 0 <= count <= offsets.size
  decreases count

  spec places = places_in(offsets, corner, count)
  claim places.size == 0 or any i in 0..count { offsets[i].cube_corner(brick_bits) == corner }
  claim every place in places { trail.is_triple(place) }
  claim every offset: Offset {
    if offset.cube_corner(brick_bits) == corner {
      places.count_of(place_of(offset)) == offsets[..count].count_of(offset)
    }
  } by {
    place_holds_offset(offset)
    if count > 0 { place_holds_offset(offsets[count - 1]) }
  }

  if count > 0 {
    places_count_offsets(offsets, corner, count - 1)
    place_holds_offset(offsets[count - 1])
  }
}

spec fn is_visit(offsets: [Offset], start: Int, end: Int, corner: Offset) -> Bool {
  0 <= start <= end <= offsets.size
    and every i in start..end { offsets[i].cube_corner(brick_bits) == corner }
}

proof fn visit_adds_places(offsets: [Offset], start: Int, end: Int, corner: Offset, other: Offset) {
  require is_visit(offsets, start, end, corner)
  decreases end
  claim places_in(offsets, other, end)
    == places_in(offsets, other, start)
      + if other == corner { offsets[start..end].map(offset => place_of(offset)) } else { [] }

  if start < end { visit_adds_places(offsets, start, end - 1, corner, other) }
}

proof fn places_only_grow(offsets: [Offset], corner: Offset, count: Int, more: Int) {
  require count <= more <= offsets.size
  decreases more - count
  claim places_in(offsets, corner, count).size <= places_in(offsets, corner, more).size

  if count < more { places_only_grow(offsets, corner, count, more - 1) }
}

// There's one pile for each brick of the first `count` offsets, and its end is its size.
spec fn are_counted(
  piles: [Pile],
  pile_of: Map<Offset, u32>,
  trail_index: u32,
  offsets: [Offset],
  count: Int,
) -> Bool {
  count <= offsets.size
    and (every i, pile in piles {
      pile_of.get(pile.corner) is some(index)
        and index == i
        and pile.trail == trail_index
        and 0 < pile.end
        and pile.end == places_in(offsets, pile.corner, count).size
    })
    and (every corner, index in pile_of { index < piles.size and piles[index].corner == corner })
    and every i in 0..count { pile_of.has(offsets[i].cube_corner(brick_bits)) }
}

spec fn visit_start(visits: [Visit], i: Int, count: Int) -> Int {
  if 0 <= i < visits.size { Int(visits[i].start) } else { count }
}

// The visits cover the first `count` offsets, in order.
spec fn are_visits(visits: [Visit], corners: [Offset], offsets: [Offset], count: Int) -> Bool {
  visit_start(visits, 0, count) == 0 and every i, visit in visits {
    visit.pile < corners.size
      and is_visit(offsets, visit.start, visit_start(visits, i + 1, count), corners[visit.pile])
  }
}

proof fn adds_visit(
  visits: [Visit],
  corners: [Offset],
  more_corners: [Offset],
  offsets: [Offset],
  at: Int,
  count: Int,
  pile: u32,
) {
  require are_visits(visits, corners, offsets, at), corners.is_prefix_of(more_corners)
  require pile < more_corners.size, is_visit(offsets, at, at + count, more_corners[pile])
  claim at >= 1 << 32
    or are_visits(visits + [Visit { pile, start: u32(at) }], more_corners, offsets, at + count)
}

spec fn part_of(pile: Pile, places: [Triple]) -> [Triple] {
  if pile.start <= pile.end <= places.size { places[pile.start..pile.end] } else { [] }
}

spec fn is_filled(pile: Pile, places: [Triple], offsets: [Offset], count: Int) -> Bool {
  count <= offsets.size
    and pile.end == pile.start + places_in(offsets, pile.corner, count).size
    and part_of(pile, places) == places_in(offsets, pile.corner, count)
}

// Each pile has room for all of its points, so filling one leaves the others alone.
proof fn fills_pile(
  before: [Pile],
  after: [Pile],
  old_places: [Triple],
  places: [Triple],
  offsets: [Offset],
  index: Int,
  start: Int,
  end: Int,
) {
  require 0 <= index < before.size, are_distinct(corners_of(before))
  require is_visit(offsets, start, end, before[index].corner)
  require every k in 0..before.size {
    every j in 0..k {
      before[j].start + places_in(offsets, before[j].corner, offsets.size).size <= before[k].start
    }
  }

  require every pile in before { is_filled(pile, old_places, offsets, start) }
  require after.size == before.size, after[index].end == before[index].end + end - start
  require after == before.with_item_at(index, Pile { ..before[index], end: after[index].end })
  require after[index].end <= places.size, places.size == old_places.size
  require places[before[index].end..after[index].end]
    == offsets[start..end].map(offset => place_of(offset))
  require every i in 0..places.size {
    before[index].end <= i < after[index].end or places[i] == old_places[i]
  }

  claim every j in 0..after.size { is_filled(after[j], places, offsets, end) } by {
    visit_adds_places(offsets, start, end, before[index].corner, before[j].corner)
    visit_adds_places(offsets, start, end, before[index].corner, before[index].corner)
    places_only_grow(offsets, before[j].corner, end, offsets.size)
    places_only_grow(offsets, before[index].corner, end, offsets.size)
    prove is_filled(before[j], old_places, offsets, start)
      and is_filled(before[index], old_places, offsets, start)
    prove j == index or corners_of(before)[j] != corners_of(before)[index]
    prove j == index or part_of(after[j], places) == part_of(before[j], old_places)
  }
}

spec fn is_pile(pile: Pile, places: [Triple]) -> Bool {
  pile.start < pile.end <= places.size
    and pile.corner.cube_corner(brick_bits) == pile.corner
    and every place in part_of(pile, places) { trail.is_triple(place) }
}

spec fn times_in_pile(pile: Pile, places: [Triple], offset: Offset) -> Int {
  if offset.cube_corner(brick_bits) == pile.corner {
    part_of(pile, places).count_of(place_of(offset))
  } else {
    0
  }
}

spec fn are_piles_of(piles: [Pile], places: [Triple], trail_index: Int, offsets: [Offset]) -> Bool {
  (every pile in piles {
    pile.trail == trail_index
      and is_pile(pile, places)
      and any offset in offsets { offset.cube_corner(brick_bits) == pile.corner }
  })
    and every offset: Offset {
      piles.sum(pile => times_in_pile(pile, places, offset)) == offsets.count_of(offset)
    }
}

proof fn one_pile_has_all(piles: [Pile], places: [Triple], offsets: [Offset], offset: Offset) {
  require are_distinct(corners_of(piles))
  require every pile in piles {
    part_of(pile, places) == places_in(offsets, pile.corner, offsets.size)
  }

  decreases piles.size
  claim piles.sum(pile => times_in_pile(pile, places, offset))
    == if any pile in piles { pile.corner == offset.cube_corner(brick_bits) } {
      offsets.count_of(offset)
    } else {
      0
    }

  if piles.size > 0 {
    one_pile_has_all(piles[..piles.size - 1], places, offsets, offset)
    places_count_offsets(offsets, piles[piles.size - 1].corner, offsets.size)
  }
}

proof fn filled_piles_have_all(
  counted: [Pile],
  pile_of: Map<Offset, u32>,
  piles: [Pile],
  places: [Triple],
  trail_index: u32,
  offsets: [Offset],
) {
  require are_counted(counted, pile_of, trail_index, offsets, offsets.size),
    piles.size == counted.size
  require every i, pile in piles {
    pile.corner == counted[i].corner and pile.trail == counted[i].trail
  }

  require every pile in piles {
    part_of(pile, places) == places_in(offsets, pile.corner, offsets.size)
  }

  claim are_piles_of(piles, places, trail_index, offsets)

  prove every offset in offsets {
    offset.cube_corner(brick_bits).cube_corner(brick_bits) == offset.cube_corner(brick_bits)
  }

  prove every pile in piles {
    is_pile(pile, places)
      and any offset in offsets { offset.cube_corner(brick_bits) == pile.corner }
  } by {
    places_count_offsets(offsets, pile.corner, offsets.size)
  }

  prove every offset in offsets {
    any pile in piles { pile.corner == offset.cube_corner(brick_bits) }
  } by {
    prove piles[pile_of[offset.cube_corner(brick_bits)]].corner == offset.cube_corner(brick_bits)
  }

  prove every offset: Offset {
    piles.sum(pile => times_in_pile(pile, places, offset)) == offsets.count_of(offset)
  } by {
    one_pile_has_all(piles, places, offsets, offset)
    count_of_positive(offsets, offset)
  }
}

// ## All of the trails

spec fn list_for(pile: Pile, points: [List<Triple>]) -> [Triple] {
  if pile.trail < points.size { points[pile.trail] } else { [] }
}

spec fn times_in(piles: [Pile], points: [List<Triple>], offset: Offset) -> Int {
  piles.sum(pile => times_in_pile(pile, list_for(pile, points), offset))
}

proof fn brick_fits(point: Point, bounds: Bounds) {
  require bounds.contains(point)
  claim bounds.offset_of(point).cube_corner(brick_bits).fits(bounds.depth())

  space.point_fits(point, bounds)
}

proof fn joins_trails(
  by_trail: [List<Pile>],
  points: [List<Triple>],
  trails: [Trail],
  bounds: Bounds,
  count: Int,
) {
  require 0 <= count <= trails.size, by_trail.size == trails.size, points.size == trails.size
  require every j in 0..trails.size {
    are_piles_of(by_trail[j], points[j], j, offsets_of(trails[j].points, bounds))
  }

  require every each in trails {
    every point in each.points { bounds.contains(point) }
  }

  decreases count

  spec piles = by_trail[..count].flat_map(list => list)
  claim every pile in piles {
    is_pile(pile, list_for(pile, points)) and pile.corner.fits(bounds.depth())
  }

  claim every offset: Offset {
    times_in(piles, points, offset)
      == offsets_of(trail.points_of(trails[..count]), bounds).count_of(offset)
  }

  if count > 0 {
    spec last = count - 1
    spec offsets = offsets_of(trails[last].points, bounds)
    joins_trails(by_trail, points, trails, bounds, last)
    prove piles == by_trail[..last].flat_map(list => list) + by_trail[last]
    prove are_piles_of(by_trail[last], points[last], last, offsets)
    prove every point in trails[last].points {
      bounds.offset_of(point).cube_corner(brick_bits).fits(bounds.depth())
    } by {
      brick_fits(point, bounds)
    }

    prove every pile in by_trail[last] {
      is_pile(pile, list_for(pile, points)) and pile.corner.fits(bounds.depth())
    }

    prove offsets_of(trail.points_of(trails[..count]), bounds)
      == offsets_of(trail.points_of(trails[..last]), bounds) + offsets
    prove every offset: Offset {
      times_in(by_trail[last], points, offset) == offsets.count_of(offset)
    } by {
      sum_same(
        by_trail[last],
        pile => times_in_pile(pile, list_for(pile, points), offset),
        pile => times_in_pile(pile, points[last], offset),
      )
    }
  }
}

proof fn order_is_ignored(sorted: [Pile], piles: [Pile], points: [List<Triple>]) {
  require is_permutation(sorted, piles)
  claim every offset: Offset {
    times_in(sorted, points, offset) == times_in(piles, points, offset)
  } by {
    permutation_sum(sorted, piles, pile => times_in_pile(pile, list_for(pile, points), offset))
  }
}
