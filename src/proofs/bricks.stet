// Why the piles have each of a scan's points, as many times as it was scanned.
part of bricks

// ## Places

spec fn is_jump_or_move(from: Offset, step: Triple, to: Offset) -> Bool {
  step == trail.jump or (trail.is_triple(step) and to == moved(from, step, step_bias))
}

proof fn measures_steps(steps: [Triple], points: [Point], bounds: Bounds) {
  require steps.size == points.size
  require every i in 1..steps.size {
    steps[i] == trail.jump or trail.is_step(points[i - 1], steps[i], points[i])
  }

  spec offsets = offsets_of(points, bounds)
  claim every i in 1..steps.size { is_jump_or_move(offsets[i - 1], steps[i], offsets[i]) }
}

proof fn place_holds_offset(offset: Offset) {
  spec corner = offset.cube_corner(brick_bits)
  claim moved(corner, place_of(offset), 0) == offset by bits
  claim trail.is_triple(place_of(offset)) and corner.cube_corner(brick_bits) == corner by bits
}

// One addition moves along all three axes, and a spare bit is set if that leaves the brick.
proof fn one_sum_moves(from: Offset, step: Triple, to: Offset) {
  require is_jump_or_move(from, step, to)

  spec place =
    u64(place_of(from)) +% (u64(step) -% u64(trail.triple(step_bias, step_bias, step_bias)))
  claim if (place | step) & (u64(trail.triple(1, 1, 1)) << brick_bits) == 0 {
    step != trail.jump and place == place_of(to) and to.shares_cube(from, brick_bits)
  } by bits
}

// ## One trail

spec fn corners_of(piles: [Pile]) -> [Offset] { piles.map(pile => pile.corner) }

spec fn are_distinct(corners: [Offset]) -> Bool {
  every j in 0..corners.size {
    every i in 0..j { corners[i] != corners[j] }
  }
}

// The places of those of the first `count` offsets that are in one brick.
spec fn places_in(offsets: [Offset], corner: Offset, count: Int) -> [Triple] {
  require count <= offsets.size
  decreases count

  if count <= 0 { return [] }
  (before, last) = (places_in(offsets, corner, count - 1), offsets[count - 1])
  if last.cube_corner(brick_bits) == corner { before + [place_of(last)] } else { before }
}

proof fn places_count_offsets(offsets: [Offset], corner: Offset, count: Int) {
  require 0 <= count <= offsets.size
  decreases count

  spec places = places_in(offsets, corner, count)
  claim places.size == 0 or any i in 0..count { offsets[i].cube_corner(brick_bits) == corner }
  claim every place in places { trail.is_triple(place) }
  claim every offset: Offset {
    if offset.cube_corner(brick_bits) == corner {
      places.count_of(place_of(offset)) == offsets[..count].count_of(offset)
    }
  } by {
    place_holds_offset(offset)
    if count > 0 { place_holds_offset(offsets[count - 1]) }
  }

  if count > 0 { places_count_offsets(offsets, corner, count - 1) }
}

spec fn is_visit(offsets: [Offset], start: Int, end: Int, corner: Offset) -> Bool {
  0 <= start <= end <= offsets.size
    and every i in start..end { offsets[i].cube_corner(brick_bits) == corner }
}

proof fn visit_adds_places(offsets: [Offset], start: Int, end: Int, corner: Offset, other: Offset) {
  require is_visit(offsets, start, end, corner)
  decreases end
  claim places_in(offsets, other, end)
    == places_in(offsets, other, start)
      + if other == corner { offsets[start..end].map(offset => place_of(offset)) } else { [] }

  if start < end { visit_adds_places(offsets, start, end - 1, corner, other) }
}

proof fn places_only_grow(offsets: [Offset], corner: Offset, count: Int, more: Int) {
  require count <= more <= offsets.size
  decreases more - count
  claim places_in(offsets, corner, count).size <= places_in(offsets, corner, more).size

  if count < more { places_only_grow(offsets, corner, count, more - 1) }
}

// There's one pile for each brick of the first `count` offsets, and its end is its size.
spec fn are_counted(
  piles: [Pile],
  pile_of: Map<Offset, u32>,
  trail_index: u32,
  offsets: [Offset],
  count: Int,
) -> Bool {
  count <= offsets.size
    and (every i, pile in piles {
      pile_of.get(pile.corner) is some(index)
        and index == i
        and pile.trail == trail_index
        and 0 < pile.end
        and pile.end == places_in(offsets, pile.corner, count).size
    })
    and (every corner, index in pile_of { index < piles.size and piles[index].corner == corner })
    and every i in 0..count { pile_of.has(offsets[i].cube_corner(brick_bits)) }
}

spec fn visit_start(visits: [Visit], i: Int, count: Int) -> Int {
  if 0 <= i < visits.size { Int(visits[i].start) } else { count }
}

// The visits cover the first `count` offsets, in order.
spec fn are_visits(visits: [Visit], corners: [Offset], offsets: [Offset], count: Int) -> Bool {
  visit_start(visits, 0, count) == 0 and every i, visit in visits {
    visit.pile < corners.size
      and is_visit(offsets, visit.start, visit_start(visits, i + 1, count), corners[visit.pile])
  }
}

spec fn part_of(pile: Pile, places: [Triple]) -> [Triple] {
  if pile.start <= pile.end <= places.size { places[pile.start..pile.end] } else { [] }
}

spec fn is_filled(pile: Pile, places: [Triple], offsets: [Offset], count: Int) -> Bool {
  count <= offsets.size
    and pile.end == pile.start + places_in(offsets, pile.corner, count).size
    and part_of(pile, places) == places_in(offsets, pile.corner, count)
}

// Each pile has room for all of its points, so filling one leaves the others alone.
proof fn fills_pile(
  before: [Pile],
  after: [Pile],
  old_places: [Triple],
  places: [Triple],
  offsets: [Offset],
  index: Int,
  start: Int,
  end: Int,
) {
  require 0 <= index < before.size, are_distinct(corners_of(before))
  require is_visit(offsets, start, end, before[index].corner)
  require every k in 0..before.size {
    every j in 0..k {
      before[j].start + places_in(offsets, before[j].corner, offsets.size).size <= before[k].start
    }
  }

  require every pile in before { is_filled(pile, old_places, offsets, start) }
  require after.size == before.size, after[index].end == before[index].end + end - start
  require after == before.with_item_at(index, Pile { ..before[index], end: after[index].end })
  require after[index].end <= places.size, places.size == old_places.size
  require places[before[index].end..after[index].end]
    == offsets[start..end].map(offset => place_of(offset))
  require every i in 0..places.size {
    before[index].end <= i < after[index].end or places[i] == old_places[i]
  }

  claim every j in 0..after.size { is_filled(after[j], places, offsets, end) } by {
    visit_adds_places(offsets, start, end, before[index].corner, before[j].corner)
    places_only_grow(offsets, before[j].corner, end, offsets.size)
    places_only_grow(offsets, before[index].corner, end, offsets.size)
  }
}

spec fn is_pile(pile: Pile, places: [Triple]) -> Bool {
  pile.start < pile.end <= places.size
    and pile.corner.cube_corner(brick_bits) == pile.corner
    and every place in part_of(pile, places) { trail.is_triple(place) }
}

spec fn times_in_pile(pile: Pile, places: [Triple], offset: Offset) -> Int {
  if offset.cube_corner(brick_bits) == pile.corner {
    part_of(pile, places).count_of(place_of(offset))
  } else {
    0
  }
}

spec fn are_piles_of(piles: [Pile], places: [Triple], trail_index: Int, offsets: [Offset]) -> Bool {
  (every pile in piles {
    pile.trail == trail_index
      and is_pile(pile, places)
      and any offset in offsets { offset.cube_corner(brick_bits) == pile.corner }
  })
    and every offset: Offset {
      piles.sum(pile => times_in_pile(pile, places, offset)) == offsets.count_of(offset)
    }
}

proof fn one_pile_has_all(piles: [Pile], places: [Triple], offsets: [Offset], offset: Offset) {
  require are_distinct(corners_of(piles))
  require every pile in piles {
    part_of(pile, places) == places_in(offsets, pile.corner, offsets.size)
  }

  decreases piles.size
  claim piles.sum(pile => times_in_pile(pile, places, offset))
    == if any pile in piles { pile.corner == offset.cube_corner(brick_bits) } {
      offsets.count_of(offset)
    } else {
      0
    }

  if piles.size > 0 {
    one_pile_has_all(piles[..piles.size - 1], places, offsets, offset)
    places_count_offsets(offsets, piles[piles.size - 1].corner, offsets.size)
  }
}

proof fn filled_piles_have_all(
  counted: [Pile],
  pile_of: Map<Offset, u32>,
  piles: [Pile],
  places: [Triple],
  trail_index: u32,
  offsets: [Offset],
) {
  require are_counted(counted, pile_of, trail_index, offsets, offsets.size),
    piles.size == counted.size
  require every i, pile in piles {
    pile.corner == counted[i].corner and pile.trail == counted[i].trail
  }

  require every pile in piles {
    part_of(pile, places) == places_in(offsets, pile.corner, offsets.size)
  }

  claim are_piles_of(piles, places, trail_index, offsets)

  prove every pile in piles {
    is_pile(pile, places)
      and any offset in offsets { offset.cube_corner(brick_bits) == pile.corner }
  } by {
    places_count_offsets(offsets, pile.corner, offsets.size)
  }

  prove every offset in offsets {
    any pile in piles { pile.corner == offset.cube_corner(brick_bits) }
  }

  prove every offset: Offset {
    piles.sum(pile => times_in_pile(pile, places, offset)) == offsets.count_of(offset)
  } by {
    one_pile_has_all(piles, places, offsets, offset)
  }
}

// ## All of the trails

spec fn list_for(pile: Pile, points: [List<Triple>]) -> [Triple] {
  if pile.trail < points.size { points[pile.trail] } else { [] }
}

spec fn times_in(piles: [Pile], points: [List<Triple>], offset: Offset) -> Int {
  piles.sum(pile => times_in_pile(pile, list_for(pile, points), offset))
}

proof fn brick_fits(point: Point, bounds: Bounds) {
  require bounds.contains(point)
  claim bounds.offset_of(point).cube_corner(brick_bits).fits(bounds.depth())
}

proof fn joins_trails(
  by_trail: [List<Pile>],
  points: [List<Triple>],
  trails: [Trail],
  bounds: Bounds,
  count: Int,
) {
  require 0 <= count <= trails.size, by_trail.size == trails.size, points.size == trails.size
  require every j in 0..trails.size {
    are_piles_of(by_trail[j], points[j], j, offsets_of(trails[j].points, bounds))
  }

  require every each in trails {
    every point in each.points { bounds.contains(point) }
  }

  decreases count

  spec piles = by_trail[..count].flat_map(list => list)
  claim every pile in piles {
    is_pile(pile, list_for(pile, points)) and pile.corner.fits(bounds.depth())
  }

  claim every offset: Offset {
    times_in(piles, points, offset)
      == offsets_of(trail.points_of(trails[..count]), bounds).count_of(offset)
  }

  if count > 0 {
    spec last = count - 1
    spec offsets = offsets_of(trails[last].points, bounds)
    joins_trails(by_trail, points, trails, bounds, last)
    prove are_piles_of(by_trail[last], points[last], last, offsets)
    prove every point in trails[last].points {
      bounds.offset_of(point).cube_corner(brick_bits).fits(bounds.depth())
    } by {
      brick_fits(point, bounds)
    }

    prove every offset: Offset {
      times_in(by_trail[last], points, offset) == offsets.count_of(offset)
    } by {
      sum_same(
        by_trail[last],
        pile => times_in_pile(pile, list_for(pile, points), offset),
        pile => times_in_pile(pile, points[last], offset),
      )
    }
  }
}

proof fn order_is_ignored(sorted: [Pile], piles: [Pile], points: [List<Triple>]) {
  require is_permutation(sorted, piles)
  claim every offset: Offset {
    times_in(sorted, points, offset) == times_in(piles, points, offset)
  }
}

// ## One brick

// The bricks cover the first `count` piles, and each but the last ends where the corner changes.
spec fn are_bricks_of(bricks: [Brick], piles: [Pile], count: Int) -> Bool {
  0 <= count <= piles.size
    and count == (if bricks.size == 0 { 0 } else { Int(bricks[bricks.size - 1].end) })
    and (every brick in bricks { is_stretch(brick, piles, count) })
    and (every j in 0..bricks.size {
      every i in 0..j { bricks[i].end <= bricks[j].start }
    })
    and every i in 0..count {
      any brick in bricks { brick.start <= i < brick.end }
    }
}

spec fn is_stretch(brick: Brick, piles: [Pile], count: Int) -> Bool {
  brick.start < brick.end <= count <= piles.size
    and brick.point_count == piles[brick.start..brick.end].sum(pile => Int(pile.end) - pile.start)
    and (every i in brick.start..brick.end { piles[i].corner == piles[brick.start].corner })
    and (brick.start == 0 or piles[brick.start - 1].corner != piles[brick.start].corner)
    and (brick.end == count or piles[brick.end].corner != piles[brick.start].corner)
}

proof fn corners_have_no_gap(scan: Bricks, i: Int, j: Int, k: Int) {
  require 0 <= i <= j <= k < scan.piles.size, scan.piles[i].corner == scan.piles[k].corner
  claim scan.piles[j].corner == scan.piles[i].corner

  if i < j < k {
    spec corners = corners_of(scan.piles)
    morton.cube_has_no_gap(corners[i], corners[j], corners[k], brick_bits, brick_bits)
  }
}

proof fn scanned_has_pile(piles: [Pile], points: [List<Triple>], offset: Offset) {
  require every pile in piles { pile.corner != offset.cube_corner(brick_bits) }
  claim times_in(piles, points, offset) == 0
}

proof fn lists_all(scan: Bricks, bricks: [Brick]) {
  require are_bricks_of(bricks, scan.piles, scan.piles.size)
  claim scan.has_in_order(bricks)
  claim every offset in scan.scanned {
    any brick in bricks { scan.holds(brick, offset) }
  }

  prove every brick in bricks { scan.has_brick(brick) } by {
    prove every i, pile in scan.piles {
      (brick.start <= i < brick.end) == (pile.corner == scan.piles[brick.start].corner)
    } by {
      if pile.corner == scan.piles[brick.start].corner {
        if i < brick.start { corners_have_no_gap(scan, i, brick.start - 1, brick.start) }
        if i >= brick.end { corners_have_no_gap(scan, brick.start, brick.end, i) }
      }
    }
  }
}

// A position in an earlier brick is another position, and comes first.
pub proof fn bricks_order_positions(
  scan: Bricks,
  first: Brick,
  second: Brick,
  a: Offset,
  b: Offset,
) {
  require scan.has_brick(first), scan.has_brick(second), first.end <= second.start
  require scan.holds(first, a), scan.holds(second, b)
  claim not a.shares_cube(b, brick_bits) and morton.is_in_order(a, b, brick_bits, 64)

  spec corners = corners_of(scan.piles)
  morton.order_is_of_cubes(a, b, corners[first.start], corners[second.start], brick_bits, 64)
}

spec fn all_places(piles: [Pile], points: [List<Triple>]) -> [Triple] {
  piles.flat_map(pile => part_of(pile, list_for(pile, points)))
}

proof fn joined_piles_have_places(piles: [Pile], points: [List<Triple>], corner: Offset) {
  require every pile in piles {
    is_pile(pile, list_for(pile, points)) and pile.corner == corner
  }

  decreases piles.size

  spec places = all_places(piles, points)
  claim places.size == piles.sum(pile => Int(pile.end) - pile.start)
  claim every place in places { trail.is_triple(place) }
  claim every offset: Offset {
    if offset.cube_corner(brick_bits) == corner {
      places.count_of(place_of(offset)) == times_in(piles, points, offset)
    }
  }

  if piles.size > 0 {
    joined_piles_have_places(piles[..piles.size - 1], points, corner)
  }
}

proof fn brick_has_places(scan: Bricks, brick: Brick) {
  require scan.has_brick(brick)

  spec places = all_places(scan.piles[brick.start..brick.end], scan.points)
  claim places.size == brick.point_count and every place in places { trail.is_triple(place) }
  claim every offset: Offset {
    if scan.holds(brick, offset) {
      places.count_of(place_of(offset)) == scan.scanned.count_of(offset)
    }
  } by {
    scanned_has_pile(scan.piles[..brick.start], scan.points, offset)
    scanned_has_pile(scan.piles[brick.end..], scan.points, offset)
    prove scan.piles
      == scan.piles[..brick.start] + scan.piles[brick.start..brick.end] + scan.piles[brick.end..]
  }

  joined_piles_have_places(
    scan.piles[brick.start..brick.end],
    scan.points,
    scan.piles[brick.start].corner,
  )
}

proof fn offset_holds_place(corner: Offset, place: Triple) {
  require corner.cube_corner(brick_bits) == corner, trail.is_triple(place)
  claim place_of(moved(corner, place, 0)) == place
    and moved(corner, place, 0).cube_corner(brick_bits) == corner by bits
}

proof fn place_was_scanned(scan: Bricks, brick: Brick, index: Int, place: Triple) {
  require scan.has_brick(brick), brick.start <= index < brick.end
  require part_of(scan.piles[index], list_for(scan.piles[index], scan.points)).has(place)

  spec offset = moved(scan.piles[brick.start].corner, place, 0)
  claim scan.holds(brick, offset) and scan.scanned.has(offset) and place_of(offset) == place

  spec places = all_places(scan.piles[brick.start..brick.end], scan.points)
  brick_has_places(scan, brick)
  prove places.has(place)
  offset_holds_place(scan.piles[brick.start].corner, place)
}

proof fn one_place_is_one_position(scan: Bricks, brick: Brick, first: Triple) {
  require scan.has_brick(brick), trail.is_triple(first)

  spec places = all_places(scan.piles[brick.start..brick.end], scan.points)

  require every place in places { place == first }

  spec only = moved(scan.piles[brick.start].corner, first, 0)
  claim scan.scanned.count_of(only) == brick.point_count
  claim every offset in scan.scanned {
    if scan.holds(brick, offset) { offset == only }
  } by {
    count_of_positive(scan.scanned, offset)
    place_holds_offset(offset)
  }

  brick_has_places(scan, brick)
  offset_holds_place(scan.piles[brick.start].corner, first)
}

proof fn key_matches_place(corner: Offset, key: Key, place: Triple) {
  require corner.cube_corner(brick_bits) == corner, key < 1 << 30
  claim keys.position_at(corner, key).cube_corner(brick_bits) == corner by bits
  claim if trail.is_triple(place) {
    (key_of(place) == key) == (place == place_of(keys.position_at(corner, key)))
  }

  (x, y, z) = trail.parts_of(place)
  prove place_of(keys.position_at(corner, key))
    == trail.triple(keys.x_of(key), keys.y_of(key), keys.z_of(key)) by bits
  keys.key_holds_position(x, y, z)
  trail.triple_holds_parts(keys.x_of(key), keys.y_of(key), keys.z_of(key))
}

proof fn keys_count_places(places: [Triple], corner: Offset) {
  require corner.cube_corner(brick_bits) == corner, every place in places { trail.is_triple(place) }
  decreases places.size
  claim every key: Key {
    if key < 1 << 30 {
      keys.position_at(corner, key).cube_corner(brick_bits) == corner
        and places.map(place => key_of(place)).count_of(key)
          == places.count_of(place_of(keys.position_at(corner, key)))
    }
  } by {
    key_matches_place(corner, key, places.last() else 0)
  }

  if places.size > 0 { keys_count_places(places[..places.size - 1], corner) }
}
