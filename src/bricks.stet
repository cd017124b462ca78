// Sorts a scan's points into bricks, without moving them far: each trail is rearranged in place
// into a *pile* for each brick that it visits, and only the piles are sorted.
import parallel
import ./keys { Key, brick_bits }
import ./morton
import ./space { Bounds, Offset, Point }
import ./trail { Trail, Triple, step_bias }

part proofs/bricks

const brick_side = 1 << brick_bits

// Some of a trail's points, which are all in the brick that has this lowest corner.
data Pile { corner: Offset, trail: u32, start: u32, end: u32 }

pub type Bricks {
  // For each trail, where each point is in its brick.
  points: List<List<Triple>>,
  // In Morton order.
  piles: List<Pile>,
  // Each point of the scan, as many times as it was scanned. Only proofs see these.
  pub readonly scanned: ProofOnly<List<Offset>>,
}
  claim every pile in @piles { is_pile(pile, list_for(pile, @points)) }
  claim morton.is_sorted(@piles.map(pile => pile.corner), brick_bits)
  claim every offset: Offset {
    times_in(@piles, @points, offset) == @scanned.count_of(offset)
  }

// A brick's piles are from `start` up to `end`.
pub data Brick { start: u32, end: u32, point_count: u32 }

// Whether this has all of one brick's piles, and no others.
pub spec fn Bricks.has_brick(self, brick: Brick) -> Bool {
  brick.start < brick.end <= @piles.size
    and brick.point_count == @piles[brick.start..brick.end].sum(pile => Int(pile.end) - pile.start)
    and every i, pile in @piles {
      (brick.start <= i < brick.end) == (pile.corner == @piles[brick.start].corner)
    }
}

pub spec fn Bricks.holds(self, brick: Brick, offset: Offset) -> Bool {
  brick.start < @piles.size and offset.cube_corner(brick_bits) == @piles[brick.start].corner
}

// Whether these are different bricks of the scan, in Morton order.
pub spec fn Bricks.has_in_order(self, bricks: [Brick]) -> Bool {
  (every brick in bricks { @has_brick(brick) }) and every j in 0..bricks.size {
    every i in 0..j { bricks[i].end <= bricks[j].start }
  }
}

// Whether there's a key for each time that a position in the brick was scanned, and no other.
pub spec fn Bricks.has_keys(self, brick: Brick, found: [Key]) -> Bool {
  brick.start < @piles.size and (every key in found { key < 1 << 30 }) and every key: Key {
    if key < 1 << 30 {
      found.count_of(key) == @scanned.count_of(keys.position_at(@piles[brick.start].corner, key))
    }
  }
}

pub spec fn offsets_of(points: [Point], bounds: Bounds) -> [Offset] {
  points.map(point => bounds.offset_of(point))
}

// The trails have to have fewer than 2^32 points in all.
pub fn Bricks.of(take trails: List<Trail>, bounds: Bounds) -> Bricks {
  proved require every point in trail.points_of(trails) { bounds.contains(point) }
  claim result.scanned == offsets_of(trail.points_of(old trails), bounds)

  spec given = trails
  prove every each in given {
    every point in each.points { bounds.contains(point) }
  }

  var points = List.filled(trails.size, List<Triple>())
  var by_trail = List.filled(trails.size, List<Pile>())
  parallel.each_index(trails.size, i => {
    invariant trails.size == given.size
      and points.size == given.size
      and by_trail.size == given.size
    invariant every j in i..given.size { trails[j].points == given[j].points }
    invariant every j in 0..i {
      are_piles_of(by_trail[j], points[j], j, offsets_of(given[j].points, bounds))
    }

    scanned = trails[i].points
    (steps, jumps) = replace(edit trails[i], Trail.new()).into_parts()
    points[i] = steps
    by_trail[i] = make_piles(edit points[i], jumps, bounds, u32(i), scanned)
  })

  var piles = List<Pile>()
  piles.reserve_exact(by_trail.sum(some_piles => some_piles.size))
  spec all = by_trail
  for i, some_piles in take by_trail {
    invariant piles == all[..i].flat_map(list => list)

    piles.extend(some_piles)
  }

  spec unsorted = piles
  proof joins_trails(all, points, given, bounds, all.size)
  morton.sort(edit piles, brick_bits, bounds.depth(), pile => pile.corner)
  proof order_is_ignored(piles, unsorted, points)
  Bricks { points, piles, scanned: proof_only(offsets_of(trail.points_of(given), bounds)) }
}

// Points that follow each other in a trail, and are in one brick.
data Visit { pile: u32, start: u32 }

// Replaces the steps with where each point is in its brick, a pile at a time.
fn make_piles(
  edit steps: [Triple],
  jumps: [Point],
  bounds: Bounds,
  trail_index: u32,
  points: ProofOnly<List<Point>>,
) -> List<Pile> {
  proved require trail.leads_through(steps, jumps, points)
  proved require every point in points { bounds.contains(point) }
  claim are_piles_of(result, steps, trail_index, offsets_of(points, bounds))

  spec offsets = offsets_of(points, bounds)
  var places = List<Triple>(), visits = List<Visit>(), piles = List<Pile>()
  var pile_of = Map<Offset, u32>(), position = Offset { x: 0, y: 0, z: 0 }, jumps_made = 0
  places.grow_to(steps.size, 0)
  proof measures_steps(steps, points, bounds)

  var at = 0
  while at < steps.size {
    invariant jumps_made == trail.landings(steps, points, at).size
    invariant at == 0 or position == offsets[at - 1]
    invariant are_visits(visits, corners_of(piles), offsets, at)

    // Each point so far has its place, and is counted in its brick's pile.
    invariant at <= places.size
      and places.size == steps.size
      and every i in 0..at { places[i] == place_of(offsets[i]) }
    invariant are_counted(piles, pile_of, trail_index, offsets, at)

    if steps[at] == trail.jump {
      proof trail.jump_lands(steps, points, at, steps.size)
      position = bounds.offset_of(jumps[jumps_made])
      jumps_made += 1
    } else {
      position = moved(position, steps[at], step_bias)
    }

    prove position == offsets[at]
    corner = position.cube_corner(brick_bits)
    places[at] = place_of(position)
    count = walk_inside_brick(steps[at..], edit places[at..], proof_only(offsets[at..]))
    proof trail.passes_steps(steps, points, at + 1, at + count)
    proof place_holds_offset(offsets[at + count - 1])
    position = moved(corner, places[at + count - 1], 0)

    pile =
      count_visit(edit piles, edit pile_of, trail_index, corner, count, proof_only((offsets, at)))
    visits.push(Visit { pile, start: u32(at) })
    at += count
  }

  spec counted = piles
  fill_piles(edit piles, edit steps, visits, places, proof_only(offsets))
  proof filled_piles_have_all(counted, pile_of, piles, steps, trail_index, offsets)
  piles
}

inline fn place_of(position: Offset) -> Triple {
  trail.triple(
    u32(position.x % brick_side),
    u32(position.y % brick_side),
    u32(position.z % brick_side),
  )
}

// Adds to the size of a brick's pile, which for now is kept as its end. Returns the pile's index.
inline fn count_visit(
  edit piles: List<Pile>,
  edit pile_of: Map<Offset, u32>,
  trail_index: u32,
  corner: Offset,
  count: Int,
  visited: ProofOnly<(List<Offset>, Int)>,
) -> u32 {
  spec offsets = visited.0
  spec at = visited.1
  proved require 0 <= at and count > 0 and is_visit(offsets, at, at + count, corner)
  proved require are_counted(piles, pile_of, trail_index, offsets, at)
  claim are_counted(piles, pile_of, trail_index, offsets, at + count)
  claim corners_of(old piles).is_prefix_of(corners_of(piles))
  claim result < piles.size and piles[result].corner == corner

  prove every other: Offset {
    places_in(offsets, other, at + count).size
      == places_in(offsets, other, at).size + if other == corner { count } else { 0 }
  } by {
    visit_adds_places(offsets, at, at + count, corner, other)
  }

  proof places_count_offsets(offsets, corner, at)

  pile = pile_of.get_or_insert(corner, u32(piles.size))
  if pile == piles.size {
    piles.push(Pile { corner, trail: trail_index, start: 0, end: 0 })
  }

  piles[pile].end += u32(count)
  pile
}

// So far each pile's end is its size. Empties them all, at their places, and then fills them.
fn fill_piles(
  edit piles: [Pile],
  edit sorted: [Triple],
  visits: [Visit],
  places: [Triple],
  offsets: ProofOnly<List<Offset>>,
) {
  proved require places == offsets.map(offset => place_of(offset))
  proved require are_visits(visits, corners_of(piles), offsets, offsets.size)
  proved require are_distinct(corners_of(piles))
  proved require every pile in piles {
    pile.end == places_in(offsets, pile.corner, offsets.size).size
  }

  claim every i, pile in piles {
    pile.corner == (old piles)[i].corner and pile.trail == (old piles)[i].trail
  }

  claim every pile in piles {
    part_of(pile, sorted) == places_in(offsets, pile.corner, offsets.size)
  }

  var start = u32(0)
  for i, edit pile in piles {
    invariant every j in 0..i {
      piles[j].end == piles[j].start and piles[j].start + (old piles)[j].end <= start
    }

    invariant every k in 0..i {
      every j in 0..k { piles[j].start + (old piles)[j].end <= piles[k].start }
    }

    (pile.start, pile.end, start) = (start, start, start + pile.end)
  }

  for i, visit in visits {
    invariant every pile in piles {
      is_filled(pile, sorted, offsets, visit_start(visits, i, offsets.size))
    }

    visited = places[visit.start..visits.get(i + 1)?.start else u32(places.size)]
    spec piles_before = piles
    spec sorted_before = sorted
    edit pile = piles[visit.pile]
    sorted[pile.end..pile.end + visited.size].copy_from(visited)
    pile.end += u32(visited.size)
    proof fills_pile(
      piles_before,
      piles,
      sorted_before,
      sorted,
      offsets,
      visit.pile,
      visit.start,
      visit.start + visited.size,
    )
  }
}

// Given the first place, fills in those that follow until a step jumps or leaves the brick. Returns
// how many places are then known.
fn walk_inside_brick(
  steps: [Triple],
  edit places: [Triple],
  offsets: ProofOnly<List<Offset>>,
) -> Int {
  require steps.size > 0, places.size == steps.size
  proved require offsets.size == steps.size and places[0] == place_of(offsets[0])
  proved require every i in 1..steps.size { is_jump_or_move(offsets[i - 1], steps[i], offsets[i]) }
  claim 0 < result <= steps.size
    and is_visit(offsets, 0, result, offsets[0].cube_corner(brick_bits))
  claim every i in 0..result { places[i] == place_of(offsets[i]) }
  claim every i in 1..result { steps[i] != trail.jump }

  // These are wide, since z's spare bit is bit 32.
  bias = u64(trail.triple(step_bias, step_bias, step_bias))
  spare_bits = u64(trail.triple(1, 1, 1)) << brick_bits

  var place = u64(places[0])
  for i in 1..steps.size {
    invariant place == place_of(offsets[i - 1])
      and is_visit(offsets, 0, i, offsets[0].cube_corner(brick_bits))

    proof one_sum_moves(offsets[i - 1], steps[i], offsets[i])
    place = place +% (u64(steps[i]) -% bias)
    if (place | steps[i]) & spare_bits != 0 { return i }
    places[i] = u32.wrap(place)
  }

  steps.size
}

// It wraps around as a trail's steps do.
inline fn moved(from: Offset, by: Triple, bias: u64) -> Offset {
  (x, y, z) = trail.parts_of(by)
  Offset { x: from.x +% x -% bias, y: from.y +% y -% bias, z: from.z +% z -% bias }
}

// Lists the bricks that hold points, in Morton order.
pub fn Bricks.list(self) -> List<Brick> {
  claim @has_in_order(result)
  claim every offset in @scanned {
    any brick in result { @holds(brick, offset) }
  }

  var bricks = List<Brick>()
  bricks.reserve_exact(@piles.size)
  for i, pile in @piles {
    invariant are_bricks_of(bricks, @piles, i)

    if i == 0 or pile.corner != @piles[i - 1].corner {
      bricks.push(Brick { start: u32(i), end: u32(i), point_count: 0 })
    }

    edit brick = bricks[bricks.size - 1]
    brick.end += 1
    brick.point_count += pile.end - pile.start
  }

  proof lists_all(self, bricks)
  bricks
}

pub fn Bricks.corner(self, brick: Brick) -> Offset { @piles[brick.start].corner }

fn Bricks.places(self, pile: Pile) -> [Triple] { @points[pile.trail][pile.start..pile.end] }

// Replaces `found` with a key for each of the brick's points, in any order.
pub simd fn Bricks.find_keys(self, brick: Brick, edit found: List<Key>) {
  proved require @has_brick(brick)
  claim @has_keys(brick, found)

  found.clear()
  for i, pile in @piles[brick.start..brick.end] {
    invariant found == all_places(@piles[brick.start..brick.end][..i], @points)

    found.extend(@places(pile))
  }

  spec places = found
  proof brick_has_places(self, brick)
  size = found.size
  found.grow_by(15, 0)
  for at in 0..size by 16 {
    invariant every i in 0..size {
      found[i] == if i < at { key_of(places[i]) } else { places[i] }
    }

    edit room = found[at..at + 16]
    var row = [u32(0); 16]
    for k in 0..16 { row[k] = key_of(room[k]) }
    for k in 0..16 { room[k] = row[k] }
  }

  found.truncate(size)
  prove found == places.map(place => key_of(place))
  proof keys_count_places(places, @piles[brick.start].corner)
}

inline fn key_of(place: Triple) -> Key {
  (x, y, z) = trail.parts_of(place)
  keys.of(x, y, z)
}

// Returns one of the brick's positions, and another if there is one.
pub fn Bricks.two_positions(self, brick: Brick) -> (Offset, Offset?) {
  proved require @has_brick(brick)
  claim @holds(brick, result.0) and @scanned.has(result.0)
  claim if result.1 is some(other) {
    @holds(brick, other) and @scanned.has(other) and other != result.0
  }

  claim if result.1 is none {
    @scanned.count_of(result.0) == brick.point_count and every offset in @scanned {
      if @holds(brick, offset) { offset == result.0 }
    }
  }

  first = @places(@piles[brick.start])[0]
  proof place_was_scanned(self, brick, brick.start, first)
  for i, pile in @piles[brick.start..brick.end] {
    if @places(pile).first_where(place => place != first) is some(other) {
      proof place_was_scanned(self, brick, brick.start + i, other)
      return (moved(pile.corner, first, 0), moved(pile.corner, other, 0))
    }
  }

  proof one_place_is_one_position(self, brick, first)
  (moved(@corner(brick), first, 0), none)
}
