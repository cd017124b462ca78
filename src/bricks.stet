// Sorts a scan's points into bricks, without moving them far: each trail is rearranged in place
// into a *pile* for each brick that it visits, and only the piles are sorted.
import parallel
import ./keys { Key, brick_bits }
import ./morton
import ./space { Bounds, Offset, Point }
import ./trail { Trail, Triple, step_bias }

const brick_side = 1 << brick_bits

// Some of a trail's points, which are all in the brick that has this lowest corner.
data Pile { corner: Offset, trail: u32, start: u32, end: u32 }

pub type Bricks {
  // For each trail, where each point is in its brick.
  points: List<List<Triple>>,
  // In Morton order.
  piles: List<Pile>,
}

// A brick's piles are from `start` up to `end`.
pub data Brick { start: u32, end: u32, point_count: u32 }

// The trails have to be inside the bounds, and have fewer than 2^32 points in all.
pub fn Bricks.of(take trails: List<Trail>, bounds: Bounds) -> Bricks {
  var points = List.filled(trails.size, List<Triple>())
  var by_trail = List.filled(trails.size, List<Pile>())
  parallel.each_index(trails.size, i => {
    (steps, jumps) = replace(edit trails[i], Trail.new()).into_parts()
    points[i] = steps
    by_trail[i] = make_piles(edit points[i], jumps, bounds, u32(i))
  })

  var piles = List<Pile>()
  piles.reserve_exact(by_trail.sum(some_piles => some_piles.size))
  for some_piles in take by_trail { piles.extend(some_piles) }
  morton.sort(edit piles, brick_bits, bounds.depth(), pile => pile.corner)
  Bricks { points, piles }
}

// Points that follow each other in a trail, and are in one brick.
data Visit { pile: u32, start: u32 }

// Replaces the steps with where each point is in its brick, a pile at a time.
fn make_piles(
  edit steps: [Triple],
  jumps: [Point],
  bounds: Bounds,
  trail_index: u32,
) -> List<Pile> {
  var places = List<Triple>(), visits = List<Visit>(), piles = List<Pile>()
  var pile_of = Map<Offset, u32>(), position = Offset { x: 0, y: 0, z: 0 }, jumps_made = 0
  places.grow_to(steps.size, 0)

  var at = 0
  while at < steps.size {
    if steps[at] == trail.jump {
      position = bounds.offset_of(jumps[jumps_made])
      jumps_made += 1
    } else {
      position = moved(position, steps[at], step_bias)
    }

    corner = position.cube_corner(brick_bits)
    places[at] = trail.triple(
      u32(position.x % brick_side),
      u32(position.y % brick_side),
      u32(position.z % brick_side),
    )
    count = walk_inside_brick(steps[at..], edit places[at..])
    position = moved(corner, places[at + count - 1], 0)

    pile = pile_of.get_or_insert(corner, u32(piles.size))
    if pile == piles.size {
      piles.push(Pile { corner, trail: trail_index, start: 0, end: 0 })
    }

    piles[pile].end += u32(count)
    visits.push(Visit { pile, start: u32(at) })
    at += count
  }

  // So far each pile's end is its size. Empty them all, at their places, and then fill them.
  var start = u32(0)
  for edit pile in piles {
    (pile.start, pile.end, start) = (start, start, start + pile.end)
  }

  for i, visit in visits {
    visited = places[visit.start..visits.get(i + 1)?.start else u32(places.size)]
    edit pile = piles[visit.pile]
    steps[pile.end..pile.end + visited.size].copy_from(visited)
    pile.end += u32(visited.size)
  }

  piles
}

// Given the first place, fills in those that follow until a step jumps or leaves the brick. Returns
// how many places are then known.
fn walk_inside_brick(steps: [Triple], edit places: [Triple]) -> Int {
  require steps.size > 0, places.size == steps.size

  // These are wide, since z's spare bit is bit 32.
  bias = u64(trail.triple(step_bias, step_bias, step_bias))
  spare_bits = u64(trail.triple(1, 1, 1)) << brick_bits

  var place = u64(places[0])
  for i in 1..steps.size {
    place = place +% (u64(steps[i]) -% bias)
    if (place | steps[i]) & spare_bits != 0 { return i }
    places[i] = u32.wrap(place)
  }

  steps.size
}

// It wraps around as a trail's steps do.
inline fn moved(from: Offset, by: Triple, bias: u64) -> Offset {
  (x, y, z) = trail.parts_of(by)
  Offset { x: from.x +% x -% bias, y: from.y +% y -% bias, z: from.z +% z -% bias }
}

// Lists the bricks that hold points, in Morton order.
pub fn Bricks.list(self) -> List<Brick> {
  var bricks = List<Brick>()
  bricks.reserve_exact(@piles.size)
  for i, pile in @piles {
    if i == 0 or pile.corner != @piles[i - 1].corner {
      bricks.push(Brick { start: u32(i), end: u32(i), point_count: 0 })
    }

    edit brick = bricks[bricks.size - 1]
    brick.end += 1
    brick.point_count += pile.end - pile.start
  }

  bricks
}

pub fn Bricks.corner(self, brick: Brick) -> Offset { @piles[brick.start].corner }

fn Bricks.places(self, pile: Pile) -> [Triple] { @points[pile.trail][pile.start..pile.end] }

// Replaces `found` with a key for each of the brick's points, in any order.
pub simd fn Bricks.find_keys(self, brick: Brick, edit found: List<Key>) {
  claim every key in found { key < 1 << 30 }

  found.clear()
  for pile in @piles[brick.start..brick.end] { found.extend(@places(pile)) }

  size = found.size
  found.grow_by(15, 0)
  for at in 0..size by 16 {
    invariant found.size == size + 15 and every i in 0..min(at, size) { found[i] < 1 << 30 }

    edit room = found[at..at + 16]
    var row = [u32(0); 16]
    for k in 0..16 {
      (x, y, z) = trail.parts_of(room[k])
      row[k] = keys.of(x, y, z)
    }

    for k in 0..16 { room[k] = row[k] }
  }

  found.truncate(size)
}

// Returns one of the brick's positions, and another if there is one.
pub fn Bricks.two_positions(self, brick: Brick) -> (Offset, Offset?) {
  first = @places(@piles[brick.start])[0]
  for pile in @piles[brick.start..brick.end] {
    if @places(pile).first_where(place => place != first) is some(other) {
      return (moved(pile.corner, first, 0), moved(pile.corner, other, 0))
    }
  }

  (moved(@corner(brick), first, 0), none)
}
