// A scan seen from above: the ground is cut into squares, and each that's covered gets a height.
// Only squares that hold points are ever named, so the empty ground between them costs nothing.
import parallel
import ./decoder { Spot }
import ./listing
import ./space { Point }
import ./tree { Damaged, Encoded }

pub type Side = Int where 1 <= it <= 1_000_000_000, "has to be from 1 to 1,000,000,000"

// Its lowest corner is these numbers times the side, which may not fit in an Int.
pub data Square { column: Int, row: Int }

Square is Ordered

pub data Height { square: Square, z: Int }

// This many points of one square have this z.
data Tally { square: Square, z: Int, count: Size }

// Returns the height of each square that has at least `min_points`, in the order of the squares.
pub fn heights(scan: Encoded, side: Side, min_points: Int) -> List<Height> fails Damaged {
  require scan.levels.size == scan.header.level_count()

  medians(listing.digest_spots(scan, spots => tally(spots, side)), min_points)
}

fn square_under(point: Point, side: Side) -> Square {
  Square { column: point.x.floor_div(side), row: point.y.floor_div(side) }
}

// Many of a square's points have the same z, so a scan's tallies take far less room than its spots.
fn tally(spots: [Spot], side: Side) -> List<Tally> {
  var singles = spots.map(spot => Tally {
    square: square_under(spot.point, side),
    z: spot.point.z,
    count: spot.count,
  })

  singles.sort_by(single => (single.square, single.z))
  var merged = List<Tally>()
  for single in singles {
    if edit merged.last() is some(last) and last.square == single.square and last.z == single.z {
      last.count += single.count
    } else {
      merged.push(single)
    }
  }

  merged
}

// A square may have tallies from several bricks, even for one z.
fn medians(take tallies: List<Tally>, min_points: Int) -> List<Height> {
  parallel.sort_by(edit tallies, each => (each.square, each.z))
  var found = List<Height>(), start = 0
  while start < tallies.size {
    square = tallies[start].square
    var end = start, total = 0
    while end < tallies.size and tallies[end].square == square {
      total += tallies[end].count
      end += 1
    }

    if total >= min_points {
      found.push(Height { square, z: lower_median(tallies[start..end], total) })
    }

    start = end
  }

  found
}

// Takes one square's tallies from the lowest up, and their total count.
fn lower_median(tallies: [Tally], total: Int) -> Int {
  var at = 0, so_far: Int = tallies[0].count
  while so_far < total - so_far {
    at += 1
    so_far += tallies[at].count
  }

  tallies[at].z
}
