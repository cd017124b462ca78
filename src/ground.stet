// A scan seen from above: the ground is cut into squares, and each that's covered gets a height.
// Only squares that hold points are ever named, so the empty ground between them costs nothing.
import parallel
import ./decoder { Spot }
import ./scan_decoder
import ./space { Point }
import ./tree { Damaged, Encoded }

part proofs/ground

pub type Side = Int where 1 <= it <= 1_000_000_000, "has to be from 1 to 1,000,000,000"

// Its lowest corner is these numbers times the side, which may not fit in an Int.
pub data Square { column: Int, row: Int }

Square is Ordered

pub spec fn Square.holds(self, point: Point, side: Side) -> Bool {
  @column * side <= point.x < @column * side + side and @row * side <= point.y < @row * side + side
}

pub spec fn Square.is_before(self, other: Square) -> Bool {
  @column < other.column or (@column == other.column and @row < other.row)
}

pub data Rectangle { low_x: Int, low_y: Int, high_x: Int, high_y: Int }

// It includes its low edges, and not its high ones. A square's ground may reach past an Int's
// range.
pub spec fn Rectangle.holds(self, x: i128, y: i128) -> Bool {
  @low_x <= x < @high_x and @low_y <= y < @high_y
}

pub spec fn Rectangle.holds_all(self, square: Square, side: Side) -> Bool {
  @holds(square.column * side, square.row * side)
    and @holds(square.column * side + side - 1, square.row * side + side - 1)
}

Rectangle is Shown {
  fn text(self) -> Text { "{@low_x},{@low_y},{@high_x},{@high_y}" }
}

pub Rectangle is FromText {
  misfit = "has to be four 64-bit integers X1,Y1,X2,Y2, with X1 < X2 and Y1 < Y2"

  fn read(text: Str) -> Rectangle? {
    [some(low_x), some(low_y), some(high_x), some(high_y)] =
      text.split(',').map(number => number.to_int()) else return none
    if low_x >= high_x or low_y >= high_y { return none }
    Rectangle { low_x, low_y, high_x, high_y }
  }
}

// A square that an edge cuts isn't enclosed, since its line and its volume stand for all of it.
fn Rectangle.encloses(self, square: Square, side: Side) -> Bool {
  claim result == @holds_all(square, side)

  (x, y) = (i128(square.column) * side, i128(square.row) * side)
  @low_x <= x and x + side <= @high_x and @low_y <= y and y + side <= @high_y
}

// The ground of the squares that it encloses, or none if there aren't any.
pub fn Rectangle.trimmed(self, side: Side) -> Rectangle? {
  // It has all the ground of each square that's compared, and none of any other.
  claim every square: Square {
    every point: Point {
      if square.holds(point, side) {
        @holds_all(square, side) == (result is some(inner) and inner.holds(point.x, point.y))
      }
    }
  }

  claim if result is some(inner) { inner.low_x < inner.high_x and inner.low_y < inner.high_y }
  claim if @low_x < @high_x and @low_y < @high_y {
    (result == self)
      == (@low_x % side == 0 and @low_y % side == 0 and @high_x % side == 0 and @high_y % side == 0)
  }

  (low_x, high_x) = try trim_span(@low_x, @high_x, side)
  (low_y, high_y) = try trim_span(@low_y, @high_y, side)
  Rectangle { low_x, low_y, high_x, high_y }
}

// Moves each end inward to a multiple of the side. Returns none if that leaves nothing.
fn trim_span(low: Int, high: Int, side: Side) -> (Int, Int)? {
  (first, end) = (low.ceil_div(side), high.floor_div(side))
  if first < end { (first * side, end * side) } else { none }
}

pub data Height { square: Square, z: Int }

// By x and then y, with no square twice.
pub spec fn are_in_order(all: [Height]) -> Bool {
  every j in 0..all.size {
    every i in 0..j { all[i].square.is_before(all[j].square) }
  }
}

// This many points of one square have this z.
data Tally { square: Square, z: Int, count: Size }

// How many of the square's points are no higher than `top`.
spec fn count_up_to(tallies: [Tally], square: Square, top: Int) -> Int {
  tallies.sum(each => if each.square == square and each.z <= top { each.count } else { 0 })
}

// The same, from the positions themselves.
spec fn count_spots(spots: [Spot], side: Side, square: Square, top: Int) -> Int {
  spots.sum(spot => if square.holds(spot.point, side) and spot.point.z <= top {
    Int(spot.count)
  } else {
    0
  })
}

spec fn count_in(tallies: [Tally], square: Square) -> Int {
  count_up_to(tallies, square, Int.max_value())
}

// Fewer than half of the square's points are below it, and at least half are no higher.
spec fn is_lower_median(tallies: [Tally], square: Square, z: Int) -> Bool {
  2 * count_up_to(tallies, square, z - 1) < count_in(tallies, square)
    and count_in(tallies, square) <= 2 * count_up_to(tallies, square, z)
}

// Which squares get a height: those of this side that have at least `min_points`, and that are
// wholly inside the rectangle, if there is one.
pub data Survey { side: Side, min_points: Int, within: Rectangle? = none } where min_points >= 1

// Returns the heights in the order of their squares.
pub fn heights(scan: Encoded, survey: Survey) -> List<Height> fails Damaged {
  require scan.levels.size == scan.header.level_count()
  claim if succeeds { are_in_order(result) }

  // No ground outside the rectangle has a height, so none can be listed or counted.
  claim if succeeds and survey.within is some(rectangle) {
    every height in result {
      every point: Point {
        if height.square.holds(point, survey.side) { rectangle.holds(point.x, point.y) }
      }
    }
  }

  tallies = scan_decoder.digest_spots(scan, spots => tally(spots, survey.side))
  crop(medians(tallies, survey.min_points), survey.side, survey.within)
}

fn crop(take all: List<Height>, side: Side, within: Rectangle?) -> List<Height> {
  proved require are_in_order(all)
  claim are_in_order(result)
  claim result
    == if within is some(rectangle) {
      (old all).filter(height => rectangle.holds_all(height.square, side))
    } else {
      old all
    }

  if within is some(rectangle) {
    all.retain(height => rectangle.encloses(height.square, side))
  }

  all
}

fn square_under(point: Point, side: Side) -> Square {
  // A point is in exactly one square.
  claim every square: Square { square.holds(point, side) == (square == result) }

  Square { column: point.x.floor_div(side), row: point.y.floor_div(side) }
}

// Many of a square's points have the same z, so a scan's tallies take far less room than its spots.
fn tally(spots: [Spot], side: Side) -> List<Tally> {
  // Each point counts in the square that holds it, as often as it was scanned, and in no other.
  claim every square: Square {
    every top: Int {
      count_up_to(result, square, top) == count_spots(spots, side, square, top)
    }
  }

  var singles = spots.map(spot => Tally {
    square: square_under(spot.point, side),
    z: spot.point.z,
    count: spot.count,
  })

  singles.sort_by(single => (single.square, single.z))
  merge_neighbors(singles)
}

// Adds together the tallies that are next to each other and have the same square and z.
fn merge_neighbors(singles: [Tally]) -> List<Tally> {
  claim every square: Square {
    every top: Int {
      count_up_to(result, square, top) == count_up_to(singles, square, top)
    }
  }

  var merged = List<Tally>()
  for single in singles {
    if edit merged.last() is some(last) and last.square == single.square and last.z == single.z {
      last.count += single.count
    } else {
      merged.push(single)
    }
  }

  merged
}

// A square may have tallies from several bricks, even for one z.
fn medians(take tallies: List<Tally>, min_points: Int) -> List<Height> {
  require min_points >= 1

  // Just the covered squares have heights, and only a square's own points count toward either.
  claim are_in_order(result)
  claim every height in result {
    count_in(old tallies, height.square) >= min_points
      and is_lower_median(old tallies, height.square, height.z)
  }

  claim every square: Square {
    if count_in(old tallies, square) >= min_points {
      any height in result { height.square == square }
    }
  }

  parallel.sort_by(edit tallies, each => (each.square, each.z))
  prove is_sorted(tallies)
  var found = List<Height>(), start = 0
  while start < tallies.size {
    // Each pass takes all of one square's tallies.
    invariant start == 0
      or start == tallies.size
      or tallies[start - 1].square < tallies[start].square
    invariant every height in found { start > 0 and height.square <= tallies[start - 1].square }

    invariant every i in 0..start {
      if count_in(old tallies, tallies[i].square) >= min_points {
        any height in found { height.square == tallies[i].square }
      }
    }

    square = tallies[start].square
    var end = start + 1
    while end < tallies.size and tallies[end].square == square { end += 1 }

    own = tallies[start..end]
    total = own.sum(each => each.count)
    proof only_own_count(old tallies, tallies, start, end, square, Int.max_value())
    proof counts_all(own, square, Int.max_value())
    if total >= min_points {
      z = lower_median(own, total)
      proof only_own_count(old tallies, tallies, start, end, square, z)
      proof only_own_count(old tallies, tallies, start, end, square, z - 1)
      found.push(Height { square, z })
    }

    start = end
  }

  found
}

// Takes one square's tallies from the lowest up, and their total count.
fn lower_median(tallies: [Tally], total: Int) -> Int {
  proved require total == tallies.sum(each => each.count) and total > 0 and is_sorted(tallies)
  proved require every each in tallies { each.square == tallies[0].square }
  claim is_lower_median(tallies, tallies[0].square, result)

  var at = 0, so_far: Int = tallies[0].count
  while so_far < total - so_far {
    invariant 0 <= at < tallies.size and so_far == tallies[..at + 1].sum(each => each.count)

    at += 1
    so_far += tallies[at].count
  }

  proof middle_is_median(tallies, at)
  tallies[at].z
}
