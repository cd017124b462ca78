// Lemmas about counting a square's points.
part of ground

spec fn is_sorted(tallies: [Tally]) -> Bool {
  every j in 0..tallies.size {
    every i in 0..j {
      tallies[i].square < tallies[j].square
        or (tallies[i].square == tallies[j].square and tallies[i].z <= tallies[j].z)
    }
  }
}

proof fn order_is_ignored(a: [Tally], b: [Tally], square: Square, top: Int) {
  require is_permutation(a, b)
  claim count_up_to(a, square, top) == count_up_to(b, square, top)
}

proof fn singles_count_spots(
  singles: [Tally],
  spots: [Spot],
  side: Side,
  square: Square,
  top: Int,
) {
  require singles.size == spots.size
  require every i, spot in spots {
    square.holds(spot.point, side) == (singles[i].square == square)
      and singles[i].z == spot.point.z
      and singles[i].count == spot.count
  }

  decreases spots.size
  claim count_up_to(singles, square, top) == count_spots(spots, side, square, top)

  last = spots.size - 1
  if last >= 0 {
    singles_count_spots(singles[..last], spots[..last], side, square, top)
  }
}

proof fn counts_none(tallies: [Tally], square: Square, top: Int) {
  claim if every each in tallies { each.square != square or each.z > top } {
    count_up_to(tallies, square, top) == 0
  }
}

proof fn counts_all(tallies: [Tally], square: Square, top: Int) {
  require every each in tallies { each.square == square and each.z <= top }
  claim count_up_to(tallies, square, top) == tallies.sum(each => each.count)
}

proof fn splits_count(tallies: [Tally], at: Int, square: Square, top: Int) {
  require 0 <= at <= tallies.size
  claim count_up_to(tallies, square, top)
    == count_up_to(tallies[..at], square, top) + count_up_to(tallies[at..], square, top)
}

// Once the tallies are sorted, all of a square's are next to each other.
proof fn only_own_count(
  given: [Tally],
  sorted: [Tally],
  start: Int,
  end: Int,
  square: Square,
  top: Int,
) {
  require is_permutation(sorted, given), 0 <= start <= end <= sorted.size
  require every i in 0..sorted.size { start <= i < end or sorted[i].square != square }
  claim count_up_to(given, square, top) == count_up_to(sorted[start..end], square, top)

  order_is_ignored(sorted, given, square, top)
  splits_count(sorted, end, square, top)
  splits_count(sorted[..end], start, square, top)
  counts_none(sorted[..start], square, top)
  counts_none(sorted[end..], square, top)
}

proof fn middle_is_median(tallies: [Tally], at: Int) {
  require 0 <= at < tallies.size, is_sorted(tallies)
  require every each in tallies { each.square == tallies[0].square }
  require 2 * tallies[..at].sum(each => each.count) < tallies.sum(each => each.count)
  require tallies.sum(each => each.count) <= 2 * tallies[..at + 1].sum(each => each.count)
  claim is_lower_median(tallies, tallies[0].square, tallies[at].z)

  (square, z) = (tallies[0].square, tallies[at].z)
  counts_all(tallies, square, Int.max_value())
  splits_count(tallies, at + 1, square, z)
  counts_all(tallies[..at + 1], square, z)
  splits_count(tallies, at, square, z - 1)
  counts_none(tallies[at..], square, z - 1)
  prove count_up_to(tallies[..at], square, z - 1) <= tallies[..at].sum(each => each.count)
}
