// Lemmas about counting a square's points.
part of ground

spec fn is_sorted(tallies: [Tally]) -> Bool {
  every j in 0..tallies.size {
    every i in 0..j {
      tallies[i].square < tallies[j].square
        or (tallies[i].square == tallies[j].square and tallies[i].z <= tallies[j].z)
    }
  }
}

proof fn order_is_ignored(a: [Tally], b: [Tally], square: Square, top: Int) {
  require is_permutation(a, b)
  claim count_up_to(a, square, top) == count_up_to(b, square, top)
}

proof fn counts_all(tallies: [Tally], square: Square, top: Int) {
  require every each in tallies { each.square == square and each.z <= top }
  claim count_up_to(tallies, square, top) == tallies.sum(each => each.count)
}

// Once the tallies are sorted, all of a square's are next to each other.
proof fn only_own_count(
  given: [Tally],
  sorted: [Tally],
  start: Int,
  end: Int,
  square: Square,
  top: Int,
) {
  require is_permutation(sorted, given), 0 <= start <= end <= sorted.size
  require every i in 0..sorted.size { start <= i < end or sorted[i].square != square }
  claim count_up_to(given, square, top) == count_up_to(sorted[start..end], square, top)

  order_is_ignored(sorted, given, square, top)
}

proof fn middle_is_median(tallies: [Tally], at: Int) {
  require 0 <= at < tallies.size, is_sorted(tallies)
  require every each in tallies { each.square == tallies[0].square }
  require 2 * tallies[..at].sum(each => each.count) < tallies.sum(each => each.count)
  require tallies.sum(each => each.count) <= 2 * tallies[..at + 1].sum(each => each.count)
  claim is_lower_median(tallies, tallies[0].square, tallies[at].z)

  (square, z) = (tallies[0].square, tallies[at].z)
  counts_all(tallies, square, Int.max_value())
  counts_all(tallies[..at + 1], square, z)
  prove count_up_to(tallies[..at], square, z - 1) <= tallies[..at].sum(each => each.count)
}
