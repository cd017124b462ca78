// Why lines that match a layout parse as they would one at a time.
part of layout

// ## The vector code

spec fn Layout.is_layout_at(self, text: [u8], at: Int) -> Bool {
  0 <= at
    and at + @size <= text.size
    and every k in 0..@size { text[at + k] -% @lowest[k] <= @leeway[k] }
}

// The value of the last few digits before `end`.
spec fn last_digits(text: [u8], end: Int, count: Int) -> Int {
  decreases count

  if count <= 0 {
    0
  } else {
    10 * last_digits(text, end - 1, count - 1) + ((text.get(end - 1) else 0) & 15)
  }
}

spec fn Field.value_before(self, text: [u8], end: Int) -> Int {
  value = last_digits(text, end, varying_digits - Int(@unused_bytes))
  if @is_negative { -value } else { value }
}

// The part of a number that may vary, in the line that starts at `at`.
spec fn Layout.value_at(self, text: [u8], at: Int, axis: Int) -> Int {
  if 0 <= axis < 3 { @fields[axis].value_before(text, at + @fields[axis].end) } else { 0 }
}

spec fn Field.digit(self, words: [u8], at: Int, k: Int) -> Int {
  if k < @unused_bytes { 0 } else { Int((words.get(at + k) else 0) & 15) }
}

proof fn sums_digits(field: Field, words: [u8], at: Int) {
  claim last_digits(words, at + 8, varying_digits - Int(field.unused_bytes))
      == 10_000_000 * field.digit(words, at, 0)
        + 1_000_000 * field.digit(words, at, 1)
        + 100_000 * field.digit(words, at, 2)
        + 10_000 * field.digit(words, at, 3)
        + 1000 * field.digit(words, at, 4)
        + 100 * field.digit(words, at, 5)
        + 10 * field.digit(words, at, 6)
        + field.digit(words, at, 7) by {
    unfold last_digits(words, at + 8, varying_digits - Int(field.unused_bytes)) 9
  }
}

spec fn has_word(words: [u8], i: Int, text: [u8], end: Int) -> Bool {
  0 <= i
    and 8 * i + 8 <= words.size
    and 8 <= end <= text.size
    and every k in 0..8 { words[8 * i + k] == text[end - 8 + k] }
}

spec fn are_loaded(
  layout: Layout,
  text: [u8],
  first: Int,
  count: Int,
  words: [[u8; 8 * batch_room]; 3],
) -> Bool {
  every i in 0..count {
    at = first + i * layout.size
    layout.is_layout_at(text, at)
      and has_word(words[0], i, text, at + layout.fields[0].end)
      and has_word(words[1], i, text, at + layout.fields[1].end)
      and has_word(words[2], i, text, at + layout.fields[2].end)
  }
}

proof fn same_last_digits(a: [u8], a_end: Int, b: [u8], b_end: Int, count: Int) {
  require count <= a_end <= a.size, count <= b_end <= b.size
  require every k in 0..count { a[a_end - 1 - k] == b[b_end - 1 - k] }
  decreases count
  claim last_digits(a, a_end, count) == last_digits(b, b_end, count)

  if count > 0 {
    prove every k in 0..count - 1 { a[a_end - 1 - (k + 1)] == b[b_end - 1 - (k + 1)] }
    same_last_digits(a, a_end - 1, b, b_end - 1, count - 1)
  }
}

spec fn are_values(layout: Layout, text: [u8], first: Int, axis: Int, numbers: [Nearby]) -> Bool {
  every i, number in numbers {
    number == layout.value_at(text, first + i * layout.size, axis)
  }
}

proof fn words_have_values(
  layout: Layout,
  text: [u8],
  first: Int,
  axis: Int,
  words: [u8],
  numbers: [Nearby],
) {
  require 0 <= axis < 3

  spec field = layout.fields[axis]

  require every i, number in numbers {
    has_word(words, i, text, first + i * layout.size + field.end)
      and number == field.value_before(words, 8 * i + 8)
  }

  claim are_values(layout, text, first, axis, numbers)

  prove every i, number in numbers {
    number == layout.value_at(text, first + i * layout.size, axis)
  } by {
    spec end = first + i * layout.size + field.end
    prove has_word(words, i, text, end)
    prove every k in 0..8 { words[8 * i + (7 - k)] == text[end - 8 + (7 - k)] }
    same_last_digits(words, 8 * i + 8, text, end, varying_digits - Int(field.unused_bytes))
  }
}

// The line at `at` matches, and its point differs from the first line's as their last digits do.
spec fn is_like_first(
  layout: Layout,
  text: [u8],
  first: Int,
  first_point: Point,
  at: Int,
  point: Point,
) -> Bool {
  layout.is_layout_at(text, at)
    and point.x - first_point.x == layout.value_at(text, at, 0) - layout.value_at(text, first, 0)
    and point.y - first_point.y == layout.value_at(text, at, 1) - layout.value_at(text, first, 1)
    and point.z - first_point.z == layout.value_at(text, at, 2) - layout.value_at(text, first, 2)
}

// There's a new point for each of the `count` lines after the one at `first`.
spec fn has_added(
  layout: Layout,
  text: [u8],
  first: Int,
  count: Int,
  before: [Point],
  after: [Point],
) -> Bool {
  before.size > 0
    and count >= 0
    and after.size == before.size + count
    and before.is_prefix_of(after)
    and every i in 1..count + 1 {
      is_like_first(
        layout,
        text,
        first,
        before[before.size - 1],
        first + i * layout.size,
        after[before.size - 1 + i],
      )
    }
}

proof fn adds_batch(
  layout: Layout,
  text: [u8],
  first: Int,
  total: Int,
  original: [Point],
  before: [Point],
  after: [Point],
  xs: [Nearby],
  ys: [Nearby],
  zs: [Nearby],
) {
  spec at = first + total * layout.size

  require has_added(layout, text, first, total, original, before)
  require xs.size > 0, ys.size == xs.size, zs.size == xs.size
  require are_values(layout, text, at, 0, xs),
    are_values(layout, text, at, 1, ys),
    are_values(layout, text, at, 2, zs)
  require every i in 0..xs.size { layout.is_layout_at(text, at + i * layout.size) }
  require after.size == before.size + xs.size - 1, before.is_prefix_of(after)

  spec last = before.last() else Point { x: 0, y: 0, z: 0 }

  require every i in 0..xs.size {
    point = after[before.size - 1 + i]
    point.x - last.x == xs[i] - xs[0]
      and point.y - last.y == ys[i] - ys[0]
      and point.z - last.z == zs[i] - zs[0]
  }

  claim has_added(layout, text, first, total + xs.size - 1, original, after)

  spec origin = original[original.size - 1]
  prove is_like_first(layout, text, first, origin, at, last)
  prove every i in 1..total + xs.size {
    is_like_first(
      layout,
      text,
      first,
      origin,
      first + i * layout.size,
      after[original.size - 1 + i],
    )
  } by {
    if i > total {
      prove first + i * layout.size == at + (i - total) * layout.size
      prove is_like_first(
        layout,
        text,
        first,
        origin,
        at + (i - total) * layout.size,
        after[before.size - 1 + (i - total)],
      )
    }
  }
}
