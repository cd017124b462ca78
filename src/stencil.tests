import random

// Boxes on either side of each place where a number's length, sign or upper digits change.
fn any_range(edit rng: random.Rng) -> (Int, Int) {
  length = [0, 3, 80, 1023][rng.below(4)]
  edge = [1, 1, -1, 7, -7][rng.below(5)] * 10.pow(rng.below(19))
  low = match rng.below(12) {
    0 => Int.min_value()
    1 => Int.max_value() - length
    2 => -rng.below(length + 2)
    3 => edge - rng.below(length + 2)
    4 => edge
    else => edge + edge.sign() * rng.below(edge.abs() / 4 + 1)
  }

  (low, low + length)
}

test "a stencil prints what the plain version does" (seed: Int) {
  var rng = random.new(seed)
  ending = ["\n", " 8\n", " 512\n"][rng.below(3)]
  var stencil = Stencil.new(ending)
  for _ in 0..10 {
    (x, y, z) = (any_range(edit rng), any_range(edit rng), any_range(edit rng))
    (corner, high) = (Point { x: x.0, y: y.0, z: z.0 }, Point { x: x.1, y: y.1, z: z.1 })
    points = [high, corner] + List.filled_by(rng.below(1 << rng.below(10)), _ => Point {
      x: x.0 + rng.below(x.1 - x.0 + 1),
      y: y.0 + rng.below(y.1 - y.0 + 1),
      z: z.0 + rng.below(z.1 - z.0 + 1),
    })

    var page = Page.new()
    stencil.move_to(corner, high, points.size)
    for batch in points.chunks(batch_lines) {
      stencil.print(
        batch.map(p => keys.of(u32(p.x - x.0), u32(p.y - y.0), u32(p.z - z.0))),
        edit page,
      )
    }

    expect page.text() == xyz.format(points, ending)
  }
}

test "the shortest lines have room for their words" {
  var stencil = Stencil.new("\n"), page = Page.new()
  stencil.move_to(Point { x: 0, y: 0, z: 0 }, Point { x: 9, y: 9, z: 9 }, 512)
  for key in [keys.of(9, 8, 7), keys.of(1, 2, 3)] {
    stencil.print(List.filled(256, key), edit page)
  }

  expect page.text() == concat(["9 8 7\n".repeat(256), "1 2 3\n".repeat(256)])
}

test "every four digits are right" {
  for number in 0..10_000 {
    expect four_digits(u32(number)).le_bytes() == number.zero_pad(4).bytes
  }
}
