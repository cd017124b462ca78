import random

type Cell = (Int, Int, Int)
type RunSize = u32 where 1 <= it <= 40

// Looks for each of the 26 neighbors by its coordinates.
fn plain_neighbors(cells: [Cell], cell: Cell) -> (Neighborhood, List<u32>) {
  var neighborhood = u64(0), links = List<u32>()
  for z in 0..3 {
    for y in 0..3 {
      for x in 0..3 {
        other = (cell.0 + x - 1, cell.1 + y - 1, cell.2 + z - 1)
        if other != cell and cells.find(other) is some(position) {
          neighborhood |= u64(1) << (x + 4 * y + 16 * z)
          links.push(u32(position))
        }
      }
    }
  }

  (neighborhood, links)
}

fn plain_parts(cells: [Cell], occupancies: [Occupancy]) -> List<Cell> {
  var parts = List<Cell>()
  for i, (x, y, z) in cells {
    for octant in 0..8 {
      if (occupancies[i] >> octant) & 1 == 1 {
        parts.push((2 * x + octant % 2, 2 * y + octant / 2 % 2, 2 * z + octant / 4))
      }
    }
  }

  parts
}

fn check_three_levels(run_size: u32, next_occupancy: fn() -> Occupancy) {
  var level = top_level()
  var cells: List<Cell> = [(0, 0, 0)]
  for _ in 0..3 {
    occupancies = cells.map(_ => next_occupancy())
    level = next_level(level, occupancies, run_size)
    cells = plain_parts(cells, occupancies)

    var found = List<(Neighborhood, List<u32>)>()
    for run in level {
      run.for_each_cube((position, neighborhood, links) => {
        expect position == found.size
        found.push((neighborhood, copy links))
      })
    }

    expect found == cells.map(cell => plain_neighbors(cells, cell))
  }
}

test "neighbors match a search by coordinates" (seed: Int, run_size: RunSize) {
  var rng = random.new(seed)
  check_three_levels(run_size, () => if rng.below(8) == 0 { 0 } else { u8(rng.below(256)) })
}

test "neighbors match in a solid block" { check_three_levels(37, () => 255) }

test "runs cover a level evenly" {
  expect run_spans(0, 4) == []
  expect run_spans(4, 4) == [Span { start: 0, end: 4 }]
  expect run_spans(9, 4).map(span => (span.start, span.end)) == [(0, 3), (3, 6), (6, 9)]
  expect run_spans(u32.max_value(), 1 << 31).last()?.end == u32.max_value()
}
