import random
import ./samples { Cell, cell_of }

// Looks for each neighbor by its coordinates.
fn plain_surroundings(occupancies: Map<Cell, Occupancy>, cell: Cell) -> Surroundings {
  var layers = [u16(0); 3], found = [u8(0); 27]
  for i in 0..27 {
    other = (cell.0 + i % 3 - 1, cell.1 + i / 3 % 3 - 1, cell.2 + i / 9 - 1)
    if samples.share_block(other, cell) and occupancies.get(other) is some(occupancy) {
      layers[i / 9] |= u16(1) << (i % 9)
      found[i] = occupancy
    }
  }

  earlier = [found[12], found[10], found[4]]
  Surroundings { below: layers[0], beside: layers[1], above: layers[2], earlier }
}

test "surroundings match a search by coordinates" (seed: Int) {
  var rng = random.new(seed), shared_grid = Grid.new()
  for _ in 0..3 {
    cubes = samples.cubes_at_edges(rng.below(1 << 30))
    occupancies = Map.of(cubes, cube => (cell_of(cube), u8(rng.below(256))))

    var visited = 0
    shared_grid.for_each_cube(cubes, (i, around) => {
      expect i == visited and around == plain_surroundings(occupancies, cell_of(cubes[i]))
      layers = [around.below, around.beside, around.above]
      expect around.is_isolated() == (layers.sum(layer => layer.count_ones()) == 1)
      visited += 1
      occupancies.get(cell_of(cubes[i])) else panic("every cube has one")
    })

    expect visited == cubes.size
  }
}
