import ./arithmetic { Decoder, Encoder }

type Occupied = Occupancy where it != 0
data Cube { neighbor: Occupancy, is_neighbor_coded: Bool, occupancy: Occupied, count: Count }

// The cube has one neighbor, just below it along x.
fn clues_of(cube: Cube) -> Clues {
  coded: List<Occupancy> = if cube.is_neighbor_coded { [cube.neighbor] } else { [] }
  var clues = Clues.new()
  clues.gather(1 << (cube_sets.center - 1), [0], coded, 0)
  clues
}

fn encode(cubes: [Cube]) -> List<u8> {
  var model = Model.new(), counts = Counts.new(), encoder = Encoder.new()
  for cube in cubes {
    _ = model.code_occupancy(edit encoder, clues_of(cube), cube.occupancy)
    _ = counts.code(edit encoder, cube.count)
  }

  encoder.finish()
}

fn check_reads_back(cubes: [Cube]) {
  bytes = encode(cubes)
  var model = Model.new(), counts = Counts.new(), decoder = Decoder.new(bytes)
  for cube in cubes {
    expect model.code_occupancy(edit decoder, clues_of(cube), 0) == cube.occupancy
    expect counts.code(edit decoder, 1) == cube.count
  }

  expect decoder.is_at_end()
}

test "occupancies and counts read back" (cubes: List<Cube>) { check_reads_back(cubes) }

test "every occupancy, and a count of every width, reads back" {
  check_reads_back(List.filled_by(255, i => Cube {
    neighbor: 0,
    is_neighbor_coded: false,
    occupancy: u8(i + 1),
    count: u32.max_value() >> (i % 32),
  }))
}

test "a cube that continues its neighbor's surface costs little" {
  // A floor or a ceiling, by the parity of a number's bits. Without the clue that's 250 bytes.
  cubes = List.filled_by(2000, i => {
    surface: Occupied = if (u64(i) *% 0x9e37_79b9).count_ones() % 2 == 0 { 0x0f } else { 0xf0 }
    Cube { neighbor: surface, is_neighbor_coded: true, occupancy: surface, count: 1 }
  })

  expect encode(cubes).size < 150
}
