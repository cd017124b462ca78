// Predicts what a cube holds from the surface near it, and learns as it goes. The encoder and the
// decoder run the same code here, on the same clues, so they always agree on each bit's chance.
//
// Any change to a prediction changes the file format.
import ./arithmetic { Chance, Coder }
import ./grid { Neighborhood, Occupancy, Window }

// What's known about a cube's surroundings before its own occupancy is.
pub type Clues {
  // The parts of neighbors that have been coded, and that hold points.
  known_parts: Window,
  // All the parts of the other neighbors, any of which may hold points.
  possible_parts: Window,
}

// `coded` has the occupancies so far in the cube's run, which begins at `run_start` in the level.
pub inline fn Clues.gather(
  neighborhood: Neighborhood,
  links: [u32],
  coded: [Occupancy],
  run_start: u32,
) -> Clues {
  var known_parts = u64(0), possible_parts = u64(0), slots = neighborhood
  for link in links {
    slot = slots.trailing_zeros()
    slots &= slots - 1
    if coded.get(Int(link) - run_start) is some(occupancy) {
      known_parts |= grid.parts_in_window(slot, occupancy)
    } else {
      possible_parts |= grid.parts_in_window(slot, 255)
    }
  }

  Clues { known_parts, possible_parts }
}

// The chance of a 1 in one context, which moves toward each bit that's seen there.
type Counter { chance: Chance = 1 << 15 }

inline fn Counter.code<C: Coder>(edit self, edit coder: C, bit: Bool) -> Bool {
  actual = coder.code(bit, @chance)
  if actual { @chance += (65_535 - @chance) >> 5 } else { @chance -= @chance >> 5 }
  actual
}

pub type Model {
  parts: List<Counter> = List.filled(1 << 16, Counter {}),
  is_direct: Counter = Counter {},
}

pub fn Model.new() -> Model { Model {} }

// Codes whether a cube with no neighbors leaves the tree.
pub inline fn Model.code_is_direct<C: Coder>(edit self, edit coder: C, is_direct: Bool) -> Bool {
  @is_direct.code(edit coder, is_direct)
}

// Codes a cube that stays in the tree, and returns its occupancy, which is never 0.
pub inline fn Model.code_occupancy<C: Coder>(
  edit self,
  edit coder: C,
  clues: Clues,
  occupancy: Occupancy,
) -> Occupancy {
  claim result != 0

  var so_far = u8(0)
  for octant in 0..8 {
    // The cube holds a point, so if seven parts are empty, the last one isn't.
    if octant == 7 and so_far == 0 { return 1 << 7 }

    window = clues.known_parts | clues.possible_parts | grid.parts_in_window(grid.center, so_far)
    faces = grid.around_part(window, octant) & 0x0020_0252_0020
    context = ((faces << 8) | (u64(1) << octant) | so_far) *% 0x9e37_79b9_7f4a_7c15
    bit = @parts[context >> 48].code(edit coder, (occupancy >> octant) & 1 == 1)
    so_far |= u8(bit) << octant
  }

  so_far
}

// How many times one position was scanned.
pub type Count = u32 where it >= 1

pub type Counts { widths: [Counter; 32] = [Counter {}; 32] }

pub fn Counts.new() -> Counts { Counts {} }

// Codes how many bits follow the count's highest 1, in unary, and then those bits. A decoder passes
// any count.
pub inline fn Counts.code<C: Coder>(edit self, edit coder: C, count: Count) -> Count {
  var width = 0
  while width < 31 and @widths[width].code(edit coder, count >> width > 1) { width += 1 }

  var result_bits = u32(1)
  for shift in reverse 0..width {
    result_bits = 2 * result_bits + u32(coder.code((count >> shift) & 1 == 1, 1 << 15))
  }

  result_bits
}
