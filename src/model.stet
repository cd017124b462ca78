// Predicts what a cube holds from the surface near it, and learns as it goes. The encoder and the
// decoder run the same code here, on the same clues, so they always agree on each bit's chance.
//
// Any change to a prediction changes the file format.
import ./arithmetic { Chance, Coder }
import ./cube_sets { Neighborhood, Occupancy }
import ./network { Clue, Network }

// Each slot of a neighborhood has 16 clues for the lower half of its cube's occupancy, 16 for the
// upper half, and a pair that stands for a cube that hasn't been coded yet.
const clues_per_slot = 34
const upper_half = 16
const not_coded = 32

// What's known about a cube's surroundings before its own occupancy is: a clue that every cube has,
// and two for each neighbor.
pub type Clues { items: [Clue; 53] = [0; 53], size: Size = 0 } where size <= 53

pub fn Clues.new() -> Clues { Clues {} }

// `coded` has the occupancies so far in the cube's run, which begins at `run_start` in the level.
pub inline fn Clues.gather(
  edit self,
  neighborhood: Neighborhood,
  links: [u32],
  coded: [Occupancy],
  run_start: u32,
) {
  require links.size <= 26

  @items[0] = cube_sets.center * clues_per_slot
  var slots = neighborhood
  for i, link in links {
    first = slots.trailing_zeros() * clues_per_slot
    slots &= slots - 1
    (lower, upper) = if coded.get(Int(link) - run_start) is some(occupancy) {
      (Int(occupancy & 15), upper_half + Int(occupancy >> 4))
    } else {
      (not_coded, not_coded + 1)
    }

    @items[2 * i + 1] = u16(first + lower)
    @items[2 * i + 2] = u16(first + upper)
  }

  @size = 2 * links.size + 1
}

// The chance of a 1 in one context, which moves toward each bit that's seen there.
pub type Counter { chance: Chance = 1 << 15 }

pub fn Counter.new() -> Counter { Counter {} }

pub inline fn Counter.code<C: Coder>(edit self, edit coder: C, bit: Bool) -> Bool {
  actual = coder.code(bit, @chance)
  if actual { @chance += (65_535 - @chance) >> 5 } else { @chance -= @chance >> 5 }
  actual
}

pub type Model { network: Network = Network.new(), is_direct: Counter = Counter {} }

pub fn Model.new() -> Model { Model {} }

// Returns a copy that's ready to learn another level.
pub fn Model.for_next_level(self) -> Model {
  var next = self
  next.network.learn_quickly_again()
  next
}

// Codes whether a cube with no neighbors leaves the tree.
pub inline fn Model.code_is_direct<C: Coder>(edit self, edit coder: C, is_direct: Bool) -> Bool {
  @is_direct.code(edit coder, is_direct)
}

// Codes a cube that stays in the tree, and returns its occupancy, which is never 0.
pub inline fn Model.code_occupancy<C: Coder>(
  edit self,
  edit coder: C,
  clues: Clues,
  occupancy: Occupancy,
) -> Occupancy {
  claim result != 0

  known = clues.items[..clues.size]
  var surface = @network.describe(known)

  // Each series of answers so far makes a question of its own: a 1, and then those answers.
  var so_far = u8(0), question = u8(1)
  var chance = @network.chance_of_yes(surface, question)
  for octant in 0..7 {
    // A decoder would stall while it waits for each bit, so it predicts the next one both ways.
    if_no = @network.chance_of_yes(surface, question <<% 1)
    if_yes = @network.chance_of_yes(surface, (question <<% 1) | 1)

    bit = coder.code((occupancy >> octant) & 1 == 1, chance)
    @network.learn_answer(edit surface, question, chance, bit)
    so_far |= u8(bit) << octant
    question = (question <<% 1) | u8(bit)
    chance = if coder.is_decoder() {
      u16.wrap(arithmetic.choose(bit, if_yes, if_no))
    } else {
      @network.chance_of_yes(surface, question)
    }
  }

  // The cube holds a point, so if seven parts are empty, the last one isn't.
  var has_last = true
  if so_far != 0 {
    has_last = coder.code(occupancy >= 128, chance)
    @network.learn_answer(edit surface, question, chance, has_last)
  }

  @network.learn_clues(surface, known)
  so_far | (u8(has_last) << 7)
}

// How many times one position was scanned.
pub type Count = u32 where it >= 1

pub type Counts { widths: [Counter; 32] = [Counter {}; 32] }

pub fn Counts.new() -> Counts { Counts {} }

// Codes how many bits follow the count's highest 1, in unary, and then those bits. A decoder passes
// any count.
pub inline fn Counts.code<C: Coder>(edit self, edit coder: C, count: Count) -> Count {
  var width = 0
  while width < 31 and @widths[width].code(edit coder, count >> width > 1) { width += 1 }

  var result_bits = u32(1)
  for shift in reverse 0..width {
    result_bits = 2 * result_bits + u32(coder.code((count >> shift) & 1 == 1, 1 << 15))
  }

  result_bits
}
