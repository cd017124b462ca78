// Predicts the occupancies of one level of bricks from their surroundings, and learns as it goes.
//
// An occupancy is coded as two nibbles: the cube's lower four parts, and then its upper four. Each
// clue picks a row that has a score for every value of each nibble. The rows are added up, and a
// value's share is 2 to the power of its score. After a cube, its rows take a step toward what it
// held. A row is one vector, so each of those takes only a few instructions.
//
// It's all whole numbers, so every processor agrees. Any change to a share changes the file format.
import ./cube_sets { Occupancy }
import ./range_coder { Nibble, NibbleCoder }
import ./space { Octant }
import ./surroundings { Surroundings }

// The lower nibble's 16 scores, and then the upper's.
type Row = [i16; 32]

// A share doubles when its score goes up by 2^11. Scores count from 4 doublings below zero to 12
// above, since one that learning raises pushes the other 15 down only a little.
const fraction_bits = 11
const min_score = -4 << fraction_bits
const max_score = (12 << fraction_bits) - 1

// Where each kind of clue has its rows.
const below_rows = 0
const beside_rows = 512
const above_rows = 1024
const earlier_rows = 1536
const octant_rows = earlier_rows + 3 * 256
const lower_nibble_rows = octant_rows + 8
const row_count = lower_nibble_rows + 16

// The most that a score moves in one step, times 2^16. It starts high and falls slowly.
const first_rate = 444 << 16
const final_rate = 80 << 16
const rate_decay_bits = 15

pub type Predictor {
  rows: Box<[Row; row_count]>,
  rate: u32 where final_rate <= it <= first_rate = first_rate,
  cubes_seen: u64 = 0,
}

pub fn Predictor.new() -> Predictor { Predictor { rows: Box.of([[i16(0); 32]; row_count]) } }

// `octant` says which part of its parent the cube is. A decoder passes any occupancy.
pub inline fn Predictor.code<C: NibbleCoder>(
  edit self,
  edit coder: C,
  around: Surroundings,
  octant: Octant,
  occupancy: Occupancy,
) -> Occupancy {
  clues = [
    below_rows + Int(around.below),
    beside_rows + Int(around.beside),
    above_rows + Int(around.above),
    octant_rows + octant,
    earlier_rows + 512 + Int(around.earlier[2]),
    earlier_rows + 256 + Int(around.earlier[1]),
    earlier_rows + Int(around.earlier[0]),
  ]
  var scores = copy @rows[clues[0]]
  for i in 1..clues.size { add_to(edit scores, @rows[clues[i]]) }

  lower_shares = shares_of(scores, 0)
  lower_ends = running_totals(lower_shares)
  lower = coder.code_nibble(Int(occupancy & 15), lower_shares, lower_ends)

  add_to(edit scores, @rows[lower_nibble_rows + lower])
  upper_shares = shares_of(scores, 16)
  upper_ends = running_totals(upper_shares)
  upper = coder.code_nibble(Int(occupancy >> 4), upper_shares, upper_ends)

  var step = [i16(0); 32]
  @find_step(edit step, 0, lower, lower_shares, lower_ends[15])
  @find_step(edit step, 16, upper, upper_shares, upper_ends[15])
  for i in 0..clues.size { add_to(edit @rows[clues[i]], step) }
  add_to(edit @rows[lower_nibble_rows + lower], step)
  @rate -= (@rate - final_rate) >> rate_decay_bits
  @cubes_seen += 1
  u8(lower + 16 * upper)
}

// A score that's as sure as it can be stays there.
inline fn add_to(edit row: Row, other: Row) {
  for k in 0..32 { row[k] = row[k].saturating_add(other[k]) }
}

// The curve is a straight line between powers of two.
inline fn shares_of(scores: Row, first: Int) -> [u32; 16] {
  claim every share in result { 0 < share < 1 << 23 }

  var shares = [u32(0); 16]
  for k in 0..16 {
    score = u32(i32(scores[first + k].clamp(min_score, max_score)) - min_score)
    shares[k] = (((score >> 4) & 127) | 128) << (score >> fraction_bits)
  }

  shares
}

inline fn running_totals(shares: [u32; 16]) -> [u32; 16] {
  proved require every share in shares { share < 1 << 23 }
  claim range_coder.are_running_totals(shares, result)

  add_earlier(add_earlier(add_earlier(add_earlier(shares, 1), 2), 4), 8)
}

// Sixteen shares add up to less than 2^27, so nothing wraps.
inline fn add_earlier(sums: [u32; 16], distance: Int) -> [u32; 16] {
  var wider = [u32(0); 16]
  for k in 0..16 {
    wider[k] = sums[k] +% if k >= distance { sums[(k - distance) & 15] } else { 0 }
  }

  wider
}

// Each value's score falls by its chance, and the actual value's rises by 1, all times the rate.
inline fn Predictor.find_step(
  self,
  edit step: Row,
  first: Int,
  actual: Nibble,
  shares: [u32; 16],
  total: u32,
) {
  // These have 21 bits of fraction. Rounding up makes scores that are all high drift back down.
  rate = @rate << 5
  per_share = rate / total + 1

  // Rounding at a different place each time lets steps of less than 1 add up.
  rounding = (u32.wrap(@cubes_seen) *% 0x9e37_79b9) >> 11
  for k in 0..16 {
    rise = if k == actual { rate + rounding } else { rounding }
    step[first + k] = i16(i32.wrap(rise -% shares[k] *% per_share) >> 21)
  }
}
