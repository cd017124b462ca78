// A tiny neural network that learns, as a scan is coded, how a surface carries on from a cube's
// neighbors into the cube.
//
// Each clue picks a row of weights. Their sum, with negative lanes set to 0, describes the surface.
// Each yes-or-no question about the cube has a row too, and its dot product with that description
// gives the odds of a yes. After each answer, the rows that were used take a step down the
// gradient.
//
// The decoder has to repeat every rounding, so the constants here and the order of the arithmetic
// are part of the file format. Only addition, multiplication and division are used, which give the
// same results on every processor.
import random
import ./arithmetic { Chance }

// Twice as many lanes save under 1% on a noisy scan.
const lanes = 16

// Learning is quick at first, and then slows down so that noise moves the weights less.
const first_rate: F32 = 0.04
const final_rate: F32 = 0.008
const slowdown_per_cube: F32 = 0.0001

pub const clue_count = 2048
pub type Clue = u16 where it < clue_count
pub type Question = u8

type Row = [F32; lanes]

pub type Network {
  by_clue: Box<[Row; clue_count]>,
  by_question: Box<[Row; 256]>,
  rate: F32 = first_rate,
}

// Weights start out random, since lanes that began equal would stay equal.
pub fn Network.new() -> Network {
  zeros = [F32(0); lanes]
  var network = Network { by_clue: Box.of([zeros; clue_count]), by_question: Box.of([zeros; 256]) }

  var rng = random.new(1)
  for edit row in network.by_clue { randomize(edit row, 0.0001, edit rng) }
  for edit row in network.by_question { randomize(edit row, 0.0003, edit rng) }
  network
}

// Each level has patterns of its own.
pub fn Network.learn_quickly_again(edit self) { @rate = first_rate }

fn randomize(edit row: Row, step: F32, edit rng: random.Rng) {
  for edit weight in row { weight = F32(rng.below(2001) - 1000) * step }
}

// One cube's description, and how its answers so far say that it should change.
pub type Surface { features: Row, gradient: Row }

pub inline fn Network.describe(self, clues: [Clue]) -> Surface {
  var sums = [F32(0); lanes]
  for clue in clues {
    row = @by_clue[clue]
    for k in 0..lanes { sums[k] += row[k] }
  }

  for k in 0..lanes {
    sums[k] = if sums[k] > 0.0 { sums[k] } else { 0.0 }
  }

  Surface { features: sums, gradient: [F32(0); lanes] }
}

pub inline fn Network.chance_of_yes(self, surface: Surface, question: Question) -> Chance {
  row = @by_question[question]
  var eighths = [F32(0); 8], quarters = [F32(0); 4]
  for k in 0..8 {
    eighths[k] = row[k] * surface.features[k] + row[k + 8] * surface.features[k + 8]
  }

  for k in 0..4 { quarters[k] = eighths[k] + eighths[k + 4] }
  log_odds = (quarters[0] + quarters[2]) + (quarters[1] + quarters[3])
  chances[(log_odds * 100.0 + 1024.0).to_int_clamped(0, 2047)]
}

// `chance` is what was predicted.
pub inline fn Network.learn_answer(
  edit self,
  edit surface: Surface,
  question: Question,
  chance: Chance,
  answer: Bool,
) {
  step = F32(65_536 * Int(answer) - chance) * (@rate * (1.0 / 65_536.0))
  edit row = @by_question[question]
  for k in 0..lanes { surface.gradient[k] += step * row[k] }
  for k in 0..lanes { row[k] += step * surface.features[k] }
}

// Call this after a cube's last answer.
pub inline fn Network.learn_clues(edit self, surface: Surface, clues: [Clue]) {
  var steps = [F32(0); lanes]
  for k in 0..lanes {
    steps[k] = if surface.features[k] > 0.0 { surface.gradient[k] } else { 0.0 }
  }

  for clue in clues {
    edit row = @by_clue[clue]
    for k in 0..lanes { row[k] += steps[k] }
  }

  @rate += (final_rate - @rate) * slowdown_per_cube
}

// The logistic curve. The odds are even in the middle, and grow by 1% with each entry.
const chances: [Chance; 2048] = chance_table()

fn chance_table() -> [Chance; 2048] {
  var curve = [u16(0); 2048], odds = 1.005
  for i in 0..1024 {
    unlikely = (65_536.0 / (1.0 + odds)).to_int_clamped(1, 32_768)
    curve[1023 - i] = u16(unlikely)
    curve[1024 + i] = u16(65_536 - unlikely)
    odds *= 1.01
  }

  curve
}
