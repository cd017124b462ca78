// An arithmetic coder for symbols with many values, so that one step does the work of several bits.
//
// Each value of a symbol owns a share of some total, from `start` up to `start + size`. The coder
// narrows a 64-bit range to that share, and writes out 32 bits whenever the range gets small.
import masks
import ./arithmetic { Chance, Coder }

part proofs/range_coder

// The range never stays below this, so every share of a 32-bit total gets some of it.
const min_range = 1 << 32

const chance_total = 1 << 16

// A 1 has the first share, and neither value's share is empty.
inline fn share_of(bit: Bool, chance: Chance) -> (u32, u32) {
  ones = u32(chance | 1)
  if bit { (0, ones) } else { (ones, chance_total - ones) }
}

pub type Nibble = Int where 0 <= it < 16

pub trait NibbleCoder {
  // `ends` has the running totals of `shares`. An Encoder writes `nibble` and returns it. A Decoder
  // ignores `nibble`, and returns the one it reads.
  code_nibble(edit self, nibble: Nibble, shares: [u32; 16], ends: [u32; 16]) -> Nibble
    proved require are_running_totals(shares, ends), every share in shares { share > 0 }
}

// The share that one symbol was given. Only proofs keep these.
pub data Step { start: u32, size: u32, total: u32 }

pub spec fn Step.is_valid(self) -> Bool { @size > 0 and Int(@start) + @size <= @total }

pub spec fn Decoder.reads_next(self, progress: Progress, step: Step) -> Bool {
  @has_made(progress) and progress.next() == step
}

pub spec fn are_running_totals(shares: [u32; 16], ends: [u32; 16]) -> Bool {
  ends[0] == shares[0] and every k in 1..16 { ends[k] == ends[k - 1] + shares[k] }
}

// How many of an encoder's steps a decoder has read.
pub spec data Progress { steps: List<Step>, done: Int }

pub spec fn Progress.next(self) -> Step? { @steps.get(@done) }
pub spec fn Progress.one_more(self) -> Progress { Progress { ..self, done: @done + 1 } }

pub type Encoder {
  // When this wraps around, the carry belongs to the output.
  low: u64 = 0,
  range: u64 = u64.max_value(),
  output: List<u8> = [],
  pub readonly steps: ProofOnly<List<Step>> = proof_only([]),
}
  // With its carries, it does what a coder with unlimited numbers would.
  claim state_of(@output, @output.size, @low, @range) == state_after(@steps, @steps.size)
  claim every step in @steps { step.is_valid() }

pub fn Encoder.new() -> Encoder {
  claim result.steps == []

  Encoder {}
}

pub inline fn Encoder.put(edit self, start: u32, size: u32, total: u32) {
  proved require Step { start, size, total }.is_valid()
  claim @steps == old @steps + [Step { start, size, total }]

  unit = @range / total
  @low = raised(@low, unit * start, edit @output)
  @range = unit * size
  if @range < min_range {
    spec before = @output
    @output.put_be32(u32(@low >> 32))
    proof adds_word(before, @output, before.size, @low)
    @low = @low <<% 32
    @range <<= 32
  }

  @steps = proof_only(@steps + [Step { start, size, total }])
}

// The total for `put_many`.
pub const many_total = 1 << 16

// Does what `put` would for each start and size that `share` returns, but with no branch on whether
// a word is due, which a processor can't predict.
pub inline fn Encoder.put_many(edit self, count: Size, share: fn(Int) -> (u16, u16)) {
  claim @steps.size == old @steps.size + count and (old @steps).is_prefix_of(@steps)

  var low = @low, range = @range, at = @output.size
  @output.grow_by(2 * count + 8, 0)
  proof same_start(old @output, @output, at)
  spec var steps = @steps
  edit output = @output[..]
  for i in 0..count {
    invariant 0 <= at <= output.size
      and state_of(output, at, low, range) == state_after(steps, steps.size)

    (start, size) = share(i)
    put_without_branch(start, size, edit low, edit range, edit output, edit at)
    proof adds_step(steps, Step { start, size, total: many_total }, steps.size)
    spec steps = steps + [Step { start, size, total: many_total }]
  }

  proof same_start(@output, @output[..at], at)
  (@low, @range, @steps) = (low, range, proof_only(steps))
  @output.truncate(at)
}

inline fn put_without_branch(
  start: u16,
  size: u16,
  edit low: u64,
  edit range: u64,
  edit output: [u8],
  edit at: Int,
) {
  claim 0 <= at <= output.size
  claim state_of(output, at, low, range)
    == state_of(old output, old at, old low, old range)
      .after(Step { start, size, total: many_total })

  unit = range / many_total
  low = raised(low, unit * start, edit output[..at])
  range = unit * size
  proof same_start(old output, (old output)[..at], at)
  proof same_start(output, output[..at], at)

  spec before = output
  output.store_be32(at, u32(low >> 32))
  proof adds_word(before, output, at, low)
  is_due = Int(range < min_range)
  at += 4 * is_due
  low = low <<% (32 * is_due)
  range = range <<% (32 * is_due)
}

inline fn raised(low: u64, amount: u64, edit output: [u8]) -> u64 {
  claim number_in(output, output.size) * (1 << 64) + result
    == number_in(old output, output.size) * (1 << 64) + low + amount

  if low +% amount < amount { add_one(edit output) }
  low +% amount
}

inline fn add_one(edit number: [u8]) {
  claim number_in(number, number.size) == number_in(old number, number.size) + 1

  var at = number.size - 1
  while number[at] == 255 {
    number[at] = 0
    at -= 1
  }

  number[at] += 1
  proof carries(old number, number, at, number.size)
}

pub Encoder is Coder {
  fn is_decoder(self) -> Bool { false }

  inline fn code(edit self, bit: Bool, chance: Chance) -> Bool {
    claim result == bit and @steps == old @steps + [bit_step(bit, chance)]

    (start, size) = share_of(bit, chance)
    @put(start, size, chance_total)
    bit
  }
}

pub Encoder is NibbleCoder {
  inline fn code_nibble(edit self, nibble: Nibble, shares: [u32; 16], ends: [u32; 16]) -> Nibble {
    claim result == nibble and @steps == old @steps + [nibble_step(nibble, shares, ends)]

    @put(ends[nibble] - shares[nibble], shares[nibble], ends[15])
    nibble
  }
}

pub fn Encoder.finish(take self) -> List<u8> {
  claim spells(result, @steps)

  // Rounding up stays inside the range, and leaves only zeros after this word.
  last = raised(@low, min_range - 1, edit @output)
  spec before = @output
  @output.put_be32(u32(last >> 32))
  proof adds_word(before, @output, before.size, last)
  proof ends_inside(@output, @steps)
  take @output
}

// Reads zeros past the end of its input, which keeps failures out of the inner loop. Ask
// `is_at_end` after the last symbol.
pub type Decoder {
  input: [u8],
  position: Int,
  // How far into the range the input's number is.
  value: u64,
  range: u64 = u64.max_value(),
}

pub fn Decoder.new(input: [u8]) -> Decoder {
  claim every progress: Progress {
    if progress.done == 0 and spells(input, progress.steps) { result.has_made(progress) }
  } by {
    reads_word(input, 0)
  }

  Decoder { input, position: 8, value: (word_at(input, 0) << 32) | word_at(input, 4) }
}

// Reads a symbol. `find` gets a number below the total, and returns the value whose share holds
// that number, with the share's start and size.
pub inline fn Decoder.get(edit self, total: u32, find: fn(u32) -> (Int, u32, u32)) -> Int {
  unit = @range / total
  (symbol, start, size) = find(@number_below(total, unit))
  @pass(start, size, unit)
  symbol
}

inline fn Decoder.number_below(self, total: u32, unit: u64) -> u32 {
  proved require total > 0 and unit == @range / total
  claim result < total
  claim every progress: Progress {
    if @has_made(progress) and progress.next() is some(step) and step.total == total {
      step.is_valid() and step.start <= result < Int(step.start) + step.size
    }
  } by {
    points_into_share(self, progress)
  }

  // Only forged input can point past the last share.
  u32(min(@value / unit, total - 1))
}

inline fn Decoder.pass(edit self, start: u32, size: u32, unit: u64) {
  claim every progress: Progress {
    if (old self).has_made(progress)
        and progress.next() is some(step)
        and step.start == start
        and step.size == size
        and step.total > 0
        and unit == old @range / step.total {
      @has_made(progress.one_more())
    }
  } by {
    passes_share(old self, self, progress, unit)
  }

  @value -= unit * start
  @range = unit * size
  if @range < min_range {
    @value = (@value <<% 32) | word_at(@input, @position)
    @position += 4
    @range <<= 32
  }

  prove has_passed(old self, self, unit * start, unit * size)
}

pub Decoder is Coder {
  fn is_decoder(self) -> Bool { true }

  inline fn code(edit self, _bit: Bool, chance: Chance) -> Bool {
    claim every progress: Progress {
      every bit: Bool {
        if (old self).reads_next(progress, bit_step(bit, chance)) {
          result == bit and @has_made(progress.one_more())
        }
      }
    }

    symbol = @get(chance_total, number => {
      bit = number < share_of(true, chance).1
      (start, size) = share_of(bit, chance)
      (Int(bit), start, size)
    })

    symbol == 1
  }
}

pub Decoder is NibbleCoder {
  inline fn code_nibble(edit self, _nibble: Nibble, shares: [u32; 16], ends: [u32; 16]) -> Nibble {
    claim every progress: Progress {
      every nibble: Nibble {
        if (old self).reads_next(progress, nibble_step(nibble, shares, ends)) {
          result == nibble and @has_made(progress.one_more())
        }
      }
    }

    @get(ends[15], number => {
      nibble = masks.bitmask_x16(k => ends[k] > number).trailing_zeros()
      (nibble, ends[nibble] - shares[nibble], shares[nibble])
    })
  }
}

// Whether the symbols so far have used exactly the input. The decoder reads one word ahead.
pub fn Decoder.is_at_end(self) -> Bool { @position == @input.size + 4 }

pub fn Decoder.is_past_end(self) -> Bool { @position > @input.size + 4 }

inline fn word_at(input: [u8], position: Int) -> u64 { input.be32(position) else 0 }
