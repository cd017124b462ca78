// An arithmetic coder for symbols with many values, so that one step does the work of several bits.
//
// Each value of a symbol owns a share of some total, from `start` up to `start + size`. The coder
// narrows a 64-bit range to that share, and writes out 32 bits whenever the range gets small.
import masks
import ./arithmetic { Chance, Coder }

// The range never stays below this, so every share of a 32-bit total gets some of it.
const min_range = 1 << 32

const chance_total = 1 << 16

// A 1 has the first share, and neither value's share is empty.
inline fn share_of(bit: Bool, chance: Chance) -> (u32, u32) {
  ones = u32(chance | 1)
  if bit { (0, ones) } else { (ones, chance_total - ones) }
}

pub type Nibble = Int where 0 <= it < 16

pub trait NibbleCoder {
  // `ends` has the running totals of `shares`. An Encoder writes `nibble` and returns it. A Decoder
  // ignores `nibble`, and returns the one it reads.
  code_nibble(edit self, nibble: Nibble, shares: [u32; 16], ends: [u32; 16]) -> Nibble
}

pub type Encoder {
  // When this wraps around, the carry belongs to the output.
  low: u64 = 0,
  range: u64 = u64.max_value(),
  output: List<u8> = [],
}

pub fn Encoder.new() -> Encoder { Encoder {} }

// The share mustn't be empty, or end after the total.
pub inline fn Encoder.put(edit self, start: u32, size: u32, total: u32) {
  unit = @range / total
  @low = raised(@low, unit * start, edit @output)
  @range = unit * size
  if @range < min_range {
    @output.put_be32(u32(@low >> 32))
    @low = @low <<% 32
    @range <<= 32
  }
}

// The total for `put_many`.
pub const many_total = 1 << 16

// Does what `put` would for each start and size that `share` returns, but with no branch on whether
// a word is due, which a processor can't predict.
pub inline fn Encoder.put_many(edit self, count: Size, share: fn(Int) -> (u16, u16)) {
  var low = @low, range = @range, at = @output.size
  @output.grow_by(2 * count + 8, 0)
  edit output = @output[..]
  for i in 0..count {
    (start, size) = share(i)
    unit = range / many_total
    low = raised(low, unit * start, edit output[..at])
    range = unit * size

    output.store_be32(at, u32(low >> 32))
    is_due = Int(range < min_range)
    at += 4 * is_due
    low = low <<% (32 * is_due)
    range = range <<% (32 * is_due)
  }

  (@low, @range) = (low, range)
  @output.truncate(at)
}

inline fn raised(low: u64, amount: u64, edit output: [u8]) -> u64 {
  if low +% amount < amount { add_one(edit output) }
  low +% amount
}

inline fn add_one(edit number: [u8]) {
  var at = number.size - 1
  while number[at] == 255 {
    number[at] = 0
    at -= 1
  }

  number[at] += 1
}

pub Encoder is Coder {
  fn is_decoder(self) -> Bool { false }

  inline fn code(edit self, bit: Bool, chance: Chance) -> Bool {
    (start, size) = share_of(bit, chance)
    @put(start, size, chance_total)
    bit
  }
}

pub Encoder is NibbleCoder {
  inline fn code_nibble(edit self, nibble: Nibble, shares: [u32; 16], ends: [u32; 16]) -> Nibble {
    @put(ends[nibble] - shares[nibble], shares[nibble], ends[15])
    nibble
  }
}

pub fn Encoder.finish(take self) -> List<u8> {
  // Rounding up stays inside the range, and leaves only zeros after this word.
  last = raised(@low, min_range - 1, edit @output)
  @output.put_be32(u32(last >> 32))
  take @output
}

// Reads zeros past the end of its input, which keeps failures out of the inner loop. Ask
// `is_at_end` after the last symbol.
pub type Decoder {
  input: [u8],
  position: Int,
  // How far into the range the input's number is.
  value: u64,
  range: u64 = u64.max_value(),
}

pub fn Decoder.new(input: [u8]) -> Decoder {
  Decoder { input, position: 8, value: (word_at(input, 0) << 32) | word_at(input, 4) }
}

// Reads a symbol. `find` gets a number below the total, and returns the value whose share holds
// that number, with the share's start and size.
pub inline fn Decoder.get(edit self, total: u32, find: fn(u32) -> (Int, u32, u32)) -> Int {
  unit = @range / total

  // Only forged input can point past the last share.
  (symbol, start, size) = find(u32(min(@value / unit, total - 1)))
  @value -= unit * start
  @range = unit * size
  if @range < min_range {
    @value = (@value <<% 32) | word_at(@input, @position)
    @position += 4
    @range <<= 32
  }

  symbol
}

pub Decoder is Coder {
  fn is_decoder(self) -> Bool { true }

  inline fn code(edit self, _bit: Bool, chance: Chance) -> Bool {
    symbol = @get(chance_total, number => {
      bit = number < share_of(true, chance).1
      (start, size) = share_of(bit, chance)
      (Int(bit), start, size)
    })

    symbol == 1
  }
}

pub Decoder is NibbleCoder {
  inline fn code_nibble(edit self, _nibble: Nibble, shares: [u32; 16], ends: [u32; 16]) -> Nibble {
    @get(ends[15], number => {
      nibble = masks.bitmask_x16(k => ends[k] > number).trailing_zeros()
      (nibble, ends[nibble] - shares[nibble], shares[nibble])
    })
  }
}

// Whether the symbols so far have used exactly the input. The decoder reads one word ahead.
pub fn Decoder.is_at_end(self) -> Bool { @position == @input.size + 4 }

pub fn Decoder.is_past_end(self) -> Bool { @position > @input.size + 4 }

inline fn word_at(input: [u8], position: Int) -> u64 { input.be32(position) else 0 }
