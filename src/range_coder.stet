// An arithmetic coder for symbols with many values, so that one step does the work of several bits.
//
// Each value of a symbol owns a share of some total, from `start` up to `start + size`. The coder
// narrows a 64-bit range to that share, and writes out 32 bits whenever the range gets small.
import masks
import ./arithmetic { Chance, Coder }

// The range never stays below this, so every share of a 32-bit total gets some of it.
const min_range = 1 << 32

const chance_total = 1 << 16

// A 1 has the first share, and neither value's share is empty.
inline fn share_of(bit: Bool, chance: Chance) -> (u32, u32) {
  ones = u32(chance | 1)
  if bit { (0, ones) } else { (ones, chance_total - ones) }
}

pub type Nibble = Int where 0 <= it < 16

pub trait NibbleCoder {
  // `ends` has the running totals of `shares`. An Encoder writes `nibble` and returns it. A Decoder
  // ignores `nibble`, and returns the one it reads.
  code_nibble(edit self, nibble: Nibble, shares: [u32; 16], ends: [u32; 16]) -> Nibble
}

pub type Encoder {
  // This wraps around, at most once between words. The carry belongs to the words before.
  low: u64 = 0,
  low_after_last_word: u64 = 0,
  range: u64 = u64.max_value(),
  output: List<u8> = [],
}

pub fn Encoder.new() -> Encoder { Encoder {} }

// The share mustn't be empty, or end after the total.
pub inline fn Encoder.put(edit self, start: u32, size: u32, total: u32) {
  unit = @range / total
  @low = @low +% unit * start
  @range = unit * size
  if @range < min_range {
    @write_word()
    @range <<= 32
  }
}

inline fn Encoder.write_word(edit self) {
  if @low < @low_after_last_word { add_one(edit @output) }
  @output.put_be32(u32(@low >> 32))
  @low = @low <<% 32
  @low_after_last_word = @low
}

fn add_one(edit number: [u8]) {
  for i in reverse 0..number.size {
    number[i] = number[i] +% 1
    if number[i] != 0 { return }
  }
}

pub Encoder is Coder {
  fn is_decoder(self) -> Bool { false }

  inline fn code(edit self, bit: Bool, chance: Chance) -> Bool {
    (start, size) = share_of(bit, chance)
    @put(start, size, chance_total)
    bit
  }
}

pub Encoder is NibbleCoder {
  inline fn code_nibble(edit self, nibble: Nibble, shares: [u32; 16], ends: [u32; 16]) -> Nibble {
    @put(ends[nibble] - shares[nibble], shares[nibble], ends[15])
    nibble
  }
}

pub fn Encoder.finish(take self) -> List<u8> {
  // Rounding up stays inside the range, and leaves only zeros after this word.
  @low = @low +% (min_range - 1)
  @write_word()
  take @output
}

// Reads zeros past the end of its input, which keeps failures out of the inner loop. Ask
// `is_at_end` after the last symbol.
pub type Decoder {
  input: [u8],
  position: Int,
  // How far into the range the input's number is.
  value: u64,
  range: u64 = u64.max_value(),
}

pub fn Decoder.new(input: [u8]) -> Decoder {
  Decoder { input, position: 8, value: (word_at(input, 0) << 32) | word_at(input, 4) }
}

// Reads a symbol. `find` gets a number below the total, and returns the value whose share holds
// that number, with the share's start and size.
pub inline fn Decoder.get(edit self, total: u32, find: fn(u32) -> (Int, u32, u32)) -> Int {
  unit = @range / total

  // Only forged input can point past the last share.
  (symbol, start, size) = find(u32(min(@value / unit, total - 1)))
  @value -= unit * start
  @range = unit * size
  if @range < min_range {
    @value = (@value <<% 32) | word_at(@input, @position)
    @position += 4
    @range <<= 32
  }

  symbol
}

pub Decoder is Coder {
  fn is_decoder(self) -> Bool { true }

  inline fn code(edit self, _bit: Bool, chance: Chance) -> Bool {
    symbol = @get(chance_total, number => {
      bit = number < share_of(true, chance).1
      (start, size) = share_of(bit, chance)
      (Int(bit), start, size)
    })

    symbol == 1
  }
}

pub Decoder is NibbleCoder {
  inline fn code_nibble(edit self, _nibble: Nibble, shares: [u32; 16], ends: [u32; 16]) -> Nibble {
    @get(ends[15], number => {
      nibble = masks.bitmask_x16(k => ends[k] > number).trailing_zeros()
      (nibble, ends[nibble] - shares[nibble], shares[nibble])
    })
  }
}

// Whether the symbols so far have used exactly the input. The decoder reads one word ahead.
pub fn Decoder.is_at_end(self) -> Bool { @position == @input.size + 4 }

pub fn Decoder.is_past_end(self) -> Bool { @position > @input.size + 4 }

inline fn word_at(input: [u8], position: Int) -> u64 { input.be32(position) else 0 }
