// A binary arithmetic coder. It narrows a 64-bit interval for each bit, and writes out 32 bits
// whenever both ends agree on them, so there's never a carry.

// The chance that a bit is 1, in 65,536ths. Any chance decodes correctly, and a good one saves
// space.
pub type Chance = u16

// Lets one function describe the format for both directions, so that they can't drift apart.
pub trait Coder {
  // An Encoder writes `bit` and returns it. A Decoder ignores `bit`, and returns the one it reads.
  code(edit self, bit: Bool, chance: Chance) -> Bool

  is_decoder(self) -> Bool
}

// An `if` with no branch, for a bit that the processor can't predict.
pub inline fn choose(bit: Bool, if_set: u64, if_clear: u64) -> u64 {
  claim result == if bit { if_set } else { if_clear }

  if_clear ^ ((if_set ^ if_clear) & (u64(0) -% u64(bit)))
}

// Both ends are included.
type Interval { low: u64 = 0, high: u64 = u64.max_value() }

// The last number that stands for a 1.
inline fn Interval.split(self, chance: Chance) -> u64 {
  require @low < @high

  // Both values of the bit get some of the interval.
  claim @low <= result < @high

  @low + (@high - @low).mul_high(u64(chance) << 48)
}

inline fn Interval.narrow(edit self, split: u64, bit: Bool) {
  @low = choose(bit, @low, split + 1)
  @high = choose(bit, split, @high)
}

inline fn Interval.has_settled_word(self) -> Bool { @low >> 32 == @high >> 32 }

inline fn Interval.shift_out_word(edit self) -> u32 {
  word = u32(@low >> 32)
  @low = @low <<% 32
  @high = (@high <<% 32) | 0xffff_ffff
  word
}

pub type Encoder { interval: Interval = Interval {}, output: List<u8> = [] }

pub fn Encoder.new() -> Encoder { Encoder {} }

pub Encoder is Coder {
  fn is_decoder(self) -> Bool { false }

  inline fn code(edit self, bit: Bool, chance: Chance) -> Bool {
    @interval.narrow(@interval.split(chance), bit)
    while @interval.has_settled_word() { @output.put_be32(@interval.shift_out_word()) }
    bit
  }
}

pub fn Encoder.finish(take self) -> List<u8> {
  // The ends differ in their top words, so this word and then zeros make a number between them.
  @output.put_be32(u32(@interval.low >> 32) + 1)
  take @output
}

// Reads zeros past the end of its input, which keeps failures out of the inner loop. Ask
// `is_at_end` after the last bit.
pub type Decoder { input: [u8], position: Int, value: u64, interval: Interval = Interval {} }

pub fn Decoder.new(input: [u8]) -> Decoder {
  Decoder { input, position: 8, value: (word_at(input, 0) << 32) | word_at(input, 4) }
}

pub Decoder is Coder {
  fn is_decoder(self) -> Bool { true }

  inline fn code(edit self, _bit: Bool, chance: Chance) -> Bool {
    split = @interval.split(chance)
    bit = @value <= split
    @interval.narrow(split, bit)
    while @interval.has_settled_word() {
      _ = @interval.shift_out_word()
      @value = (@value <<% 32) | word_at(@input, @position)
      @position += 4
    }

    bit
  }
}

// Whether the bits so far have used exactly the input. The decoder reads one word ahead.
pub fn Decoder.is_at_end(self) -> Bool { @position == @input.size + 4 }

fn word_at(input: [u8], position: Int) -> u64 { input.be32(position) else 0 }
