// A binary arithmetic coder. It narrows a 64-bit interval for each bit, and writes out 32 bits
// whenever both ends agree on them, so there's never a carry.

part proofs/arithmetic

// The chance that a bit is 1, in 65,536ths. Any chance decodes correctly, and a good one saves
// space.
pub type Chance = u16

// Lets one function describe the format for both directions, so that they can't drift apart.
pub trait Coder {
  // An Encoder writes `bit` and returns it. A Decoder ignores `bit`, and returns the one it reads.
  code(edit self, bit: Bool, chance: Chance) -> Bool

  is_decoder(self) -> Bool
}

// An `if` with no branch, for a bit that the processor can't predict.
pub inline fn choose(bit: Bool, if_set: u64, if_clear: u64) -> u64 {
  claim result == if bit { if_set } else { if_clear }

  if_clear ^ ((if_set ^ if_clear) & (u64(0) -% u64(bit)))
}

// Both ends are included.
type Interval { low: u64 = 0, high: u64 = u64.max_value() }

// The last number that stands for a 1.
inline fn Interval.split(self, chance: Chance) -> u64 {
  require @low < @high

  // Both values of the bit get some of the interval.
  claim @low <= result < @high

  @low + (@high - @low).mul_high(u64(chance) << 48)
}

inline fn Interval.narrow(edit self, split: u64, bit: Bool) {
  @low = choose(bit, @low, split + 1)
  @high = choose(bit, split, @high)
}

inline fn Interval.has_settled_word(self) -> Bool { @low >> 32 == @high >> 32 }

inline fn Interval.shift_out_word(edit self) -> u32 {
  word = u32(@low >> 32)
  @low = @low <<% 32
  @high = (@high <<% 32) | 0xffff_ffff
  word
}

pub type Encoder { interval: Interval = Interval {}, output: List<u8> = [] }
  claim @interval.low >> 32 < @interval.high >> 32

pub fn Encoder.new() -> Encoder { Encoder {} }

pub Encoder is Coder {
  fn is_decoder(self) -> Bool { false }

  inline fn code(edit self, bit: Bool, chance: Chance) -> Bool {
    claim result == bit and @state() == (old self).state().after(bit, chance)

    // Whatever is written later, the file will point into this bit's part of the interval.
    claim every file: List<u8> {
      if @leads_to(file) {
        (old self).leads_to(file) and (old self).state().bit_in(file, chance) == bit
      }
    }

    @interval.narrow(@interval.split(chance), bit)
    spec narrowed = @interval
    while @interval.has_settled_word() {
      invariant settled(@interval, @output.size) == settled(narrowed, old @output.size)

      spec before = @interval
      spec written = @output
      @output.put_be32(@interval.shift_out_word())
      proof word_narrows_files(written, before, @output)
    }

    bit
  }
}

pub fn Encoder.finish(take self) -> List<u8> {
  claim @leads_to(result) and result.size == @output.size + 4

  // The ends differ in their top words, so this word and then zeros make a number between them.
  @output.put_be32(u32(@interval.low >> 32) + 1)
  take @output
}

// Reads zeros past the end of its input, which keeps failures out of the inner loop. Ask
// `is_at_end` after the last bit.
pub type Decoder { input: [u8], position: Int, value: u64, interval: Interval = Interval {} }

pub fn Decoder.new(input: [u8]) -> Decoder {
  claim result.follows(input, first_state())

  Decoder { input, position: 8, value: (word_at(input, 0) << 32) | word_at(input, 4) }
}

pub Decoder is Coder {
  fn is_decoder(self) -> Bool { true }

  inline fn code(edit self, _bit: Bool, chance: Chance) -> Bool {
    claim if (old self).follows(@input, (old self).state()) {
      result == (old self).state().bit_in(@input, chance)
        and @follows(@input, (old self).state().after(result, chance))
    }

    claim @input == old @input

    split = @interval.split(chance)
    bit = @value <= split
    @interval.narrow(split, bit)
    spec narrowed = @interval
    while @interval.has_settled_word() {
      invariant @interval.low <= @interval.high
      invariant settled(@interval, @position - 8) == settled(narrowed, old @position - 8)
      invariant if (old self).follows(@input, (old self).state()) { @follows(@input, @state()) }

      _ = @interval.shift_out_word()
      @value = (@value <<% 32) | word_at(@input, @position)
      @position += 4
    }

    bit
  }
}

// Whether the bits so far have used exactly the input. The decoder reads one word ahead.
pub fn Decoder.is_at_end(self) -> Bool { @position == @input.size + 4 }

fn word_at(input: [u8], position: Int) -> u64 { input.be32(position) else 0 }
