// Why the decoder reads back the encoder's bits.
part of arithmetic

// Any bits read back, and use exactly the file, if the decoder is given the same chances. The
// program never calls this. It's here for its claim.
pub fn bits_read_back(steps: [(Bool, Chance)]) -> Bool {
  claim result

  var encoder = Encoder.new()
  for i, (bit, chance) in steps {
    invariant encoder.state() == state_after(steps, i)
    invariant every file: List<u8> {
      if encoder.leads_to(file) { spells(file, steps, i) }
    }

    _ = encoder.code(bit, chance)
  }

  file = encoder.finish()
  var decoder = Decoder.new(file)
  for i, (bit, chance) in steps {
    invariant decoder.follows(file, state_after(steps, i))

    if decoder.code(false, chance) != bit { return false }
  }

  decoder.is_at_end()
}

// What both sides know: the interval, and how many bytes come before the 8 that it's about.
spec data State { interval: Interval, size: Int }

spec fn first_state() -> State { State { interval: Interval {}, size: 0 } }

spec fn shifted(interval: Interval) -> Interval {
  Interval { low: interval.low <<% 32, high: (interval.high <<% 32) | 0xffff_ffff }
}

// After two words, the interval is whole again.
spec fn settled(interval: Interval, size: Int) -> State {
  if not interval.has_settled_word() { return State { interval, size } }
  once = shifted(interval)
  if not once.has_settled_word() { return State { interval: once, size: size + 4 } }
  State { interval: Interval {}, size: size + 8 }
}

spec fn State.last_for_one(self, chance: Chance) -> u64 {
  if @interval.low < @interval.high { @interval.split(chance) } else { 0 }
}

spec fn State.after(self, bit: Bool, chance: Chance) -> State {
  split = @last_for_one(chance)
  settled(
    if bit {
      Interval { ..@interval, high: split }
    } else {
      Interval { ..@interval, low: split +% 1 }
    },
    @size,
  )
}

spec fn State.bit_in(self, file: [u8], chance: Chance) -> Bool {
  number_at(file, @size) <= @last_for_one(chance)
}

spec fn word_in(file: [u8], at: Int) -> u64 {
  if 0 <= at and at + 4 <= file.size { u64(file.load_be32(at)) } else { 0 }
}

spec fn number_at(file: [u8], at: Int) -> u64 { (word_in(file, at) <<% 32) | word_in(file, at + 4) }

spec fn state_after(steps: [(Bool, Chance)], count: Int) -> State {
  require count <= steps.size
  decreases count

  if count <= 0 { return first_state() }
  state_after(steps, count - 1).after(steps[count - 1].0, steps[count - 1].1)
}

spec fn spells(file: [u8], steps: [(Bool, Chance)], count: Int) -> Bool {
  count <= steps.size
    and every i in 0..count { state_after(steps, i).bit_in(file, steps[i].1) == steps[i].0 }
}

spec fn can_become(output: [u8], interval: Interval, file: [u8]) -> Bool {
  output.is_prefix_of(file) and interval.low <= number_at(file, output.size) <= interval.high
}

spec fn Encoder.state(self) -> State { State { interval: @interval, size: @output.size } }

// Whether the file starts with the output so far, and then points into the interval.
spec fn Encoder.leads_to(self, file: [u8]) -> Bool { can_become(@output, @interval, file) }

spec fn Decoder.state(self) -> State { State { interval: @interval, size: @position - 8 } }

spec fn Decoder.follows(self, file: [u8], state: State) -> Bool {
  @input == file and @state() == state and @value == number_at(file, state.size)
}

proof fn word_narrows_files(output: [u8], interval: Interval, longer: [u8]) {
  require interval.has_settled_word(), output.is_prefix_of(longer), longer.size == output.size + 4
  require word_in(longer, output.size) == interval.low >> 32
  claim every file: List<u8> {
    if can_become(longer, shifted(interval), file) { can_become(output, interval, file) }
  }
}
