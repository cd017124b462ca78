// Why the decoder reads back the encoder's symbols.
part of range_coder

pub type Symbol =
  | bit(Bool, Chance)
  | nibble(Nibble, shares: [u32; 16], ends: [u32; 16])
  | other(Step)

// Any symbols read back, and use exactly the file, if the decoder is given the same shares. The
// program never calls this. It's here for its claim.
pub fn symbols_read_back(symbols: [Symbol]) -> Bool {
  proved require every symbol in symbols { symbol.is_valid() }
  claim result

  spec steps = symbols.map(symbol => symbol.step())
  var encoder = Encoder.new()
  for i, symbol in symbols {
    invariant encoder.steps == steps[..i]

    match symbol {
      :bit(bit, chance) => _ = encoder.code(bit, chance)
      :nibble(nibble, shares, ends) => _ = encoder.code_nibble(nibble, shares, ends)
      :other(step) => encoder.put(step.start, step.size, step.total)
    }
  }

  prove encoder.steps == steps and every step in steps { step.is_valid() }
  file = encoder.finish()
  var decoder = Decoder.new(file)
  for i, symbol in symbols {
    invariant decoder.has_made(Progress { steps, done: i })

    prove Progress { steps, done: i }.next() == symbol.step()
    is_same = match symbol {
      :bit(bit, chance) => decoder.code(false, chance) == bit
      :nibble(nibble, shares, ends) => decoder.code_nibble(0, shares, ends) == nibble
      :other(step) => 1 == decoder.get(step.total, number => {
        (Int(step.start <= number and number - step.start < step.size), step.start, step.size)
      })
    }

    if not is_same { return false }
  }

  decoder.is_at_end()
}

spec fn Symbol.step(self) -> Step {
  match self {
    :bit(bit, chance) => bit_step(bit, chance)
    :nibble(nibble, shares, ends) => nibble_step(nibble, shares, ends)
    :other(step) => step
  }
}

spec fn Symbol.is_valid(self) -> Bool {
  match self {
    :bit(_, _) => true
    :nibble(_, shares, ends) => are_running_totals(shares, ends) and not shares.has(0)
    :other(step) => step.is_valid()
  }
}

spec fn bit_step(bit: Bool, chance: Chance) -> Step {
  Step { start: share_of(bit, chance).0, size: share_of(bit, chance).1, total: chance_total }
}

spec fn nibble_step(nibble: Nibble, shares: [u32; 16], ends: [u32; 16]) -> Step {
  Step { start: ends[nibble] -% shares[nibble], size: shares[nibble], total: ends[15] }
}

// ## A coder with unlimited numbers

// The file's first `size` + 8 bytes have to make a number from `low` up to `low + range`.
spec data State { low: Int, range: Int, size: Int }

spec fn State.unit(self, step: Step) -> Int { @range / max(Int(step.total), 1) }

spec fn State.after(self, step: Step) -> State {
  (low, range) = (@low + @unit(step) * step.start, @unit(step) * step.size)
  if range >= min_range { return State { low, range, size: @size } }
  State { low: low * (1 << 32), range: range * (1 << 32), size: @size + 4 }
}

spec fn state_after(steps: [Step], count: Int) -> State {
  require count <= steps.size
  decreases count
  claim result.size >= 0 and result.size % 4 == 0

  if count <= 0 { return State { low: 0, range: (1 << 64) - 1, size: 0 } }
  state_after(steps, count - 1).after(steps[count - 1])
}

// The first `count` bytes as a number, with zeros after the last.
spec fn number_in(bytes: [u8], count: Int) -> Int {
  decreases count

  if count <= 0 {
    0
  } else {
    256 * number_in(bytes, count - 1) + (bytes.get(count - 1) else 0)
  }
}

spec fn state_of(output: [u8], size: Int, low: u64, range: u64) -> State {
  State { low: number_in(output, size) * (1 << 64) + low, range: Int(range), size }
}

spec fn State.offset_of(self, file: [u8]) -> Int { number_in(file, @size + 8) - @low }

spec fn State.holds(self, file: [u8]) -> Bool { 0 <= @offset_of(file) < @range }

// Whether an encoder would write this file for these steps.
pub spec fn spells(file: [u8], steps: [Step]) -> Bool {
  last = state_after(steps, steps.size)
  (every step in steps { step.is_valid() }) and last.holds(file) and file.size == last.size + 4
}

pub spec fn Decoder.has_made(self, progress: Progress) -> Bool {
  if not (0 <= progress.done <= progress.steps.size) { return false }
  state = state_after(progress.steps, progress.done)
  spells(@input, progress.steps)
    and @position == state.size + 8
    and @range == state.range
    and @value == state.offset_of(@input)
}

// ## The encoder

proof fn adds_step(steps: [Step], step: Step, count: Int) {
  require count <= steps.size
  decreases count
  claim state_after(steps + [step], count) == state_after(steps, count)

  if count > 0 { adds_step(steps, step, count - 1) }
}

proof fn same_start(a: [u8], b: [u8], count: Int) {
  require count <= a.size, count <= b.size, every i in 0..count { a[i] == b[i] }
  decreases count
  claim number_in(a, count) == number_in(b, count)

  if count > 0 { same_start(a, b, count - 1) }
}

proof fn reads_word(bytes: [u8], at: Int) {
  claim if at >= 0 and (at + 4 <= bytes.size or at >= bytes.size) {
    number_in(bytes, at + 4)
      == number_in(bytes, at) * (1 << 32)
        + if at < bytes.size { Int(bytes.load_be32(at)) } else { 0 }
  }
}

proof fn adds_word(before: [u8], after: [u8], at: Int, low: u64) {
  require 0 <= at <= before.size, at + 4 <= after.size, before[..at] == after[..at]
  require after.load_be32(at) == low >> 32
  claim number_in(after, at) == number_in(before, at)
  claim number_in(after, at + 4) * (1 << 64) + (low <<% 32)
    == (number_in(before, at) * (1 << 64) + low) * (1 << 32)
  claim number_in(after, at + 4) == number_in(before, at) * (1 << 32) + (low >> 32)
}

proof fn carries(before: [u8], after: [u8], at: Int, count: Int) {
  require 0 <= at < count <= before.size, after.size == before.size
  require after[at] == before[at] + 1, every i in 0..at { after[i] == before[i] }
  require every i in at + 1..count { before[i] == 255 and after[i] == 0 }
  decreases count
  claim number_in(after, count) == number_in(before, count) + 1

  if count == at + 1 {} else { carries(before, after, at, count - 1) }
}

proof fn share_fits(state: State, step: Step) {
  require step.is_valid(), min_range <= state.range < 1 << 64
  claim state.unit(step) > 0
    and state.unit(step) * step.size > 0
    and state.unit(step) * step.start >= 0
  claim state.unit(step) * step.start + state.unit(step) * step.size <= state.range
}

proof fn range_stays_wide(steps: [Step], count: Int) {
  require count <= steps.size, every step in steps { step.is_valid() }
  decreases count
  claim min_range <= state_after(steps, count).range < 1 << 64

  if count > 0 { range_stays_wide(steps, count - 1) }
}

proof fn ends_inside(file: [u8], steps: [Step]) {
  spec last = state_after(steps, steps.size)

  require file.size == last.size + 4,
    0 <= number_in(file, file.size) * (1 << 32) - last.low < min_range

  require every step in steps { step.is_valid() }

  claim spells(file, steps)

  range_stays_wide(steps, steps.size)
}

// ## The decoder

// Each step's range is inside the one before, so a file that ends up inside was inside them all.
proof fn was_always_inside(file: [u8], steps: [Step], count: Int) {
  require spells(file, steps), 0 <= count <= steps.size
  decreases steps.size - count

  spec state = state_after(steps, count)
  claim state.holds(file)
  claim count == steps.size
    or 0
      <= state.offset_of(file) - state.unit(steps[count]) * steps[count].start
      < state.unit(steps[count]) * steps[count].size

  if count < steps.size {
    was_always_inside(file, steps, count + 1)
    range_stays_wide(steps, count)
    share_fits(state, steps[count])
    reads_word(file, state.size + 8)
  }
}

proof fn points_into_share(decoder: Decoder, progress: Progress) {
  claim if decoder.has_made(progress) and progress.next() is some(step) {
    unit = Int(decoder.range) / max(Int(step.total), 1)
    step.is_valid()
      and unit > 0
      and 0 <= decoder.value - unit * step.start < unit * step.size
      and step.start <= decoder.value / unit < Int(step.start) + step.size
  } by {
    was_always_inside(decoder.input, progress.steps, progress.done)
  }
}

spec fn has_passed(before: Decoder, after: Decoder, skipped: Int, range: Int) -> Bool {
  value = before.value - skipped
  after.input == before.input
    and if range >= min_range {
      after.value == value and after.range == range and after.position == before.position
    } else {
      after.range == range * (1 << 32)
        and after.position == before.position + 4
        and (value >= 1 << 32
          or after.value == value * (1 << 32) + word_at(before.input, before.position))
    }
}

proof fn passes_share(before: Decoder, after: Decoder, progress: Progress, unit: u64) {
  require before.has_made(progress), progress.done < progress.steps.size

  spec step = progress.steps[progress.done]

  require step.total > 0, unit == before.range / step.total
  require has_passed(before, after, unit * step.start, unit * step.size)

  claim after.has_made(progress.one_more())

  points_into_share(before, progress)
  reads_word(before.input, before.position)
}
