// Codes bytes by how often each has been seen. The shares are worked out only now and then, so a
// byte costs just a few lookups.
//
// Any change to the shares changes the file format.
import ./range_coder { Decoder, Encoder, Progress, Step }

const total = range_coder.many_total
const first_interval = 8
const max_interval = 1 << 14

// The decoder has a first guess for each this many numbers of the total.
const guess_step = 64

pub type Histogram {
  // How many bytes are left until the next update, and how many there were.
  left: u16 = 0,
  interval: u16 = 0,
  // They're halved in time to stay below 2^16.
  counts: [u16; 256] = [0; 256],
  // Where each byte's share starts, and then where the last ends.
  starts: [u16; 257] = [0; 257],
  // Only a decoder fills these in. There's room for its last store to run over.
  guesses: [u8; total / guess_step + 8] = [0; total / guess_step + 8],
}
  claim @starts[0] == 0 and (@left == 0 or leaves_no_share_empty(@starts))

spec fn leaves_no_share_empty(starts: [u16; 257]) -> Bool {
  every high in 0..257 {
    every low in 0..high { starts[low] < starts[high] }
  }
}

spec fn Histogram.step_for(self, byte: u8) -> Step {
  Step { start: @starts[byte], size: @starts[Int(byte) + 1] -% @starts[byte], total }
}

// No guess is past the byte that it's looking for.
spec fn are_safe(guesses: [u8], starts: [u16; 257], steps: Int) -> Bool {
  steps <= guesses.size and every step in 0..steps { starts[guesses[step]] <= step * guess_step }
}

// An encoder's histogram isn't, since it makes no guesses.
spec fn Histogram.is_for_decoding(self) -> Bool {
  @left == 0 or are_safe(@guesses, @starts, Int(@starts[256]).ceil_div(guess_step))
}

pub fn Histogram.new() -> Histogram { Histogram {} }

pub inline fn Histogram.encode(edit self, edit coder: Encoder, bytes: [u8]) {
  coder.put_many(bytes.size, i => @next_share(bytes[i]))
}

// Returns the start and size of the byte's share, and counts it.
pub inline fn Histogram.next_share(edit self, byte: u8) -> (u16, u16) {
  claim Step { start: result.0, size: result.1, total } == @step_for(byte)
    and @step_for(byte).is_valid()

  if @left == 0 { @update_shares() }
  @count(byte)
  (@starts[byte], @starts[Int(byte) + 1] - @starts[byte])
}

pub inline fn Histogram.decode(edit self, edit coder: Decoder) -> u8 {
  // It finds the byte whose share was written.
  claim if (old self).is_for_decoding() { @is_for_decoding() }
  claim every progress: Progress {
    every byte: u8 {
      if (old self).is_for_decoding() and (old coder).reads_next(progress, @step_for(byte)) {
        result == byte and coder.has_made(progress.one_more())
      }
    }
  }

  if @left == 0 {
    @update_shares()
    @make_guesses()
  }

  byte = u8(coder.get(total, number => {
    found = @find(number)
    (found, u32(@starts[found]), u32(@starts[found + 1]) - @starts[found])
  }))

  @count(byte)
  byte
}

inline fn Histogram.find(self, number: u32) -> Int {
  claim 0 <= result < 256
  claim if @left > 0 and @is_for_decoding() and number < @starts[256] {
    @starts[result] <= number < @starts[result + 1]
  }

  var found = Int(@guesses[number / guess_step])
  while @starts[found + 1] <= number and found < 255 { found += 1 }
  found
}

inline fn Histogram.count(edit self, byte: u8) {
  @counts[byte] += 1
  @left -= 1
}

fn Histogram.update_shares(edit self) {
  claim @left > 0

  // Each byte counts as seen a quarter of a time more than it was, and has a share of at least 1.
  weight_total = 4 * @counts.sum(count => Int(count)) + 256
  scale = ((total - 257) << 32) / weight_total
  var weight_below = 0
  for byte in 0..256 {
    invariant @starts[0] == 0
      and weight_below >= 0
      and @starts[byte] == byte + ((weight_below * scale) >> 32)

    weight_below += 4 * Int(@counts[byte]) + 1
    @starts[byte + 1] = u16(byte + 1 + ((weight_below * scale) >> 32))
  }

  // The older a byte is, the less it counts.
  if @interval == max_interval {
    for edit count in @counts { count /= 2 }
  }

  @interval = (2 * @interval).clamp(first_interval, max_interval)
  @left = @interval
}

// Finds the byte whose share holds the lowest number of each step.
fn Histogram.make_guesses(edit self) {
  proved require @left > 0
  claim @is_for_decoding()

  // A store may run into the next byte's steps, which are then stored again.
  for byte in 0..256 {
    invariant are_safe(@guesses, @starts, Int(@starts[byte]).ceil_div(guess_step))

    var step = Int(@starts[byte]).ceil_div(guess_step)
    loop {
      invariant step * guess_step >= @starts[byte] and are_safe(@guesses, @starts, step)

      @guesses.store_le64(step, u64(byte) * 0x0101_0101_0101_0101)
      step += 8
      if step * guess_step >= @starts[byte + 1] { break }
    }
  }
}
