// Codes bytes by how often each has been seen. The shares are worked out only now and then, so a
// byte costs just a few lookups.
//
// Any change to the shares changes the file format.
import ./range_coder { Decoder, Encoder }

const total = range_coder.many_total
const first_interval = 8
const max_interval = 1 << 14

// The decoder has a first guess for each this many numbers of the total.
const guess_step = 64

pub type Histogram {
  // How many bytes are left until the next update, and how many there were.
  left: u16 = 0,
  interval: u16 = 0,
  // They're halved in time to stay below 2^16.
  counts: [u16; 256] = [0; 256],
  // Where each byte's share starts, and then where the last ends.
  starts: [u16; 257] = [0; 257],
  // Only a decoder fills these in. There's room for its last store to run over.
  guesses: [u8; total / guess_step + 8] = [0; total / guess_step + 8],
}

pub fn Histogram.new() -> Histogram { Histogram {} }

pub inline fn Histogram.encode(edit self, edit coder: Encoder, bytes: [u8]) {
  coder.put_many(bytes.size, i => @next_share(bytes[i]))
}

// Returns the start and size of the byte's share, and counts it.
pub inline fn Histogram.next_share(edit self, byte: u8) -> (u16, u16) {
  if @left == 0 { @update_shares() }
  @count(byte)
  (@starts[byte], @starts[Int(byte) + 1] - @starts[byte])
}

pub inline fn Histogram.decode(edit self, edit coder: Decoder) -> u8 {
  if @left == 0 {
    @update_shares()
    @make_guesses()
  }

  byte = u8(coder.get(total, number => {
    var found = Int(@guesses[number / guess_step])
    while @starts[found + 1] <= number and found < 255 { found += 1 }
    (found, u32(@starts[found]), u32(@starts[found + 1]) - @starts[found])
  }))

  @count(byte)
  byte
}

inline fn Histogram.count(edit self, byte: u8) {
  @counts[byte] += 1
  @left -= 1
}

fn Histogram.update_shares(edit self) {
  // Each byte counts as seen a quarter of a time more than it was, and has a share of at least 1.
  weight_total = 4 * @counts.sum(count => Int(count)) + 256
  scale = ((total - 257) << 32) / weight_total
  var weight_below = 0
  for byte in 0..256 {
    weight_below += 4 * Int(@counts[byte]) + 1
    @starts[byte + 1] = u16(byte + 1 + ((weight_below * scale) >> 32))
  }

  // The older a byte is, the less it counts.
  if @interval == max_interval {
    for edit count in @counts { count /= 2 }
  }

  @interval = (2 * @interval).clamp(first_interval, max_interval)
  @left = @interval
}

// Finds the byte whose share holds the lowest number of each step.
fn Histogram.make_guesses(edit self) {
  // A store may run into the next byte's steps, which are then stored again.
  for byte in 0..256 {
    var step = Int(@starts[byte]).ceil_div(guess_step)
    loop {
      @guesses.store_le64(step, u64(byte) * 0x0101_0101_0101_0101)
      step += 8
      if step * guess_step >= @starts[byte + 1] { break }
    }
  }
}
