// Codes bytes by how often each has been seen, with no other clues. The shares are worked out only
// now and then, so a byte costs just a few lookups.
//
// Any change to the shares changes the file format.
import ./range_coder { Decoder, Encoder }

const total = 1 << 16
const first_interval = 8
const max_interval = 1 << 15

// The decoder has a first guess for each this many numbers of the total.
const guess_step = 16

pub type Histogram {
  counts: [u32; 256] = [0; 256],
  // Where each byte's share starts, and then the total.
  starts: [u32; 257] = even_starts,
  // This is empty until a decoder needs it.
  guesses: List<u8> = [],
  // How many bytes go by between updates of the shares, and how many are left until the next.
  interval: Size = first_interval,
  left: Size = first_interval,
}

const even_starts: [u32; 257] = even_table()

fn even_table() -> [u32; 257] {
  var starts = [u32(0); 257]
  for byte in 0..=256 { starts[byte] = u32(byte * total / 256) }
  starts
}

pub fn Histogram.new() -> Histogram { Histogram {} }

pub inline fn Histogram.encode(edit self, edit coder: Encoder, bytes: [u8]) {
  var at = 0
  while at < bytes.size {
    batch = bytes[at..].first_items(@left)
    for byte in batch {
      coder.put(@starts[byte], @starts[Int(byte) + 1] - @starts[byte], total)
      @counts[byte] += 1
    }

    at += batch.size
    @pass(batch.size)
  }
}

pub inline fn Histogram.decode(edit self, edit coder: Decoder, edit bytes: [u8]) {
  var at = 0
  while at < bytes.size {
    if @guesses.is_empty() { @make_guesses() }
    count = min(@left, bytes.size - at)
    for edit byte in bytes[at..at + count] {
      byte = u8(coder.get(total, number => {
        var found = Int(@guesses[number / guess_step])
        while @starts[found + 1] <= number { found += 1 }
        (found, @starts[found], @starts[found + 1] - @starts[found])
      }))

      @counts[byte] += 1
    }

    at += count
    @pass(count)
  }
}

inline fn Histogram.pass(edit self, count: Size) {
  @left -= count
  if @left == 0 { @update_shares() }
}

fn Histogram.update_shares(edit self) {
  // Each byte counts as seen a sixteenth of a time more than it was, and has a share of at least 1.
  weight_total = 16 * @counts.sum(count => Int(count)) + 256
  var weight_below = 0
  for byte, edit count in @counts {
    weight_below += 16 * Int(count) + 1
    @starts[byte + 1] = u32(byte + 1 + weight_below * (total - 256) / weight_total)

    // The older a byte is, the less it counts.
    if @interval == max_interval { count /= 2 }
  }

  @guesses.clear()
  @interval = min(2 * @interval, max_interval)
  @left = @interval
}

// Finds the byte whose share holds the lowest number of each step.
fn Histogram.make_guesses(edit self) {
  for byte in 0..256 {
    @guesses.grow_to(Int(@starts[byte + 1]).ceil_div(guess_step), u8(byte))
  }
}
