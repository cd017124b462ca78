// Connects the formats to files and the standard streams.
import io
import ./container
import ./space { Point }
import ./tree { Header, Level }
import ./xyz

// Text is read this many bytes at a time, so that all of it is never in memory.
const text_batch_bytes = 1 << 23

const byte_order_mark: [u8] = [0xef, 0xbb, 0xbf]

pub data OutputIsInput {}

// Opens standard input if there's no path. Fails if saving to `output` would replace the input.
pub fn open_input(input: Path?, output: Path?) -> io.Reader {
  if input is some(from) {
    if output is some(to) and io.is_same_file(from, to) { fail OutputIsInput {} }
    return io.reader(from)
  }

  redirected = io.open_stdin() else return io.stdin()
  if output is some(to) and io.stat(to) is some(target) and target.is_same_file(redirected.stat()) {
    fail OutputIsInput {}
  }

  redirected.into_reader()
}

pub fn read_points(take input: io.Reader, batch_bytes: Size = text_batch_bytes) -> List<Point> {
  // Programs on Windows often begin a text file with this.
  _ = input.fill(byte_order_mark.size)
  if input.buffered().starts_with(byte_order_mark) { input.skip(byte_order_mark.size) }

  var parser = xyz.Parser.new(), wanted = batch_bytes
  while input.fill(wanted) >= wanted {
    text = input.buffered()
    whole_lines = if text.find_last('\n') is some(newline) { newline + 1 } else { 0 }

    // Doubling what's left over makes room for a line of any length.
    wanted = batch_bytes + 2 * (text.size - whole_lines)
    parser.add(text[..whole_lines])
    input.skip(whole_lines)
  }

  parser.add(input.buffered())
  parser.finish()
}

// A compressed scan that's being read from its start.
pub unique type Compressed { input: io.Reader, reader: container.Reader }

pub fn Compressed.open(take input: io.Reader) -> Compressed {
  reader = container.Reader.open(size => next_bytes(edit input, size))
  Compressed { input, reader }
}

pub fn Compressed.header(self) -> Header { @reader.header }

pub fn Compressed.bytes_read(self) -> Int { @input.position() }

pub fn Compressed.next_level(edit self) -> Level {
  @reader.next_level(size => next_bytes(edit @input, size))
}

pub fn Compressed.expect_end(edit self) {
  container.expect_end(size => next_bytes(edit @input, size))
}

// A damaged file can give any size, so memory is only taken as the bytes arrive.
fn next_bytes(edit input: io.Reader, size: Size) -> List<u8> {
  var bytes = List<u8>()
  while bytes.size < size and input.fill(1) > 0 {
    piece = input.buffered().first_items(size - bytes.size)
    count = piece.size
    bytes.extend(piece)
    input.skip(count)
  }

  bytes
}
