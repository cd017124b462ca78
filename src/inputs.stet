// Opens a command's inputs, which are files or standard input. text_file and compressed_file read
// what's in them.
import io
import system { Stat }

// Text is read about this many bytes at a time, so that it's parsed while it's still in the cache.
pub const standard_read_bytes = 1 << 18

pub data OutputIsInput {}

// A large file that can be read anywhere, or anything else, which has to be read in order.
pub type Input = file(io.File, size: Size) | stream(io.Reader)

// A path that's none means standard input or output. Fails if the output is the input's own file.
pub fn open(input: Path?, output: Path?) -> Input {
  found = describe_input(input)
  if found is some(source) and would_overwrite(output, source) { fail OutputIsInput {} }

  if input is some(from) {
    is_plain = found is some(stat) and stat.kind is :file and is_large(stat.size)
    return if is_plain { large_file(io.open(from)) } else { :stream(io.reader(from)) }
  }

  redirected = io.open_stdin() else return :stream(io.stdin())
  if is_large(redirected.size()) {
    large_file(redirected)
  } else {
    :stream(redirected.into_reader())
  }
}

// Whether both are the same pipe or the like, which can only be read once.
pub fn are_one_stream(first: Path?, second: Path?) -> Bool {
  (some(a), some(b)) = (describe_input(first), describe_input(second)) else return false
  a.kind is not :file and a.is_same_file(b)
}

fn describe_input(input: Path?) -> Stat? {
  if input is some(path) { return io.stat(path) }

  // The port passes over a file that's partly read, or that's open for writing too.
  if Stdin.stat_file() is :ok(stat) { stat } else { io.stat("/dev/stdin") }
}

// A terminal or a socket is often both the input and the output, and stores nothing.
fn would_overwrite(output: Path?, source: Stat) -> Bool {
  source.kind is :file | :block_device
    and io.stat(output else "/dev/stdout") is some(target)
    and target.is_same_file(source)
}

// A small file gains nothing from more cores, and one in /proc or /sys gives a wrong, small size.
pub fn is_large(size: Int) -> Bool { size > standard_read_bytes }

// As with a Reader, what's added to the file after this is left out.
fn large_file(take file: io.File) -> Input {
  size = file.size()
  :file(file, size)
}

// Fails as a Reader does, if the file has become shorter.
pub fn read_exactly(file: io.File, at: Int, edit into: [u8]) {
  if file.read_at(at, edit into) < into.size { fail file.error(:busy) }
}

pub fn next_bytes(edit input: io.Reader, size: Size) -> List<u8> {
  var bytes = List<u8>()
  while bytes.size < size and input.fill(1) > 0 {
    piece = input.buffered().first_items(size - bytes.size)
    count = piece.size
    bytes.extend(piece)
    input.skip(count)
  }

  bytes
}
