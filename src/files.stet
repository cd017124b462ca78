// Connects the formats to files and the standard streams.
import cores
import file_changes
import file_details
import io
import sockets
import system { Stat }
import tasks
import ./container
import ./listing { Listing }
import ./tree { Encoded, Header, Level }
import ./xyz { Collector, Piece }

// Text is read about this many bytes at a time, so that it's parsed while it's still in the cache.
const standard_read_bytes = 1 << 18

// One core makes this many reads of a file in a row, for one trail.
const reads_per_part = 32

// A write or a sync that's under way has to end first, and a memory card is slow. A second Ctrl-C
// doesn't wait.
const time_to_clean_up = 1m

const byte_order_mark: [u8] = [0xef, 0xbb, 0xbf]

pub data OutputIsInput {}

// A scan with no points would have replaced a file that has something in it.
pub data EmptyScan {}

// A large file that can be read anywhere, or anything else, which has to be read in order.
pub type Input = file(io.File, size: Size) | stream(io.Reader)

// A path that's none means standard input or output. Fails if the output is the input's own file.
pub fn open_input(input: Path?, output: Path?) -> Input {
  found = describe_input(input)
  if found is some(source) and would_overwrite(output, source) { fail OutputIsInput {} }

  if input is some(from) {
    is_plain = found is some(stat) and stat.kind is :file and is_large(stat.size)
    return if is_plain { large_file(io.open(from)) } else { :stream(io.reader(from)) }
  }

  redirected = io.open_stdin() else return :stream(io.stdin())
  if is_large(redirected.size()) {
    large_file(redirected)
  } else {
    :stream(redirected.into_reader())
  }
}

// Whether both are the same pipe or the like, which can only be read once.
pub fn are_one_stream(first: Path?, second: Path?) -> Bool {
  (some(a), some(b)) = (describe_input(first), describe_input(second)) else return false
  a.kind is not :file and a.is_same_file(b)
}

fn describe_input(input: Path?) -> Stat? {
  if input is some(path) { return io.stat(path) }

  // The port passes over a file that's partly read, or that's open for writing too.
  if Stdin.stat_file() is :ok(stat) { stat } else { io.stat("/dev/stdin") }
}

// A terminal or a socket is often both the input and the output, and stores nothing.
fn would_overwrite(output: Path?, source: Stat) -> Bool {
  source.kind is :file | :block_device
    and io.stat(output else "/dev/stdout") is some(target)
    and target.is_same_file(source)
}

// A small file gains nothing from more cores, and one in /proc or /sys gives a wrong, small size.
pub fn is_large(size: Int) -> Bool { size > standard_read_bytes }

// As with a Reader, what's added to the file after this is left out.
fn large_file(take file: io.File) -> Input {
  size = file.size()
  :file(file, size)
}

// Parses a scan on all cores.
pub fn read_scan(take input: Input, read_bytes: Size = standard_read_bytes) -> Collector {
  match take input {
    :file(file, size) => parse_file(file, size, read_bytes)
    :stream(reader) => parse_stream(reader, read_bytes)
  }
}

fn parse_file(file: io.File, size: Size, read_bytes: Size) -> Collector {
  // Filling small pages takes a tenth of a large scan's time.
  cores.use_huge_pages()

  part_bytes = reads_per_part * read_bytes
  cores.fold(
    List.filled_by(size.ceil_div(part_bytes), part => part * part_bytes),
    :in_order,
    Collector.new(),
    start => parse_part(file, size, start, min(start + part_bytes, size), read_bytes),
    (edit collector, take piece) => collector.add(piece),
  )
}

// Parses the lines that begin from `start` up to `end`, in the file's first `size` bytes.
fn parse_part(file: io.File, size: Size, start: Size, end: Size, read_bytes: Size) -> Piece {
  first = if start == 0 { 0 } else { find_line(file, start, end) }
  var piece = xyz.parse([]), buffer = List<u8>(), at = first
  while at < end and not piece.has_bad_line {
    next = find_line(file, min(at + read_bytes, end), size)
    buffer.grow_to(next - at, 0)
    edit text = buffer[..next - at]
    read_exactly(file, at, edit text)
    if at == first { piece = Piece.new(text, end - first) }
    piece.add(if at == 0 { without_mark(text) } else { text })
    at = next
  }

  piece
}

// Returns where the first line begins at `from` or after, or `limit` if none begins before that.
fn find_line(file: io.File, from: Size, limit: Size) -> Size {
  var buffer = [u8(0); 512]
  for at in from - 1..limit by buffer.size {
    edit text = buffer.first_items(limit - at)
    read_exactly(file, at, edit text)
    if text.find('\n') is some(newline) { return at + newline + 1 }
  }

  limit
}

// Fails as a Reader does, if the file has become shorter.
fn read_exactly(file: io.File, at: Int, edit into: [u8]) {
  if file.read_at(at, edit into) < into.size { fail file.error(:busy) }
}

// Programs on Windows often begin a text file with a mark.
fn without_mark(text: [u8]) -> [u8] { text.strip_prefix(byte_order_mark) else text }

fn parse_stream(take input: io.Reader, read_bytes: Size) -> Collector {
  _ = input.fill(byte_order_mark.size)
  input.skip(input.buffered().size - without_mark(input.buffered()).size)

  (collector, _) = cores.fold_stream(
    input,
    (edit reader) => next_lines(edit reader, read_bytes),
    :in_order,
    Collector.new(),
    (take text) => xyz.parse(text),
    (edit parsed, take piece) => parsed.add(piece),
  )

  collector
}

// Returns whole lines, or all that's left at the end.
fn next_lines(edit input: io.Reader, read_bytes: Size) -> List<u8>? {
  var wanted = read_bytes
  while input.fill(wanted) >= wanted {
    if input.buffered().find_last('\n') is some(newline) {
      return next_bytes(edit input, newline + 1)
    }

    // Doubling makes room for a line of any length.
    wanted = 2 * input.buffered().size
  }

  if input.buffered().is_empty() { none } else { next_bytes(edit input, input.buffered().size) }
}

pub fn write_compressed(path: Path, scan: Encoded) {
  if scan.header.point_count > 0 { return save(path, add => container.write(scan, add)) }

  var bytes = List<u8>()
  container.write(scan, piece => bytes.extend(piece))
  save_empty_scan(path, bytes)
}

pub fn write_points(output: Path?, scan: Encoded) {
  var listing = Listing.of_points(scan)
  if output is some(path) and scan.header.point_count == 0 {
    // Listing it is what finds out a forged file.
    var text = List<u8>()
    listing.write(lines => text.extend(lines))
    return save_empty_scan(path, text)
  }

  write_listing(output, listing)
}

// A scan with no points is often what a failed pipe leaves, so it never replaces anything.
fn save_empty_scan(path: Path, bytes: [u8]) {
  if io.stat(path) is some(found) {
    if found.kind is not :file { return save(path, add => add(bytes)) }
    if found.size > 0 { fail EmptyScan {} }
  }

  // An update notices if another run fills the file while this one is writing.
  cancel_at_signal(() => io.update(path, earlier => {
    if earlier is some(contents) and not contents.is_empty() { fail EmptyScan {} }
    copy bytes
  })) catch io.Error { reason: :denied | :invalid, .. } {
    // A name such as /dev/stdout can be written, but not updated.
    save(path, add => add(bytes))
  }
}

// `save` can't write while other cores work, so a plain file and standard output each go another
// way.
pub fn write_listing(output: Path?, take listing: Listing) {
  path = output else return print_listing(edit listing)

  if not is_plain_or_missing(path) { return save(path, add => listing.write(add)) }
  cancel_at_signal(() => file_changes.save_by_writer(path, (edit writer) => {
    listing.write_ahead(text => writer.add(text), () => fail_if_canceled(path))
  }))
}

pub fn write_text(output: Path?, fill: fn(fn([u8]) fails io.Error) fails io.Error) {
  if output is some(path) { save(path, fill) } else { io.with_stdout(fill) }
}

fn save<E>(path: Path, fill: fn(fn([u8]) fails io.Error) fails E | io.Error) fails E | io.Error {
  // A pipe or a device has nothing to clean up, and a write that it blocks wouldn't see a signal.
  if io.stat(path) is some(found) and found.kind is not :file {
    return io.save_or_print(path, fill)
  }

  cancel_at_signal(() => io.save_or_print(path, add => fill(bytes => {
    add(bytes)
    fail_if_canceled(path)
  })))
}

// A save goes to a hidden file first, which it removes if it's canceled. The program still ends by
// the signal.
fn cancel_at_signal<E>(work: fn() fails E) fails E {
  (_, received) = sockets.until_signal([:int, :term, :hup], time_to_clean_up, work)
  if received is some(signal) { Signals.exit_with_signal(signal) }
}

// A signal is only noticed at a wait, and writing to a file isn't one.
fn fail_if_canceled(path: Path) {
  if not tasks.yield_now() { fail io.error(path, :canceled) }
}

// Not a link, a pipe or a device.
fn is_plain_or_missing(path: Path) -> Bool {
  found = file_details.metadata(path, follow: false) catch io.Error(_) { return false }
  found is none or found?.kind == :file
}

data OutputLost {}

fn print_listing(edit listing: Listing) {
  // This fails, and says why, if any output was lost.
  io.with_stdout(_ => {
    listing.write_ahead(text => print(text), () => {}) catch OutputLost(_) {}
  })
}

fn print(text: [u8]) {
  Stdout.write(text)
  if Stdout.flush() is :failed(reason) and reason is not :busy { fail OutputLost {} }
}

// Reads all of a compressed scan, which nothing may follow.
pub fn read_compressed(take input: Input) -> Encoded {
  var file = Compressed.open(input)
  scan = file.read_levels(file.header().level_count())
  file.expect_end()
  scan
}

// A compressed scan that's being read from its start.
pub unique type Compressed { source: Source, reader: container.Reader }

pub fn Compressed.open(take input: Input) -> Compressed {
  var source = Source { input }
  reader = container.Reader.open(size => source.next(size))
  Compressed { source, reader }
}

pub fn Compressed.header(self) -> Header { @reader.header }

pub fn Compressed.bytes_read(self) -> Int { @source.position }

pub fn Compressed.next_level(edit self) -> Level { @reader.next_level(size => @source.next(size)) }

// Reads this many levels, from the top.
pub fn Compressed.read_levels(edit self, count: Size) -> Encoded {
  levels = List.filled_by(count, _ => @next_level())
  Encoded { version: @reader.version, header: @header(), levels }
}

pub fn Compressed.expect_end(edit self) { container.expect_end(size => @source.next(size)) }

type Source { input: Input, position: Size = 0 }

// A damaged file can give any size, so memory is only taken for bytes that are there.
fn Source.next(edit self, size: Size) -> List<u8> {
  var bytes = List<u8>()
  match edit @input {
    :file(file, file_size) => {
      bytes = List.filled(min(size, file_size - @position), 0)
      read_exactly(file, @position, edit bytes)
    }
    :stream(reader) => bytes = next_bytes(edit reader, size)
  }

  @position += bytes.size
  bytes
}

fn next_bytes(edit input: io.Reader, size: Size) -> List<u8> {
  var bytes = List<u8>()
  while bytes.size < size and input.fill(1) > 0 {
    piece = input.buffered().first_items(size - bytes.size)
    count = piece.size
    bytes.extend(piece)
    input.skip(count)
  }

  bytes
}
