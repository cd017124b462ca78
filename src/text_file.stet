// Reads a scan's text from a file or a stream, in parts that are parsed on all cores.
import cores
import io
import ./inputs { Input, next_bytes, read_exactly, standard_read_bytes }
import ./xyz { Collector, Piece }

// One core makes this many reads of a file in a row, for one trail.
const reads_per_part = 32

const byte_order_mark: [u8] = [0xef, 0xbb, 0xbf]

pub fn read(take input: Input, read_bytes: Size = standard_read_bytes) -> Collector {
  match take input {
    :file(file, size) => parse_file(file, size, read_bytes)
    :stream(reader) => parse_stream(reader, read_bytes)
  }
}

fn parse_file(file: io.File, size: Size, read_bytes: Size) -> Collector {
  // Filling small pages takes a tenth of a large scan's time.
  cores.use_huge_pages()

  part_bytes = reads_per_part * read_bytes
  cores.fold(
    List.filled_by(size.ceil_div(part_bytes), part => part * part_bytes),
    :in_order,
    Collector.new(),
    start => parse_part(file, size, start, min(start + part_bytes, size), read_bytes),
    (edit collector, take piece) => collector.add(piece),
  )
}

// Parses the lines that begin from `start` up to `end`, in the file's first `size` bytes.
fn parse_part(file: io.File, size: Size, start: Size, end: Size, read_bytes: Size) -> Piece {
  first = if start == 0 { 0 } else { find_line(file, start, end) }
  var piece = xyz.parse([]), buffer = List<u8>(), at = first
  while at < end and not piece.has_bad_line {
    next = find_line(file, min(at + read_bytes, end), size)
    buffer.grow_to(next - at, 0)
    edit text = buffer[..next - at]
    read_exactly(file, at, edit text)
    if at == first { piece = Piece.new(text, end - first) }
    piece.add(if at == 0 { without_mark(text) } else { text })
    at = next
  }

  piece
}

// Returns where the first line begins at `from` or after, or `limit` if none begins before that.
fn find_line(file: io.File, from: Size, limit: Size) -> Size {
  var buffer = [u8(0); 512]
  for at in from - 1..limit by buffer.size {
    edit text = buffer.first_items(limit - at)
    read_exactly(file, at, edit text)
    if text.find('\n') is some(newline) { return at + newline + 1 }
  }

  limit
}

// Programs on Windows often begin a text file with a mark.
fn without_mark(text: [u8]) -> [u8] { text.strip_prefix(byte_order_mark) else text }

fn parse_stream(take input: io.Reader, read_bytes: Size) -> Collector {
  _ = input.fill(byte_order_mark.size)
  input.skip(input.buffered().size - without_mark(input.buffered()).size)

  (collector, _) = cores.fold_stream(
    input,
    (edit reader) => next_lines(edit reader, read_bytes),
    :in_order,
    Collector.new(),
    (take text) => xyz.parse(text),
    (edit parsed, take piece) => parsed.add(piece),
  )

  collector
}

// Returns whole lines, or all that's left at the end.
fn next_lines(edit input: io.Reader, read_bytes: Size) -> List<u8>? {
  var wanted = read_bytes
  while input.fill(wanted) >= wanted {
    if input.buffered().find_last('\n') is some(newline) {
      return next_bytes(edit input, newline + 1)
    }

    // Doubling makes room for a line of any length.
    wanted = 2 * input.buffered().size
  }

  if input.buffered().is_empty() { none } else { next_bytes(edit input, input.buffered().size) }
}
