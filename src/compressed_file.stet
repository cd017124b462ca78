// Reads a compressed scan from a file or a stream, and no more of it than is asked for.
import ./container
import ./inputs { Input }
import ./tree { Encoded, Header, Level }

// Reads all of a compressed scan, which nothing may follow.
pub fn read(take input: Input) -> Encoded {
  var file = Compressed.open(input)
  scan = file.read_levels(file.header().level_count())
  file.expect_end()
  scan
}

// A compressed scan that's being read from its start.
pub unique type Compressed { source: Source, reader: container.Reader }

pub fn Compressed.open(take input: Input) -> Compressed {
  var source = Source { input }
  reader = container.Reader.open(size => source.next(size))
  Compressed { source, reader }
}

pub fn Compressed.header(self) -> Header { @reader.header }

pub fn Compressed.bytes_read(self) -> Int { @source.position }

pub fn Compressed.next_level(edit self) -> Level { @reader.next_level(size => @source.next(size)) }

// Reads this many levels, from the top.
pub fn Compressed.read_levels(edit self, count: Size) -> Encoded {
  levels = List.filled_by(count, _ => @next_level())
  Encoded { version: @reader.version, header: @header(), levels }
}

pub fn Compressed.expect_end(edit self) { container.expect_end(size => @source.next(size)) }

type Source { input: Input, position: Size = 0 }

// A damaged file can give any size, so memory is only taken for bytes that are there.
fn Source.next(edit self, size: Size) -> List<u8> {
  var bytes = List<u8>()
  match edit @input {
    :file(file, file_size) => {
      bytes = List.filled(min(size, file_size - @position), 0)
      inputs.read_exactly(file, @position, edit bytes)
    }
    :stream(reader) => bytes = inputs.next_bytes(edit reader, size)
  }

  @position += bytes.size
  bytes
}
