// The compressed file's layout. Numbers are little-endian.
//
//   4 bytes   "FSO", and the format's version
//   a block   the header: the lowest x, y and z, the highest x, y and z (8 bytes each, signed), and
//             the number of points (4 bytes)
//   blocks    one for each level, from the top. For each run, it has the arithmetic-coded bytes and
//             then the direct ones, each after its size as a LEB128 number
//
// A block is its contents' size (8 bytes), the contents, and the CRC-32 of the sizes and contents
// of all the blocks so far (4 bytes). So a prefix can be checked by itself, and a block from
// another file, or another place in this one, doesn't pass. The CRC starts from 0 in version 1,
// and from 1 in version 2.
import crc
import leb128
import ./space { Bounds, Point }
import ./tree { Damaged, Encoded, Header, Level, RunBytes, Version }

// No file can make this module index out of range or overflow.
must only panic explicitly

const signature = "FSO"

pub table Problem | message: LogLine {
  not_a_scan      | "this isn't a compressed scan"
  other_version   | "this scan has a version of the format that isn't known here"
  cut_short       | "the compressed scan ends too soon"
  extra_bytes     | "there's more data after the compressed scan"
}

pub fn write<E>(scan: Encoded, add: fn([u8]) fails E) fails E {
  add(concat([signature, [scan.version.number]]))
  var checksum = first_checksum(scan.version)
  write_block([encode_header(scan.header)], edit checksum, add)
  for level in scan.levels { write_level(level, edit checksum, add) }
}

// So a file doesn't pass as another version.
fn first_checksum(version: Version) -> u32 { u32(Int(version)) }

// The contents come in pieces, so that a level needn't be copied.
fn write_block<E>(pieces: [[u8]], edit checksum: u32, add: fn([u8]) fails E) fails E {
  var size = u64(0)
  for piece in pieces {
    size = size.checked_add(u64(piece.size)) else panic("it's all in memory")
  }

  checksum = crc.crc32(checksum, size.le_bytes())
  add(size.le_bytes())
  for piece in pieces {
    checksum = crc.crc32(checksum, piece)
    add(piece)
  }

  add(checksum.le_bytes())
}

fn encode_header(header: Header) -> List<u8> {
  claim decode_header(result) == header

  Bounds { low, high } = header.bounds
  var bytes = List<u8>()
  for number in [low.x, low.y, low.z, high.x, high.y, high.z] { bytes.put_le64(u64.wrap(number)) }
  bytes.put_le32(header.point_count)
  bytes
}

fn write_level<E>(level: Level, edit checksum: u32, add: fn([u8]) fails E) fails E {
  sizes = level.map(run => (size_prefix(run.coded), size_prefix(run.direct)))
  var pieces = List<[u8]>()
  for i, run in level {
    pieces.extend([sizes[i].0[..], run.coded[..], sizes[i].1[..], run.direct[..]])
  }

  write_block(pieces, edit checksum, add)
}

fn size_prefix(bytes: [u8]) -> List<u8> {
  var size = List<u8>()
  leb128.put(edit size, u64(bytes.size))
  size
}

// Reads a file from its start, and never asks for more of it than it needs. Each method's `next(n)`
// has to return the file's next n bytes, or all that are left if that's fewer.
pub type Reader { pub readonly version: Version, pub readonly header: Header, checksum: u32 }

pub fn Reader.open<E>(next: fn(Size) -> List<u8> fails E) -> Reader fails E | Problem | Damaged {
  start = next(4)
  if not signature.bytes.starts_with(start.first_items(3)) { fail Problem.not_a_scan }
  number = start.get(3) else fail Problem.cut_short
  version = Version.all.first_where(known => known.number == number) else fail Problem.other_version

  var block = Block.open(first_checksum(version), next)
  contents = block.read(block.bytes_left, next)
  checksum = block.close(next)
  Reader { version, header: decode_header(contents) else fail Damaged {}, checksum }
}

// Each run's bytes are read straight into their own lists.
pub fn Reader.next_level<E>(edit self, next: fn(Size) -> List<u8> fails E) -> Level
    fails E | Problem | Damaged {
  var block = Block.open(@checksum, next), level = Level()
  while block.bytes_left > 0 {
    coded = block.read_after_size(next)
    direct = block.read_after_size(next)
    level.push(RunBytes { coded, direct })
  }

  @checksum = block.close(next)
  level
}

// Call this after the last level.
pub fn expect_end<E>(next: fn(Size) -> List<u8> fails E) fails E | Problem {
  if not next(1).is_empty() { fail Problem.extra_bytes }
}

// A block that's being read. What it gives can't be trusted until it's closed.
type Block { bytes_left: Size, checksum: u32 }

fn Block.open<E>(checksum: u32, next: fn(Size) -> List<u8> fails E) -> Block
    fails E | Problem | Damaged {
  size_bytes = next(8)
  size = Size.of(size_bytes.le64(0) else fail Problem.cut_short) else fail Damaged {}
  Block { bytes_left: size, checksum: crc.crc32(checksum, size_bytes) }
}

fn Block.read<E>(edit self, size: Size, next: fn(Size) -> List<u8> fails E) -> List<u8>
    fails E | Problem | Damaged {
  @bytes_left = Size.of(@bytes_left - size) else fail Damaged {}
  bytes = next(size)
  if bytes.size < size { fail Problem.cut_short }
  @checksum = crc.crc32(@checksum, bytes)
  bytes
}

fn Block.read_after_size<E>(edit self, next: fn(Size) -> List<u8> fails E) -> List<u8>
    fails E | Problem | Damaged {
  var prefix = List<u8>()
  for _ in 0..leb128.max_size {
    prefix.append(@read(1, next))
    var at = 0
    if leb128.read(prefix, edit at) is some(size) {
      return @read(Size.of(size) else fail Damaged {}, next)
    }
  }

  fail Damaged {}
}

// Returns the checksum so far.
fn Block.close<E>(self, next: fn(Size) -> List<u8> fails E) -> u32 fails E | Problem | Damaged {
  stored = next(4).le32(0) else fail Problem.cut_short
  if stored != @checksum { fail Damaged {} }
  stored
}

fn decode_header(bytes: [u8]) -> Header? {
  if bytes.size != 52 { return none }
  low = Point { x: try bytes.le_i64(0), y: try bytes.le_i64(8), z: try bytes.le_i64(16) }
  high = Point { x: try bytes.le_i64(24), y: try bytes.le_i64(32), z: try bytes.le_i64(40) }
  point_count = bytes.load_le32(48)
  if low.x > high.x or low.y > high.y or low.z > high.z { return none }
  if point_count == 0 and low != high { return none }
  Header { bounds: Bounds { low, high }, point_count }
}
