// The compressed file's layout. Numbers are little-endian.
//
//   4 bytes   "FSO", and the format's version
//   a block   the header: the lowest x, y and z, the highest x, y and z (8 bytes each, signed), and
//             the number of points (4 bytes)
//   blocks    one for each level, from the top. For each run, it has the arithmetic-coded bytes and
//             then the direct ones, each after its size as a LEB128 number
//
// A block is its contents' size (8 bytes), the contents, and the CRC-32 of the sizes and contents
// of all the blocks so far (4 bytes). So a prefix can be checked by itself, and a block from
// another file, or another place in this one, doesn't pass. The CRC starts from 0 in version 1,
// and from 1 in version 2.
import crc
import cursor
import ./space { Bounds, Point }
import ./tree { Damaged, Encoded, Header, Level, RunBytes, Version }

// No file can make this module index out of range or overflow.
must only panic explicitly

const signature = "FSO"

pub table Problem | message: LogLine {
  not_a_scan      | "this isn't a compressed scan"
  other_version   | "this scan has a version of the format that isn't known here"
  cut_short       | "the compressed scan ends too soon"
  extra_bytes     | "there's more data after the compressed scan"
}

pub fn write<E>(scan: Encoded, add: fn([u8]) fails E) fails E {
  add(concat([signature, [scan.version.number]]))
  var checksum = first_checksum(scan.version)
  add(block(encode_header(scan.header), edit checksum))
  for level in scan.levels { add(block(encode_level(level), edit checksum)) }
}

// So a file doesn't pass as another version.
fn first_checksum(version: Version) -> u32 { u32(Int(version)) }

fn block(contents: [u8], edit checksum: u32) -> List<u8> {
  var bytes = List<u8>()
  bytes.put_le64(u64(contents.size))
  bytes.extend(contents)
  checksum = crc.crc32(checksum, bytes)
  bytes.put_le32(checksum)
  bytes
}

fn encode_header(header: Header) -> List<u8> {
  Bounds { low, high } = header.bounds
  var bytes = List<u8>()
  for number in [low.x, low.y, low.z, high.x, high.y, high.z] { bytes.put_le64(u64.wrap(number)) }
  bytes.put_le32(header.point_count)
  bytes
}

fn encode_level(level: Level) -> List<u8> {
  var bytes = List<u8>()
  for run in level {
    cursor.put_length_prefixed(edit bytes, run.coded)
    cursor.put_length_prefixed(edit bytes, run.direct)
  }

  bytes
}

// Reads a file from its start, and never asks for more of it than it needs. Each method's `next(n)`
// has to return the file's next n bytes, or all that are left if that's fewer.
pub type Reader { pub readonly version: Version, pub readonly header: Header, checksum: u32 }

pub fn Reader.open<E>(next: fn(Size) -> List<u8> fails E) -> Reader fails E | Problem | Damaged {
  start = next(4)
  if not signature.bytes.starts_with(start.first_items(3)) { fail Problem.not_a_scan }
  number = start.get(3) else fail Problem.cut_short
  version = Version.all.first_where(known => known.number == number) else fail Problem.other_version

  var checksum = first_checksum(version)
  header = decode_header(read_block(edit checksum, next)) else fail Damaged {}
  Reader { version, header, checksum }
}

pub fn Reader.next_level<E>(edit self, next: fn(Size) -> List<u8> fails E) -> Level
    fails E | Problem | Damaged {
  decode_level(read_block(edit @checksum, next)) catch cursor.Error(_) { fail Damaged {} }
}

// Call this after the last level.
pub fn expect_end<E>(next: fn(Size) -> List<u8> fails E) fails E | Problem {
  if not next(1).is_empty() { fail Problem.extra_bytes }
}

fn read_block<E>(edit checksum: u32, next: fn(Size) -> List<u8> fails E) -> List<u8>
    fails E | Problem | Damaged {
  size_bytes = next(8)
  size = Size.of(size_bytes.le64(0) else fail Problem.cut_short) else fail Damaged {}
  contents = next(size)
  if contents.size < size { fail Problem.cut_short }

  stored = next(4).le32(0) else fail Problem.cut_short
  checksum = crc.crc32(crc.crc32(checksum, size_bytes), contents)
  if stored != checksum { fail Damaged {} }
  contents
}

fn decode_header(bytes: [u8]) -> Header? {
  if bytes.size != 52 { return none }
  low = Point { x: try bytes.le_i64(0), y: try bytes.le_i64(8), z: try bytes.le_i64(16) }
  high = Point { x: try bytes.le_i64(24), y: try bytes.le_i64(32), z: try bytes.le_i64(40) }
  point_count = bytes.load_le32(48)
  if low.x > high.x or low.y > high.y or low.z > high.z { return none }
  if point_count == 0 and low != high { return none }
  Header { bounds: Bounds { low, high }, point_count }
}

fn decode_level(bytes: [u8]) -> Level fails cursor.Error {
  var input = cursor.new(bytes), level = Level()
  while not input.is_at_end() {
    coded = input.length_prefixed()
    direct = input.length_prefixed()
    level.push(RunBytes { coded, direct })
  }

  level
}
