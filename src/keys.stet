// Positions inside a *brick*, which is a cube of the tree whose side is 1024. They fit in 32 bits,
// so a brick's points sort quickly and stay in the cache.
import ./space { Offset }

// A brick can be halved this many times. It's part of the file format.
pub const brick_bits = 10

// The octants that lead from a brick to one of its cubes or positions, with the last in the lowest
// bits. So keys of one level sort in Morton order, and a cube's key is its part's key over 8.
pub type Key = u32

// Each coordinate has to be below 1024.
pub inline fn of(x: u32, y: u32, z: u32) -> Key {
  claim result < 1 << 30

  spread(x) | (spread(y) << 1) | (spread(z) << 2)
}

pub inline fn x_of(key: Key) -> u32 { gather(key) }
pub inline fn y_of(key: Key) -> u32 { gather(key >> 1) }
pub inline fn z_of(key: Key) -> u32 { gather(key >> 2) }

pub fn to_offset(key: Key) -> Offset { Offset { x: x_of(key), y: y_of(key), z: z_of(key) } }

// The position that a key stands for, in the brick that has this lowest corner.
pub spec fn position_at(corner: Offset, key: Key) -> Offset {
  Offset { x: corner.x | x_of(key), y: corner.y | y_of(key), z: corner.z | z_of(key) }
}

// A *block* is 64 x 64 x 64 of a level's cubes. A cube's clues all come from its own block.
const block_bits = 6

// Takes a level's cubes in Morton order, and calls `visit` with each block's start and its cubes.
pub inline fn for_each_block(cubes: [Key], visit: fn(Int, [Key])) {
  var start = 0
  while start < cubes.size {
    block = cubes[start] >> (3 * block_bits)
    count = cubes[start..].partition_point(cube => cube >> (3 * block_bits) == block)
    visit(start, cubes[start..start + count])
    start += count
  }
}

pub inline fn place_in_block(cube: Key) -> (u32, u32, u32) {
  (x_of(cube) % 64, y_of(cube) % 64, z_of(cube) % 64)
}

// The highest coordinate along each axis, or 0 if there are no keys.
pub simd fn highest(all: [Key]) -> Offset {
  claim result.x < 1024 and result.y < 1024 and result.z < 1024
  claim every key in all {
    x_of(key) <= result.x and y_of(key) <= result.y and z_of(key) <= result.z
  }

  var x = u32(0), y = u32(0), z = u32(0)
  for i, key in all {
    invariant x & x_bits == x and y & (x_bits << 1) == y and z & (x_bits << 2) == z
    invariant every earlier in all[..i] {
      earlier & x_bits <= x and earlier & (x_bits << 1) <= y and earlier & (x_bits << 2) <= z
    }

    (x, y, z) = (max(x, key & x_bits), max(y, key & (x_bits << 1)), max(z, key & (x_bits << 2)))
  }

  prove every key in all {
    x_of(key) <= x_of(x | y | z) and y_of(key) <= y_of(x | y | z) and z_of(key) <= z_of(x | y | z)
  } by {
    masks_keep_order(key, x | y | z)
  }

  to_offset(x | y | z)
}

proof fn masks_keep_order(a: Key, b: Key) {
  claim if a & x_bits <= b & x_bits { x_of(a) <= x_of(b) } by bits
  claim if a & (x_bits << 1) <= b & (x_bits << 1) { y_of(a) <= y_of(b) } by bits
  claim if a & (x_bits << 2) <= b & (x_bits << 2) { z_of(a) <= z_of(b) } by bits
}

const x_bits: u32 = 0x0924_9249

// Moves each of the lowest 10 bits to three times its position.
inline fn spread(number: u32) -> u32 {
  var bits = number & 0x3ff
  bits = (bits | (bits << 16)) & 0x0300_00ff
  bits = (bits | (bits <<% 8)) & 0x0300_f00f
  bits = (bits | (bits << 4)) & 0x030c_30c3
  (bits | (bits << 2)) & x_bits
}

// Undoes `spread`.
inline fn gather(number: u32) -> u32 {
  var bits = number & x_bits
  bits = (bits | (bits >> 2)) & 0x030c_30c3
  bits = (bits | (bits >> 4)) & 0x0300_f00f
  bits = (bits | (bits >> 8)) & 0x0300_00ff
  (bits | (bits >> 16)) & 0x3ff
}

// Sorting keys in place of positions loses nothing.
pub proof fn key_holds_position(x: u32, y: u32, z: u32) {
  require x < 1024, y < 1024, z < 1024
  claim x_of(of(x, y, z)) == x and y_of(of(x, y, z)) == y and z_of(of(x, y, z)) == z by bits
}

// Nor do two keys stand for one position.
pub proof fn position_holds_key(key: Key) {
  claim x_of(key) < 1024 and y_of(key) < 1024 and z_of(key) < 1024 by bits
  claim if key < 1 << 30 { of(x_of(key), y_of(key), z_of(key)) == key } by bits
}

// Two keys are in the same cube exactly when their positions are.
pub proof fn keys_match_cubes(corner: Offset, a: Key, b: Key, halvings_left: space.Depth) {
  require corner.cube_corner(brick_bits) == corner, halvings_left <= brick_bits
  require a < 1 << 30, b < 1 << 30
  claim (a >> (3 * halvings_left) == b >> (3 * halvings_left))
    == position_at(corner, a).shares_cube(position_at(corner, b), halvings_left)

  keys_match_axes(a, b, halvings_left)
  corner_keeps_axis(corner.x, x_of(a), x_of(b), halvings_left)
  corner_keeps_axis(corner.y, y_of(a), y_of(b), halvings_left)
  corner_keeps_axis(corner.z, z_of(a), z_of(b), halvings_left)
}

proof fn keys_match_axes(a: Key, b: Key, bits: Int) {
  require 0 <= bits <= brick_bits, a < 1 << 30, b < 1 << 30
  claim (a >> (3 * bits) == b >> (3 * bits))
    == (x_of(a) >> bits == x_of(b) >> bits
      and y_of(a) >> bits == y_of(b) >> bits
      and z_of(a) >> bits == z_of(b) >> bits) by bits
}

proof fn corner_keeps_axis(corner: u64, a: u32, b: u32, bits: Int) {
  require (corner >> 10) <<% 10 == corner, a < 1024, b < 1024, 0 <= bits <= brick_bits
  claim (((corner | a) >> bits) <<% bits == ((corner | b) >> bits) <<% bits)
    == (a >> bits == b >> bits) by bits
}
