// Small sets of cubes, held as the bits of a number.
//
// A cube's *window* is the 4 x 4 x 4 block of half-size cubes around it, with its own eight parts
// in the middle. Its *neighborhood* is the 3 x 3 x 3 block of same-size cubes, with itself in the
// middle. In both, the cube at (x, y, z) is bit x + 4y + 16z, so one shift cuts a part's
// neighborhood out of the window.
import ./space { Octant }

// Bit n is set if the part in octant n holds points.
pub type Occupancy = u8

pub type Window = u64
pub type Neighborhood = u64

// A bit's position in a Window or a Neighborhood.
pub type Slot = Int where 0 <= it < 64

// The middle of a Neighborhood.
pub const center = 21

const all_neighbors: Neighborhood = 0x0777_0757_0777

// How far a part's neighborhood is from the corner of the window.
inline fn part_shift(octant: Octant) -> Int { (octant & 1) + 2 * (octant & 2) + 4 * (octant & 4) }

// The window's slot for a slot of a part's neighborhood.
pub inline fn window_slot(octant: Octant, slot: Slot) -> Slot { slot + part_shift(octant) }

// The 26 cubes of the window that touch one part.
pub inline fn around_part(window: Window, octant: Octant) -> Neighborhood {
  (window >> part_shift(octant)) & all_neighbors
}

// Those parts of the neighbor in `slot` that fall inside the window.
pub inline fn parts_in_window(slot: Slot, occupancy: Occupancy) -> Window {
  // The neighbor's lowest part is at 2 * slot - center, which may be outside the window.
  spread_parts[occupancy & parts_facing[slot]].rotate_left((2 * slot + 64 - center) % 64)
}

// Which neighbor a cube of the window is a part of, and which part.
pub data Owner { slot: u8, octant: u8 }

pub const owners: [Owner; 64] = owner_table()

fn owner_table() -> [Owner; 64] {
  var found = [Owner { slot: 0, octant: 0 }; 64]
  for slot in 0..64 {
    (x, y, z) = (slot % 4 + 1, slot / 4 % 4 + 1, slot / 16 + 1)
    found[slot] = Owner {
      slot: u8(x / 2 + 4 * (y / 2) + 16 * (z / 2)),
      octant: u8(x % 2 + 2 * (y % 2) + 4 * (z % 2)),
    }
  }

  found
}

// For each neighbor, the parts of it that are in the window.
const parts_facing: [Occupancy; 64] = facing_table()

fn facing_table() -> [Occupancy; 64] {
  var facing = [u8(0); 64]
  for owner in owners { facing[owner.slot] |= u8(1) << owner.octant }
  facing
}

// Each occupancy, as it would be in the lowest corner of a window.
const spread_parts: [Window; 256] = spread_table()

fn spread_table() -> [Window; 256] {
  var spread = [u64(0); 256]
  for occupancy in 0..256 {
    for octant in 0..8 {
      spread[occupancy] |= u64((occupancy >> octant) & 1) << part_shift(octant)
    }
  }

  spread
}

// Visits the position of each set bit, lowest first.
pub inline fn for_each_bit(bits: u64, visit: fn(Slot)) {
  var rest = bits
  while rest != 0 {
    visit(rest.trailing_zeros())
    rest &= rest - 1
  }
}
