// Finds which of each cube's six faces it shares with another, by marking the cubes in a dense
// grid. It's a quicker and poorer clue than surroundings, and works in the same blocks.
import ./keys { Key }

// Bits 0 to 5 are for the cubes before and after this one along x, then y, then z.
pub type Faces = u8 where it < 64

// The grid has an empty border all around.
const y_stride = 66
const z_stride = 66 * y_stride
const cell_count = 66 * z_stride
const first_cell = z_stride + y_stride + 1

type Cell = u32 where first_cell <= it < cell_count - first_cell

pub type FaceFinder {
  marks: Box<[Mark; cell_count]>,
  cells: List<Cell> = [],
  // The answer for each of the latest cubes.
  pub readonly found: List<Faces> = [],
}

type Mark = u8 where it <= 1

pub fn FaceFinder.new() -> FaceFinder { FaceFinder { marks: Box.of([Mark(0); cell_count]) } }

// Takes a level's cubes in Morton order.
pub fn FaceFinder.find(edit self, cubes: [Key]) {
  @found.clear()
  keys.for_each_block(
    cubes,
    (_, block) => find_in_block(block, edit @marks, edit @cells, edit @found),
  )
}

simd fn find_in_block(
  block: [Key],
  edit marks: [Mark; cell_count],
  edit cells: List<Cell>,
  edit found: List<Faces>,
) {
  cells.clear()
  for cube in block {
    (x, y, z) = keys.place_in_block(cube)
    cells.push(first_cell + x + y * y_stride + z * z_stride)
  }

  for cell in cells { marks[cell] = 1 }
  for cell in cells {
    at = Int(cell)
    along_x = u32(marks[at - 1]) + 2 * u32(marks[at + 1])
    along_y = u32(marks[at - y_stride]) + 2 * u32(marks[at + y_stride])
    along_z = u32(marks[at - z_stride]) + 2 * u32(marks[at + z_stride])
    found.push(u8(along_x + 4 * (along_y + 4 * along_z)))
  }

  for cell in cells { marks[cell] = 0 }
}
