// Finds which cubes of a level touch each other, with no searching and no coordinates: a cube's
// neighbors are all parts of its parent or of its parent's neighbors.
//
// A level lists its cubes in Morton order, and is cut into *runs* that different cores can work on.
import parallel
import ./cube_sets { Neighborhood, Occupancy, Window }

// The positions from `start` up to `end` in a list.
pub data Span { start: u32, end: u32 }

pub fn Span.size(self) -> Int { Int(@end) - @start }

// Cuts a level into the fewest runs of at most `run_size` cubes, as evenly as it can.
pub fn run_spans(cube_count: u32, run_size: u32) -> List<Span> {
  runs = u64(cube_count.ceil_div(run_size))
  List.filled_by(Int(runs), run => Span {
    start: u32(u64(run) * cube_count / runs),
    end: u32(u64(run + 1) * cube_count / runs),
  })
}

pub type Run {
  pub readonly span: Span,
  neighborhoods: List<Neighborhood>,
  // For each cube in turn, the position in the level of each of its neighbors, lowest slot first.
  links: List<u32>,
}

// Calls `visit` with each cube's position in the level, its neighborhood and its links.
pub inline fn Run.for_each_cube<E>(self, visit: fn(Int, Neighborhood, [u32]) fails E) fails E {
  var start = 0
  for i, neighborhood in @neighborhoods {
    end = start + neighborhood.count_ones()
    visit(@span.start + i, neighborhood, @links[start..end])
    start = end
  }
}

// The level that has only the bounding cube.
pub fn top_level() -> List<Run> {
  [Run { span: Span { start: 0, end: 1 }, neighborhoods: [0], links: [] }]
}

// Returns the level below, given the occupancy of each cube in this one.
pub fn next_level(level: [Run], occupancies: [Occupancy], run_size: u32) -> List<Run> {
  var parents = List<Parent>(), part_count = u32(0)
  parents.reserve(occupancies.size)
  for occupancy in occupancies {
    parents.push(Parent { first_part: part_count, occupancy })
    part_count += u32(occupancy.count_ones())
  }

  parallel.map(run_spans(part_count, run_size), span => link_run(level, parents, span))
}

// A cube whose parts are at `first_part` and after, in the level below.
data Parent { first_part: u32, occupancy: Occupancy }

inline fn Parent.position_of_part(self, octant: Int) -> u32 {
  @first_part + u32((u32(@occupancy) & ((u32(1) << octant) - 1)).count_ones())
}

inline fn Parent.parts_end(self) -> u32 { @position_of_part(8) }

simd fn link_run(level: [Run], parents: [Parent], span: Span) -> Run {
  var run = Run { span, neighborhoods: [], links: [] }
  run.neighborhoods.reserve(span.size())

  // By slot. An entry that's left from an earlier parent is never read, as the window omits it.
  var nearby = [Parent { first_part: 0, occupancy: 0 }; 64]
  for above in level {
    if parents[above.span.start].first_part >= span.end { break }
    if parents[above.span.end - 1].parts_end() <= span.start { continue }

    above.for_each_cube((position, neighborhood, links) => {
      parent = parents[position]
      if parent.first_part >= span.end or parent.parts_end() <= span.start { return }

      nearby[cube_sets.center] = parent
      var window = cube_sets.parts_in_window(cube_sets.center, parent.occupancy)
      var slots = neighborhood
      for link in links {
        slot = slots.trailing_zeros()
        slots &= slots - 1
        nearby[slot] = parents[link]
        window |= cube_sets.parts_in_window(slot, nearby[slot].occupancy)
      }

      cube_sets.for_each_bit(parent.occupancy, octant => {
        if span.start <= parent.position_of_part(octant) < span.end {
          run.add_part(octant, window, nearby)
        }
      })
    })
  }

  run
}

inline fn Run.add_part(edit self, octant: Int, window: Window, nearby: [Parent; 64]) {
  neighborhood = cube_sets.around_part(window, octant)
  @neighborhoods.push(neighborhood)
  cube_sets.for_each_bit(neighborhood, slot => {
    owner = cube_sets.owners[cube_sets.window_slot(octant, slot)]
    @links.push(nearby[owner.slot].position_of_part(owner.octant))
  })
}
