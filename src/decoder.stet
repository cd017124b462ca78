// Rebuilds points from the levels of an octree, one level at a time. Version 2 of the format uses
// this only for the levels above the bricks, and brick_decoder for the rest. Version 1 uses it for
// all.
import parallel
import cursor/low_bits
import ./arithmetic
import ./cube_sets { Occupancy }
import ./direct
import ./model { Clues, Count, Counts, Model }
import ./neighbors { Run }
import ./space { Bounds, Depth, Offset, Point, Shift }
import ./tree { Damaged, Header, Level, RunBytes }

// A distinct position, and how many times it was scanned.
pub data Spot { point: Point, count: Count }

pub type Decoder {
  header: Header,
  run_size: u32,
  levels_read: Int = 0,
  // The lowest corner of each cube that the next level describes.
  pub readonly corners: List<Offset>,
  // What the latest level leaves for the next.
  runs: List<Run> = neighbors.top_level(),
  occupancies: List<Occupancy> = [],
  models: List<Model> = [],
  // The finished positions, in a list for each run.
  spots: List<List<Spot>> = [],
}

pub fn Decoder.new(header: Header, run_size: u32 = tree.standard_run_size) -> Decoder {
  var corners = List<Offset>()
  if header.point_count > 0 { corners.push(Offset { x: 0, y: 0, z: 0 }) }
  Decoder { header, run_size, corners }
}

pub fn Decoder.add_level(edit self, level: Level) fails Damaged {
  require @levels_read < @header.level_count()

  halvings_left = @header.bounds.depth() - @levels_read
  if halvings_left > 0 { @split_cubes(level, halvings_left - 1) } else { @count_positions(level) }
  @levels_read += 1
}

// Returns the lowest corner of each cube that holds points, at the depth that the levels so far
// lead to: 0 before the first level, and one more after each.
pub fn Decoder.occupied_cubes(self) -> List<Point> fails Damaged {
  require @levels_read <= @header.bounds.depth()

  var cubes = @corners.map(corner => @header.bounds.point_at(corner) else fail Damaged {})
  cubes.append(@lone_cubes(@header.bounds.depth() - @levels_read))
  cubes
}

// Each point that has left the tree is alone in its cube. Returns the lowest corners of those
// cubes, at the size whose side is 2^halvings_left.
pub fn Decoder.lone_cubes(self, halvings_left: Depth) -> List<Point> {
  bounds = @header.bounds
  var cubes = List<Point>()
  for spots in @spots {
    for spot in spots {
      corner = bounds.offset_of(spot.point).cube_corner(halvings_left)
      cubes.push(bounds.point_at(corner) else panic("a cube's corner is below its points"))
    }
  }

  cubes
}

// Returns the positions that have left the tree so far.
pub fn Decoder.into_spots(take self) -> List<List<Spot>> { take @spots }

// Returns each distinct position once.
pub fn Decoder.finish(take self) -> List<List<Spot>> fails Damaged {
  require @levels_read == @header.level_count()

  total = @spots.sum(spots => spots.sum(spot => i128(spot.count)))
  if total != @header.point_count { fail Damaged {} }
  take @spots
}

fn Decoder.split_cubes(edit self, level: Level, shift: Shift) fails Damaged {
  if @levels_read > 0 { @runs = neighbors.next_level(@runs, @occupancies, @run_size) }
  if level.size != @runs.size { fail Damaged {} }
  decoded_runs = parallel.filled_by(level.size, i => {
    inherited = tree.inherited_model(@models, i, level.size)
    decode_run(level[i], @runs[i], @corners, @header.bounds, shift, inherited)
  })

  // Every cube needs a point of its own.
  new_cubes = decoded_runs.sum(run => run.parts.size + run.spots.size)
  if @spots.sum(spots => spots.size) + new_cubes > @header.point_count { fail Damaged {} }

  @corners.clear()
  @occupancies.clear()
  @models.clear()
  for run in take decoded_runs {
    @corners.extend(run.parts)
    @occupancies.extend(run.occupancies)
    @models.push(take run.model)
    @spots.push(take run.spots)
  }
}

// A cube that left the tree has an occupancy of 0, and a spot.
data DecodedRun {
  occupancies: List<Occupancy>,
  parts: List<Offset>,
  spots: List<Spot>,
  model: Model,
}

simd fn decode_run(
  bytes: RunBytes,
  run: Run,
  corners: [Offset],
  bounds: Bounds,
  shift: Shift,
  take model: Model,
) -> DecodedRun fails Damaged {
  widths = direct.Widths.new(bounds, shift + 1)
  var coder = arithmetic.Decoder.new(bytes.coded), direct_bits = low_bits.reader(bytes.direct)
  var counts = Counts.new(), clues = Clues.new()
  var occupancies = List<Occupancy>(), parts = List<Offset>(), spots = List<Spot>()
  run.for_each_cube((position, neighborhood, links) => {
    corner = corners[position]
    if neighborhood == 0 and model.code_is_direct(edit coder, false) {
      offset = direct.read(edit direct_bits, corner, widths)
      spots.push(spot_at(offset, counts.code(edit coder, 1), bounds))
      occupancies.push(0)
      return
    }

    clues.gather(neighborhood, links, occupancies, run.span.start)
    occupancy = model.code_occupancy(edit coder, clues, 0)
    occupancies.push(occupancy)
    cube_sets.for_each_bit(occupancy, octant => parts.push(corner.part(octant, shift)))
  })

  if not coder.is_at_end() or direct_bits.remaining() >= 8 { fail Damaged {} }
  DecodedRun { occupancies, parts, spots, model }
}

fn Decoder.count_positions(edit self, level: Level) fails Damaged {
  spans = neighbors.run_spans(u32(@corners.size), @run_size)
  if level.size != spans.size { fail Damaged {} }
  spots = parallel.filled_by(level.size, i => {
    decode_counts(level[i], @corners[spans[i].start..spans[i].end], @header.bounds)
  })

  @spots.append(spots)
  @corners = []
}

fn decode_counts(bytes: RunBytes, positions: [Offset], bounds: Bounds) -> List<Spot> fails Damaged {
  var coder = arithmetic.Decoder.new(bytes.coded), counts = Counts.new()
  spots = positions.map(position => spot_at(position, counts.code(edit coder, 1), bounds))
  if not coder.is_at_end() or not bytes.direct.is_empty() { fail Damaged {} }
  spots
}

fn spot_at(offset: Offset, count: Count, bounds: Bounds) -> Spot fails Damaged {
  Spot { point: bounds.point_at(offset) else fail Damaged {}, count }
}
