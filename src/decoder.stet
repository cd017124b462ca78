// Rebuilds points from the levels of an octree, one level at a time.
import parallel
import ./arithmetic
import ./grid { Occupancy }
import ./model { Clues, Count, Counts, Model }
import ./neighbors { Run }
import ./space { Bounds, Offset, Point, Shift }
import ./tree { Damaged, Header, Level }

// A distinct position, and how many times it was scanned.
pub data Spot { point: Point, count: Count }

pub type Decoder {
  header: Header,
  run_size: u32,
  levels_read: Int = 0,
  // The lowest corner of each cube that the next level describes.
  corners: List<Offset>,
  // What the latest level leaves for the next.
  runs: List<Run> = neighbors.top_level(),
  occupancies: List<Occupancy> = [],
  models: List<Model> = [],
  // The finished positions, in a list for each run that found any.
  spots: List<List<Spot>> = [],
}

pub fn Decoder.new(header: Header, run_size: u32 = tree.standard_run_size) -> Decoder {
  var corners = List<Offset>()
  if header.point_count > 0 { corners.push(Offset { x: 0, y: 0, z: 0 }) }
  Decoder { header, run_size, corners }
}

pub fn Decoder.add_level(edit self, level: Level) fails Damaged {
  require @levels_read < @header.level_count()

  halvings_left = @header.bounds.depth() - @levels_read
  if halvings_left > 0 { @split_cubes(level, halvings_left - 1) } else { @count_positions(level) }
  @levels_read += 1
}

// Returns each distinct position once.
pub fn Decoder.finish(take self) -> List<List<Spot>> fails Damaged {
  require @levels_read == @header.level_count()

  total = @spots.sum(spots => spots.sum(spot => i128(spot.count)))
  if total != @header.point_count { fail Damaged {} }
  take @spots
}

fn Decoder.split_cubes(edit self, level: Level, shift: Shift) fails Damaged {
  if @levels_read > 0 { @runs = neighbors.next_level(@runs, @occupancies, @run_size) }
  if level.size != @runs.size { fail Damaged {} }
  decoded_runs = parallel.filled_by(level.size, i => {
    decode_run(level[i], @runs[i], @corners, shift, tree.inherited_model(@models, i, level.size))
  })

  // Every cube needs a point of its own.
  if decoded_runs.sum(run => run.parts.size) > @header.point_count { fail Damaged {} }

  @corners.clear()
  @occupancies.clear()
  @models.clear()
  for run in take decoded_runs {
    @corners.extend(run.parts)
    @occupancies.extend(run.occupancies)
    @models.push(take run.model)
  }
}

data DecodedRun { occupancies: List<Occupancy>, parts: List<Offset>, model: Model }

simd fn decode_run(
  bytes: [u8],
  run: Run,
  corners: [Offset],
  shift: Shift,
  take model: Model,
) -> DecodedRun fails Damaged {
  var coder = arithmetic.Decoder.new(bytes)
  var occupancies = List<Occupancy>(), parts = List<Offset>()
  run.for_each_cube((position, neighborhood, links) => {
    clues = Clues.gather(neighborhood, links, occupancies, run.span.start)
    occupancy = model.code_occupancy(edit coder, clues, 0)
    occupancies.push(occupancy)
    grid.for_each_bit(occupancy, octant => parts.push(corners[position].part(octant, shift)))
  })

  if not coder.is_at_end() { fail Damaged {} }
  DecodedRun { occupancies, parts, model }
}

fn Decoder.count_positions(edit self, level: Level) fails Damaged {
  spans = neighbors.run_spans(u32(@corners.size), @run_size)
  if level.size != spans.size { fail Damaged {} }
  spots = parallel.filled_by(level.size, i => {
    decode_counts(level[i], @corners[spans[i].start..spans[i].end], @header.bounds)
  })

  @spots.append(spots)
  @corners = []
}

fn decode_counts(bytes: [u8], positions: [Offset], bounds: Bounds) -> List<Spot> fails Damaged {
  var coder = arithmetic.Decoder.new(bytes), counts = Counts.new()
  spots = positions.map(position => Spot {
    point: bounds.point_at(position) else fail Damaged {},
    count: counts.code(edit coder, 1),
  })

  if not coder.is_at_end() { fail Damaged {} }
  spots
}
