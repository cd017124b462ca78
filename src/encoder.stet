// Turns points into the levels of an octree.
import parallel
import cursor/low_bits
import ./arithmetic
import ./direct
import ./grid { Occupancy }
import ./model { Clues, Counts, Model }
import ./morton
import ./neighbors { Run, Span }
import ./space { Bounds, Offset, Point, Shift }
import ./tree { Header, Level, RunBytes }

pub data Encoded { header: Header, levels: List<Level> }

// Cubes link to their neighbors by 32-bit positions.
pub data TooManyPoints {}

TooManyPoints is Shown {
  fn text(self) -> LogLine { "a scan can have at most 4,294,967,295 points" }
}

pub fn encode(take points: List<Point>, run_size: u32 = tree.standard_run_size) -> Encoded {
  point_count = u32.of(points.size) else fail TooManyPoints {}
  bounds = Bounds.around(points)
  offsets = morton.sorted_offsets(points, bounds)

  Encoded {
    header: Header { bounds, point_count },
    levels: encode_levels(offsets, bounds, run_size),
  }
}

fn encode_levels(sorted: [Offset], bounds: Bounds, run_size: u32) -> List<Level> {
  // Where each of the level's cubes has its points in `sorted`.
  var cubes = List<Span>()
  if not sorted.is_empty() { cubes.push(Span { start: 0, end: u32(sorted.size) }) }

  var levels = List<Level>(), runs = neighbors.top_level(), models = List<Model>()
  for shift in reverse 0..bounds.depth() {
    encoded_runs = parallel.filled_by(runs.size, i => {
      inherited = tree.inherited_model(models, i, runs.size)
      encode_run(runs[i], cubes, sorted, bounds, shift, inherited)
    })

    var level = Level(), occupancies = List<Occupancy>()
    cubes.clear()
    models.clear()
    for run in take encoded_runs {
      occupancies.extend(run.occupancies)
      cubes.extend(run.parts)
      level.push(take run.bytes)
      models.push(take run.model)
    }

    levels.push(level)
    if shift > 0 { runs = neighbors.next_level(runs, occupancies, run_size) }
  }

  spans = neighbors.run_spans(u32(cubes.size), run_size)
  levels.push(parallel.map(spans, span => encode_counts(cubes[span.start..span.end])))
  levels
}

// A cube that left the tree has an occupancy of 0.
data EncodedRun { bytes: RunBytes, occupancies: List<Occupancy>, parts: List<Span>, model: Model }

simd fn encode_run(
  run: Run,
  cubes: [Span],
  sorted: [Offset],
  bounds: Bounds,
  shift: Shift,
  take model: Model,
) -> EncodedRun {
  widths = direct.Widths.new(bounds, shift + 1)
  var coder = arithmetic.Encoder.new(), direct_bits = low_bits.Writer.new(), counts = Counts.new()
  var clues = Clues.new(), occupancies = List<Occupancy>(), parts = List<Span>()
  run.for_each_cube((position, neighborhood, links) => {
    cube = cubes[position]
    points = sorted[cube.start..cube.end]
    if neighborhood == 0 {
      is_direct = direct.holds_one_position(points)
      _ = model.code_is_direct(edit coder, is_direct)
      if is_direct {
        direct.write(edit direct_bits, points, widths)
        _ = counts.code(edit coder, u32(points.size))
        occupancies.push(0)
        return
      }
    }

    var occupancy = u8(0)
    morton.for_each_part(points, shift, (octant, start, end) => {
      occupancy |= u8(1) << octant
      parts.push(Span { start: cube.start + u32(start), end: cube.start + u32(end) })
    })

    clues.gather(neighborhood, links, occupancies, run.span.start)
    occupancies.push(model.code_occupancy(edit coder, clues, occupancy))
  })

  bytes = RunBytes { coded: coder.finish(), direct: direct_bits.finish() }
  EncodedRun { bytes, occupancies, parts, model }
}

fn encode_counts(positions: [Span]) -> RunBytes {
  var coder = arithmetic.Encoder.new(), counts = Counts.new()
  for position in positions { _ = counts.code(edit coder, u32(position.size())) }
  RunBytes { coded: coder.finish() }
}
