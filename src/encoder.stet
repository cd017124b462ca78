// Codes the upper levels of an octree, in which cubes link to their neighbors.
import parallel
import cursor/low_bits
import ./arithmetic
import ./direct
import ./grid { Occupancy }
import ./model { Clues, Counts, Model }
import ./morton
import ./neighbors { Run, Span }
import ./space { Bounds, Depth, Offset, Shift }
import ./tree { Level, RunBytes }

// Codes the levels down to cubes whose side is 2^halvings_left. Returns them, and where each of
// those cubes that's still in the tree has its points in `sorted`.
pub fn encode_levels(
  sorted: [Offset],
  bounds: Bounds,
  halvings_left: Depth,
  run_size: u32 = tree.standard_run_size,
) -> (List<Level>, List<Span>) {
  // Where each of the level's cubes has its points in `sorted`.
  var cubes = List<Span>()
  if not sorted.is_empty() { cubes.push(Span { start: 0, end: u32(sorted.size) }) }

  var levels = List<Level>(), runs = neighbors.top_level(), models = List<Model>()
  for shift in reverse halvings_left..bounds.depth() {
    encoded_runs = parallel.filled_by(runs.size, i => {
      inherited = tree.inherited_model(models, i, runs.size)
      encode_run(runs[i], cubes, sorted, bounds, shift, inherited)
    })

    var level = Level(), occupancies = List<Occupancy>()
    cubes.clear()
    models.clear()
    for run in take encoded_runs {
      occupancies.extend(run.occupancies)
      cubes.extend(run.parts)
      level.push(take run.bytes)
      models.push(take run.model)
    }

    levels.push(level)
    if shift > halvings_left { runs = neighbors.next_level(runs, occupancies, run_size) }
  }

  (levels, cubes)
}

// A cube that left the tree has an occupancy of 0.
data EncodedRun { bytes: RunBytes, occupancies: List<Occupancy>, parts: List<Span>, model: Model }

simd fn encode_run(
  run: Run,
  cubes: [Span],
  sorted: [Offset],
  bounds: Bounds,
  shift: Shift,
  take model: Model,
) -> EncodedRun {
  widths = direct.Widths.new(bounds, shift + 1)
  var coder = arithmetic.Encoder.new(), direct_bits = low_bits.Writer.new(), counts = Counts.new()
  var clues = Clues.new(), occupancies = List<Occupancy>(), parts = List<Span>()
  run.for_each_cube((position, neighborhood, links) => {
    cube = cubes[position]
    points = sorted[cube.start..cube.end]
    if neighborhood == 0 {
      is_direct = direct.holds_one_position(points)
      _ = model.code_is_direct(edit coder, is_direct)
      if is_direct {
        direct.write(edit direct_bits, points, widths)
        _ = counts.code(edit coder, u32(points.size))
        occupancies.push(0)
        return
      }
    }

    var occupancy = u8(0)
    morton.for_each_part(points, shift, (octant, start, end) => {
      occupancy |= u8(1) << octant
      parts.push(Span { start: cube.start + u32(start), end: cube.start + u32(end) })
    })

    clues.gather(neighborhood, links, occupancies, run.span.start)
    occupancies.push(model.code_occupancy(edit coder, clues, occupancy))
  })

  bytes = RunBytes { coded: coder.finish(), direct: direct_bits.finish() }
  EncodedRun { bytes, occupancies, parts, model }
}
