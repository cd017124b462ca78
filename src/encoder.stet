// Codes the upper levels of an octree, in which cubes link to their neighbors.
import parallel
import cursor/low_bits
import ./arithmetic
import ./cube_sets { Occupancy }
import ./direct
import ./model { Clues, Count, Counts, Model }
import ./morton
import ./neighbors { Run, Span }
import ./space { Bounds, Depth, Offset, Shift }
import ./tree { Level, RunBytes }

part proofs/encoder

// Whether a sorted list is as good as the scan's own points, down to cubes whose side is
// 2^halvings_left.
pub spec fn stands_for(sorted: [Offset], scanned: [Offset], halvings_left: Depth) -> Bool {
  morton.is_sorted(sorted, halvings_left)
    and (every offset in sorted { scanned.has(offset) })
    and every offset in scanned { is_stood_for(offset, sorted, scanned, halvings_left) }
}

// The list has the position as often as the scan does, or else shows that its cube has several.
pub spec fn is_stood_for(
  offset: Offset,
  sorted: [Offset],
  scanned: [Offset],
  halvings_left: Depth,
) -> Bool {
  sorted.count_of(offset) == scanned.count_of(offset) or any a in sorted {
    any b in sorted {
      a != b and a.shares_cube(offset, halvings_left) and b.shares_cube(offset, halvings_left)
    }
  }
}

// Codes the levels down to cubes whose side is 2^halvings_left. Returns them, and where each of
// those cubes that's still in the tree has its points in `sorted`.
pub fn encode_levels(
  sorted: [Offset],
  scanned: ProofOnly<List<Offset>>,
  bounds: Bounds,
  halvings_left: Depth,
  run_size: u32 = tree.standard_run_size,
) -> (List<Level>, List<Span>) {
  proved require every offset in sorted {
    offset.fits(bounds.depth()) and bounds.has_offset(offset)
  }

  proved require bounds.depth() <= halvings_left or stands_for(sorted, scanned, halvings_left)

  // Where each of the level's cubes has its points in `sorted`.
  var cubes = List<Span>()
  if not sorted.is_empty() { cubes.push(Span { start: 0, end: u32(sorted.size) }) }

  lowest: ProofOnly<Depth> = proof_only(halvings_left)
  var levels = List<Level>(), runs = neighbors.top_level(), models = List<Model>()
  for shift in reverse halvings_left..bounds.depth() {
    // Each span has all of one cube's points, and no others.
    invariant every cube in cubes { is_cube(sorted, cube, shift) }

    encoded_runs = parallel.filled_by(runs.size, i => {
      inherited = tree.inherited_model(models, i, runs.size)
      encode_run(runs[i], cubes, sorted, bounds, shift, inherited, scanned, lowest)
    })

    var level = Level(), occupancies = List<Occupancy>()
    cubes.clear()
    models.clear()

    for run in take encoded_runs {
      occupancies.extend(run.occupancies)
      cubes.extend(run.parts)
      level.push(take run.bytes)
      models.push(take run.model)
    }

    levels.push(level)
    if shift > halvings_left { runs = neighbors.next_level(runs, occupancies, run_size) }
  }

  (levels, cubes)
}

// A cube that left the tree has an occupancy of 0.
data EncodedRun { bytes: RunBytes, occupancies: List<Occupancy>, parts: List<Span>, model: Model }

simd fn encode_run(
  run: Run,
  cubes: [Span],
  sorted: [Offset],
  bounds: Bounds,
  shift: Shift,
  take model: Model,
  scanned: ProofOnly<List<Offset>>,
  halvings_left: ProofOnly<Depth>,
) -> EncodedRun {
  proved require halvings_left <= shift and stands_for(sorted, scanned, halvings_left)
  proved require every offset in sorted { bounds.has_offset(offset) }
  proved require every cube in cubes { is_cube(sorted, cube, shift + 1) }
  claim every part in result.parts { is_cube(sorted, part, shift) }
  claim never uses Counts.code except [write_count]

  widths = direct.Widths.new(bounds, shift + 1)
  var coder = arithmetic.Encoder.new(), direct_bits = low_bits.Writer.new(), counts = Counts.new()
  var clues = Clues.new(), occupancies = List<Occupancy>(), parts = List<Span>()
  run.for_each_cube((position, neighborhood, links) => {
    cube = cubes[position]
    points = sorted[cube.start..cube.end]
    if neighborhood == 0 {
      is_direct = direct.holds_one_position(points)
      _ = model.code_is_direct(edit coder, is_direct)
      if is_direct {
        proof one_stand_in_is_one_position(sorted, scanned, cube, halvings_left, shift + 1)
        proof direct.widths_reach_position(points[0], bounds, shift + 1)
        write_directly(edit direct_bits, points, widths, shift, scanned)
        write_count(edit counts, edit coder, u32(points.size), points[0], scanned)
        occupancies.push(0)
        return
      }
    }

    var occupancy = u8(0)
    proof octants_ascend(sorted, cube, halvings_left, shift)
    morton.for_each_part(points, shift, (octant, start, end) => {
      proof octant_is_cube(sorted, cube, shift, start, end)
      occupancy |= u8(1) << octant
      parts.push(Span { start: cube.start + u32(start), end: cube.start + u32(end) })
    })

    clues.gather(neighborhood, links, occupancies, run.span.start)
    occupancies.push(model.code_occupancy(edit coder, clues, occupancy))
  })

  bytes = RunBytes { coded: coder.finish(), direct: direct.finish(direct_bits) }
  EncodedRun { bytes, occupancies, parts, model }
}

inline fn write_directly(
  edit output: low_bits.Writer,
  points: [Offset],
  widths: direct.Widths,
  shift: Shift,
  scanned: ProofOnly<List<Offset>>,
) {
  // The scan has no other position in the cube.
  proved require points.size > 0 and every point in points { point == points[0] }
  proved require every other in scanned {
    if other.shares_cube(points[0], shift + 1) { other == points[0] }
  }

  // The bits that are left out are those of the cube's corner.
  proved require widths.reach(points[0].cube_corner(shift + 1), points[0])

  direct.write(edit output, points, widths)
}

inline fn write_count(
  edit counts: Counts,
  edit coder: arithmetic.Encoder,
  count: Count,
  position: Offset,
  scanned: ProofOnly<List<Offset>>,
) {
  proved require count == scanned.count_of(position)

  _ = counts.code(edit coder, count)
}
