// Codes a run of bricks, one after another. brick_format describes what it writes.
import cursor/low_bits
import sorted/numbers
import ./brick_format { BrickDepth, BrickShift, Clues, LevelModel, RepeatModel, longer_gap }
import ./cubes { Cubes, LowBits, SplitBits, ascends, is_alone }
import ./direct
import ./faces { Faces }
import ./keys { Key }
import ./predictor { Predictor }
import ./range_coder { Encoder }
import ./space { Bounds }
import ./surroundings { Grid }
import ./tree { RunBytes }

part proofs/brick_encoder

// A distinct position: its key, and below that a *mark*, which is one bit that's set if it was
// scanned more than once. The claims spell this out, so that they check the functions below.
type Position = u32

const mark_bits = 1
const repeat_mark = 1

inline fn unmarked_position(key: Key) -> Position { key <<% mark_bits }
inline fn key_of(position: Position) -> Key { position >> mark_bits }
inline fn is_repeated(position: Position) -> Bool { position & repeat_mark != 0 }

// Shifting a position right by this many bits gives the key of its cube, at the level for `shift`.
inline fn bits_below_cube(shift: BrickShift) -> LowBits { 3 * (shift + 1) + mark_bits }

// The same for the part of that cube that holds it.
inline fn bits_below_part(shift: BrickShift) -> LowBits { 3 * shift + mark_bits }

// A key for each of the brick's points. The code doesn't need them, but its claims do.
type Points = ProofOnly<List<Key>>

// The rule for direct coding: the brick has this position, and no other in the same cube.
spec fn has_cube_to_itself(points: [Key], position: Position, shift: BrickShift) -> Bool {
  points.has(position >> 1) and is_alone(points, position >> 1, 3 * (shift + 1))
}

// A level is scattered if its cubes average no more than 3 positions for every 2.
fn is_scattered(position_count: Int, cube_count: Int) -> Bool {
  2 * position_count <= 3 * cube_count
}

data Repeats {
  // How many positions were scanned at least twice.
  scanned_twice: Size = 0,
  // A key for each time that one was scanned after its second, sorted.
  more: List<Key> = [],
}

// Whether the marks and the repeats say how many times each of these points was scanned.
spec fn Repeats.count(self, positions: [Position], points: [Key]) -> Bool {
  are_marked(positions, points)
    and @scanned_twice == positions.count(position => position & 1 == 1)
    and @has_rest_of(points)
}

spec fn are_marked(positions: [Position], points: [Key]) -> Bool {
  every position in positions { (position & 1 == 1) == (points.count_of(position >> 1) > 1) }
}

spec fn Repeats.has_rest_of(self, points: [Key]) -> Bool {
  never_descends(@more)
    and every key: Key { @more.count_of(key) == max(points.count_of(key) - 2, 0) }
}

type LevelEncoder {
  model: LevelModel,
  coder: Encoder = Encoder.new(),
  direct_bits: low_bits.Writer = low_bits.Writer.new(),
}

pub type RunEncoder {
  clues: Clues,
  // By shift.
  levels: List<LevelEncoder>,
  repeat_model: RepeatModel = RepeatModel {},
  repeat_coder: Encoder = Encoder.new(),
  repeat_bits: low_bits.Writer = low_bits.Writer.new(),
  pub readonly has_scattered_level: Bool = false,

  // The rest is about the latest brick, and is kept for its memory.
  // The positions that are still in the tree, sorted, and those that have left, in that order.
  in_tree: List<Position> = [],
  finished: List<Position> = [],
  repeats: Repeats = Repeats {},
  // By shift.
  cubes: List<Cubes>,
  crowded: List<Position> = [],
  split_bits: SplitBits = [],
}
  claim every shift, level in @levels { level.model.shift == shift }

pub fn RunEncoder.new(bounds: Bounds, brick_count: u32, is_noisy: Bool) -> RunEncoder {
  depth = brick_format.brick_depth(bounds)
  var run = RunEncoder {
    clues: Clues.new(is_noisy),
    levels: List.filled_by(depth, shift => LevelEncoder { model: LevelModel.new(bounds, shift) }),
    cubes: List.filled(depth, Cubes {}),
  }

  edit first_bits = if depth > 0 { run.levels[depth - 1].direct_bits } else { run.repeat_bits }
  first_bits.put(brick_count, 32)
  first_bits.put(Int(is_noisy), 1)
  run
}

// Takes a key for each of the brick's points, and sorts them.
pub fn RunEncoder.add_brick(edit self, edit points: [Key]) {
  require points.size > 0
  proved require every key in points { key < 1 << 30 }

  numbers.sort_u32s(edit points)
  find_positions(points, edit @in_tree, edit @repeats)
  @finished.clear()

  scattered = @count_scattered_levels()
  proof starts_whole(old points, points, @in_tree, @levels.size)
  @add_predicted_levels(scattered, proof_only(old points))
  if scattered > 0 and not @in_tree.is_empty() {
    @has_scattered_level = true
    edit first = @levels[scattered - 1]
    _ = first.model.is_scattered.code(edit first.coder, true)
    for shift in reverse 0..scattered {
      invariant @is_marked_by(old points) and @repeats.has_rest_of(old points)

      if not @in_tree.is_empty() { @add_scattered_level(shift, proof_only(old points)) }
    }
  }

  @finished.extend(@in_tree)
  @add_repeats(proof_only(old points))
}

// Returns the run's part of each level, from the top.
pub fn RunEncoder.finish(take self) -> List<RunBytes> {
  var parts = List<RunBytes>()
  while @levels.pop() is some(level) {
    LevelEncoder { coder, direct_bits, .. } = take level
    parts.push(finish_part(coder, direct_bits))
  }

  parts.push(finish_part(take @repeat_coder, take @repeat_bits))
  parts
}

// The room that's left over goes to the runs that come next.
fn finish_part(take coder: Encoder, take direct_bits: low_bits.Writer) -> RunBytes {
  var part = RunBytes { coded: coder.finish(), direct: direct.finish(direct_bits) }
  part.coded.shrink_to_fit()
  part.direct.shrink_to_fit()
  part
}

simd fn find_positions(sorted: [Key], edit positions: List<Position>, edit repeats: Repeats) {
  proved require sorted.is_sorted(), every key in sorted { key < 1 << 30 }
  claim are_positions_of(positions, sorted)
  claim repeats.count(positions, sorted)

  positions.clear()
  repeats.scanned_twice = 0
  repeats.more.clear()
  var start = 0
  while start < sorted.size {
    invariant start == 0 or start == sorted.size or sorted[start - 1] < sorted[start]
    invariant repeats.count(positions, sorted[..start])

    end = next_repeat(sorted, start + 1)
    for i, key in sorted[start..end] {
      invariant are_positions_of(positions, sorted[..start + i])

      proof counts_first_time(repeats, positions, sorted, start + i)
      positions.push(unmarked_position(key))
    }

    if end == sorted.size { return }
    proof marks_position(positions, sorted[..end])
    spec unmarked = positions
    spec earlier = repeats
    positions[positions.size - 1] |= repeat_mark
    repeats.scanned_twice += 1
    proof counts_second_time(earlier, repeats, unmarked, sorted, end)
    start = end + 1
    while start < sorted.size and sorted[start] == sorted[end] {
      invariant are_positions_of(positions, sorted[..start])

      spec before = repeats
      repeats.more.push(sorted[end])
      proof counts_later_time(before, repeats, positions, sorted, start)
      start += 1
    }
  }
}

// Returns where a key first equals the one before it, or the size if none does.
inline fn next_repeat(sorted: [Key], from: Int) -> Int {
  require 0 < from <= sorted.size
  claim from <= result <= sorted.size
  claim every at in from..result { sorted[at] != sorted[at - 1] }
  claim result == sorted.size or sorted[result] == sorted[result - 1]

  for at in from..sorted.size {
    if sorted[at] == sorted[at - 1] { return at }
  }

  sorted.size
}

fn RunEncoder.count_scattered_levels(self) -> BrickDepth {
  claim result <= @levels.size

  if @clues is not :noisy(_) { return 0 }
  @levels.find_where(level => {
    not is_scattered(@in_tree.size, cubes.count(@in_tree, bits_below_cube(level.model.shift)))
  }) else @levels.size
}

// In a brick with so few positions, they'll all have left the tree after a level or two.
const few_positions = 32

// Codes the levels that aren't scattered.
fn RunEncoder.add_predicted_levels(edit self, lowest: BrickDepth, points: Points) {
  proved require lowest <= @levels.size, has_whole_cubes(@in_tree, points, @levels.size)
  claim has_whole_cubes(@in_tree, points, lowest)
  claim if (old self).is_marked_by(points) { @is_marked_by(points) }

  // It's quickest to make each level from the one below, unless few levels will be needed.
  is_made_ahead = @in_tree.size > few_positions
  if is_made_ahead { @make_levels(lowest) }

  for shift in reverse lowest..@levels.size {
    // So a position that's alone among those in the tree is alone in the brick.
    invariant has_whole_cubes(@in_tree, points, shift)
    invariant if (old self).is_marked_by(points) { @is_marked_by(points) }

    if not is_made_ahead { @cubes[shift].group(@in_tree, bits_below_part(shift)) }
    start = @finished.size
    @add_predicted_level(shift, points)

    leaving = @finished[start..]
    if leaving.size == @in_tree.size { return @in_tree.clear() }
    remove_positions(edit @in_tree, leaving, shift, points)
    if is_made_ahead {
      for below in lowest..shift {
        edit later = @cubes[below]
        later.remove(indexes_of(later.keys, leaving, bits_below_cube(below)))
      }
    }
  }
}

fn remove_positions(
  edit in_tree: List<Position>,
  leaving: [Position],
  shift: BrickShift,
  points: Points,
) {
  proved require has_whole_cubes(in_tree, points, shift + 1)
  proved require are_isolated(leaving, in_tree, shift)
  claim has_whole_cubes(in_tree, points, shift)
  claim every position in in_tree { (old in_tree).has(position) }

  indexes = indexes_of(in_tree, leaving, 0)
  proof cubes.removing_keeps_the_rest(in_tree, indexes, in_tree.size)
  cubes.remove(edit in_tree, indexes)
  proof stays_whole(old in_tree, in_tree, points, shift)
}

fn RunEncoder.make_levels(edit self, lowest: BrickDepth) {
  proved require ascends(@in_tree), every position in @in_tree { position < 1 << 31 }

  for shift in lowest..@levels.size {
    if shift == lowest {
      @cubes[shift].group(@in_tree, bits_below_part(shift))
    } else {
      @cubes.edit_two(shift, shift - 1, (edit level, edit below) => level.group(below.keys, 0))
    }
  }
}

fn RunEncoder.add_predicted_level(edit self, shift: BrickShift, points: Points) {
  proved require has_whole_cubes(@in_tree, points, shift + 1)
  claim @in_tree == old @in_tree and adds_isolated(old @finished, @finished, @in_tree, shift)

  edit level = @levels[shift]
  start = @finished.size
  match edit @clues {
    :clean(grid) => level.predict(@cubes[shift], @in_tree, edit grid, edit @finished)
    :noisy(finder) => {
      _ = level.model.is_scattered.code(edit level.coder, false)
      finder.find(@cubes[shift].keys)
      level.mark_leaving(edit @cubes[shift], finder.found, @in_tree, edit @finished)
      level.tally_by_faces(@cubes[shift].occupancies, finder.found)
    }
  }

  proof isolated_in_brick(@finished[start..], @in_tree, points, shift)
  level.write_directly(@finished[start..], points)
}

// Codes the cubes, and adds the position of each one that leaves the tree to `finished`.
simd fn LevelEncoder.predict(
  edit self,
  level: Cubes,
  in_tree: [Position],
  edit grid: Grid,
  edit finished: List<Position>,
) {
  proved require ascends(in_tree)
  claim @model.shift == old @model.shift
  claim adds_isolated(old finished, finished, in_tree, @model.shift)

  bits_below = bits_below_cube(@model.shift)
  var predictor = @model.predictor.take() else Predictor.new()
  grid.for_each_cube(level.keys, (i, around) => {
    invariant adds_isolated(old finished, finished, in_tree, @model.shift)

    cube = level.keys[i]
    if around.is_isolated() {
      position = only_position(in_tree, cube, bits_below)
      _ = @model.is_direct.code(edit @coder, position is not none)
      if position is some(only) {
        finished.push(only)
        return 0
      }
    }

    predictor.code(edit @coder, around, Int(cube & 7), level.occupancies[i])
  })

  @model.predictor = predictor
}

// Gives each cube that leaves the tree an occupancy of 0, and adds its position to `finished`.
fn LevelEncoder.mark_leaving(
  self,
  edit level: Cubes,
  all_faces: [Faces],
  in_tree: [Position],
  edit finished: List<Position>,
) {
  proved require ascends(in_tree)
  claim adds_isolated(old finished, finished, in_tree, @model.shift)

  var at = 0
  while all_faces[at..].find_where(faces => faces == 0) is some(distance) {
    at += distance
    if only_position(in_tree, level.keys[at], bits_below_cube(@model.shift)) is some(only) {
      finished.push(only)
      level.occupancies[at] = 0
    }

    at += 1
  }
}

simd fn LevelEncoder.tally_by_faces(edit self, occupancies: [u8], all_faces: [Faces]) {
  require all_faces.size == occupancies.size

  edit histograms = @model.face_histograms()
  @coder.put_many(all_faces.size, i => histograms[all_faces[i]].next_share(occupancies[i]))
}

// Returns none if the cube holds several.
fn only_position(sorted: [Position], cube: Key, bits_below: LowBits) -> Position? {
  proved require ascends(sorted)
  claim if result is some(only) { sorted.has(only) and is_alone(sorted, only, bits_below) }
  claim every position in sorted {
    if position >> bits_below == cube {
      (result == position) == is_alone(sorted, position, bits_below)
    }
  }

  at = sorted.partition_point(position => position >> bits_below < cube)
  first = sorted[at]
  if sorted.get(at + 1) is some(next) and next >> bits_below == first >> bits_below { return none }
  first
}

// Where the cube of each of the positions is, in a sorted list that has them all.
fn indexes_of(sorted: [u32], positions: [Position], bits_below: LowBits) -> List<Int> {
  positions.map(position => sorted.partition_point(item => item < position >> bits_below))
}

fn RunEncoder.add_scattered_level(edit self, shift: BrickShift, points: Points) {
  proved require has_whole_cubes(@in_tree, points, shift + 1)
  claim has_whole_cubes(@in_tree, points, shift)
  claim if (old self).is_marked_by(points) { @is_marked_by(points) }

  start = @finished.size
  cubes.separate(@in_tree, bits_below_cube(shift), edit @finished, edit @crowded, edit @split_bits)
  proof isolated_in_brick(@finished[start..], @in_tree, points, shift)
  proof stays_whole(@in_tree, @crowded, points, shift)
  swap(edit @in_tree, edit @crowded)
  @cubes[shift].group(@in_tree, bits_below_part(shift))

  edit level = @levels[shift]
  level.tally(@split_bits, @cubes[shift].occupancies)
  level.write_directly(@finished[start..], points)
}

simd fn LevelEncoder.tally(edit self, split_bits: [u8], occupancies: [u8]) {
  @model.split_bits.encode(edit @coder, split_bits)
  @model.occupancies.encode(edit @coder, occupancies)
}

simd fn LevelEncoder.write_directly(edit self, positions: [Position], points: Points) {
  // Each cube leaves the tree, so a second position in it would be lost.
  proved require every position in positions { has_cube_to_itself(points, position, @model.shift) }
  claim are_written(old @direct_bits, @direct_bits, positions, positions.size, @model)

  if @model.is_thin() {
    for position in positions {
      direct.write(edit @direct_bits, [keys.to_offset(key_of(position))], @model.widths)
      proof keys.position_holds_key(position >> 1)
    }

    return
  }

  width = @model.key_bits()
  var start = 0
  if width <= brick_format.max_width_in_threes {
    while start + 3 <= positions.size {
      spec before = @direct_bits
      direct.put(edit @direct_bits, join_three(positions[start..start + 3], width), 3 * width)
      proof writes_three(
        before,
        @direct_bits,
        positions[start..],
        join_three(positions[start..start + 3], width),
        @model,
      )
      proof writes_more(old @direct_bits, before, @direct_bits, positions, start, 3, @model)
      start += 3
    }
  }

  for i, position in positions[start..] {
    invariant are_written(old @direct_bits, @direct_bits, positions, start + i, @model)

    direct.put(edit @direct_bits, key_of(position), width)
    proof key_has_two_parts(position >> 1, width)
  }
}

inline fn join_three(positions: [Position], width: Int) -> u32 {
  require positions.size == 3, 0 <= width <= brick_format.max_width_in_threes
  claim are_three(result, positions, width)

  mask = (u32(1) << width) - 1
  var three = u32(0)
  for k in reverse 0..3 { three = (three <<% width) | (key_of(positions[k]) & mask) }
  three
}

simd fn RunEncoder.add_repeats(edit self, points: Points) {
  proved require are_marked(@finished, points) and @repeats.has_rest_of(points)

  twice = @repeats.scanned_twice
  edit model = @repeat_model
  _ = model.repeats_plus_one.code(edit @repeat_coder, u32(twice + 1))

  var start = 0
  for _ in 0..twice {
    gap = @finished[start..].find_where(position => is_repeated(position))
      else panic("every position leaves the tree")
    for _ in 0..gap / longer_gap { model.gaps.encode(edit @repeat_coder, [longer_gap]) }
    model.gaps.encode(edit @repeat_coder, [u8(gap % longer_gap)])

    times = @repeats.times_after_first(@finished[start + gap], points)
    _ = model.extra_times.code(edit @repeat_coder, u32(times))
    start += gap + 1
  }
}

inline fn Repeats.times_after_first(self, position: Position, points: Points) -> Int {
  proved require position & 1 == 1 and are_marked([position], points) and @has_rest_of(points)
  claim result == points.count_of(position >> 1) - 1

  key = key_of(position)
  start = @more.partition_point(other => other < key)
  end = @more.partition_point(other => other <= key)
  proof counts_stretch(@more, key, start, end)
  end - start + 1
}
