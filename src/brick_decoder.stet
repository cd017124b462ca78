// Decodes a run of bricks, one after another. brick_format describes what it reads.
import cursor/low_bits
import ./brick_format { Clues, LevelModel, RepeatModel }
import ./cubes { Cubes, SplitBits }
import ./direct
import ./faces { Faces }
import ./histogram { Histogram }
import ./keys { Key }
import ./model { Count }
import ./predictor { Predictor }
import ./range_coder { Decoder }
import ./space { Bounds }
import ./surroundings { Grid }
import ./tree { Damaged, Level }

// The position at `index` in a list was scanned this many times after its first.
pub data Repeat { index: Int, extra_times: Count }

// A brick's positions, or for a preview the lowest corners of its cubes.
pub data DecodedBrick { keys: List<Key> = [], repeats: List<Repeat> = [] }

// Each repeat is about one of the positions, and comes after those about earlier ones.
pub spec fn DecodedBrick.has_repeats_in_order(self) -> Bool {
  (every repeat in @repeats { 0 <= repeat.index < @keys.size }) and every j in 0..@repeats.size {
    every i in 0..j { @repeats[i].index < @repeats[j].index }
  }
}

pub spec fn extra_times_at(brick: DecodedBrick, index: Int) -> Int {
  if brick.repeats.first_where(repeat => repeat.index == index) is some(found) {
    Int(found.extra_times)
  } else {
    0
  }
}

// One level's bytes.
type Input { coder: Decoder, direct_bits: low_bits.Reader }

fn Input.is_at_end(self) -> Bool { @coder.is_at_end() and @direct_bits.remaining() < 8 }

pub type RunDecoder {
  pub readonly brick_count: Size,
  clues: Clues,
  // From the top. There's a model for each input, apart from that of the counts.
  inputs: List<Input>,
  models: List<LevelModel>,
  repeat_model: RepeatModel = RepeatModel {},
  // The side of the cubes that the levels lead to is 2 to this power.
  halvings_left: brick_format.BrickDepth,

  // The rest is about the latest brick, and is kept for its memory.
  in_tree: List<Key> = [],
  staying: Cubes = Cubes {},
  split_bits: SplitBits = [],
}

// Takes the bricks' levels from the top, which may stop early for a preview, and decodes one of
// their runs.
pub fn RunDecoder.new(bounds: Bounds, levels: [Level], run: Int) -> RunDecoder fails Damaged {
  require 0 < levels.size <= brick_format.brick_depth(bounds) + 1

  depth = brick_format.brick_depth(bounds)
  var inputs = List<Input>()
  for level in levels {
    coder = Decoder.new(level[run].coded)
    inputs.push(Input { coder, direct_bits: low_bits.reader(level[run].direct) })
  }

  brick_count = direct.get(edit inputs[0].direct_bits, 32)
  clues = Clues.new(direct.get(edit inputs[0].direct_bits, 1) == 1)
  models = List.filled_by(min(levels.size, depth), i => LevelModel.new(bounds, depth - 1 - i))
  RunDecoder { brick_count, clues, inputs, halvings_left: depth - models.size, models }
}

// Replaces `brick` with the next one. It's refused if it has more than `max_keys`.
pub fn RunDecoder.next(edit self, edit brick: DecodedBrick, max_keys: Int) fails Damaged {
  claim brick.has_repeats_in_order()

  brick.keys.clear()
  brick.repeats.clear()
  @in_tree.clear()
  @in_tree.push(0)

  var is_scattered = false
  for i in 0..@models.size {
    if @in_tree.is_empty() { break }
    edit model = @models[i]
    edit input = @inputs[i]
    if @clues is :noisy(_) and not is_scattered {
      is_scattered = model.is_scattered.code(edit input.coder, false)
    }

    start = brick.keys.size
    if is_scattered {
      input.read_bytes(edit model.split_bits, edit @split_bits, @in_tree.size.ceil_div(8))
      cubes.separate_by(@in_tree, @split_bits, edit brick.keys, edit @staying.keys)
      input.read_bytes(edit model.occupancies, edit @staying.occupancies, @staying.keys.size)
    } else {
      match edit @clues {
        :clean(grid) =>
          input.predict(edit model, @in_tree, edit grid, edit brick.keys, edit @staying)
        :noisy(finder) => {
          finder.find(@in_tree)
          input.read_by_faces(edit model, finder.found, edit @staying.occupancies)
          swap(edit @in_tree, edit @staying.keys)
          @staying.remove_empty(edit brick.keys)
        }
      }
    }

    input.read_directly(model, edit brick.keys[start..])
    if @staying.occupancies.has(0) or input.coder.is_past_end() { fail Damaged {} }
    @staying.list_parts(edit @in_tree)
    if brick.keys.size + @in_tree.size > max_keys { fail Damaged {} }
  }

  if @inputs.size > @models.size {
    brick.keys.extend(@in_tree)
    @read_repeats(edit brick)
  } else {
    // Each position that has left the tree is alone in its cube.
    dropped = 3 * @halvings_left
    for edit key in @in_tree { key <<= dropped }
    for key in brick.keys { @in_tree.push(key >> dropped << dropped) }
    swap(edit brick.keys, edit @in_tree)
  }
}

// Call this after the last brick.
pub fn RunDecoder.expect_end(self) fails Damaged {
  if not @inputs.all(input => input.is_at_end()) { fail Damaged {} }
}

// Adds the cubes that leave the tree to `leaving`, and puts the others in `staying`.
simd fn Input.predict(
  edit self,
  edit model: LevelModel,
  level: [Key],
  edit grid: Grid,
  edit leaving: List<Key>,
  edit staying: Cubes,
) {
  staying.keys.clear()
  staying.occupancies.clear()
  var predictor = model.predictor.take() else Predictor.new()
  grid.for_each_cube(level, (i, around) => {
    cube = level[i]
    if around.is_isolated() and model.is_direct.code(edit @coder, false) {
      leaving.push(cube)
      return 0
    }

    occupancy = predictor.code(edit @coder, around, Int(cube & 7), 0)
    staying.keys.push(cube)
    staying.occupancies.push(occupancy)
    occupancy
  })

  model.predictor = predictor
}

simd fn Input.read_bytes(edit self, edit histogram: Histogram, edit bytes: List<u8>, count: Size) {
  bytes.grow_to(count, 0)
  bytes.truncate(count)
  for edit byte in bytes { byte = histogram.decode(edit @coder) }
}

simd fn Input.read_by_faces(
  edit self,
  edit model: LevelModel,
  all_faces: [Faces],
  edit occupancies: List<u8>,
) {
  occupancies.grow_to(all_faces.size, 0)
  occupancies.truncate(all_faces.size)
  edit histograms = model.face_histograms()
  for i, faces in all_faces { occupancies[i] = histograms[faces].decode(edit @coder) }
}

// Turns the key of each cube into that of its one position.
simd fn Input.read_directly(edit self, model: LevelModel, edit leaving: [Key]) fails Damaged {
  claim if succeeds {
    are_read(old @direct_bits, @direct_bits, old leaving, leaving, leaving.size, model)
  }

  claim fails == ((old @direct_bits).remaining() < leaving.size * model.direct_width())

  width = model.key_bits()
  if model.is_thin() {
    for i, edit key in leaving {
      invariant are_read(old @direct_bits, @direct_bits, old leaving, leaving, i, model)

      position = direct.read(edit @direct_bits, keys.to_offset(key << width), model.widths)
      key = keys.of(u32(position.x), u32(position.y), u32(position.z))
    }

    return
  }

  var start = 0
  if width <= brick_format.max_width_in_threes {
    mask = (u32(1) << width) - 1
    while start + 3 <= leaving.size {
      invariant are_read(old @direct_bits, @direct_bits, old leaving, leaving, start, model)

      spec at = @direct_bits.position
      spec file = direct.file_of(@direct_bits)
      three = direct.get(edit @direct_bits, 3 * width)
      proof direct.splits_three(file, at, width, three)
      edit next = leaving[start..start + 3]
      next[0] = (next[0] <<% width) | (three & mask)
      next[1] = (next[1] <<% width) | ((three >> width) & mask)
      next[2] = (next[2] <<% width) | (three >> width >> width)
      prove every i in start..start + 3 {
        leaving[i] == model.key_in(file, at + (i - start) * width, (old leaving)[i])
      }

      start += 3
    }
  }

  for i in start..leaving.size {
    invariant are_read(old @direct_bits, @direct_bits, old leaving, leaving, i, model)

    leaving[i] = (leaving[i] << width) | direct.get(edit @direct_bits, width)
  }
}

// The first `count` cubes have become the positions that the file's bits stand for.
spec fn are_read(
  before: low_bits.Reader,
  after: low_bits.Reader,
  given: [Key],
  found: [Key],
  count: Int,
  model: LevelModel,
) -> Bool {
  0 <= count <= given.size
    and found.size == given.size
    and direct.has_read(before, after, count * model.direct_width())
    and (every i in count..given.size { found[i] == given[i] })
    and every i in 0..count {
      found[i] == model.key_in(
        direct.file_of(before),
        before.position + i * model.direct_width(),
        given[i],
      )
    }
}

fn RunDecoder.read_repeats(edit self, edit brick: DecodedBrick) fails Damaged {
  proved require brick.repeats.is_empty()
  claim brick.has_repeats_in_order()

  edit coder = @inputs[@models.size].coder
  var index = -1
  for _ in 1..@repeat_model.repeats_plus_one.code(edit coder, 1) {
    invariant every repeat in brick.repeats { repeat.index <= index }

    index += 1
    loop {
      gap = @repeat_model.gaps.decode(edit coder)
      index += gap
      if index >= brick.keys.size { fail Damaged {} }
      if gap < brick_format.longer_gap { break }
    }

    brick.repeats.push(Repeat { index, extra_times: @repeat_model.extra_times.code(edit coder, 1) })
  }
}
