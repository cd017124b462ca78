// The octscan command. README.md says how to use it.
import big
import cli
import io
import system
import ./comparison { Comparison }
import ./compressed_file { Compressed }
import ./compressor
import ./container
import ./ground { Height, Rectangle, Side, Survey }
import ./inputs { Input }
import ./listing { Listing }
import ./outputs
import ./text_file
import ./tree
import ./xyz

// Compresses laser scans without loss. A scan is text, with the integers "x y z" on each line. To
// read standard input, give - as the file.
type Command =
  | compress(Compress)      // compress a scan
  | decompress(Decompress)  // list all of a compressed scan's points
  | preview(Preview)        // list the cubes that hold points, as "x y z side"
  | info(Info)              // show how much of the file each preview needs
  | compare(Compare)        // list how the ground changed, as "x y old new change"

data Compress {
  scan: cli.FileOrDash,
  out: cli.File,  // the file to write
}

data Decompress {
  file: cli.FileOrDash,
  out: cli.File?,  // write this file instead of printing
}

data Preview {
  file: cli.FileOrDash,
  depth: PreviewDepth,  // how many times to halve the bounding cube
  out: cli.File?,       // write this file instead of printing
}

data Info { file: cli.FileOrDash }

data Compare {
  earlier: cli.FileOrDash,  // the earlier season's compressed scan
  later: cli.FileOrDash,  // the later one's, in the same coordinates
  cell: Side,  // the side of the squares that the ground is cut into
  min_points: MinPoints = big.Integer.from_int(1),  // the fewest points that cover a square
  threshold: Threshold = big.Integer.from_int(0),  // the least change to list, up or down
  within: Rectangle?,  // compare only the squares that are wholly inside this rectangle
  summary: Bool,  // print the totals instead
  out: cli.File?,  // write this file instead of printing
}

type PreviewDepth = Int where it >= 0, "can't be negative"

// Neither has an upper limit, and a change may not fit in an Int.
type MinPoints = big.Integer where it.sign() > 0, "has to be at least 1"
type Threshold = big.Integer where it.sign() >= 0, "can't be negative"

const damaged_message: LogLine = "the compressed scan is damaged"

// What's wrong with one of a comparison's inputs.
data BadInput { name: Text, message: LogLine }
data TwoDashes {}

Command is cli.Cli
Compress is cli.Cli { scan as "SCAN", out as "-o --out FILE" }
Decompress is cli.Cli { file as "FILE", out as "-o --out FILE" }

Preview is cli.Cli {
  file as "FILE", depth as "-d --depth N", out as "-o --out FILE"
}

Info is cli.Cli { file as "FILE" }

Compare is cli.Cli {
  earlier as "OLD",
  later as "NEW",
  cell as "--cell N",
  min_points as "--min-points K",
  threshold as "--threshold T",
  within as "--within X1,Y1,X2,Y2",
  out as "-o --out FILE"
}

fn compress(options: Compress) {
  output = options.out.path()
  parsed = text_file.read(inputs.open(options.scan.path(), output))
  lacks_newline = parsed.lacks_newline
  outputs.write(output, :compressed(compressor.compress(parsed.finish())))
  if lacks_newline {
    warn("the last line's newline is missing, so the scan may be cut short")
  }
}

fn decompress(options: Decompress) {
  output = options.out?.path()
  scan = compressed_file.read(inputs.open(options.file.path(), output))
  outputs.write(output, :listing(Listing.of_points(scan)))
}

fn preview(options: Preview) {
  output = options.out?.path()
  var file = Compressed.open(inputs.open(options.file.path(), output))

  // A single position can't be split any further.
  scan = file.read_levels(min(options.depth, file.header().bounds.depth()))
  outputs.write(output, :listing(Listing.of_cubes(scan)))
}

// Checks every checksum, but decodes nothing.
fn info(options: Info) {
  var file = Compressed.open(inputs.open(options.file.path(), none))
  tree.Header { bounds, point_count } = file.header()
  var report = "points {point_count}\n"
  report.add("lowest {bounds.low.x} {bounds.low.y} {bounds.low.z}\n")
  report.add("highest {bounds.high.x} {bounds.high.y} {bounds.high.z}\n")
  for depth in 0..=bounds.depth() {
    report.add("depth {depth}: side {bounds.cube_side(depth)}, {file.bytes_read()} bytes\n")
    _ = file.next_level()
  }

  file.expect_end()
  report.add("all points: {file.bytes_read()} bytes\n")
  io.write_stdout(report)
}

fn compare(options: Compare) {
  (earlier, later, output) = (options.earlier.path(), options.later.path(), options.out?.path())
  if earlier is none and later is none { fail TwoDashes {} }
  old_input = inputs.open(earlier, output)
  new_input = inputs.open(later, output)

  // No count or change comes near these types' limits, so a larger number has the same effect.
  min_points = options.min_points.to_int() else Int.max_value()
  threshold = options.threshold.to_i128() else i128.max_value()

  survey = Survey { side: options.cell, min_points, within: options.within }
  old_heights = read_heights(old_input, options.earlier.text(), survey)
  new_heights = if inputs.are_one_stream(earlier, later) {
    copy old_heights
  } else {
    read_heights(new_input, options.later.text(), survey)
  }

  compared = Comparison.new(old_heights, new_heights, options.cell, threshold)
  outputs.write(
    output,
    if options.summary { :bytes(compared.summary().into_bytes()) } else { :changes(compared) },
  )

  if options.within is some(rectangle) { warn_of_cut_squares(rectangle, options.cell) }
}

fn warn_of_cut_squares(within: Rectangle, side: Side) {
  trimmed =
    within.trimmed(side) else return warn("--within holds no whole square, so nothing was compared")
  if trimmed != within {
    warn("--within cuts through squares, so only {system.unquoted_line("{trimmed}")} was compared")
  }
}

// This has to come last, since a run that fails gives no warning.
fn warn(message: LogLine) { Log.line("octscan: warning: {message}") }

fn read_heights(take input: Input, name: Str, survey: Survey) -> List<Height> {
  ground.heights(compressed_file.read(input), survey) catch e {
    match e {
      container.Problem(problem) => fail BadInput { name, message: problem.message }
      tree.Damaged(_) => fail BadInput { name, message: damaged_message }
      io.Error(problem) => fail problem
    }
  }
}

fn run(command: Command) {
  match command {
    :compress(options) => compress(options)
    :decompress(options) => decompress(options)
    :preview(options) => preview(options)
    :info(options) => info(options)
    :compare(options) => compare(options)
  }
}

fn main() -> u8 {
  command = cli.read<Command>("octscan", reject_repeats: true) catch e { return cli.report(e) }
  run(command) catch e {
    return match e {
      xyz.BadLine(problem) => io.report(1, "octscan: {problem}")
      compressor.TooManyPoints(problem) => io.report(1, "octscan: {problem}")
      container.Problem(problem) => io.report(1, "octscan: {problem.message}")
      tree.Damaged(_) => io.report(1, "octscan: {damaged_message}")
      BadInput(bad) => io.report(1, "octscan: {system.unquoted_line(bad.name)}: {bad.message}")
      outputs.EmptyScan(_) => io.report(
        1,
        "octscan: the scan is empty, so it won't replace a file that has something in it",
      )
      TwoDashes(_) => io.report(2, "octscan: only one of the scans can be -")
      inputs.OutputIsInput(_) => io.report(2, "octscan: the output would replace the input")
      io.Error(problem) => io.report(2, "octscan: {problem}")
    }
  }

  0
}
