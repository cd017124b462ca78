// The octscan command. README.md says how to use it.
import cli
import io
import ./compressor
import ./container
import ./files { Compressed }
import ./listing { Listing }
import ./tree
import ./xyz

// Compresses laser scans without loss. A scan is text, with the integers "x y z" on each line. To
// read standard input, give - as the file.
type Command =
  | compress(scan: cli.FileOrDash, Save)     // compress a scan
  | decompress(file: cli.FileOrDash, Print)  // list all of a compressed scan's points
  | preview(file: cli.FileOrDash, Preview)   // list the cubes that hold points, as "x y z side"
  | info(file: cli.FileOrDash)               // show how much of the file each preview needs

data Save {
  out: cli.File,  // the file to write
}

data Print {
  out: cli.File?,  // write this file instead of printing
}

data Preview {
  depth: PreviewDepth,  // how many times to halve the bounding cube
  out: cli.File?,       // write this file instead of printing
}

type PreviewDepth = Int where it >= 0, "can't be negative"

Command is cli.Cli
Preview is cli.Cli { depth as "-d --depth N", out as "-o --out FILE" }
Save is cli.Cli { out as "-o --out FILE" }
Print is cli.Cli { out as "-o --out FILE" }

fn compress(input: Path?, output: Path) {
  scan = compressor.compress(files.read_scan(files.open_input(input, output)))
  files.write_compressed(output, scan)
}

fn decompress(input: Path?, output: Path?) {
  var file = Compressed.open(files.open_input(input, output))
  scan = file.read_levels(file.header().level_count())
  file.expect_end()
  files.write_listing(output, Listing.of_points(scan))
}

fn preview(input: Path?, output: Path?, requested_depth: PreviewDepth) {
  var file = Compressed.open(files.open_input(input, output))

  // A single position can't be split any further.
  scan = file.read_levels(min(requested_depth, file.header().bounds.depth()))
  files.write_listing(output, Listing.of_cubes(scan))
}

// Checks every checksum, but decodes nothing.
fn info(input: Path?) {
  var file = Compressed.open(files.open_input(input, none))
  tree.Header { bounds, point_count } = file.header()
  var report = "points {point_count}\n"
  report.add("lowest {bounds.low.x} {bounds.low.y} {bounds.low.z}\n")
  report.add("highest {bounds.high.x} {bounds.high.y} {bounds.high.z}\n")
  for depth in 0..=bounds.depth() {
    report.add("depth {depth}: side {bounds.cube_side(depth)}, {file.bytes_read()} bytes\n")
    _ = file.next_level()
  }

  file.expect_end()
  report.add("all points: {file.bytes_read()} bytes\n")
  io.write_stdout(report)
}

fn run(command: Command) {
  match command {
    :compress(scan, options) => compress(scan.path(), options.out.path())
    :decompress(file, options) => decompress(file.path(), options.out?.path())
    :preview(file, options) => preview(file.path(), options.out?.path(), options.depth)
    :info(file) => info(file.path())
  }
}

fn main() -> u8 {
  command = cli.read<Command>("octscan") catch e { return cli.report(e) }
  run(command) catch e {
    return match e {
      xyz.BadLine(problem) => io.report(1, "octscan: {problem}")
      compressor.TooManyPoints(problem) => io.report(1, "octscan: {problem}")
      container.Problem(problem) => io.report(1, "octscan: {problem.message}")
      tree.Damaged(_) => io.report(1, "octscan: the compressed scan is damaged")
      files.OutputIsInput(_) => io.report(2, "octscan: the output would replace the input")
      io.Error(problem) => io.report(2, "octscan: {problem}")
    }
  }

  0
}
