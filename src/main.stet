// The octscan command. README.md says how to use it.
import cli
import io
import ./container
import ./decoder { Decoder }
import ./encoder
import ./files { Compressed }
import ./tree
import ./xyz

// Compresses laser scans without loss. A scan is text, with the integers "x y z" on each line. To
// read standard input, give - as the file.
type Command =
  | compress(scan: cli.FileOrDash, Save)     // compress a scan
  | decompress(file: cli.FileOrDash, Print)  // list all of a compressed scan's points
  | preview(file: cli.FileOrDash, Preview)   // list the cubes that hold points, as "x y z side"
  | info(file: cli.FileOrDash)               // show how much of the file each preview needs

data Save {
  out: cli.File,  // the file to write
}

data Print {
  out: cli.File?,  // write this file instead of printing
}

data Preview {
  depth: PreviewDepth,  // how many times to halve the bounding cube
  out: cli.File?,       // write this file instead of printing
}

type PreviewDepth = Int where it >= 0, "can't be negative"

Command is cli.Cli
Preview is cli.Cli { depth as "-d --depth N", out as "-o --out FILE" }
Save is cli.Cli { out as "-o --out FILE" }
Print is cli.Cli { out as "-o --out FILE" }

fn compress(input: Path?, output: Path) {
  trails = files.read_scan(files.open_input(input, output))
  encoded = encoder.encode(trails.flat_map(trail => trail.points()))
  io.save_or_print(output, add => container.write(encoded.header, encoded.levels, add))
}

fn decompress(input: Path?, output: Path?) {
  var file = Compressed.open(files.open_input(input, output))
  var octree = Decoder.new(file.header())
  for _ in 0..file.header().level_count() { octree.add_level(file.next_level()) }
  file.expect_end()
  found = octree.finish()

  io.save_or_print(output, add => {
    var printer = xyz.Printer.new("\n")
    for spots in found {
      for spot in spots {
        for _ in 0..spot.count { printer.print(spot.point, add) }
      }
    }

    printer.flush(add)
  })
}

// Each line has a cube's lowest corner and its side.
fn preview(input: Path?, output: Path?, requested_depth: PreviewDepth) {
  var file = Compressed.open(files.open_input(input, output))
  var octree = Decoder.new(file.header())
  bounds = file.header().bounds

  // A single position can't be split any further.
  depth = min(requested_depth, bounds.depth())
  for _ in 0..depth { octree.add_level(file.next_level()) }
  corners = octree.occupied_cubes()

  io.save_or_print(output, add => {
    var printer = xyz.Printer.new(" {bounds.cube_side(depth)}\n")
    for corner in corners { printer.print(corner, add) }
    printer.flush(add)
  })
}

// Checks every checksum, but decodes nothing.
fn info(input: Path?) {
  var file = Compressed.open(files.open_input(input, none))
  tree.Header { bounds, point_count } = file.header()
  var report = "points {point_count}\n"
  report.add("lowest {bounds.low.x} {bounds.low.y} {bounds.low.z}\n")
  report.add("highest {bounds.high.x} {bounds.high.y} {bounds.high.z}\n")
  for depth in 0..=bounds.depth() {
    report.add("depth {depth}: side {bounds.cube_side(depth)}, {file.bytes_read()} bytes\n")
    _ = file.next_level()
  }

  file.expect_end()
  report.add("all points: {file.bytes_read()} bytes\n")
  io.write_stdout(report)
}

fn run(command: Command) {
  match command {
    :compress(scan, options) => compress(scan.path(), options.out.path())
    :decompress(file, options) => decompress(file.path(), options.out?.path())
    :preview(file, options) => preview(file.path(), options.out?.path(), options.depth)
    :info(file) => info(file.path())
  }
}

fn main() -> u8 {
  command = cli.read<Command>("octscan") catch e { return cli.report(e) }
  run(command) catch e {
    return match e {
      xyz.BadLine(problem) => io.report(1, "octscan: {problem}")
      encoder.TooManyPoints(problem) => io.report(1, "octscan: {problem}")
      container.Problem(problem) => io.report(1, "octscan: {problem.message}")
      tree.Damaged(_) => io.report(1, "octscan: the compressed scan is damaged")
      files.OutputIsInput(_) => io.report(2, "octscan: the output would replace the input")
      io.Error(problem) => io.report(2, "octscan: {problem}")
    }
  }

  0
}
