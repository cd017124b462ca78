// The octscan command. README.md says how to use it.
import cli
import io
import ./container
import ./decoder { Decoder }
import ./encoder
import ./files { Compressed }
import ./tree
import ./xyz

// Compresses laser scans without loss. A scan is text, with the integers "x y z" on each line. To
// read standard input, give - as the file.
type Command =
  | compress(scan: cli.FileOrDash, Save)     // compress a scan
  | decompress(file: cli.FileOrDash, Print)  // list all of a compressed scan's points

data Save {
  out: cli.File,  // the file to write
}

data Print {
  out: cli.File?,  // write this file instead of printing
}

Command is cli.Cli
Save is cli.Cli { out as "-o --out FILE" }
Print is cli.Cli { out as "-o --out FILE" }

fn compress(input: Path?, output: Path) {
  encoded = encoder.encode(files.read_points(files.open_input(input, output)))
  io.save_or_print(output, add => container.write(encoded.header, encoded.levels, add))
}

fn decompress(input: Path?, output: Path?) {
  var file = Compressed.open(files.open_input(input, output))
  var octree = Decoder.new(file.header())
  for _ in 0..file.header().level_count() { octree.add_level(file.next_level()) }
  file.expect_end()
  found = octree.finish()

  io.save_or_print(output, add => {
    var printer = xyz.Printer.new("\n")
    for spots in found {
      for spot in spots {
        for _ in 0..spot.count { printer.print(spot.point, add) }
      }
    }

    printer.flush(add)
  })
}

fn run(command: Command) {
  match command {
    :compress(scan, options) => compress(scan.path(), options.out.path())
    :decompress(file, options) => decompress(file.path(), options.out?.path())
  }
}

fn main() -> u8 {
  command = cli.read<Command>("octscan") catch e { return cli.report(e) }
  run(command) catch e {
    return match e {
      xyz.BadLine(problem) => io.report(1, "octscan: {problem}")
      encoder.TooManyPoints(problem) => io.report(1, "octscan: {problem}")
      container.Problem(problem) => io.report(1, "octscan: {problem.message}")
      tree.Damaged(_) => io.report(1, "octscan: the compressed scan is damaged")
      files.OutputIsInput(_) => io.report(2, "octscan: the output would replace the input")
      io.Error(problem) => io.report(2, "octscan: {problem}")
    }
  }

  0
}
