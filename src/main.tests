// These tests run the real main on a simulated machine.
import random
import unix { SignalKind }
import server/scenarios { CommandResult, check_all_or_nothing, check_concurrent, run_command }
import server/scenarios { read_file, read_file_bytes, write_file }
import ./samples { Shapes }
import ./space { Point }

// Three positions that touch, and a stray one that was scanned twice.
const scan = "10 20 -3\n11 20 -3\n25 21 -3\n10 21 -2\n25 21 -3\n"

// The machine starts with scan.xyz, and scan.fso that's made from it.
fn with_tool(scene: fn()) {
  scenarios.run(main, autostart: false, files: [("scan.xyz", scan)], () => {
    expect run_command("compress scan.xyz -o scan.fso") == CommandResult {}
    scene()
  })
}

fn bytes_of(name: Str) -> List<u8> { read_file_bytes(name) else panic("{name} is missing") }
fn sorted_lines(text: Str) -> List<Text> { text.lines().map(line => "{line}").sorted() }

fn refusal(exit_code: Int, message: Str) -> CommandResult {
  CommandResult { exit_code, stderr: "octscan: {message}\n" }
}

test "a scan comes back, on standard output or in a file" with scenarios {
  with_tool(() => {
    printed = "25 21 -3\n25 21 -3\n10 20 -3\n11 20 -3\n10 21 -2\n"
    expect run_command("decompress scan.fso") == CommandResult { stdout: printed }
    expect run_command("decompress - -o back", input: bytes_of("scan.fso")) == CommandResult {}
    expect read_file("back") == printed
  })
}

test "any scan comes back with the same lines" (shapes: Shapes) with scenarios {
  text = samples.points_of(shapes).map(p => "{p.x} {p.y} {p.z}\n").join("")
  with_tool(() => {
    expect run_command("compress - -o new.fso", input: text) == CommandResult {}
    result = run_command("decompress new.fso")
    expect result.exit_code == 0 and sorted_lines(result.stdout) == sorted_lines(text)
  })
}

test "previews, worked by hand" with scenarios {
  with_tool(() => {
    expect run_command("preview scan.fso --depth 0") == CommandResult { stdout: "10 20 -3 16\n" }
    expect run_command("preview scan.fso -d 1").stdout == "10 20 -3 8\n18 20 -3 8\n"
    expect run_command("preview scan.fso -d 3").stdout == "10 20 -3 2\n24 20 -3 2\n"
    expect run_command("preview scan.fso -d {each(4, 5, 1000)}").stdout
      == "10 20 -3 1\n11 20 -3 1\n10 21 -2 1\n25 21 -3 1\n"
    expect run_command("preview scan.fso -d -1").exit_code == 2
  })
}

test "a cube's side can be 2^64" with scenarios {
  with_tool(() => {
    wide = "{Int.min_value()} 0 0\n{Int.max_value()} 0 0\n"
    expect run_command("compress - -o wide.fso", input: wide) == CommandResult {}
    expect run_command("preview wide.fso -d 0").stdout
      == "-9223372036854775808 0 0 18446744073709551616\n"
  })
}

// The number of bytes that `info` gives for each depth.
fn preview_sizes(name: Str) -> List<Int> {
  report = run_command("info {name}").stdout
  depth_lines = report.lines().filter(line => line.starts_with("depth"))
  depth_lines.map(line => line.words().list()[4].to_int() else panic("no size in {line}"))
}

test "a preview is right, and needs just the bytes that info says" (shapes: Shapes, depth: u8)
    with scenarios {
  points = samples.points_of(shapes)
  (corners, side) = samples.plain_preview(points, depth)
  expected = corners.map(p => "{p.x} {p.y} {p.z} {side}").sorted()
  with_tool(() => {
    expect run_command("compress - -o new.fso", input: xyz.format(points, "\n")).exit_code == 0
    sizes = preview_sizes("new.fso")
    start = bytes_of("new.fso")[..sizes[min(depth, sizes.size - 1)]]
    result = run_command("preview - -d {depth}", input: start)
    expect result.exit_code == 0 and sorted_lines(result.stdout) == expected
    expect run_command("preview - -d {depth}", input: start[..start.size - 1])
      == refusal(1, "the compressed scan ends too soon")
  })
}

test "info describes the scan" with scenarios {
  with_tool(() => {
    lines = sorted_lines(run_command("info scan.fso").stdout)
    expect lines.size == 9
    expect lines.has("points 5") and lines.has("lowest 10 20 -3") and lines.has("highest 25 21 -2")
    expect lines.has("depth 0: side 16, 68 bytes")
    expect lines.has("all points: {bytes_of("scan.fso").size} bytes")
  })
}

test "bad input is refused, and the earlier output is kept" with scenarios {
  with_tool(() => {
    good = bytes_of("scan.fso")
    expect run_command("compress - -o scan.fso", input: "1 2 3\n4 5\n")
      == refusal(1, "line 2: expected three integers that each fit in 64 bits")
    expect run_command("compress missing -o scan.fso")
      == refusal(2, "\"missing\": no such file or folder")
    expect bytes_of("scan.fso") == good

    var flipped = copy good
    flipped[flipped.size - 6] ^= 1
    command = "decompress - -o scan.xyz"
    expect run_command(command, input: flipped) == refusal(1, "the compressed scan is damaged")
    expect run_command(command, input: good[..good.size - 1])
      == refusal(1, "the compressed scan ends too soon")
    expect run_command(command, input: good + good)
      == refusal(1, "there's more data after the compressed scan")
    expect run_command(command, input: scan) == refusal(1, "this isn't a compressed scan")
    expect read_file("scan.xyz") == scan
  })
}

test "a block that claims to be huge takes no memory" with scenarios {
  with_tool(() => {
    write_file("huge.fso", bytes_of("scan.fso")[..68] + (u64(1) << 47).le_bytes())
    expect run_command("decompress huge.fso") == refusal(1, "the compressed scan ends too soon")
  })
}

test "the output never replaces the input" with scenarios {
  with_tool(() => {
    command = each(
      "compress scan.xyz -o ./scan.xyz",
      "decompress scan.fso -o scan.fso",
      "preview scan.fso -d 1 -o scan.fso",
    )
    before = bytes_of("scan.fso")
    expect run_command(command) == refusal(2, "the output would replace the input")
    expect read_file("scan.xyz") == scan and bytes_of("scan.fso") == before
  })
}

test "whatever fails, the output is the old file or the new one" with scenarios {
  with_tool(() => {
    write_file("out", "an earlier output")
    check_all_or_nothing(
      each("compress scan.xyz -o out", "decompress scan.fso -o out", "preview scan.fso -d 3 -o out")
    )
  })
}

fn file_names() -> List<Text> {
  scenarios.main_host().edit_disk(disk => disk.files.keys().sorted())
}

// test/interrupt.sh stops a long write.
test "a command that's asked to stop leaves the old output or the new one, and nothing else"
    with scenarios {
  with_tool(() => {
    command = each("compress scan.xyz", "decompress scan.fso", "preview scan.fso -d 3")
    expect run_command("{command} -o finished") == CommandResult {}
    write_file("out", "an earlier output")
    (names, earlier) = (file_names(), bytes_of("out"))

    // The signal comes while the file is synced, or else while its new name is.
    scenarios.set_disk_fault(:slow(2s))
    process = scenarios.start_command("{command} -o out")
    (delay, expected) = each((1s, earlier), (3s, bytes_of("finished")))
    scenarios.wait(delay)
    signal: SignalKind = each(:int, :term, :hup)
    process.signal(signal)

    expect process.wait_for_exit(10s) == signal.exit_code()
    expect file_names() == names and bytes_of("out") == expected
  })
}

// A large file is read at chosen places, and not as a stream.
test "whatever fails while a large scan is read, the output is the old file or the new one"
    with scenarios {
  set_time_limit(120s)
  with_tool(() => {
    // There are points in each of two reads, and the blanks cost little to parse.
    write_file("large.xyz", concat([scan, " ".repeat(1 << 18), "1 2 3\n", scan]))
    expect files.is_large(bytes_of("large.xyz").size)
    write_file("out", "an earlier output")
    check_all_or_nothing("compress large.xyz -o out")
    expect run_command("info out").stdout.starts_with("points 11\n")
  })
}

// Points that are scattered over all of space take over 22 bytes each.
const large_compressed = compress_scattered(12_000)

fn compress_scattered(count: Int) -> List<u8> {
  var rng = random.new(1), bytes = List<u8>()
  points = List.filled_by(count, _ => Point {
    x: rng.below(1 << 62) *% 4,
    y: rng.below(1 << 62) *% 4,
    z: rng.below(1 << 62) *% 4,
  })

  container.write(compressor.compress([samples.trail_of(points)]), piece => bytes.extend(piece))
  bytes
}

fn check_large_compressed(command: Str) {
  expect files.is_large(large_compressed.size)
  with_tool(() => {
    write_file("large.fso", large_compressed)
    write_file("out", "an earlier output")
    check_all_or_nothing(command)
  })
}

test "whatever fails while a large file is decoded, the output is the old file or the new one"
    with scenarios {
  set_time_limit(120s)
  check_large_compressed("decompress large.fso -o out")
}

test "whatever fails while a large file is previewed, the output is the old file or the new one"
    with scenarios {
  set_time_limit(120s)
  check_large_compressed("preview large.fso -d 2 -o out")
}

test "a file that's being replaced reads as the old scan or the new one" with scenarios {
  with_tool(() => {
    write_file("other.xyz", "1 2 3\n")
    check_concurrent("compress other.xyz -o scan.fso", "decompress scan.fso")
  })
}
