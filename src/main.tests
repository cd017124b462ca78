// These tests run the real main on a simulated machine.
import big
import file_details
import random
import unix { SignalKind }
import server/scenarios { CommandResult, check_all_or_nothing, check_concurrent, run_command }
import server/scenarios { read_file, read_file_bytes, write_file }
import ./samples { Shapes }
import ./space { Point }

// Three positions that touch, and a stray one that was scanned twice.
const scan = "10 20 -3\n11 20 -3\n25 21 -3\n10 21 -2\n25 21 -3\n"

// For each name and text, the machine starts with NAME.xyz, and NAME.fso that's made from it.
fn with_scans(scans: [(Str, Str)], scene: fn()) {
  paths = scans.map(((name, _)) => "{name}.xyz")
  files = List.filled_by(scans.size, i => (paths[i][..], scans[i].1.bytes))
  scenarios.run(main, autostart: false, files: files, () => {
    for (name, _) in scans {
      expect run_command("compress {name}.xyz -o {name}.fso") == CommandResult {}
    }

    scene()
  })
}

fn with_small_scan(scene: fn()) { with_scans([("scan", scan)], scene) }

fn with_seasons(old_text: Str, new_text: Str, scene: fn()) {
  with_scans([("old", old_text), ("new", new_text)], scene)
}

fn bytes_of(name: Str) -> List<u8> { read_file_bytes(name) else panic("{name} is missing") }
fn sorted_lines(text: Str) -> List<Text> { text.lines().map(line => "{line}").sorted() }

fn refusal(exit_code: Int, message: Str) -> CommandResult {
  CommandResult { exit_code, stderr: "octscan: {message}\n" }
}

test "a scan comes back, on standard output or in a file" with scenarios {
  with_small_scan(() => {
    printed = "25 21 -3\n25 21 -3\n10 20 -3\n11 20 -3\n10 21 -2\n"
    expect run_command("decompress scan.fso") == CommandResult { stdout: printed }
    expect run_command("decompress - -o back", input: bytes_of("scan.fso")) == CommandResult {}
    expect read_file("back") == printed
  })
}

test "any scan comes back with the same lines" (shapes: Shapes) with scenarios {
  text = samples.points_of(shapes).map(p => "{p.x} {p.y} {p.z}\n").join("")
  with_small_scan(() => {
    expect run_command("compress - -o new.fso", input: text) == CommandResult {}
    result = run_command("decompress new.fso")
    expect result.exit_code == 0 and sorted_lines(result.stdout) == sorted_lines(text)
  })
}

test "previews, worked by hand" with scenarios {
  with_small_scan(() => {
    expect run_command("preview scan.fso --depth 0") == CommandResult { stdout: "10 20 -3 16\n" }
    expect run_command("preview scan.fso -d 1").stdout == "10 20 -3 8\n18 20 -3 8\n"
    expect run_command("preview scan.fso -d 3").stdout == "10 20 -3 2\n24 20 -3 2\n"
    expect run_command("preview scan.fso -d {each(4, 5, 1000)}").stdout
      == "10 20 -3 1\n11 20 -3 1\n10 21 -2 1\n25 21 -3 1\n"
    expect run_command("preview scan.fso -d -1").exit_code == 2
  })
}

test "a cube's side can be 2^64" with scenarios {
  with_small_scan(() => {
    wide = "{Int.min_value()} 0 0\n{Int.max_value()} 0 0\n"
    expect run_command("compress - -o wide.fso", input: wide) == CommandResult {}
    expect run_command("preview wide.fso -d 0").stdout
      == "-9223372036854775808 0 0 18446744073709551616\n"
  })
}

// The number of bytes that `info` gives for each depth.
fn preview_sizes(name: Str) -> List<Int> {
  report = run_command("info {name}").stdout
  depth_lines = report.lines().filter(line => line.starts_with("depth"))
  depth_lines.map(line => line.words().list()[4].to_int() else panic("no size in {line}"))
}

test "a preview is right, and needs just the bytes that info says" (shapes: Shapes, depth: u8)
    with scenarios {
  points = samples.points_of(shapes)
  (corners, side) = samples.plain_preview(points, depth)
  expected = corners.map(p => "{p.x} {p.y} {p.z} {side}").sorted()
  with_small_scan(() => {
    expect run_command("compress - -o new.fso", input: xyz.format(points, "\n")).exit_code == 0
    sizes = preview_sizes("new.fso")
    start = bytes_of("new.fso")[..sizes[min(depth, sizes.size - 1)]]
    result = run_command("preview - -d {depth}", input: start)
    expect result.exit_code == 0 and sorted_lines(result.stdout) == expected
    expect run_command("preview - -d {depth}", input: start[..start.size - 1])
      == refusal(1, "the compressed scan ends too soon")
  })
}

test "info describes the scan" with scenarios {
  with_small_scan(() => {
    lines = sorted_lines(run_command("info scan.fso").stdout)
    expect lines.size == 9
    expect lines.has("points 5") and lines.has("lowest 10 20 -3") and lines.has("highest 25 21 -2")
    expect lines.has("depth 0: side 16, 68 bytes")
    expect lines.has("all points: {bytes_of("scan.fso").size} bytes")
  })
}

test "bad input is refused, and the earlier output is kept" with scenarios {
  with_small_scan(() => {
    good = bytes_of("scan.fso")
    expect run_command("compress - -o scan.fso", input: "1 2 3\n4 5\n")
      == refusal(1, "line 2: expected three integers that each fit in 64 bits")
    expect run_command("compress missing -o scan.fso")
      == refusal(2, "\"missing\": no such file or folder")
    expect bytes_of("scan.fso") == good

    var flipped = copy good
    flipped[flipped.size - 6] ^= 1
    command = "decompress - -o scan.xyz"
    expect run_command(command, input: flipped) == refusal(1, "the compressed scan is damaged")
    expect run_command(command, input: good[..good.size - 1])
      == refusal(1, "the compressed scan ends too soon")
    expect run_command(command, input: good + good)
      == refusal(1, "there's more data after the compressed scan")
    expect run_command(command, input: scan) == refusal(1, "this isn't a compressed scan")
    expect read_file("scan.xyz") == scan
  })
}

const newline_warning =
  "octscan: warning: the last line's newline is missing, so the scan may be cut short\n"

test "a scan that stops in the middle of a line gets a warning, and the same file" with scenarios {
  with_small_scan(() => {
    expect run_command("compress - -o whole.fso", input: "1 2 12345\n1 2 12\n") == CommandResult {}
    expect run_command("compress - -o cut.fso", input: "1 2 12345\n1 2 12")
      == CommandResult { stderr: newline_warning }
    expect bytes_of("cut.fso") == bytes_of("whole.fso")

    write_file("october.xyz", october.trim_end())
    expect run_command("compress october.xyz -o october.fso")
      == CommandResult { stderr: newline_warning }
  })
}

test "wherever a scan is cut, it's refused, or warned of, or has only whole lines" (
  points: List<Point>,
  blanks: List<u8>,
  cut: u16,
) with scenarios {
  set_time_limit(120s)
  whole = points.flat_map(p => xyz.format([p], blank_text(blanks) + ['\n']))
  start = whole[..whole.size - cut % (whole.size + 1)]
  last_words = start.cut_last('\n').1 else start
  numbers = last_words.words().map(word => word.to_int())

  // A large file is read in another way.
  text = concat([each("", "\u{feff}", " ".repeat(1 << 18) + "\n"), start])
  with_small_scan(() => {
    write_file("cut.xyz", text)
    result = run_command("compress {each("cut.xyz", "-")} -o cut.fso", input: text)
    match numbers {
      [] => expect result == CommandResult {}
      [some(_), some(_), some(_)] => expect result == CommandResult { stderr: newline_warning }
      else => {
        line = text.count(byte => byte == '\n') + 1
        expect result == refusal(1, "line {line}: expected three integers that each fit in 64 bits")
      }
    }
  })
}

test "a scan that can't be saved gives no warning" with scenarios {
  with_small_scan(() => {
    expect run_command("compress - -o missing/out", input: "1 2 3")
      == refusal(2, "\"missing/out\": no such file or folder")
  })
}

test "a block that claims to be huge takes no memory" with scenarios {
  with_small_scan(() => {
    write_file("huge.fso", bytes_of("scan.fso")[..68] + (u64(1) << 47).le_bytes())
    expect run_command("decompress huge.fso") == refusal(1, "the compressed scan ends too soon")
  })
}

test "the output never replaces the input" with scenarios {
  with_small_scan(() => {
    command = each(
      "compress scan.xyz -o ./scan.xyz",
      "decompress scan.fso -o scan.fso",
      "preview scan.fso -d 1 -o scan.fso",
      "compare scan.fso other.fso --cell 1 -o scan.fso",
      "compare other.fso scan.fso --cell 1 -o scan.fso",
    )
    write_file("other.fso", bytes_of("scan.fso"))
    before = bytes_of("scan.fso")
    expect run_command(command) == refusal(2, "the output would replace the input")
    expect read_file("scan.xyz") == scan and bytes_of("scan.fso") == before
  })
}

fn empty_refusal() -> CommandResult {
  refusal(1, "the scan is empty, so it won't replace a file that has something in it")
}

test "a pipe that brings nothing doesn't wipe out a scan" with scenarios {
  with_small_scan(() => {
    whole = bytes_of("scan.fso")
    write_file("old.fso", whole[..whole.size - 1])
    decoded = run_command("decompress old.fso")
    expect decoded == refusal(1, "the compressed scan ends too soon")
    expect run_command("compress - -o old.fso", input: decoded.stdout) == empty_refusal()
    expect bytes_of("old.fso") == whole[..whole.size - 1]
    expect run_command("compress - -o nothing.fso", input: "\n \n") == CommandResult {}
  })
}

fn blank_text(choices: [u8]) -> List<u8> { choices.map(choice => " \t\r\n".bytes[choice % 4]) }

// test/empty.sh tries links, pipes and devices.
test "a scan is written unless it has no points and the file has something in it" (
  blanks: List<u8>,
  points: List<Point>,
  contents: List<u8>,
) with scenarios {
  set_time_limit(120s)
  scanned = each(points, [])
  text = concat([each("", "\u{feff}"), xyz.format(scanned, "\n"), blank_text(blanks)])
  earlier: List<u8>? = each(none, some([]), some(contents))
  with_small_scan(() => {
    write_file("in.xyz", text)
    expect run_command("compress in.xyz -o in.fso") == CommandResult {}
    (command, written) = each(
      ("compress in.xyz", bytes_of("in.fso")),
      ("compress -", bytes_of("in.fso")),
      ("decompress in.fso", run_command("decompress in.fso").stdout.into_bytes()),
    )
    if earlier is some(bytes) { write_file("out", bytes) }
    names = file_names()

    result = run_command("{command} -o out", input: text)
    if scanned.is_empty() and earlier is some(bytes) and not bytes.is_empty() {
      expect result == empty_refusal() and bytes_of("out") == bytes and file_names() == names
    } else {
      expect result == CommandResult {} and bytes_of("out") == written
    }
  })
}

fn make_link(target: Path, at: Path) {
  scenarios.main_host().edit_disk(disk => {
    with Fs, Disk, FileInfo, FileControl = edit disk {
      file_details.make_symlink(target, at) catch e { panic("{e}") }
    }
  })
}

test "an empty scan doesn't replace one that another run saves meanwhile" with scenarios {
  with_small_scan(() => {
    expect run_command("compress - -o empty.fso") == CommandResult {}
    if each(true, false) { write_file("out", "") }
    make_link("out", "link")
    name = each("out", "link")
    (empty, full) =
      (each("compress - -o {name}", "decompress empty.fso -o {name}"), "compress scan.xyz -o out")
    (first, second) = each((empty, full), (full, empty))
    check_concurrent(first, second, busy: ["busy"])
  })
}

test "whatever fails, an empty scan is saved whole or not at all" with scenarios {
  with_small_scan(() => {
    if each(true, false) { write_file("out", "") }
    check_all_or_nothing("compress - -o out")
  })
}

test "an empty scan that's asked to stop leaves nothing unfinished" with scenarios {
  with_small_scan(() => {
    write_file("blank.xyz", "\n")
    write_file("out", "")
    names = file_names()
    scenarios.set_disk_fault(:slow(2s))
    process = scenarios.start_command("compress blank.xyz -o out")
    scenarios.wait(1s)
    process.signal(:int)
    expect process.wait_for_exit(10s) == SignalKind.int.exit_code()
    expect file_names() == names and read_file("out") == ""
  })
}

test "a preview or a comparison with no lines isn't a scan, and replaces its output"
    with scenarios {
  with_small_scan(() => {
    expect run_command("compress - -o empty.fso") == CommandResult {}
    command = each("preview empty.fso -d 1", "compare empty.fso scan.fso --cell 1")
    write_file("out", "an earlier output")
    expect run_command("{command} -o out") == CommandResult {} and read_file("out") == ""
  })
}

test "whatever fails, the output is the old file or the new one" with scenarios {
  with_small_scan(() => {
    write_file("out", "an earlier output")
    check_all_or_nothing(
      each(
        "compress scan.xyz -o out",
        "decompress scan.fso -o out",
        "preview scan.fso -d 3 -o out",
        "compare scan.fso scan.fso --cell 2 -o out",
      )
    )
  })
}

fn file_names() -> List<Text> {
  scenarios.main_host().edit_disk(disk => disk.files.keys().sorted())
}

// test/interrupt.sh stops a long write.
test "a command that's asked to stop leaves the old output or the new one, and nothing else"
    with scenarios {
  with_small_scan(() => {
    command = each(
      "compress scan.xyz",
      "decompress scan.fso",
      "preview scan.fso -d 3",
      "compare scan.fso scan.fso --cell 2",
    )
    expect run_command("{command} -o finished") == CommandResult {}
    write_file("out", "an earlier output")
    (names, earlier) = (file_names(), bytes_of("out"))

    // The signal comes while the file is synced, or else while its new name is.
    scenarios.set_disk_fault(:slow(2s))
    process = scenarios.start_command("{command} -o out")
    (delay, expected) = each((1s, earlier), (3s, bytes_of("finished")))
    scenarios.wait(delay)
    signal: SignalKind = each(:int, :term, :hup)
    process.signal(signal)

    expect process.wait_for_exit(10s) == signal.exit_code()
    expect file_names() == names and bytes_of("out") == expected
  })
}

// A large file is read at chosen places, and not as a stream.
test "whatever fails while a large scan is read, the output is the old file or the new one"
    with scenarios {
  set_time_limit(120s)
  with_small_scan(() => {
    // There are points in each of two reads, and the blanks cost little to parse.
    write_file("large.xyz", concat([scan, " ".repeat(1 << 18), "1 2 3\n", scan]))
    expect inputs.is_large(bytes_of("large.xyz").size)
    write_file("out", "an earlier output")
    check_all_or_nothing("compress large.xyz -o out")
    expect run_command("info out").stdout.starts_with("points 11\n")
  })
}

// Points that are scattered over all of space take over 22 bytes each.
const large_compressed = compress_scattered(12_000)

fn compress_scattered(count: Int) -> List<u8> {
  var rng = random.new(1)
  points = List.filled_by(count, _ => Point {
    x: rng.below(1 << 62) *% 4,
    y: rng.below(1 << 62) *% 4,
    z: rng.below(1 << 62) *% 4,
  })

  samples.file_bytes(compressor.compress([samples.trail_of(points)]))
}

fn check_large_compressed(command: Str) {
  expect inputs.is_large(large_compressed.size)
  with_small_scan(() => {
    write_file("large.fso", large_compressed)
    write_file("out", "an earlier output")
    check_all_or_nothing(command)
  })
}

test "whatever fails while a large file is decoded, the output is the old file or the new one"
    with scenarios {
  set_time_limit(120s)
  check_large_compressed("decompress large.fso -o out")
}

test "whatever fails while a large file is previewed, the output is the old file or the new one"
    with scenarios {
  set_time_limit(120s)
  check_large_compressed("preview large.fso -d 2 -o out")
}

test "whatever fails while large files are compared, the output is the old file or the new one"
    with scenarios {
  set_time_limit(120s)
  check_large_compressed("compare scan.fso large.fso --cell 100 --summary -o out")
}

test "a file that's being replaced reads as the old scan or the new one" with scenarios {
  with_small_scan(() => {
    write_file("other.xyz", "1 2 3\n")
    check_concurrent("compress other.xyz -o scan.fso", "decompress scan.fso")
  })
}

// Two seasons with a stray, repeats, and a square that only one of them covers.
const old_season = """
  0 0 100\n3 3 101\n9 9 102\n5 5 9000\n-1 0 50\n-10 9 52\n-5 5 51\n2 10 70\n2 10 70\n2 10 70
  4 12 90\n5 13 95\n10 -1 30\n12 2 40\n13 2 40\n20 0 5\n21 0 6\n
  """
const new_season = """
  1 1 95\n2 8 96\n8 2 97\n-3 1 51\n-7 2 51\n1 11 73\n9 19 74\n19 -10 10\n11 -2 12\n15 5 38
  15 5 38\n-11 -11 0\n
  """

const season_changes =
  "-10 0 51 51 0\n0 0 101 96 -5\n0 10 70 73 3\n10 -10 30 10 -20\n10 0 40 38 -2\n"

const summary_names = [
  "compared", "only-old", "only-new", "lowered", "raised", "volume-lost", "volume-gained",
]

fn summary_of<T: Shown>(numbers: [T]) -> Text {
  List.filled_by(7, i => "{summary_names[i]} {numbers[i]}\n").join("")
}

test "comparisons worked by hand, printed or in a file" with scenarios {
  strict = "--cell 10 --min-points 2 --threshold 3"
  (arguments, expected): (Text, Text) = each(
    ("old.fso new.fso --cell 10", season_changes),
    ("new.fso old.fso {strict}", "0 0 96 101 5\n0 10 73 70 -3\n"),
    (
      "old.fso new.fso --cell 10 --summary",
      "compared 5\nonly-old 1\nonly-new 1\nlowered 3\nraised 1\nvolume-lost 2700\nvolume-gained 300\n",
    ),
    ("old.fso new.fso {strict} --summary", summary_of([4, 1, 1, 1, 1, 500, 300])),
  )
  with_seasons(old_season, new_season, () => {
    expect run_command("compare {arguments}") == CommandResult { stdout: expected }
    expect run_command("compare {arguments} -o out") == CommandResult {}
    expect read_file("out") == expected
  })
}

test "either scan may be standard input, and both may be one file" with scenarios {
  with_seasons(old_season, new_season, () => {
    expected = CommandResult { stdout: season_changes }
    expect run_command("compare - new.fso --cell 10", input: bytes_of("old.fso")) == expected
    expect run_command("compare old.fso - --cell 10", input: bytes_of("new.fso")) == expected
    expect run_command("compare old.fso old.fso --cell 10 --summary")
      == CommandResult { stdout: summary_of([6, 0, 0, 0, 0, 0, 0]) }
  })
}

test "scans that are empty, or don't overlap, have no changes" with scenarios {
  (old_text, only_old) = each(("", 0), ("0 0 5\n", 1))
  (new_text, only_new) = each(("", 0), ("10 0 9\n0 -1 9\n", 2))
  with_seasons(old_text, new_text, () => {
    expect run_command("compare old.fso new.fso --cell 10") == CommandResult {}
    expect run_command("compare old.fso new.fso --cell 10 --summary")
      == CommandResult { stdout: summary_of([0, only_old, only_new, 0, 0, 0, 0]) }
  })
}

test "a threshold and a number of points can be of any size" with scenarios {
  (low, high, huge) = (Int.min_value(), Int.max_value(), "9".repeat(50))
  with_seasons("{low} {high} {high}\n", "{low} {high} {low}\n", () => {
    command = "compare old.fso new.fso --cell 1000000000"
    expect run_command("{command} --threshold 18446744073709551615").stdout
      == "-9223372037000000000 9223372036000000000 {high} {low} -18446744073709551615\n"
    expect run_command("{command} --threshold 18446744073709551616") == CommandResult {}
    expect run_command("{command} --threshold {huge}") == CommandResult {}
    expect run_command("{command} --min-points {huge}") == CommandResult {}
  })
}

test "a comparison names the input that's bad, and writes nothing" with scenarios {
  with_seasons(old_season, new_season, () => {
    good = bytes_of("new.fso")
    var flipped = copy good
    flipped[flipped.size - 6] ^= 1

    // This one has the right checksums, and is only found out once it's decoded.
    var miscounted = compressor.compress([samples.trail_of(samples.patch(1))])
    miscounted.header = tree.Header { ..miscounted.header, point_count: 1000 }
    forged = samples.file_bytes(miscounted)

    (bytes, message): (List<u8>, Str) = each(
      (flipped, "the compressed scan is damaged"),
      (forged, "the compressed scan is damaged"),
      (copy good[..good.size - 1], "the compressed scan ends too soon"),
      (good + good, "there's more data after the compressed scan"),
      (bytes_of("new.xyz"), "this isn't a compressed scan"),
    )
    write_file("été+2", bytes)
    write_file("out", "an earlier output")
    name = each("./été+2", "-")
    inputs = each("{name} new.fso", "old.fso {name}")
    options = each("", "-o out", "--within -900,-900,-800,-800", "--within 5,5,35,35")
    expect run_command("compare {inputs} --cell 10 {options}", input: bytes)
      == refusal(1, "{name}: {message}")
    expect read_file("out") == "an earlier output"
  })
}

test "a comparison with a wrong command line, or a missing file, exits with 2" with scenarios {
  (arguments, message) = each(
    ("old.fso new.fso", "--cell is needed"),
    ("old.fso new.fso --cell 0", "from 1 to 1,000,000,000"),
    ("old.fso new.fso --cell 1000000001", "from 1 to 1,000,000,000"),
    ("old.fso new.fso --cell 1 --min-points 0", "at least 1"),
    ("old.fso new.fso --cell 1 --threshold -1", "can't be negative"),
    ("old.fso new.fso --cell 1 --threshold 0.5", "--threshold"),
    ("- - --cell 1", "only one of the scans can be -"),
    ("missing new.fso --cell 1", "no such file"),
    ("old.xyz missing --cell 1", "no such file"),
  )
  with_seasons(old_season, new_season, () => {
    result = run_command("compare {arguments}")
    expect result.exit_code == 2 and result.stdout == "" and result.stderr.contains(message)
  })
}

// Two seasons with points on both sides of each rectangle's edges.
const spring = """
  0 0 100\n4 4 102\n9 9 101\n10 0 80\n19 9 82\n0 10 60\n5 19 61\n12 12 40\n20 0 30\n29 5 31\n3 20 20
  -1 0 50\n-10 5 52\n-5 -5 70\n-11 -1 10\n35 35 7\n
  """
const autumn = """
  1 1 96\n8 8 97\n11 1 83\n18 2 84\n2 12 59\n20 9 10\n21 0 11\n9 20 25\n-2 3 44\n-9 9 45\n-10 -10 72
  5 -1 33\n-20 -10 0\n
  """

test "rectangles worked by hand, printed or in a file" with scenarios {
  (arguments, expected): (Str, Text) = each(
    ("0,0,20,20", "0 0 101 96 -5\n0 10 60 59 -1\n10 0 80 83 3\n"),
    ("0,0,20,20 --summary", summary_of([3, 1, 0, 2, 1, 600, 300])),
    ("-10,-10,20,10 --min-points 2 --threshold 4", "-10 0 50 44 -6\n0 0 101 96 -5\n"),
    ("100,100,200,200", ""),
    ("100,100,200,200 --summary", summary_of([0, 0, 0, 0, 0, 0, 0])),
  )
  with_seasons(spring, autumn, () => {
    command = "compare old.fso new.fso --cell 10 --within {arguments}"
    expect run_command(command) == CommandResult { stdout: expected }
    expect run_command("{command} -o out") == CommandResult {}
    expect read_file("out") == expected
  })
}

// Two seasons with points in the squares that the rectangles cut.
const june = """
  6 6 90\n12 12 80\n18 15 82\n25 11 70\n14 27 60\n22 22 50\n32 32 40\n-3 -3 30\n-12 -4 20\n2 -2 10\n
  """
const october = """
  7 7 85\n13 13 76\n26 12 73\n15 28 60\n33 33 31\n-4 -9 24\n-13 -5 11\n3 -1 1\n21 29 41\n
  """

fn cut_warning(compared: Str) -> Text {
  "octscan: warning: --within cuts through squares, so only {compared} was compared\n"
}

const no_square_warning =
  "octscan: warning: --within holds no whole square, so nothing was compared\n"

test "a rectangle that cuts squares gets a warning, which says what was compared" with scenarios {
  (arguments, stdout, stderr): (Str, Text, Text) = each(
    (
      "5,5,35,35",
      "10 10 80 76 -4\n10 20 60 60 0\n20 10 70 73 3\n20 20 50 41 -9\n",
      cut_warning("10,10,30,30"),
    ),
    ("-15,-10,5,0 --summary", summary_of([1, 0, 0, 1, 0, 600, 0]), cut_warning("-10,-10,0,0")),
    ("500,500,600,601", "", cut_warning("500,500,600,600")),
    ("5,0,15,40", "", no_square_warning),
  )
  with_seasons(june, october, () => {
    command = "compare old.fso new.fso --cell 10 --within {arguments}"
    expect run_command(command) == CommandResult { stdout, stderr }
    expect run_command("{command} -o out") == CommandResult { stderr }
    expect read_file("out") == stdout
  })
}

test "a comparison that can't be saved gives no warning" with scenarios {
  with_seasons(june, october, () => {
    within = each("5,5,35,35", "1,1,2,2")
    expect run_command("compare old.fso new.fso --cell 10 --within {within} -o missing/out")
      == refusal(2, "\"missing/out\": no such file or folder")
  })
}

test "a square that the rectangle cuts is left out, even if its points are inside" with scenarios {
  (within, count, stderr): (Str, Int, Text) = each(
    ("-10,0,0,10", 1, ""),
    ("-19,-9,9,19", 1, cut_warning("-10,0,0,10")),
    ("-9,0,0,10", 0, no_square_warning),
    ("-10,1,0,10", 0, no_square_warning),
    ("-10,0,-1,10", 0, no_square_warning),
    ("-10,0,0,9", 0, no_square_warning),
    ("-5,5,-4,6", 0, no_square_warning),
  )
  with_seasons("-5 5 9\n5 5 1\n", "-5 5 7\n-5 -5 1\n", () => {
    command = "compare old.fso new.fso --cell 10 --within {within}"
    expect run_command(command) == CommandResult { stdout: "-10 0 9 7 -2\n".repeat(count), stderr }
    expect run_command("{command} --summary")
      == CommandResult { stdout: summary_of([count, 0, 0, count, 0, 200 * count, 0]), stderr }
  })
}

test "a rectangle has the range of the coordinates, and a square may reach past that"
    with scenarios {
  (low, high) = (Int.min_value(), Int.max_value())
  text = "{low} {low} 1\n0 0 2\n{high - 1} {high - 1} 3\n{high} 0 4\n0 {high} 5\n"
  with_seasons(text, text, () => {
    command = "compare old.fso new.fso --within {low},{low},{high},{high}"
    expect run_command("{command} --cell 1").stdout
      == "{low} {low} 1 1 0\n0 0 2 2 0\n{high - 1} {high - 1} 3 3 0\n"
    edge = 9_223_372_036_000_000_000
    expect run_command("{command} --cell 1000000000") == CommandResult {
      stdout: "0 0 2 2 0\n",
      stderr: cut_warning("{-edge},{-edge},{edge},{edge}"),
    }

    // The nearest multiples don't fit in 64 bits.
    sliver = each("{high - 1},0,{high},10", "0,{low},10,{low + 1}")
    expect run_command("compare old.fso new.fso --cell 10 --within {sliver}")
      == CommandResult { stderr: no_square_warning }
  })
}

test "a wrong rectangle exits with 2, and the message names the option" with scenarios {
  within = each(
    "20,0,20,10",
    "0,10,20,10",
    "20,0,0,10",
    "0,10,20,0",
    "0,0,20",
    "0,0,20,20,20",
    "0,0,20,20,",
    "0,,20,20",
    "0,0,20,2.5",
    "0,0,20,0x20",
    "0, 0,20,20",
    "0,0,20,20 ",
    "-x,0,20,20",
    "",
    "0,0,9223372036854775808,20",
    "0,-9223372036854775809,20,20",
  )
  with_seasons(spring, autumn, () => {
    result = run_command("compare old.fso new.fso --cell 10 --within '{within}'")
    expect result.exit_code == 2 and result.stdout == "" and result.stderr.contains("--within")
  })
}

test "an option that takes a value is refused if it's given twice" with scenarios {
  comparison = "compare old.fso new.fso --cell 10"
  outs: List<Text> = ["--out a", "--out=b", "-o a", "-ob"]
  (command, name, uses): (Text, Str, List<Text>) = each(
    ("compress old.xyz", "--out", outs),
    ("decompress old.fso", "--out", outs),
    ("preview old.fso -d 1", "--out", outs),
    ("preview old.fso -o a", "--depth", ["--depth 1", "--depth=2", "-d 1", "-d2"]),
    (comparison, "--out", outs),
    ("compare old.fso new.fso", "--cell", ["--cell 10", "--cell=5"]),
    (comparison, "--min-points", ["--min-points 1", "--min-points=2"]),
    (comparison, "--threshold", ["--threshold 0", "--threshold=2"]),
    (comparison, "--within", ["--within 10,10,20,20", "--within=5,5,35,35"]),
  )
  with_seasons(june, october, () => {
    names = file_names()
    for first in uses {
      for second in uses {
        expect run_command("{command} {first} {second}")
          == refusal(2, "{name} was given twice (see --help)")
        expect file_names() == names
      }
    }
  })
}

test "a flag may be given twice" with scenarios {
  with_small_scan(() => {
    expect run_command("compare scan.fso scan.fso --cell 100 --summary --summary")
      == CommandResult { stdout: summary_of([1, 0, 0, 0, 0, 0, 0]) }
  })
}

test "the help has the rectangle" with scenarios {
  with_small_scan(() => {
    expect run_command("compare --help").stdout.contains("--within X1,Y1,X2,Y2")
  })
}

// Most of the ground is still there a season later, at about the same height.
fn weathered(points: [Point], seed: Int) -> List<Point> {
  var rng = random.new(seed)
  points.filter_map(p => {
    if rng.below(4) == 0 { return none }
    Point { ..p, z: if rng.below(20) == 0 { ~p.z } else { p.z ^ rng.below(8) } }
  })
}

// What `compare` has to print, without `--summary` and with it, from the read-me's words alone.
fn plain_comparison(
  earlier: [Point],
  later: [Point],
  side: Int,
  min_points: Int,
  threshold: Int,
) -> (Text, Text) {
  old_heights = samples.plain_heights(earlier, side, min_points)
  new_heights = samples.plain_heights(later, side, min_points)
  var lines = "", compared = 0
  for (x, y) in old_heights.keys().sorted() {
    (some(was), some(now)) = (old_heights.get((x, y)), new_heights.get((x, y))) else continue
    compared += 1
    change = i128(now) - was
    if change >= threshold or change <= -threshold { lines.add("{x} {y} {was} {now} {change}\n") }
  }

  only_old = old_heights.count((corner, _) => not new_heights.has(corner))
  only_new = new_heights.count((corner, _) => not old_heights.has(corner))
  (lines, summary_of([compared, only_old, only_new].map(n => "{n}") + totals_of(lines, side)))
}

// The summary's last four numbers, worked out from a listing's text.
fn totals_of(lines: Str, side: Int) -> List<Text> {
  changes = lines.lines().map(line => i128.parse(line.words().list()[4]))
  groups = [changes.filter(change => change < 0), changes.filter(change => change > 0)]
  volumes = groups.map(group => {
    var volume = big.Integer.from_int(0)
    for change in group {
      volume = volume.add(big.Integer.from_i128(change.abs() * side * side))
    }

    "{volume}"
  })

  groups.map(group => "{group.size}") + volumes
}

fn swapped(line: Str) -> Text {
  [x, y, was, now, change] = line.words().list() else panic("a line has five numbers")
  "{x} {y} {now} {was} {-i128.parse(change)}\n"
}

fn as_text(points: [Point]) -> Text { xyz.format(points, "\n").utf8_lossy() }

// Two made-up seasons, and the options to compare them with.
data Trial { earlier: List<Point>, later: List<Point>, side: Int, min_points: Int, threshold: Int }

fn Trial.new(
  shapes: Shapes,
  added: Shapes,
  seed: Int,
  side: Int,
  min_points: Int,
  threshold: Int,
) -> Trial {
  earlier = samples.points_of(shapes) + samples.patch(seed)
  later = weathered(earlier, seed) + samples.points_of(added)
  Trial { earlier, later, side, min_points, threshold }
}

// Checks the listing, the summary and the swapped listing against the plain model, for each
// rectangle. None stands for the whole site.
fn Trial.check(self, rectangles: [Rectangle?]) {
  with_seasons(as_text(@earlier), as_text(@later), () => {
    for rectangle in rectangles {
      var options = "--cell {@side} --min-points {@min_points} --threshold {@threshold}"
      var was = @earlier, now = @later, stderr = ""
      if rectangle is some(within) {
        options += " --within {within}"
        (was, now) = (plain_crop(was, @side, within), plain_crop(now, @side, within))
        stderr = plain_warning(within, @side)
      }

      (lines, summary) = plain_comparison(was, now, @side, @min_points, @threshold)
      expect run_command("compare old.fso new.fso {options}")
        == CommandResult { stdout: lines, stderr }
      expect run_command("compare old.fso new.fso {options} --summary")
        == CommandResult { stdout: summary, stderr }
      expect run_command("compare new.fso old.fso {options}").stdout
        == lines.lines().map(line => swapped(line)).join("")
    }
  })
}

test "any two seasons compare as in a plain model, and swapping them negates each change" (
  shapes: Shapes,
  added: Shapes,
  seed: Int,
  any_side: ground.Side,
) with scenarios {
  var rng = random.new(seed)
  side = if rng.below(3) == 0 { any_side } else { 1 + rng.below(40) }
  (min_points, threshold) = (1 + rng.below(3), rng.below(4))
  Trial.new(shapes, added, seed, side, min_points, threshold).check([none])
}

// The other points move the bounding cube and the bricks, and change which points are isolated.
test "a square's line is the same whatever lies outside it" (outside: Shapes, seed: Int, side: u8)
    with scenarios {
  var rng = random.new(seed)
  size = Int(side) + 1
  inside = List.filled_by(2 + rng.below(20), _ => {
    Point { x: -1 - rng.below(size), y: rng.below(size), z: rng.below(2 << rng.below(20)) }
  })

  (earlier, later) = (inside[..inside.size / 2], inside[inside.size / 2..])
  others = samples.points_of(outside).filter(p => not (-size <= p.x < 0 and 0 <= p.y < size))
  (line, _) = plain_comparison(earlier, later, size, 1, 0)
  with_seasons(as_text(others + earlier), as_text(weathered(others, seed) + later), () => {
    lines = run_command("compare old.fso new.fso --cell {size}").stdout.lines()
    expect lines.filter(each => each.starts_with("{-size} 0 ")) == [line.trim()]
  })
}

// Its edges pass near two of the points, and run between squares or cut through them.
fn rectangle_among(points: [Point], side: Int, edit rng: random.Rng) -> Rectangle {
  ends = List.filled_by(2, _ => points[rng.below(points.size)])
  [(low_x, high_x), (low_y, high_y)] = [ends.map(p => p.x), ends.map(p => p.y)].map(places => {
    edges = places.sorted().map(at => {
      i128(at)
        - at.floor_mod(side) * rng.below(2)
        + side * (rng.below(3) - 1)
        + [0, 0, -1, 1][rng.below(4)]
    })

    low = Int(edges[0].clamp(Int.min_value(), Int.max_value() - 1))
    (low, Int(edges[1].clamp(low + 1, Int.max_value())))
  }) else panic("there are two axes")

  Rectangle { low_x, low_y, high_x, high_y }
}

// The points of the squares that have no ground outside the rectangle.
fn plain_crop(points: [Point], side: Int, within: Rectangle) -> List<Point> {
  points.filter(p => {
    (x, y) = (i128(p.x) - p.x.floor_mod(side), i128(p.y) - p.y.floor_mod(side))
    [x, x + side - 1].all(at => within.low_x <= at < within.high_x)
      and [y, y + side - 1].all(at => within.low_y <= at < within.high_y)
  })
}

// Each edge moves inward to the nearest multiple of the side.
fn plain_warning(within: Rectangle, side: Int) -> Text {
  (lows, highs) = ([within.low_x, within.low_y], [within.high_x, within.high_y])
  if lows.all(at => at % side == 0) and highs.all(at => at % side == 0) { return "" }
  from_here = lows.map(at => i128(at) + (side - at.floor_mod(side)) % side)
  up_to = highs.map(at => i128(at) - at.floor_mod(side))
  if up_to[0] - from_here[0] < side or up_to[1] - from_here[1] < side { return no_square_warning }
  cut_warning("{from_here[0]},{from_here[1]},{up_to[0]},{up_to[1]}")
}

test "within any rectangle, two seasons compare as if nothing outside it had been scanned" (
  shapes: Shapes,
  added: Shapes,
  seed: Int,
  any_side: ground.Side,
) with scenarios {
  var rng = random.new(seed)
  side = if rng.below(6) == 0 { any_side } else { 1 + rng.below(1 << rng.below(6)) }
  (min_points, threshold) = (1 + rng.below(2), rng.below(4))
  trial = Trial.new(shapes, added, seed, side, min_points, threshold)
  trial.check(
    List.filled_by(4, _ => some(rectangle_among(trial.earlier + trial.later, side, edit rng)))
  )
}
