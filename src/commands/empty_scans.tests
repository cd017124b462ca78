// A scan with no points never replaces a file that has anything in it.
import file_details
import unix { SignalKind }
import server/scenarios { CommandResult, check_all_or_nothing, check_concurrent, run_command }
import server/scenarios { read_file, write_file }
import ../main { blank_text, bytes_of, file_names, refusal, with_small_scan }
import ../space { Point }
import ../xyz

fn empty_refusal() -> CommandResult {
  refusal(1, "the scan is empty, so it won't replace a file that has something in it")
}

test "a pipe that brings nothing doesn't wipe out a scan" with scenarios {
  with_small_scan(() => {
    whole = bytes_of("scan.fso")
    write_file("old.fso", whole[..whole.size - 1])
    decoded = run_command("decompress old.fso")
    expect decoded == refusal(1, "the compressed scan ends too soon")
    expect run_command("compress - -o old.fso", input: decoded.stdout) == empty_refusal()
    expect bytes_of("old.fso") == whole[..whole.size - 1]
    expect run_command("compress - -o nothing.fso", input: "\n \n") == CommandResult {}
  })
}

// test/empty.sh tries links, pipes and devices.
test "a scan is written unless it has no points and the file has something in it" (
  blanks: List<u8>,
  points: List<Point>,
  contents: List<u8>,
) with scenarios {
  set_time_limit(120s)
  scanned = each(points, [])
  text = concat([each("", "\u{feff}"), xyz.format(scanned, "\n"), blank_text(blanks)])
  earlier: List<u8>? = each(none, some([]), some(contents))
  with_small_scan(() => {
    write_file("in.xyz", text)
    expect run_command("compress in.xyz -o in.fso") == CommandResult {}
    (command, written) = each(
      ("compress in.xyz", bytes_of("in.fso")),
      ("compress -", bytes_of("in.fso")),
      ("decompress in.fso", run_command("decompress in.fso").stdout.into_bytes()),
    )
    if earlier is some(bytes) { write_file("out", bytes) }
    names = file_names()

    result = run_command("{command} -o out", input: text)
    if scanned.is_empty() and earlier is some(bytes) and not bytes.is_empty() {
      expect result == empty_refusal() and bytes_of("out") == bytes and file_names() == names
    } else {
      expect result == CommandResult {} and bytes_of("out") == written
    }
  })
}

test "a preview or a comparison with no lines isn't a scan, and replaces its output"
    with scenarios {
  with_small_scan(() => {
    expect run_command("compress - -o empty.fso") == CommandResult {}
    command = each("preview empty.fso -d 1", "compare empty.fso scan.fso --cell 1")
    write_file("out", "an earlier output")
    expect run_command("{command} -o out") == CommandResult {} and read_file("out") == ""
  })
}

fn make_link(target: Path, at: Path) {
  scenarios.main_host().edit_disk(disk => {
    with Fs, Disk, FileInfo, FileControl = edit disk {
      file_details.make_symlink(target, at) catch e { panic("{e}") }
    }
  })
}

test "an empty scan doesn't replace one that another run saves meanwhile" with scenarios {
  with_small_scan(() => {
    expect run_command("compress - -o empty.fso") == CommandResult {}
    if each(true, false) { write_file("out", "") }
    make_link("out", "link")
    name = each("out", "link")
    (empty, full) =
      (each("compress - -o {name}", "decompress empty.fso -o {name}"), "compress scan.xyz -o out")
    (first, second) = each((empty, full), (full, empty))
    check_concurrent(first, second, busy: ["busy"])
  })
}

test "whatever fails, an empty scan is saved whole or not at all" with scenarios {
  with_small_scan(() => {
    if each(true, false) { write_file("out", "") }
    check_all_or_nothing("compress - -o out")
  })
}

test "an empty scan that's asked to stop leaves nothing unfinished" with scenarios {
  with_small_scan(() => {
    write_file("blank.xyz", "\n")
    write_file("out", "")
    names = file_names()
    scenarios.set_disk_fault(:slow(2s))
    process = scenarios.start_command("compress blank.xyz -o out")
    scenarios.wait(1s)
    process.signal(:int)
    expect process.wait_for_exit(10s) == SignalKind.int.exit_code()
    expect file_names() == names and read_file("out") == ""
  })
}
