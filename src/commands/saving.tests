// Saving by `-o` harms no input and leaves no half of a file, whatever goes wrong.
import random
import unix { SignalKind }
import server/scenarios { CommandResult, check_all_or_nothing, check_concurrent, run_command }
import server/scenarios { read_file, write_file }
import ../compressor
import ../inputs
import ../main { bytes_of, file_names, refusal, small_scan, with_small_scan }
import ../samples
import ../space { Point }

test "the output never replaces the input" with scenarios {
  with_small_scan(() => {
    command = each(
      "compress scan.xyz -o ./scan.xyz",
      "decompress scan.fso -o scan.fso",
      "preview scan.fso -d 1 -o scan.fso",
      "compare scan.fso other.fso --cell 1 -o scan.fso",
      "compare other.fso scan.fso --cell 1 -o scan.fso",
    )
    write_file("other.fso", bytes_of("scan.fso"))
    before = bytes_of("scan.fso")
    expect run_command(command) == refusal(2, "the output would replace the input")
    expect read_file("scan.xyz") == small_scan and bytes_of("scan.fso") == before
  })
}

test "a file that's being replaced reads as the old scan or the new one" with scenarios {
  with_small_scan(() => {
    write_file("other.xyz", "1 2 3\n")
    check_concurrent("compress other.xyz -o scan.fso", "decompress scan.fso")
  })
}

// test/interrupt.sh stops a long write.
test "a command that's asked to stop leaves the old output or the new one, and nothing else"
    with scenarios {
  with_small_scan(() => {
    command = each(
      "compress scan.xyz",
      "decompress scan.fso",
      "preview scan.fso -d 3",
      "compare scan.fso scan.fso --cell 2",
    )
    expect run_command("{command} -o finished") == CommandResult {}
    write_file("out", "an earlier output")
    (names, earlier) = (file_names(), bytes_of("out"))

    // The signal comes while the file is synced, or else while its new name is.
    scenarios.set_disk_fault(:slow(2s))
    process = scenarios.start_command("{command} -o out")
    (delay, expected) = each((1s, earlier), (3s, bytes_of("finished")))
    scenarios.wait(delay)
    signal: SignalKind = each(:int, :term, :hup)
    process.signal(signal)

    expect process.wait_for_exit(10s) == signal.exit_code()
    expect file_names() == names and bytes_of("out") == expected
  })
}

test "whatever fails, the output is the old file or the new one" with scenarios {
  with_small_scan(() => {
    write_file("out", "an earlier output")
    check_all_or_nothing(
      each(
        "compress scan.xyz -o out",
        "decompress scan.fso -o out",
        "preview scan.fso -d 3 -o out",
        "compare scan.fso scan.fso --cell 2 -o out",
      )
    )
  })
}

// A large file is read at chosen places, and not as a stream.
test "whatever fails while a large scan is read, the output is the old file or the new one"
    with scenarios {
  set_time_limit(120s)
  with_small_scan(() => {
    // There are points in each of two reads, and the blanks cost little to parse.
    write_file("large.xyz", concat([small_scan, " ".repeat(1 << 18), "1 2 3\n", small_scan]))
    expect inputs.is_large(bytes_of("large.xyz").size)
    write_file("out", "an earlier output")
    check_all_or_nothing("compress large.xyz -o out")
    expect run_command("info out").stdout.starts_with("points 11\n")
  })
}

// Points that are scattered over all of space take over 22 bytes each.
const large_compressed = compress_scattered(12_000)

fn compress_scattered(count: Int) -> List<u8> {
  var rng = random.new(1)
  points = List.filled_by(count, _ => Point {
    x: rng.below(1 << 62) *% 4,
    y: rng.below(1 << 62) *% 4,
    z: rng.below(1 << 62) *% 4,
  })

  samples.file_bytes(compressor.compress([samples.trail_of(points)]))
}

fn check_large_compressed(command: Str) {
  expect inputs.is_large(large_compressed.size)
  with_small_scan(() => {
    write_file("large.fso", large_compressed)
    write_file("out", "an earlier output")
    check_all_or_nothing(command)
  })
}

test "whatever fails while a large file is decoded, the output is the old file or the new one"
    with scenarios {
  set_time_limit(120s)
  check_large_compressed("decompress large.fso -o out")
}

test "whatever fails while a large file is previewed, the output is the old file or the new one"
    with scenarios {
  set_time_limit(120s)
  check_large_compressed("preview large.fso -d 2 -o out")
}

test "whatever fails while large files are compared, the output is the old file or the new one"
    with scenarios {
  set_time_limit(120s)
  check_large_compressed("compare scan.fso large.fso --cell 100 --summary -o out")
}
