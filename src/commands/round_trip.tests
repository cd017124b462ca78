// `compress` and `decompress`: what comes back, and what is refused or warned of.
import server/scenarios { CommandResult, read_file, run_command, write_file }
import ../main { blank_text, bytes_of, refusal, small_scan, sorted_lines, with_small_scan }
import ../samples { Shapes }
import ../space { Point }
import ../xyz
import ./seasons { october }

test "a scan comes back, on standard output or in a file" with scenarios {
  with_small_scan(() => {
    printed = "25 21 -3\n25 21 -3\n10 20 -3\n11 20 -3\n10 21 -2\n"
    expect run_command("decompress scan.fso") == CommandResult { stdout: printed }
    expect run_command("decompress - -o back", input: bytes_of("scan.fso")) == CommandResult {}
    expect read_file("back") == printed
  })
}

test "any scan comes back with the same lines" (shapes: Shapes) with scenarios {
  text = samples.points_of(shapes).map(p => "{p.x} {p.y} {p.z}\n").join("")
  with_small_scan(() => {
    expect run_command("compress - -o new.fso", input: text) == CommandResult {}
    result = run_command("decompress new.fso")
    expect result.exit_code == 0 and sorted_lines(result.stdout) == sorted_lines(text)
  })
}

test "bad input is refused, and the earlier output is kept" with scenarios {
  with_small_scan(() => {
    good = bytes_of("scan.fso")
    expect run_command("compress - -o scan.fso", input: "1 2 3\n4 5\n")
      == refusal(1, "line 2: expected three integers that each fit in 64 bits")
    expect run_command("compress missing -o scan.fso")
      == refusal(2, "\"missing\": no such file or folder")
    expect bytes_of("scan.fso") == good

    var flipped = copy good
    flipped[flipped.size - 6] ^= 1
    command = "decompress - -o scan.xyz"
    expect run_command(command, input: flipped) == refusal(1, "the compressed scan is damaged")
    expect run_command(command, input: good[..good.size - 1])
      == refusal(1, "the compressed scan ends too soon")
    expect run_command(command, input: good + good)
      == refusal(1, "there's more data after the compressed scan")
    expect run_command(command, input: small_scan) == refusal(1, "this isn't a compressed scan")
    expect read_file("scan.xyz") == small_scan
  })
}

test "a block that claims to be huge takes no memory" with scenarios {
  with_small_scan(() => {
    write_file("huge.fso", bytes_of("scan.fso")[..68] + (u64(1) << 47).le_bytes())
    expect run_command("decompress huge.fso") == refusal(1, "the compressed scan ends too soon")
  })
}

const newline_warning =
  "octscan: warning: the last line's newline is missing, so the scan may be cut short\n"

test "a scan that stops in the middle of a line gets a warning, and the same file" with scenarios {
  with_small_scan(() => {
    expect run_command("compress - -o whole.fso", input: "1 2 12345\n1 2 12\n") == CommandResult {}
    expect run_command("compress - -o cut.fso", input: "1 2 12345\n1 2 12")
      == CommandResult { stderr: newline_warning }
    expect bytes_of("cut.fso") == bytes_of("whole.fso")

    write_file("october.xyz", october.trim_end())
    expect run_command("compress october.xyz -o october.fso")
      == CommandResult { stderr: newline_warning }
  })
}

test "wherever a scan is cut, it's refused, or warned of, or has only whole lines" (
  points: List<Point>,
  blanks: List<u8>,
  cut: u16,
) with scenarios {
  set_time_limit(120s)
  whole = points.flat_map(p => xyz.format([p], blank_text(blanks) + ['\n']))
  start = whole[..whole.size - cut % (whole.size + 1)]
  last_words = start.cut_last('\n').1 else start
  numbers = last_words.words().map(word => word.to_int())

  // A large file is read in another way.
  text = concat([each("", "\u{feff}", " ".repeat(1 << 18) + "\n"), start])
  with_small_scan(() => {
    write_file("cut.xyz", text)
    result = run_command("compress {each("cut.xyz", "-")} -o cut.fso", input: text)
    match numbers {
      [] => expect result == CommandResult {}
      [some(_), some(_), some(_)] => expect result == CommandResult { stderr: newline_warning }
      else => {
        line = text.count(byte => byte == '\n') + 1
        expect result == refusal(1, "line {line}: expected three integers that each fit in 64 bits")
      }
    }
  })
}

test "a scan that can't be saved gives no warning" with scenarios {
  with_small_scan(() => {
    expect run_command("compress - -o missing/out", input: "1 2 3")
      == refusal(2, "\"missing/out\": no such file or folder")
  })
}
