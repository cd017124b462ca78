// `preview`, and what `info` says that it needs.
import server/scenarios { CommandResult, run_command }
import ../main { bytes_of, refusal, sorted_lines, with_small_scan }
import ../samples { Shapes }
import ../xyz

test "previews, worked by hand" with scenarios {
  with_small_scan(() => {
    expect run_command("preview scan.fso --depth 0") == CommandResult { stdout: "10 20 -3 16\n" }
    expect run_command("preview scan.fso -d 1").stdout == "10 20 -3 8\n18 20 -3 8\n"
    expect run_command("preview scan.fso -d 3").stdout == "10 20 -3 2\n24 20 -3 2\n"
    expect run_command("preview scan.fso -d {each(4, 5, 1000)}").stdout
      == "10 20 -3 1\n11 20 -3 1\n10 21 -2 1\n25 21 -3 1\n"
    expect run_command("preview scan.fso -d -1").exit_code == 2
  })
}

test "a cube's side can be 2^64" with scenarios {
  with_small_scan(() => {
    wide = "{Int.min_value()} 0 0\n{Int.max_value()} 0 0\n"
    expect run_command("compress - -o wide.fso", input: wide) == CommandResult {}
    expect run_command("preview wide.fso -d 0").stdout
      == "-9223372036854775808 0 0 18446744073709551616\n"
  })
}

// The number of bytes that `info` gives for each depth.
fn preview_sizes(name: Str) -> List<Int> {
  report = run_command("info {name}").stdout
  depth_lines = report.lines().filter(line => line.starts_with("depth"))
  depth_lines.map(line => line.words().list()[4].to_int() else panic("no size in {line}"))
}

test "a preview is right, and needs just the bytes that info says" (shapes: Shapes, depth: u8)
    with scenarios {
  points = samples.points_of(shapes)
  (corners, side) = samples.plain_preview(points, depth)
  expected = corners.map(p => "{p.x} {p.y} {p.z} {side}").sorted()
  with_small_scan(() => {
    expect run_command("compress - -o new.fso", input: xyz.format(points, "\n")).exit_code == 0
    sizes = preview_sizes("new.fso")
    start = bytes_of("new.fso")[..sizes[min(depth, sizes.size - 1)]]
    result = run_command("preview - -d {depth}", input: start)
    expect result.exit_code == 0 and sorted_lines(result.stdout) == expected
    expect run_command("preview - -d {depth}", input: start[..start.size - 1])
      == refusal(1, "the compressed scan ends too soon")
  })
}

test "info describes the scan" with scenarios {
  with_small_scan(() => {
    lines = sorted_lines(run_command("info scan.fso").stdout)
    expect lines.size == 9
    expect lines.has("points 5") and lines.has("lowest 10 20 -3") and lines.has("highest 25 21 -2")
    expect lines.has("depth 0: side 16, 68 bytes")
    expect lines.has("all points: {bytes_of("scan.fso").size} bytes")
  })
}
