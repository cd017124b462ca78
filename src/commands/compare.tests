// `compare` on a whole site, in cases that are worked by hand.
import server/scenarios { CommandResult, read_file, run_command, write_file }
import ../compressor
import ../main { bytes_of, refusal, with_seasons }
import ../samples
import ../tree
import ./seasons { new_season, old_season, summary_of }

const season_changes =
  "-10 0 51 51 0\n0 0 101 96 -5\n0 10 70 73 3\n10 -10 30 10 -20\n10 0 40 38 -2\n"

test "comparisons worked by hand, printed or in a file" with scenarios {
  strict = "--cell 10 --min-points 2 --threshold 3"
  (arguments, expected): (Text, Text) = each(
    ("old.fso new.fso --cell 10", season_changes),
    ("new.fso old.fso {strict}", "0 0 96 101 5\n0 10 73 70 -3\n"),
    (
      "old.fso new.fso --cell 10 --summary",
      "compared 5\nonly-old 1\nonly-new 1\nlowered 3\nraised 1\nvolume-lost 2700\nvolume-gained 300\n",
    ),
    ("old.fso new.fso {strict} --summary", summary_of([4, 1, 1, 1, 1, 500, 300])),
  )
  with_seasons(old_season, new_season, () => {
    expect run_command("compare {arguments}") == CommandResult { stdout: expected }
    expect run_command("compare {arguments} -o out") == CommandResult {}
    expect read_file("out") == expected
  })
}

test "either scan may be standard input, and both may be one file" with scenarios {
  with_seasons(old_season, new_season, () => {
    expected = CommandResult { stdout: season_changes }
    expect run_command("compare - new.fso --cell 10", input: bytes_of("old.fso")) == expected
    expect run_command("compare old.fso - --cell 10", input: bytes_of("new.fso")) == expected
    expect run_command("compare old.fso old.fso --cell 10 --summary")
      == CommandResult { stdout: summary_of([6, 0, 0, 0, 0, 0, 0]) }
  })
}

test "scans that are empty, or don't overlap, have no changes" with scenarios {
  (old_text, only_old) = each(("", 0), ("0 0 5\n", 1))
  (new_text, only_new) = each(("", 0), ("10 0 9\n0 -1 9\n", 2))
  with_seasons(old_text, new_text, () => {
    expect run_command("compare old.fso new.fso --cell 10") == CommandResult {}
    expect run_command("compare old.fso new.fso --cell 10 --summary")
      == CommandResult { stdout: summary_of([0, only_old, only_new, 0, 0, 0, 0]) }
  })
}

test "a threshold and a number of points can be of any size" with scenarios {
  (low, high, huge) = (Int.min_value(), Int.max_value(), "9".repeat(50))
  with_seasons("{low} {high} {high}\n", "{low} {high} {low}\n", () => {
    command = "compare old.fso new.fso --cell 1000000000"
    expect run_command("{command} --threshold 18446744073709551615").stdout
      == "-9223372037000000000 9223372036000000000 {high} {low} -18446744073709551615\n"
    expect run_command("{command} --threshold 18446744073709551616") == CommandResult {}
    expect run_command("{command} --threshold {huge}") == CommandResult {}
    expect run_command("{command} --min-points {huge}") == CommandResult {}
  })
}

test "a comparison names the input that's bad, and writes nothing" with scenarios {
  with_seasons(old_season, new_season, () => {
    good = bytes_of("new.fso")
    var flipped = copy good
    flipped[flipped.size - 6] ^= 1

    // This one has the right checksums, and is only found out once it's decoded.
    var miscounted = compressor.compress([samples.trail_of(samples.patch(1))])
    miscounted.header = tree.Header { ..miscounted.header, point_count: 1000 }
    forged = samples.file_bytes(miscounted)

    (bytes, message): (List<u8>, Str) = each(
      (flipped, "the compressed scan is damaged"),
      (forged, "the compressed scan is damaged"),
      (copy good[..good.size - 1], "the compressed scan ends too soon"),
      (good + good, "there's more data after the compressed scan"),
      (bytes_of("new.xyz"), "this isn't a compressed scan"),
    )
    write_file("été+2", bytes)
    write_file("out", "an earlier output")
    name = each("./été+2", "-")
    inputs = each("{name} new.fso", "old.fso {name}")
    options = each("", "-o out", "--within -900,-900,-800,-800", "--within 5,5,35,35")
    expect run_command("compare {inputs} --cell 10 {options}", input: bytes)
      == refusal(1, "{name}: {message}")
    expect read_file("out") == "an earlier output"
  })
}
