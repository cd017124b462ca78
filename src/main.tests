// These tests run the real main on a simulated machine. Those here are about the command line.
// The rest are in commands/, by subject, and use these helpers.
import server/scenarios { CommandResult, read_file_bytes, run_command }
import ./commands/seasons { autumn, june, new_season, october, old_season, spring, summary_of }

// Three positions that touch, and a stray one that was scanned twice.
pub const small_scan = "10 20 -3\n11 20 -3\n25 21 -3\n10 21 -2\n25 21 -3\n"

// For each name and text, the machine starts with NAME.xyz, and NAME.fso that's made from it.
pub fn with_scans(scans: [(Str, Str)], scene: fn()) {
  paths = scans.map(((name, _)) => "{name}.xyz")
  files = List.filled_by(scans.size, i => (paths[i][..], scans[i].1.bytes))
  scenarios.run(main, autostart: false, files: files, () => {
    for (name, _) in scans {
      expect run_command("compress {name}.xyz -o {name}.fso") == CommandResult {}
    }

    scene()
  })
}

pub fn with_small_scan(scene: fn()) { with_scans([("scan", small_scan)], scene) }

pub fn with_seasons(old_text: Str, new_text: Str, scene: fn()) {
  with_scans([("old", old_text), ("new", new_text)], scene)
}

pub fn bytes_of(name: Str) -> List<u8> { read_file_bytes(name) else panic("{name} is missing") }

pub fn file_names() -> List<Text> {
  scenarios.main_host().edit_disk(disk => disk.files.keys().sorted())
}

pub fn sorted_lines(text: Str) -> List<Text> { text.lines().map(line => "{line}").sorted() }

pub fn blank_text(choices: [u8]) -> List<u8> { choices.map(choice => " \t\r\n".bytes[choice % 4]) }

pub fn refusal(exit_code: Int, message: Str) -> CommandResult {
  CommandResult { exit_code, stderr: "octscan: {message}\n" }
}

test "an option that takes a value is refused if it's given twice" with scenarios {
  comparison = "compare old.fso new.fso --cell 10"
  outs: List<Text> = ["--out a", "--out=b", "-o a", "-ob"]
  (command, name, uses): (Text, Str, List<Text>) = each(
    ("compress old.xyz", "--out", outs),
    ("decompress old.fso", "--out", outs),
    ("preview old.fso -d 1", "--out", outs),
    ("preview old.fso -o a", "--depth", ["--depth 1", "--depth=2", "-d 1", "-d2"]),
    (comparison, "--out", outs),
    ("compare old.fso new.fso", "--cell", ["--cell 10", "--cell=5"]),
    (comparison, "--min-points", ["--min-points 1", "--min-points=2"]),
    (comparison, "--threshold", ["--threshold 0", "--threshold=2"]),
    (comparison, "--within", ["--within 10,10,20,20", "--within=5,5,35,35"]),
  )
  with_seasons(june, october, () => {
    names = file_names()
    for first in uses {
      for second in uses {
        expect run_command("{command} {first} {second}")
          == refusal(2, "{name} was given twice (see --help)")
        expect file_names() == names
      }
    }
  })
}

test "a flag may be given twice" with scenarios {
  with_small_scan(() => {
    expect run_command("compare scan.fso scan.fso --cell 100 --summary --summary")
      == CommandResult { stdout: summary_of([1, 0, 0, 0, 0, 0, 0]) }
  })
}

test "the help has the rectangle" with scenarios {
  with_small_scan(() => {
    expect run_command("compare --help").stdout.contains("--within X1,Y1,X2,Y2")
  })
}

test "a comparison with a wrong command line, or a missing file, exits with 2" with scenarios {
  (arguments, message) = each(
    ("old.fso new.fso", "--cell is needed"),
    ("old.fso new.fso --cell 0", "from 1 to 1,000,000,000"),
    ("old.fso new.fso --cell 1000000001", "from 1 to 1,000,000,000"),
    ("old.fso new.fso --cell 1 --min-points 0", "at least 1"),
    ("old.fso new.fso --cell 1 --threshold -1", "can't be negative"),
    ("old.fso new.fso --cell 1 --threshold 0.5", "--threshold"),
    ("- - --cell 1", "only one of the scans can be -"),
    ("missing new.fso --cell 1", "no such file"),
    ("old.xyz missing --cell 1", "no such file"),
  )
  with_seasons(old_season, new_season, () => {
    result = run_command("compare {arguments}")
    expect result.exit_code == 2 and result.stdout == "" and result.stderr.contains(message)
  })
}

test "a wrong rectangle exits with 2, and the message names the option" with scenarios {
  within = each(
    "20,0,20,10",
    "0,10,20,10",
    "20,0,0,10",
    "0,10,20,0",
    "0,0,20",
    "0,0,20,20,20",
    "0,0,20,20,",
    "0,,20,20",
    "0,0,20,2.5",
    "0,0,20,0x20",
    "0, 0,20,20",
    "0,0,20,20 ",
    "-x,0,20,20",
    "",
    "0,0,9223372036854775808,20",
    "0,-9223372036854775809,20,20",
  )
  with_seasons(spring, autumn, () => {
    result = run_command("compare old.fso new.fso --cell 10 --within '{within}'")
    expect result.exit_code == 2 and result.stdout == "" and result.stderr.contains("--within")
  })
}
