// One scan's files go through several commands in turn.
import server/scenarios { CommandResult, read_file, run_command }
import ../main { refusal, with_scans }
import ./seasons { no_square_warning }

test "an untidy scan is compressed, read and compared, and outlasts two mistakes" with scenarios {
  slab = "\u{feff}-3 +007 100\r\n\r\n12\t8\t101\r\n  -2 7 100 \r\n12 8 0101\r\n"
  with_scans([("slab", slab)], () => {
    expect run_command("compress - -o slab.fso", input: "1 2 3\n\n4 5 6 255\n")
      == refusal(1, "line 3: expected three integers that each fit in 64 bits")

    expect run_command("decompress slab.fso")
      == CommandResult { stdout: "12 8 101\n12 8 101\n-3 7 100\n-2 7 100\n" }
    expect run_command("preview slab.fso --depth 3")
      == CommandResult { stdout: "-3 7 100 2\n11 7 100 2\n" }
    expect run_command("preview slab.fso --depth 99")
      == CommandResult { stdout: "-3 7 100 1\n-2 7 100 1\n12 8 101 1\n" }
    expect run_command("compare slab.fso slab.fso --cell 10 --within 5,0,15,40")
      == CommandResult { stderr: no_square_warning }

    expect run_command("compress - -o none.fso") == CommandResult {}
    expect run_command("decompress none.fso -o slab.xyz")
      == refusal(1, "the scan is empty, so it won't replace a file that has something in it")
    expect read_file("slab.xyz") == slab
  })
}
