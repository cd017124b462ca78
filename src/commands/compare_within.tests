// `compare --within` and its warnings, in cases that are worked by hand.
import server/scenarios { CommandResult, read_file, run_command }
import ../main { refusal, with_seasons }
import ./seasons { autumn, cut_warning, june, no_square_warning, october, spring, summary_of }

test "rectangles worked by hand, printed or in a file" with scenarios {
  (arguments, expected): (Str, Text) = each(
    ("0,0,20,20", "0 0 101 96 -5\n0 10 60 59 -1\n10 0 80 83 3\n"),
    ("0,0,20,20 --summary", summary_of([3, 1, 0, 2, 1, 600, 300])),
    ("-10,-10,20,10 --min-points 2 --threshold 4", "-10 0 50 44 -6\n0 0 101 96 -5\n"),
    ("100,100,200,200", ""),
    ("100,100,200,200 --summary", summary_of([0, 0, 0, 0, 0, 0, 0])),
  )
  with_seasons(spring, autumn, () => {
    command = "compare old.fso new.fso --cell 10 --within {arguments}"
    expect run_command(command) == CommandResult { stdout: expected }
    expect run_command("{command} -o out") == CommandResult {}
    expect read_file("out") == expected
  })
}

test "a rectangle that cuts squares gets a warning, which says what was compared" with scenarios {
  (arguments, stdout, stderr): (Str, Text, Text) = each(
    (
      "5,5,35,35",
      "10 10 80 76 -4\n10 20 60 60 0\n20 10 70 73 3\n20 20 50 41 -9\n",
      cut_warning("10,10,30,30"),
    ),
    ("-15,-10,5,0 --summary", summary_of([1, 0, 0, 1, 0, 600, 0]), cut_warning("-10,-10,0,0")),
    ("500,500,600,601", "", cut_warning("500,500,600,600")),
    ("5,0,15,40", "", no_square_warning),
  )
  with_seasons(june, october, () => {
    command = "compare old.fso new.fso --cell 10 --within {arguments}"
    expect run_command(command) == CommandResult { stdout, stderr }
    expect run_command("{command} -o out") == CommandResult { stderr }
    expect read_file("out") == stdout
  })
}

test "a comparison that can't be saved gives no warning" with scenarios {
  with_seasons(june, october, () => {
    within = each("5,5,35,35", "1,1,2,2")
    expect run_command("compare old.fso new.fso --cell 10 --within {within} -o missing/out")
      == refusal(2, "\"missing/out\": no such file or folder")
  })
}

test "a square that the rectangle cuts is left out, even if its points are inside" with scenarios {
  (within, count, stderr): (Str, Int, Text) = each(
    ("-10,0,0,10", 1, ""),
    ("-19,-9,9,19", 1, cut_warning("-10,0,0,10")),
    ("-9,0,0,10", 0, no_square_warning),
    ("-10,1,0,10", 0, no_square_warning),
    ("-10,0,-1,10", 0, no_square_warning),
    ("-10,0,0,9", 0, no_square_warning),
    ("-5,5,-4,6", 0, no_square_warning),
  )
  with_seasons("-5 5 9\n5 5 1\n", "-5 5 7\n-5 -5 1\n", () => {
    command = "compare old.fso new.fso --cell 10 --within {within}"
    expect run_command(command) == CommandResult { stdout: "-10 0 9 7 -2\n".repeat(count), stderr }
    expect run_command("{command} --summary")
      == CommandResult { stdout: summary_of([count, 0, 0, count, 0, 200 * count, 0]), stderr }
  })
}

test "a rectangle has the range of the coordinates, and a square may reach past that"
    with scenarios {
  (low, high) = (Int.min_value(), Int.max_value())
  text = "{low} {low} 1\n0 0 2\n{high - 1} {high - 1} 3\n{high} 0 4\n0 {high} 5\n"
  with_seasons(text, text, () => {
    command = "compare old.fso new.fso --within {low},{low},{high},{high}"
    expect run_command("{command} --cell 1").stdout
      == "{low} {low} 1 1 0\n0 0 2 2 0\n{high - 1} {high - 1} 3 3 0\n"
    edge = 9_223_372_036_000_000_000
    expect run_command("{command} --cell 1000000000") == CommandResult {
      stdout: "0 0 2 2 0\n",
      stderr: cut_warning("{-edge},{-edge},{edge},{edge}"),
    }

    // The nearest multiples don't fit in 64 bits.
    sliver = each("{high - 1},0,{high},10", "0,{low},10,{low + 1}")
    expect run_command("compare old.fso new.fso --cell 10 --within {sliver}")
      == CommandResult { stderr: no_square_warning }
  })
}
