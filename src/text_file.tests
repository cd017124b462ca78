import system { FakeDisk }
import ./samples
import ./space { Point }

with Fs, Disk, FileInfo, FileControl = FakeDisk.new()

// Tries both ways of reading.
fn read_text(text: [u8], read_bytes: Size) -> Collector {
  io.save("scan", text)
  input: Input = if each(true, false) {
    :file(io.open("scan"), text.size)
  } else {
    :stream(io.reader("scan"))
  }

  read(input, read_bytes)
}

fn points_in(text: [u8], read_bytes: Size = standard_read_bytes) -> List<Point> {
  read_text(text, read_bytes).finish().flat_map(trail => samples.points_on(trail))
}

test "a scan reads the same in pieces of any size" {
  // The file takes several reads, and one of its lines is longer than a read.
  points = List.filled_by(3000, i => Point { x: i, y: -1_000_000_007 * i, z: 1 << 60 })
  text = xyz.format(points, "\n") + concat(["1 2", " ".repeat(200_000), "3"])
  expect points_in(text, each(1, 70_000, 1 << 23)) == points + [Point { x: 1, y: 2, z: 3 }]
}

test "what's written reads back, wherever it's cut" (points: List<Point>, read_bytes: u8) {
  expect points_in(xyz.format(points, "\n"), Int(read_bytes) + 1) == points
}

test "a bad line has the same number, wherever the text is cut" {
  expect points_in("1 2 3\n\n1 2 3\n\n\n4 5\n4 5 6\nbad\n", each(1..30)) fails xyz.BadLine {
    number: 6,
  }
}

test "a point's missing newline is noticed, wherever the text is cut" {
  (ending, lacks_newline): (Text, Bool) = each(
    ("", true),
    ("\r", true),
    (" ".repeat(200), true),
    ("\n", false),
    ("\r\n \t\r", false),
    ("\n" + " ".repeat(200), false),
  )

  // Many lines that are laid out alike are parsed in another way.
  text = "1 2 345\n".repeat(each(0, 1, 100)) + "1 2 345" + ending
  expect read_text(text, each(1, 2, 7, 8, 9, 4096)).lacks_newline == lacks_newline
}

test "a byte-order mark is skipped, but only at the start" {
  read_bytes = each(1, 2, 100)
  expect points_in("\u{feff}1 2 3\r\n", read_bytes) == [Point { x: 1, y: 2, z: 3 }]
  expect points_in("\n\u{feff}1 2 3\r\n", read_bytes) fails xyz.BadLine { number: 2 }
}
