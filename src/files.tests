import system { FakeDisk }

with Fs, Disk, FileInfo, FileControl = FakeDisk.new()

test "a scan reads the same in batches of any size" {
  // The file takes several reads, and one of its lines is longer than a read.
  points = List.filled_by(3000, i => Point { x: i, y: -1_000_000_007 * i, z: 1 << 60 })
  io.save("scan", xyz.format(points, "\n") + concat(["1 2", " ".repeat(200_000), "3"]))
  expect read_points(io.reader("scan"), each(1, 70_000, 1 << 23))
    == points + [Point { x: 1, y: 2, z: 3 }]
}

test "a byte-order mark is skipped" {
  io.save("scan", "\u{feff}1 2 3\r\n")
  expect read_points(io.reader("scan")) == [Point { x: 1, y: 2, z: 3 }]
}
