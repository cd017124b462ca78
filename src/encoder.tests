import ./samples
import ./space { Point }
import ./version_1

fn file_of(points: [Point], run_size: u32) -> List<u8> {
  samples.file_bytes(version_1.encode(points, run_size))
}

test "the order of the points doesn't change the file" (shapes: samples.Shapes) {
  points = samples.points_of(shapes)
  expect file_of(points.reversed(), 50) == file_of(points, 50)
}

// A round trip still passes after a change to the model, but rangers' old files wouldn't decode.
test "version 1 of the format hasn't changed" {
  points = samples.points_of([
    :slope(x: 0, y: 0, z: 0, spacing: 2),
    :cluster(x: 9, y: 9, z: 3, seed: 1),
    :repeated(Point { x: -1 << 40, y: 77, z: 5 }, times: 6),
  ])
  bytes = file_of(points, 10)
  expect bytes.size == 933
  expect bytes.load_le32(bytes.size - 4) == 0x07cbdf84  // The last checksum covers every block.
  expect tree.standard_run_size == 262_144
}
