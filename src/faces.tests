import ./samples

// Looks for each neighbor by its coordinates.
fn plain_faces(cubes: [Key], cube: Key) -> Int {
  (x, y, z) = samples.cell_of(cube)
  others = [
    (x - 1, y, z),
    (x + 1, y, z),
    (x, y - 1, z),
    (x, y + 1, z),
    (x, y, z - 1),
    (x, y, z + 1),
  ]
  cells = cubes.map(samples.cell_of).filter(cell => samples.share_block(cell, (x, y, z)))
  List.filled_by(6, face => Int(cells.has(others[face])) << face).sum()
}

test "faces match a search by coordinates" (seeds: [Int; 3]) {
  var finder = FaceFinder.new()
  for seed in seeds {
    cubes = samples.cubes_at_edges(seed)
    finder.find(cubes)
    expect finder.found.map(faces => Int(faces)) == cubes.map(cube => plain_faces(cubes, cube))
  }
}
