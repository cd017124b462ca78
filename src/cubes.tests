import random

// Sorted and distinct, in bunches of every tightness.
fn any_items(seed: Int) -> List<u32> {
  var rng = random.new(seed), item = rng.below(2) << 30
  List.filled_by(rng.below(150), _ => {
    item += 1 + rng.below(1 << rng.below(8))
    u32(item)
  })
}

type FewBits = Int where 0 <= it <= 7

test "grouping finds the parents, and listing their parts undoes it" (seed: Int, bits: FewBits) {
  items = any_items(seed)
  low_bits = each(bits, 28)
  var parents = Cubes { keys: [1], occupancies: [1] }, parts: List<Key> = [1]
  parents.group(items, low_bits)
  parents.list_parts(edit parts)
  expect parents.keys == Set.of(items.map(item => item >> low_bits >> 3)).keys()
  expect parts == Set.of(items.map(item => item >> low_bits)).keys()
  expect count(items, low_bits) == parts.size
}

test "an item is lone exactly when no other is in its cube" (seed: Int, bits: FewBits) {
  items = any_items(seed)
  low_bits = each(bits, 31)
  by_cube = items.chunks_by(item => item >> low_bits)

  var lone = List<u32>(), crowded: List<u32> = [1], splits: SplitBits = [1]
  separate(items, low_bits, edit lone, edit crowded, edit splits)
  expect lone == by_cube.filter(cube => cube.size == 1).flat_map(cube => cube.list())
  expect crowded == by_cube.filter(cube => cube.size > 1).flat_map(cube => cube.list())
  expect splits == by_cube.chunks(8).map(eight => {
    u8(List.filled_by(eight.size, k => Int(eight[k].size > 1) << k).sum())
  })

  // The decoder gets the same cubes from the bits.
  all = by_cube.map(cube => cube[0] >> low_bits)
  var lone_cubes = List<Key>(), split = List<Key>()
  separate_by(all, splits, edit lone_cubes, edit split)
  expect lone_cubes == lone.map(item => item >> low_bits)
  expect split == Set.of(crowded.map(item => item >> low_bits)).keys()
}
