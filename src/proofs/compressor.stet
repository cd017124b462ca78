// Why the stand-ins tell the upper levels all that the scan's own points would.
part of compressor

spec fn is_in_any(offset: Offset, scan: Bricks, some_bricks: [Brick]) -> Bool {
  any brick in some_bricks { scan.holds(brick, offset) }
}

spec fn are_stand_ins(positions: [Offset], scan: Bricks, some_bricks: [Brick]) -> Bool {
  morton.is_sorted(positions, brick_bits)
    and (every position in positions {
      scan.scanned.has(position) and is_in_any(position, scan, some_bricks)
    })
    and every offset in scan.scanned {
      if is_in_any(offset, scan, some_bricks) {
        encoder.is_stood_for(offset, positions, scan.scanned, brick_bits)
      }
    }
}

proof fn joins_stand_ins(a: [Offset], b: [Offset], scan: Bricks, first: [Brick], second: [Brick]) {
  require are_stand_ins(a, scan, first),
    are_stand_ins(b, scan, second),
    scan.has_in_order(first + second)
  claim are_stand_ins(a + b, scan, first + second)

  prove every p: Offset {
    every q: Offset {
      if is_in_any(p, scan, first) and is_in_any(q, scan, second) {
        p != q and morton.is_in_order(p, q, brick_bits, 64)
      }
    }
  } by {
    if first.find_where(brick => scan.holds(brick, p)) is some(i)
        and second.find_where(brick => scan.holds(brick, q)) is some(j) {
      prove (first + second)[i] == first[i] and (first + second)[first.size + j] == second[j]
      bricks.bricks_order_positions(scan, first[i], second[j], p, q)
    }
  }

  prove every offset: Offset {
    is_in_any(offset, scan, first + second)
      == (is_in_any(offset, scan, first) or is_in_any(offset, scan, second))
  }

  prove every position in a { (a + b).has(position) }
  prove every position in b { (a + b).has(position) }
  prove every offset in scan.scanned {
    if is_in_any(offset, scan, first + second) {
      encoder.is_stood_for(offset, a + b, scan.scanned, brick_bits)
    }
  } by {
    count_of_positive(a, offset)
    count_of_positive(b, offset)
    count_of_concat(a, b, offset)
  }
}

proof fn splits_order(scan: Bricks, first: [Brick], second: [Brick]) {
  require scan.has_in_order(first + second)
  claim scan.has_in_order(first) and scan.has_in_order(second)

  prove every i in 0..first.size { first[i] == (first + second)[i] }
  prove every i in 0..second.size { second[i] == (first + second)[first.size + i] }
}

proof fn groups_are_in_order(scan: Bricks, groups: [[Brick]]) {
  require scan.has_in_order(groups.flat_map(group => group))
  decreases groups.size
  claim every group in groups { scan.has_in_order(group) }

  if groups.size > 0 {
    spec last = groups.size - 1
    splits_order(scan, groups[..last].flat_map(group => group), groups[last])
    groups_are_in_order(scan, groups[..last])
  }
}

proof fn joins_groups(by_group: [List<Offset>], scan: Bricks, groups: [[Brick]]) {
  require scan.has_in_order(groups.flat_map(group => group)), by_group.size == groups.size
  require every i in 0..groups.size { are_stand_ins(by_group[i], scan, groups[i]) }
  decreases groups.size
  claim are_stand_ins(by_group.flat_map(list => list), scan, groups.flat_map(group => group))

  if groups.size > 0 {
    spec last = groups.size - 1
    spec earlier = groups[..last].flat_map(group => group)
    splits_order(scan, earlier, groups[last])
    joins_groups(by_group[..last], scan, groups[..last])
    joins_stand_ins(
      by_group[..last].flat_map(list => list),
      by_group[last],
      scan,
      earlier,
      groups[last],
    )
  }
}

proof fn suit_upper_levels(positions: [Offset], scan: Bricks, all: [Brick], bounds: Bounds) {
  require are_stand_ins(positions, scan, all),
    every offset in scan.scanned { is_in_any(offset, scan, all) }
  claim bounds.depth() <= brick_bits or encoder.stands_for(positions, scan.scanned, brick_bits)
}
