// Why the stand-ins tell the upper levels all that the scan's own points would.
part of compressor

spec fn is_in_any(offset: Offset, scan: Bricks, some_bricks: [Brick]) -> Bool {
  any brick in some_bricks { scan.holds(brick, offset) }
}

spec fn are_stand_ins(positions: [Offset], scan: Bricks, some_bricks: [Brick]) -> Bool {
  morton.is_sorted(positions, brick_bits)
    and (every position in positions {
      scan.scanned.has(position) and is_in_any(position, scan, some_bricks)
    })
    and every offset in scan.scanned {
      if is_in_any(offset, scan, some_bricks) {
        encoder.is_stood_for(offset, positions, scan.scanned, brick_bits)
      }
    }
}

proof fn joins_stand_ins(a: [Offset], b: [Offset], scan: Bricks, first: [Brick], second: [Brick]) {
  require are_stand_ins(a, scan, first),
    are_stand_ins(b, scan, second),
    scan.has_in_order(first + second)
  claim are_stand_ins(a + b, scan, first + second)

  prove every p: Offset {
    every q: Offset {
      if is_in_any(p, scan, first) and is_in_any(q, scan, second) {
        p != q and morton.is_in_order(p, q, brick_bits, 64)
      }
    }
  } by {
    if first.find_where(brick => scan.holds(brick, p)) is some(i)
        and second.find_where(brick => scan.holds(brick, q)) is some(j) {
      bricks.bricks_order_positions(scan, first[i], second[j], p, q)
    }
  }
}

proof fn joins_groups(by_group: [List<Offset>], scan: Bricks, groups: [[Brick]]) {
  require scan.has_in_order(groups.flat_map(group => group)), by_group.size == groups.size
  require every i in 0..groups.size { are_stand_ins(by_group[i], scan, groups[i]) }
  decreases groups.size
  claim are_stand_ins(by_group.flat_map(list => list), scan, groups.flat_map(group => group))

  if groups.size > 0 {
    spec last = groups.size - 1
    spec earlier = groups[..last].flat_map(group => group)
    joins_groups(by_group[..last], scan, groups[..last])
    joins_stand_ins(
      by_group[..last].flat_map(list => list),
      by_group[last],
      scan,
      earlier,
      groups[last],
    )
  }
}
