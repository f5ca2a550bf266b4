import ./word { Word }

test "a cell gives back its distance and parent" (link: Link, spare: u32, distance: u32) {
  node_count = min(Int(max(link.from, link.to)) + 1 + spare, 0xffff_ffff)
  span = max(link.from, link.to) - min(link.from, link.to)
  narrow = Layout.narrow(node_count, span, 32)
  wide = widen(unreached(0, narrow)).layout
  for layout in [narrow, wide] {
    if max(link.from, link.to) < node_count and layout.holds(distance) {
      cell = layout.cell(layout.stamp<u64>(distance), link)
      expect layout.distance(cell) == distance
      expect layout.parent(link.to, cell) == if distance == 0 { none } else { link.from }
      expect layout.top_rank == wide.top_rank or cell <= 0xffff_ffff
    }
  }

  expect wide.holds(node_count - 1)
}

test "a cell keeps the nearest offer, and then the lowest parent" (offers: List<(u8, u8)>) {
  layout = Layout.narrow(each(256, 1000), 255, 32)
  var cell: u32 = 0
  for at, (distance, from) in offers {
    is_first = offer(edit cell, layout.cell(layout.stamp<u32>(distance), Link { from, to: 100 }))
    expect is_first == (at == 0)
  }

  best = offers.min()
  expect layout.distance(cell) == best.map(((distance, _)) => u32(distance))
  if best is some((distance, from)) and distance > 0 { expect layout.parent(100, cell) == from }
}

test "where the anchor moves, a cell rises with its link's step" (step: i8) {
  layout = Layout.narrow(1000, 128, 32)
  stamp = layout.stamp<u32>(5)
  no_step = layout.cell(stamp, Link { from: 0, to: 0 })
  expect layout.is_relative()
  expect no_step.plus(step) == layout.cell(stamp, Link { from: 500, to: Node(500 + Int(step)) })
}

test "short links leave more bits for the distance" {
  expect Layout.narrow(25_000_000, 24_000_000, 32).top_rank == 127
  expect Layout.narrow(65_000_000, 8191, 32).top_rank == 262_143
  expect not Layout.narrow(0xffff_ffff, 0xffff_fffe, 32).holds(0)
}

test "widening keeps what was found" {
  var narrow = unreached(3, Layout.narrow(3, 2, 4))
  _ = offer(edit narrow.cells[1], narrow.layout.cell(narrow.layout.stamp<u32>(2), Link {
    from: 2,
    to: 1,
  }))

  expect not narrow.layout.holds(3)

  Sheet { layout, cells } = widen(narrow)
  expect cells[..3].map(cell => layout.distance(cell)) == [none, 2, none]
  expect layout.parent(1, cells[1]) == 2
}
