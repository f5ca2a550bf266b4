test "each node is dealt once, in its own stripe" (node_count: u8) {
  stripes = Stripes.new(node_count, each(1, 8, max_lanes))
  var items = List.filled(padded_size(node_count), -1)
  var seen = List.filled(stripes.lane_count, List<Int>())
  stripes.deal(edit items, edit seen, (lane, round, edit own, edit rounds_seen) => {
    own.fill(stripes.number(lane, round))
    rounds_seen.push(round)
  })

  expect items.size >= node_count and seen.all(list => list == [0, 1, 2, 3])
  for node, stripe in items {
    expect stripe == stripes.of(Node(node))
    expect stripes.first(stripe) <= node < stripes.first(stripe + 1)
  }
}

test "the largest graph's last node is in the last stripe" {
  stripes = Stripes.new(0xffff_ffff, each(1, 8, max_lanes))
  expect stripes.of(0xffff_fffe) == stripes.count() - 1
}
