test "a row has exactly its node's links, however they're batched" (pairs: List<(u8, u8)>) {
  links = pairs.map(((from, to)) => Link { from, to })
  order = each(RowOrder.all)
  rows = Adjacency.new(256, links.size, at => links[at], order, each(1, 3, 1000))
  for node in 0..256 {
    expected = links.filter(link => link.from == node).map(link => link.to)
    expect rows.row(node) == if order is :ascending { expected.sorted() } else { expected }
  }
}

test "a long row in a short last shard is collected from every batch" {
  rows = Adjacency.new(65, 5000, at => Link { from: 64, to: Node(4999 - at) }, :ascending, 7)
  expect rows.row(63).is_empty()
  expect rows.row(64) == List.filled_by(5000, at => Node(at))
}

test "there can be no nodes" {
  rows = Adjacency.new(0, 0, _ => Link { from: 0, to: 0 }, :ascending)
  expect rows.offsets == [0] and rows.neighbors.is_empty()
}
