import /tests/helpers { links_of }

test "a row has exactly its node's links, however they're batched" (pairs: List<(u8, u8)>) {
  links = links_of(pairs.map(((from, to)) => (Node(from), Node(to))))
  kind = each(RowKind.all)
  limits = each(Limits {}, Limits { links_per_bucket: 1, batches_at_once: 2, max_narrow_offset: 9 })
  rows = Adjacency.new(256, links, kind, limits)
  for node in 0..256 {
    successors = links.filter(link => link.from == node).map(link => link.to)
    predecessors = links.filter(link => link.to == node).map(link => link.from)
    expect rows.row(node) == match kind {
      :successors => successors
      :predecessors => predecessors.sorted()
      :both => (successors + predecessors).sorted()
    }
  }
}

test "a long row in a short last bucket is collected from every batch" {
  links = List.filled_by(5000, at => Link { from: Node(4999 - at), to: 5056 })
  limits = Limits { links_per_bucket: 1, batches_at_once: 11, max_narrow_offset: each(4999, 5000) }
  rows = Adjacency.new(5057, links, :predecessors, limits)
  expect rows.row(5055).is_empty()
  expect rows.row(5056) == List.filled_by(5000, at => Node(at))
  expect (rows.offsets is :wide(_)) == (limits.max_narrow_offset < 5000)
}

test "the network sorts a short row" (four: [Node; 4]) {
  size = each(0..=4)
  var sorted = [Node(0); 4]
  sort_first(size, four, edit sorted)
  expect sorted[..size] == four[..size].sorted()
}

test "there can be no nodes" {
  rows = Adjacency.new(0, [], :both)
  expect rows.offsets == :narrow([0]) and rows.neighbors.is_empty()
}
