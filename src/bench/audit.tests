import /tests/helpers { links_of }

fn accepts(distances: [u32?], parents: [Node?], is_undirected: Bool = false) -> Bool {
  links = links_of([(0, 1), (0, 2), (1, 2), (1, 3), (2, 3), (4, 0)])
  is_right(links, is_undirected, 0, distances, parents)
}

test "it accepts the right answer" {
  expect accepts([0, 1, 1, 2, none], [none, 0, 0, 1, none])
  expect accepts([0, 1, 1, 2, 1], [none, 0, 0, 1, 0], is_undirected: true)
}

test "it rejects a higher parent, a detour, a missed node, an invented one and a late start" {
  expect not accepts([0, 1, 1, 2, none], [none, 0, 0, 2, none])
  expect not accepts([0, 1, 2, 2, none], [none, 0, 1, 1, none])
  expect not accepts([0, 1, 1, 2, none], [none, 0, 0, 1, none], is_undirected: true)
  expect not accepts([0, 1, 1, 2, 3], [none, 0, 0, 1, none])
  expect not accepts([1, 2, 2, 3, none], [none, 0, 0, 1, none])
}
