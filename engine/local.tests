import ./node { Link }

test "it gives up once what it's given and what it follows come to more than its limit" {
  graph = Graph.directed(1000, List.filled_by(999, at => Link { from: Node(at), to: Node(at + 1) }))
  bounds = Bounds { max_hops: 5, targets: [900], avoided: [800, 800] }
  expect search(graph, [0], bounds, none, none, 14)?.level_sizes == [1, 1, 1, 1, 1, 1]
  expect search(graph, [0], bounds, none, none, 13) is none
  expect search(graph, [0], Bounds { ..bounds, max_hops: 0 }, none, none, 3) is none
}
