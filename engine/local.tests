import ./node { Link }
import /tests/helpers { chain }

test "it gives up once what it's given and what it follows come to more than its limit" {
  graph = Graph.directed(1000, chain(1000))
  bounds = Bounds { max_hops: 5, targets: [900], avoided: [800, 800] }
  expect search(graph, [0], bounds, none, none, 14)?.level_sizes == [1, 1, 1, 1, 1, 1]
  expect search(graph, [0], bounds, none, none, 13) is none
  expect search(graph, [0], Bounds { ..bounds, max_hops: 0 }, none, none, 3) is none
}

test "under a cap, it follows just enough of a hub's links to see that they lead to too much" {
  star = Graph.undirected(1000, List.filled_by(999, at => Link { from: 0, to: Node(at + 1) }))
  bounds = Bounds { avoided: [2] }
  answer = search(star, [1], bounds, none, 10, 15) else panic("it's small")
  expect answer.reached() == [1, 0] and answer.ending == :at_limit
  expect answer.directions == [:push, :pull]
  expect search(star, [1], bounds, none, 10, 14) is none
}

test "links that are repeated, or lead back or to an avoided node, take no room" {
  ends: List<Node> = [0, 1, 1, 2, 3, 3]
  graph = Graph.directed(1000, ends.map(to => Link { from: 0, to }))
  expect search(graph, [0], Bounds { avoided: [2] }, none, 3, 100)?.level_sizes == [1, 2]
}
