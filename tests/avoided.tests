// Searches that avoid nodes, as a program that imports the package sees them.
import frontier { Bounds, Direction, Graph, search, search_within }
import ./helpers { chain, links_of, town, town_links }

test "a path goes round an avoided node, and the graph is left as it was" {
  graph = town()
  ways: [Direction?; 3] = [none, :push, :pull]
  chosen: List<Direction> = [:push, :pull, :push, :push, :push]
  for only in ways {
    answer = search_within(graph, [0], Bounds { avoided: [3, 3] }, only)
    expect answer.reached() == [0, 1, 2, 4, 5, 6, 7] and answer.level_sizes == [1, 2, 1, 2, 1]
    expect answer.directions == chosen.map(way => only else way)
    expect answer.path_to(7) == [0, 2, 4, 5, 7] and answer.ending == :nothing_left
    expect answer.distance(3) is none and answer.parent(3) is none and answer.path_to(3) is none
  }

  after = search(graph, [0])
  expect after.reached() == [0, 1, 2, 3, 4, 5, 6, 7] and after.level_sizes == [1, 2, 2, 2, 1]
  expect after.directions == [:push, :pull, :pull, :push, :push]
}

test "an avoided start isn't a start" {
  answer = search_within(town(), [0, 4], Bounds { targets: [7], avoided: [0] })
  expect answer.reached() == [4, 5, 6, 7] and answer.path_to(7) == [4, 5, 7]

  alone = search_within(town(), [0], Bounds { avoided: [0] })
  expect alone.level_sizes.is_empty() and alone.ending == :nothing_left
}

test "there's nothing left once all but the avoided nodes are reached, or a step finds nothing" {
  graph = Graph.undirected(4, chain(4))
  whole = search_within(graph, [0], Bounds { max_hops: 2, avoided: [3, 3] })
  expect whole.level_sizes == [1, 1, 1] and whole.directions == [:pull, :pull]
  expect whole.ending == :nothing_left

  cut = search_within(graph, [0], Bounds { avoided: [2] })
  expect cut.level_sizes == [1, 1] and cut.directions == [:pull, :pull]
  expect cut.ending == :nothing_left
}

test "a repeated link to an avoided node still counts toward the direction" {
  graph = Graph.directed(80, town_links() + links_of([(0, 0), (0, 1)]))
  answer = search_within(graph, [0], Bounds { avoided: [1] })
  expect answer.reached() == [0, 2, 3, 4, 5, 6, 7] and answer.parent(3) == 2
  expect answer.directions == [:pull, :push, :pull, :push, :push]
}
