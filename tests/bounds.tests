// What all bounded searches share, as a program that imports the package sees it. Each bound has a
// file of its own too: hop_limit.tests, targets.tests, avoided.tests and cap.tests.
import frontier { Bounds, Direction, Graph, HopLimit, NodeCap, SearchError, search, search_within }
import sim
import tasks
import ./helpers { town, town_links }

test "with no bounds, or a limit that it never meets, a search ends with nothing left" {
  answer = match each(0..4) {
    0 => search(town(), [0])
    1 => search_within(town(), [0], Bounds {})
    2 => search_within(town(), [0], Bounds { max_hops: 5 })
    else => search_within(town(), [0], Bounds { max_hops: Int.max_value() })
  }

  expect answer.reached() == [0, 1, 2, 3, 4, 5, 6, 7] and answer.level_sizes == [1, 2, 2, 2, 1]
  expect answer.directions == [:push, :pull, :pull, :push, :push]
  expect answer.ending == :nothing_left and answer.nearest_target is none
}

test "the first bad node is refused, of the starts, then the targets, then the avoided nodes" {
  graph = town()
  expect search_within(graph, [0], Bounds {
    targets: [3, 81, 80],
    avoided: [90],
  }) fails :bad_target(81)

  expect search_within(graph, [0], Bounds { max_hops: 0, avoided: [80] }) fails :bad_avoided(80)
  expect search_within(graph, [80], Bounds { targets: [81], avoided: [80] }) fails :bad_start(80)
  expect "{SearchError.bad_start(80)}" == "the start 80 isn't in the graph"
  expect "{SearchError.bad_target(81)}" == "the target 81 isn't in the graph"
  expect "{SearchError.bad_avoided(80)}" == "the avoided node 80 isn't in the graph"
}

test "a graph of no nodes has nothing left, and no node to start from" {
  graph = Graph.directed(0, [])
  answer = search_within(graph, [], Bounds { max_hops: 0 }, max_nodes: 0)
  expect answer.reached() == [] and answer.ending == :nothing_left
  expect search_within(graph, [0], Bounds { max_hops: 0 }, max_nodes: 0) fails :bad_start(0)
}

test "finding a target comes before having nothing left, which comes before both limits" {
  graph = Graph.directed(1, [])
  alone = search_within(graph, [0], Bounds { max_hops: 0 }, max_nodes: 1)
  expect alone.reached() == [0] and alone.directions == [] and alone.ending == :nothing_left

  found = search_within(graph, [0], Bounds { max_hops: 0, targets: [0] }, max_nodes: 1)
  expect found.ending == :found_target and found.nearest_target == 0
}

test "the bounds work together, and only the directions depend on the graph's size" {
  node_count = each(80, 20_000)
  graph = Graph.undirected(node_count, town_links())
  bounds = Bounds { targets: [1, 0], avoided: [3] }
  answer = search_within(graph, [7], bounds)
  last_way: Direction = if node_count == 80 { :pull } else { :push }
  expect answer.reached() == [7, 5, 4, 2, 6, 0] and answer.level_sizes == [1, 1, 1, 2, 1]
  expect answer.directions == [:push, :push, :push, last_way]
  expect answer.ending == :found_target and answer.nearest_target == 0
  expect answer.path_to(0) == [7, 5, 4, 2, 0] and answer.distance(1) is none
  expect answer.distances().size == node_count and answer.parents().size == node_count
  expect answer.distances().count(distance => distance is not none) == 6
  expect answer.parents().count(parent => parent is not none) == 5

  capped = search_within(graph, [7], bounds, max_nodes: 4)
  expect capped.reached() == [7, 5, 4] and capped.directions == [:push, :push, :push]
  expect capped.ending == :at_limit and capped.nearest_target is none
}

test "asking a small search's answer about a node outside the graph panics" {
  graph = Graph.undirected(20_000, town_links())
  answer = search_within(graph, [7], Bounds { targets: [1, 0], avoided: [3] })
  sim.allow_panics(1)
  expect tasks.isolated(() => answer.distance(20_000)) fails tasks.StopReport { .. }
}

test "a negative number that's tested and passed straight on bounds nothing" {
  bounds = Bounds { max_hops: HopLimit.of(-1) }
  answer = search_within(town(), [0], bounds, max_nodes: NodeCap.of(-1))
  expect answer.reached() == [0, 1, 2, 3, 4, 5, 6, 7] and answer.ending == :nothing_left
}
