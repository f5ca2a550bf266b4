// Bounded searches, as a program that imports the package sees them.
import frontier {
  Answer, Bounds, Direction, Graph, HopLimit, Link, Node, NodeCap, SearchError, search,
  search_within,
}
import ./helpers { chain, town }

test "with no bounds, or a limit that it never meets, a search ends with nothing left" {
  answer = match each(0..4) {
    0 => search(town(), [0])
    1 => search_within(town(), [0], Bounds {})
    2 => search_within(town(), [0], Bounds { max_hops: 5 })
    else => search_within(town(), [0], Bounds { max_hops: Int.max_value() })
  }

  expect answer.reached() == [0, 1, 2, 3, 4, 5, 6, 7] and answer.level_sizes == [1, 2, 2, 2, 1]
  expect answer.directions == [:push, :pull, :pull, :push, :push]
  expect answer.ending == :nothing_left and answer.nearest_target is none
}

test "a search ends at its limit, even if nothing lies beyond" {
  answer = search_within(town(), [0], Bounds { max_hops: 4 })
  expect answer.reached() == [0, 1, 2, 3, 4, 5, 6, 7] and answer.level_sizes == [1, 2, 2, 2, 1]
  expect answer.directions == [:push, :pull, :pull, :push] and answer.ending == :at_limit
}

test "a node past the limit has no distance, parent or path" {
  answer = search_within(town(), [4, 0], Bounds { max_hops: 1 })
  expect answer.reached() == [0, 4, 1, 2, 5, 6] and answer.level_sizes == [2, 4]
  expect answer.directions == [:pull] and answer.ending == :at_limit
  expect answer.distance(3) is none and answer.parent(3) is none and answer.path_to(3) is none
}

test "a limit of 0 reaches just the starts, and there's no lower one" {
  answer = search_within(town(), [0], Bounds { max_hops: 0 })
  expect answer.reached() == [0] and answer.directions.is_empty() and answer.ending == :at_limit
  expect HopLimit.of(-1) is none
}

test "with no starts there's nothing left, whatever the limit" {
  answer = search_within(town(), [], Bounds { max_hops: 0 })
  expect answer.reached().is_empty() and answer.level_sizes.is_empty()
  expect answer.directions.is_empty() and answer.ending == :nothing_left
}

test "the nearest target is the lowest in the first level that holds one, which is whole" {
  limits: [HopLimit?; 2] = [none, 3]
  answer =
    search_within(town(), [0], Bounds { max_hops: limits[each(0..2)], targets: [7, 6, 5, 6] })
  expect answer.ending == :found_target and answer.nearest_target == 5
  expect answer.path_to(5) == [0, 1, 3, 5] and answer.level_sizes == [1, 2, 2, 2]
  expect answer.directions == [:push, :pull, :pull]
  expect answer.distance(6) == 3 and answer.distance(7) is none
}

test "a target past the limit isn't found" {
  answer = search_within(town(), [0], Bounds { max_hops: 2, targets: [7, 6, 5, 6] })
  expect answer.ending == :at_limit and answer.nearest_target is none
  expect answer.level_sizes == [1, 2, 2]
}

test "a start can be the target" {
  answer = search_within(town(), [4, 0], Bounds { targets: [1, 4] })
  expect answer.ending == :found_target and answer.nearest_target == 4 and answer.distance(4) == 0
  expect answer.reached() == [0, 4] and answer.directions.is_empty()
}

test "a path goes round an avoided node, and the graph is left as it was" {
  graph = town()
  ways: [Direction?; 3] = [none, :push, :pull]
  chosen: List<Direction> = [:push, :pull, :push, :push, :push]
  for only in ways {
    answer = search_within(graph, [0], Bounds { avoided: [3, 3] }, only)
    expect answer.reached() == [0, 1, 2, 4, 5, 6, 7] and answer.level_sizes == [1, 2, 1, 2, 1]
    expect answer.directions == chosen.map(way => only else way)
    expect answer.path_to(7) == [0, 2, 4, 5, 7] and answer.ending == :nothing_left
    expect answer.distance(3) is none and answer.parent(3) is none and answer.path_to(3) is none
  }

  after = search(graph, [0])
  expect after.reached() == [0, 1, 2, 3, 4, 5, 6, 7] and after.level_sizes == [1, 2, 2, 2, 1]
  expect after.directions == [:push, :pull, :pull, :push, :push]
}

test "a target that's avoided or cut off is never found" {
  answer = search_within(town(), [0], Bounds { targets: [5, 6], avoided: [2, 5] })
  expect answer.reached() == [0, 1, 3] and answer.directions == [:push, :push, :push]
  expect answer.ending == :nothing_left and answer.nearest_target is none
}

test "an avoided start isn't a start" {
  answer = search_within(town(), [0, 4], Bounds { targets: [7], avoided: [0] })
  expect answer.reached() == [4, 5, 6, 7] and answer.path_to(7) == [4, 5, 7]

  alone = search_within(town(), [0], Bounds { avoided: [0] })
  expect alone.level_sizes.is_empty() and alone.ending == :nothing_left
}

test "the first bad node is refused, of the starts, then the targets, then the avoided nodes" {
  graph = town()
  expect search_within(graph, [0], Bounds {
    targets: [3, 81, 80],
    avoided: [90],
  }) fails :bad_target(81)

  expect search_within(graph, [0], Bounds { max_hops: 0, avoided: [80] }) fails :bad_avoided(80)
  expect search_within(graph, [80], Bounds { targets: [81], avoided: [80] }) fails :bad_start(80)
  expect "{SearchError.bad_start(80)}" == "the start 80 isn't in the graph"
  expect "{SearchError.bad_target(81)}" == "the target 81 isn't in the graph"
  expect "{SearchError.bad_avoided(80)}" == "the avoided node 80 isn't in the graph"
}

test "there's nothing left once all but the avoided nodes are reached, or a step finds nothing" {
  graph = Graph.undirected(4, chain(4))
  whole = search_within(graph, [0], Bounds { max_hops: 2, avoided: [3, 3] })
  expect whole.level_sizes == [1, 1, 1] and whole.directions == [:pull, :pull]
  expect whole.ending == :nothing_left

  cut = search_within(graph, [0], Bounds { avoided: [2] })
  expect cut.level_sizes == [1, 1] and cut.directions == [:pull, :pull]
  expect cut.ending == :nothing_left
}

test "a search takes no step once its cap is used up" {
  answer = search_within(town(), [0], Bounds {}, max_nodes: 5)
  expect answer.reached() == [0, 1, 2, 3, 4] and answer.level_sizes == [1, 2, 2]
  expect answer.directions == [:push, :pull] and answer.ending == :at_limit
  expect answer.path_to(3) == [0, 1, 3]
  expect answer.distance(5) is none and answer.parent(5) is none and answer.path_to(5) is none
}

test "a cap of 1 reaches just the start" {
  answer = search_within(town(), [0], Bounds {}, max_nodes: 1)
  expect answer.reached() == [0] and answer.directions.is_empty() and answer.ending == :at_limit
}

test "a cap with room to spare changes nothing" {
  answer =
    search_within(town(), [0], Bounds {}, max_nodes: each(9, 1_000_000_000_000, Int.max_value()))
  expect answer.reached() == [0, 1, 2, 3, 4, 5, 6, 7] and answer.ending == :nothing_left
  expect answer.directions == [:push, :pull, :pull, :push, :push]
}

test "a search ends at its cap, even if nothing lies beyond" {
  answer = search_within(town(), [0], Bounds {}, max_nodes: 8)
  expect answer.reached() == [0, 1, 2, 3, 4, 5, 6, 7] and answer.ending == :at_limit
  expect answer.directions == [:push, :pull, :pull, :push]
}

test "each start counts once toward a cap" {
  two = search_within(town(), [4, 0, 4], Bounds {}, max_nodes: 2)
  expect two.reached() == [0, 4] and two.directions.is_empty() and two.ending == :at_limit

  six = search_within(town(), [4, 0, 4], Bounds {}, max_nodes: 6)
  expect six.reached() == [0, 4, 1, 2, 5, 6] and six.level_sizes == [2, 4]
  expect six.directions == [:pull] and six.ending == :at_limit

  empty = search_within(town(), [], Bounds {}, max_nodes: 1)
  expect empty.level_sizes.is_empty() and empty.ending == :nothing_left
}

test "avoided nodes don't count toward a cap" {
  around = search_within(town(), [0], Bounds { avoided: [3] }, max_nodes: 4)
  expect around.reached() == [0, 1, 2, 4] and around.level_sizes == [1, 2, 1]
  expect around.directions == [:push, :pull] and around.ending == :at_limit

  other = search_within(town(), [0, 4], Bounds { avoided: [0] }, max_nodes: 3)
  expect other.reached() == [4, 5, 6] and other.directions == [:push] and other.ending == :at_limit
}

test "a target is found in the level that uses up the cap, but not past it" {
  found = search_within(town(), [0], Bounds { targets: [7, 6, 5] }, max_nodes: 7)
  expect found.ending == :found_target and found.nearest_target == 5
  expect found.level_sizes == [1, 2, 2, 2]

  short = search_within(town(), [0], Bounds { targets: [7, 6, 5] }, max_nodes: 5)
  expect short.ending == :at_limit and short.nearest_target is none
  expect short.level_sizes == [1, 2, 2]
}

test "whichever of the hop limit and the cap is met first ends the search" {
  (max_hops, max_nodes) = each((1, 7), (4, 3))
  ways: [Direction?; 2] = [none, :pull]
  for only in ways {
    answer = search_within(town(), [0], Bounds { max_hops }, only, max_nodes)
    expect answer.reached() == [0, 1, 2] and answer.ending == :at_limit
    expect answer.directions == [only else :push]
  }
}

test "there's nothing left if the level that uses up the cap has the last node" {
  graph = Graph.undirected(4, chain(4))
  whole = search_within(graph, [0], Bounds {}, max_nodes: 4)
  expect whole.level_sizes == [1, 1, 1, 1] and whole.directions == [:pull, :pull, :pull]
  expect whole.ending == :nothing_left

  cut = search_within(graph, [0], Bounds {}, max_nodes: 3)
  expect cut.level_sizes == [1, 1, 1] and cut.directions == [:pull, :pull]
  expect cut.ending == :at_limit
}

test "a level that doesn't fit is left out with its targets, but its step is listed" {
  answer = search_within(town(), [0], Bounds { targets: [5] }, max_nodes: 6)
  expect answer.reached() == [0, 1, 2, 3, 4] and answer.level_sizes == [1, 2, 2]
  expect answer.directions == [:push, :pull, :pull]
  expect answer.ending == :at_limit and answer.nearest_target is none
  expect answer.distance(5) is none and answer.parent(5) is none and answer.path_to(5) is none
}

test "a target isn't found in a level that only partly fits" {
  answer = search_within(town(), [0], Bounds { targets: [3] }, max_nodes: 4)
  expect answer.reached() == [0, 1, 2] and answer.directions == [:push, :pull]
  expect answer.ending == :at_limit and answer.nearest_target is none
}

test "if the starts don't fit, nothing is reached" {
  answer = search_within(town(), [4, 0], Bounds { targets: [0] }, max_nodes: 1)
  expect answer.reached().is_empty() and answer.level_sizes.is_empty()
  expect answer.directions.is_empty() and answer.distance(0) is none
  expect answer.ending == :at_limit and answer.nearest_target is none
}

test "searches that share a budget reach nothing once it's used up" {
  var room = 3
  first = search_within(town(), [0], Bounds {}, max_nodes: NodeCap.of(room))
  expect first.reached() == [0, 1, 2] and first.directions == [:push] and first.ending == :at_limit

  room -= first.reached().size
  second = search_within(town(), [4], Bounds {}, max_nodes: NodeCap.of(room))
  expect second.reached() == [] and second.ending == :at_limit
}

fn expect_no_room(answer: Answer) {
  expect answer.reached() == [] and answer.level_sizes == [] and answer.directions == []
  expect answer.distance(0) is none and answer.parent(0) is none and answer.path_to(0) is none
  expect answer.ending == :at_limit and answer.nearest_target is none
}

test "0 is a cap, and there's no lower one" {
  expect NodeCap.of(0) == 0 and NodeCap.of(-1) is none
  expect_no_room(search_within(town(), [0], Bounds {}, max_nodes: NodeCap.of(0)))
  expect_no_room(search_within(town(), [0], Bounds {}, max_nodes: 0))
}

// Only the largest of these is searched in the hash table.
test "a cap of 0 has no room for a start, whatever the graph and the other bounds" {
  for graph in [town(), town(20_000), Graph.directed(1, [])] {
    expect_no_room(search_within(graph, [0], Bounds {}, max_nodes: 0))
    expect_no_room(search_within(graph, [0], Bounds { targets: [0] }, max_nodes: 0))
    expect_no_room(search_within(graph, [0], Bounds { max_hops: 0 }, only: :pull, max_nodes: 0))
  }
}

test "with a cap of 0, there's nothing left if there's no start that isn't avoided" {
  graph = town(each(80, 20_000))
  empty = search_within(graph, [], Bounds {}, max_nodes: 0)
  expect empty.reached() == [] and empty.ending == :nothing_left

  avoided = search_within(graph, [0], Bounds { avoided: [0] }, max_nodes: 0)
  expect avoided.reached() == [] and avoided.ending == :nothing_left
}

test "with a cap of 0, a bad node is still refused" {
  expect search_within(town(), [80], Bounds {}, max_nodes: 0) fails :bad_start(80)
  expect search_within(town(), [0], Bounds { targets: [81] }, max_nodes: 0) fails :bad_target(81)
  expect search_within(town(), [0], Bounds { avoided: [82] }, max_nodes: 0) fails :bad_avoided(82)
}
