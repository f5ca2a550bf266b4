// Searches with a cap on their nodes, as a program that imports the package sees them.
import frontier { Answer, Bounds, Direction, Graph, NodeCap, search_within }
import ./helpers { chain, town }

fn expect_no_room(answer: Answer) {
  expect answer.reached() == [] and answer.level_sizes == [] and answer.directions == []
  expect answer.distance(0) is none and answer.parent(0) is none and answer.path_to(0) is none
  expect answer.ending == :at_limit and answer.nearest_target is none
}

test "a search takes no step once its cap is used up" {
  answer = search_within(town(), [0], Bounds {}, max_nodes: 5)
  expect answer.reached() == [0, 1, 2, 3, 4] and answer.level_sizes == [1, 2, 2]
  expect answer.directions == [:push, :pull] and answer.ending == :at_limit
  expect answer.path_to(3) == [0, 1, 3]
  expect answer.distance(5) is none and answer.parent(5) is none and answer.path_to(5) is none
}

test "a search ends at its cap, even if nothing lies beyond" {
  answer = search_within(town(), [0], Bounds {}, max_nodes: 8)
  expect answer.reached() == [0, 1, 2, 3, 4, 5, 6, 7] and answer.ending == :at_limit
  expect answer.directions == [:push, :pull, :pull, :push]
}

test "a cap of 1 reaches just the start" {
  answer = search_within(town(), [0], Bounds {}, max_nodes: 1)
  expect answer.reached() == [0] and answer.directions.is_empty() and answer.ending == :at_limit
}

test "a cap with room to spare changes nothing" {
  answer =
    search_within(town(), [0], Bounds {}, max_nodes: each(9, 1_000_000_000_000, Int.max_value()))
  expect answer.reached() == [0, 1, 2, 3, 4, 5, 6, 7] and answer.ending == :nothing_left
  expect answer.directions == [:push, :pull, :pull, :push, :push]
}

test "there's nothing left if the level that uses up the cap has the last node" {
  graph = Graph.undirected(4, chain(4))
  whole = search_within(graph, [0], Bounds {}, max_nodes: 4)
  expect whole.level_sizes == [1, 1, 1, 1] and whole.directions == [:pull, :pull, :pull]
  expect whole.ending == :nothing_left

  cut = search_within(graph, [0], Bounds {}, max_nodes: 3)
  expect cut.level_sizes == [1, 1, 1] and cut.directions == [:pull, :pull]
  expect cut.ending == :at_limit
}

test "each start counts once toward a cap" {
  two = search_within(town(), [4, 0, 4], Bounds {}, max_nodes: 2)
  expect two.reached() == [0, 4] and two.directions.is_empty() and two.ending == :at_limit

  six = search_within(town(), [4, 0, 4], Bounds {}, max_nodes: 6)
  expect six.reached() == [0, 4, 1, 2, 5, 6] and six.level_sizes == [2, 4]
  expect six.directions == [:pull] and six.ending == :at_limit

  empty = search_within(town(), [], Bounds {}, max_nodes: 1)
  expect empty.level_sizes.is_empty() and empty.ending == :nothing_left
}

test "avoided nodes don't count toward a cap" {
  around = search_within(town(), [0], Bounds { avoided: [3] }, max_nodes: 4)
  expect around.reached() == [0, 1, 2, 4] and around.level_sizes == [1, 2, 1]
  expect around.directions == [:push, :pull] and around.ending == :at_limit

  other = search_within(town(), [0, 4], Bounds { avoided: [0] }, max_nodes: 3)
  expect other.reached() == [4, 5, 6] and other.directions == [:push] and other.ending == :at_limit
}

test "whichever of the hop limit and the cap is met first ends the search" {
  (max_hops, max_nodes) = each((1, 7), (4, 3))
  ways: [Direction?; 2] = [none, :pull]
  for only in ways {
    answer = search_within(town(), [0], Bounds { max_hops }, only, max_nodes)
    expect answer.reached() == [0, 1, 2] and answer.ending == :at_limit
    expect answer.directions == [only else :push]
  }
}

test "a target is found in the level that uses up the cap, but not past it" {
  found = search_within(town(), [0], Bounds { targets: [7, 6, 5] }, max_nodes: 7)
  expect found.ending == :found_target and found.nearest_target == 5
  expect found.level_sizes == [1, 2, 2, 2]

  short = search_within(town(), [0], Bounds { targets: [7, 6, 5] }, max_nodes: 5)
  expect short.ending == :at_limit and short.nearest_target is none
  expect short.level_sizes == [1, 2, 2]
}

test "a level that doesn't fit is left out with its targets, but its step is listed" {
  answer = search_within(town(), [0], Bounds { targets: [5] }, max_nodes: 6)
  expect answer.reached() == [0, 1, 2, 3, 4] and answer.level_sizes == [1, 2, 2]
  expect answer.directions == [:push, :pull, :pull]
  expect answer.ending == :at_limit and answer.nearest_target is none
  expect answer.distance(5) is none and answer.parent(5) is none and answer.path_to(5) is none
}

test "a target isn't found in a level that only partly fits" {
  answer = search_within(town(), [0], Bounds { targets: [3] }, max_nodes: 4)
  expect answer.reached() == [0, 1, 2] and answer.directions == [:push, :pull]
  expect answer.ending == :at_limit and answer.nearest_target is none
}

test "if the starts don't fit, nothing is reached" {
  expect_no_room(search_within(town(), [4, 0], Bounds { targets: [0] }, max_nodes: 1))
}

test "0 is a cap, and there's no lower one" {
  expect NodeCap.of(0) == 0 and NodeCap.of(-1) is none
  expect_no_room(search_within(town(), [0], Bounds {}, max_nodes: NodeCap.of(0)))
  expect_no_room(search_within(town(), [0], Bounds {}, max_nodes: 0))
}

// Only the largest of these is searched in the hash table.
test "a cap of 0 has no room for a start, whatever the graph and the other bounds" {
  for graph in [town(), town(20_000), Graph.directed(1, [])] {
    expect_no_room(search_within(graph, [0], Bounds {}, max_nodes: 0))
    expect_no_room(search_within(graph, [0], Bounds { targets: [0] }, max_nodes: 0))
    expect_no_room(search_within(graph, [0], Bounds { max_hops: 0 }, only: :pull, max_nodes: 0))
  }
}

test "with a cap of 0, there's nothing left if there's no start that isn't avoided" {
  graph = town(each(80, 20_000))
  empty = search_within(graph, [], Bounds {}, max_nodes: 0)
  expect empty.reached() == [] and empty.ending == :nothing_left

  avoided = search_within(graph, [0], Bounds { avoided: [0] }, max_nodes: 0)
  expect avoided.reached() == [] and avoided.ending == :nothing_left
}

test "with a cap of 0, a bad node is still refused" {
  expect search_within(town(), [80], Bounds {}, max_nodes: 0) fails :bad_start(80)
  expect search_within(town(), [0], Bounds { targets: [81] }, max_nodes: 0) fails :bad_target(81)
  expect search_within(town(), [0], Bounds { avoided: [82] }, max_nodes: 0) fails :bad_avoided(82)
}

test "searches that share a budget reach nothing once it's used up" {
  var room = 3
  first = search_within(town(), [0], Bounds {}, max_nodes: NodeCap.of(room))
  expect first.reached() == [0, 1, 2] and first.directions == [:push] and first.ending == :at_limit

  room -= first.reached().size
  second = search_within(town(), [4], Bounds {}, max_nodes: NodeCap.of(room))
  expect second.reached() == [] and second.ending == :at_limit
}
