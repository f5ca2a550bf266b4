// Bounded searches, as a program that imports the package sees them.
import frontier { Bounds, Direction, Graph, HopLimit, Link, Node, search, search_within }

// A step pulls when its frontier's nodes and links come to 5 or more.
fn town() -> Graph {
  pairs: List<(Node, Node)> = [
    (0, 1),
    (0, 2),
    (1, 3),
    (2, 3),
    (2, 4),
    (3, 5),
    (4, 5),
    (4, 6),
    (5, 7),
  ]
  Graph.directed(80, pairs.map(((from, to)) => Link { from, to }))
}

test "with no bounds, or a limit that it never meets, a search ends with nothing left" {
  answer = match each(0..4) {
    0 => search(town(), [0])
    1 => search_within(town(), [0], Bounds {})
    2 => search_within(town(), [0], Bounds { max_hops: 5 })
    else => search_within(town(), [0], Bounds { max_hops: Int.max_value() })
  }

  expect answer.reached() == [0, 1, 2, 3, 4, 5, 6, 7] and answer.level_sizes == [1, 2, 2, 2, 1]
  expect answer.directions == [:push, :pull, :pull, :push, :push]
  expect answer.ending == :nothing_left and answer.nearest_target is none
}

test "a search ends at its limit, even if nothing lies beyond" {
  answer = search_within(town(), [0], Bounds { max_hops: 4 })
  expect answer.reached() == [0, 1, 2, 3, 4, 5, 6, 7] and answer.level_sizes == [1, 2, 2, 2, 1]
  expect answer.directions == [:push, :pull, :pull, :push] and answer.ending == :at_limit
}

test "a node past the limit has no distance, parent or path" {
  answer = search_within(town(), [4, 0], Bounds { max_hops: 1 })
  expect answer.reached() == [0, 4, 1, 2, 5, 6] and answer.level_sizes == [2, 4]
  expect answer.directions == [:pull] and answer.ending == :at_limit
  expect answer.distance(3) is none and answer.parent(3) is none and answer.path_to(3) is none
}

test "a limit of 0 reaches just the starts, and there's no lower one" {
  answer = search_within(town(), [0], Bounds { max_hops: 0 })
  expect answer.reached() == [0] and answer.directions.is_empty() and answer.ending == :at_limit
  expect HopLimit.of(-1) is none
}

test "with no starts there's nothing left, whatever the limit" {
  answer = search_within(town(), [], Bounds { max_hops: 0 })
  expect answer.reached().is_empty() and answer.level_sizes.is_empty()
  expect answer.directions.is_empty() and answer.ending == :nothing_left
}

test "the nearest target is the lowest in the first level that holds one, which is whole" {
  limits: [HopLimit?; 2] = [none, 3]
  answer =
    search_within(town(), [0], Bounds { max_hops: limits[each(0..2)], targets: [7, 6, 5, 6] })
  expect answer.ending == :found_target and answer.nearest_target == 5
  expect answer.path_to(5) == [0, 1, 3, 5] and answer.level_sizes == [1, 2, 2, 2]
  expect answer.directions == [:push, :pull, :pull]
  expect answer.distance(6) == 3 and answer.distance(7) is none
}

test "a target past the limit isn't found" {
  answer = search_within(town(), [0], Bounds { max_hops: 2, targets: [7, 6, 5, 6] })
  expect answer.ending == :at_limit and answer.nearest_target is none
  expect answer.level_sizes == [1, 2, 2]
}

test "a start can be the target" {
  answer = search_within(town(), [4, 0], Bounds { targets: [1, 4] })
  expect answer.ending == :found_target and answer.nearest_target == 4 and answer.distance(4) == 0
  expect answer.reached() == [0, 4] and answer.directions.is_empty()
}
