// Searches with a hop limit, as a program that imports the package sees them.
import frontier { Bounds, HopLimit, search_within }
import ./helpers { town }

test "a search ends at its limit, even if nothing lies beyond" {
  answer = search_within(town(), [0], Bounds { max_hops: 4 })
  expect answer.reached() == [0, 1, 2, 3, 4, 5, 6, 7] and answer.level_sizes == [1, 2, 2, 2, 1]
  expect answer.directions == [:push, :pull, :pull, :push] and answer.ending == :at_limit
}

test "a node past the limit has no distance, parent or path" {
  answer = search_within(town(), [4, 0], Bounds { max_hops: 1 })
  expect answer.reached() == [0, 4, 1, 2, 5, 6] and answer.level_sizes == [2, 4]
  expect answer.directions == [:pull] and answer.ending == :at_limit
  expect answer.distance(3) is none and answer.parent(3) is none and answer.path_to(3) is none
}

test "a limit of 0 reaches just the starts, and there's no lower one" {
  answer = search_within(town(), [0], Bounds { max_hops: 0 })
  expect answer.reached() == [0] and answer.directions.is_empty() and answer.ending == :at_limit
  expect HopLimit.of(-1) is none
}

test "with no starts there's nothing left, whatever the limit" {
  answer = search_within(town(), [], Bounds { max_hops: 0 })
  expect answer.reached().is_empty() and answer.level_sizes.is_empty()
  expect answer.directions.is_empty() and answer.ending == :nothing_left
}
