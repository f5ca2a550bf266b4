// Searches for the nearest target, as a program that imports the package sees them.
import frontier { Bounds, HopLimit, search_within }
import ./helpers { town }

test "the nearest target is the lowest in the first level that holds one, which is whole" {
  limits: [HopLimit?; 2] = [none, 3]
  answer =
    search_within(town(), [0], Bounds { max_hops: limits[each(0..2)], targets: [7, 6, 5, 6] })
  expect answer.ending == :found_target and answer.nearest_target == 5
  expect answer.path_to(5) == [0, 1, 3, 5] and answer.level_sizes == [1, 2, 2, 2]
  expect answer.directions == [:push, :pull, :pull]
  expect answer.distance(6) == 3 and answer.distance(7) is none
}

test "a start can be the target" {
  answer = search_within(town(), [4, 0], Bounds { targets: [1, 4] })
  expect answer.ending == :found_target and answer.nearest_target == 4 and answer.distance(4) == 0
  expect answer.reached() == [0, 4] and answer.directions.is_empty()
}

test "a target past the limit isn't found" {
  answer = search_within(town(), [0], Bounds { max_hops: 2, targets: [7, 6, 5, 6] })
  expect answer.ending == :at_limit and answer.nearest_target is none
  expect answer.level_sizes == [1, 2, 2]
}

test "a target that's avoided or cut off is never found" {
  answer = search_within(town(), [0], Bounds { targets: [5, 6], avoided: [2, 5] })
  expect answer.reached() == [0, 1, 3] and answer.directions == [:push, :push, :push]
  expect answer.ending == :nothing_left and answer.nearest_target is none
}
