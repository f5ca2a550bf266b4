// What all bounded searches share, as a program that imports the package sees it. Each bound has a
// file of its own too: hop_limit.tests, targets.tests, avoided.tests and cap.tests.
import frontier { Bounds, SearchError, search, search_within }
import ./helpers { town }

test "with no bounds, or a limit that it never meets, a search ends with nothing left" {
  answer = match each(0..4) {
    0 => search(town(), [0])
    1 => search_within(town(), [0], Bounds {})
    2 => search_within(town(), [0], Bounds { max_hops: 5 })
    else => search_within(town(), [0], Bounds { max_hops: Int.max_value() })
  }

  expect answer.reached() == [0, 1, 2, 3, 4, 5, 6, 7] and answer.level_sizes == [1, 2, 2, 2, 1]
  expect answer.directions == [:push, :pull, :pull, :push, :push]
  expect answer.ending == :nothing_left and answer.nearest_target is none
}

test "the first bad node is refused, of the starts, then the targets, then the avoided nodes" {
  graph = town()
  expect search_within(graph, [0], Bounds {
    targets: [3, 81, 80],
    avoided: [90],
  }) fails :bad_target(81)

  expect search_within(graph, [0], Bounds { max_hops: 0, avoided: [80] }) fails :bad_avoided(80)
  expect search_within(graph, [80], Bounds { targets: [81], avoided: [80] }) fails :bad_start(80)
  expect "{SearchError.bad_start(80)}" == "the start 80 isn't in the graph"
  expect "{SearchError.bad_target(81)}" == "the target 81 isn't in the graph"
  expect "{SearchError.bad_avoided(80)}" == "the avoided node 80 isn't in the graph"
}
