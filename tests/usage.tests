// These see only what a program that imports the package does.
import frontier { BadStart, Direction, Graph, Link, Node, search }
import ./helpers { links_of, town, town_links }

fn directed(node_count: Int, pairs: [(Node, Node)]) -> Graph {
  Graph.directed(node_count, links_of(pairs))
}

test "it returns distances, paths and level sizes" {
  answer = search(directed(5, [(0, 2), (0, 1), (2, 3), (1, 3), (4, 0)]), [0])
  expect answer.distance(3) == 2 and answer.parent(3) == 1
  expect answer.path_to(3) == [0, 1, 3]
  expect answer.level_sizes == [1, 2, 1]
  expect answer.distance(0) == 0 and answer.parent(0) is none and answer.path_to(0) == [0]
  expect answer.distance(4) is none and answer.parent(4) is none and answer.path_to(4) is none
}

// A queue would reach 5 from 4, since 4's parent comes before 3's.
test "the parent is the lowest predecessor, and not the first to be found" {
  answer = search(directed(6, [(0, 1), (0, 2), (1, 4), (2, 3), (4, 5), (3, 5)]), [0])
  expect answer.path_to(5) == [0, 2, 3, 5]
}

test "a lower predecessor on the same level or a later one isn't the parent" {
  answer = search(directed(4, [(3, 1), (3, 2), (1, 2), (2, 0), (0, 2)]), [3])
  expect answer.parent(2) == 3
}

test "a node is measured from its nearest start, and a repeated start counts once" {
  answer = search(directed(5, [(0, 1), (1, 2), (2, 3), (4, 3), (4, 0)]), [4, 0, 4])
  expect answer.path_to(3) == [4, 3] and answer.parent(0) is none
  expect answer.level_sizes == [2, 2, 1]
}

test "it lists what it reached by distance, and then by number" {
  answer = search(directed(6, [(5, 4), (5, 1), (1, 3), (4, 0), (2, 5)]), [5])
  expect answer.reached() == [5, 1, 4, 0, 3]
}

test "with no starts, nothing is reached" {
  answer = search(directed(2, [(0, 1)]), [])
  expect answer.level_sizes.is_empty() and answer.distances() == [none, none]
  expect search(directed(0, []), []).node_count() == 0
}

test "a start outside the graph is refused" {
  expect search(town(), [0, 81, 80]) fails BadStart { node: 81 }
  expect search(directed(2, [(0, 1)]), [1, 2]) fails BadStart { node: 2 }
  expect "{BadStart { node: 2 }}" == "the start 2 isn't in the graph"
}

test "it pulls while the frontier is large, and pushes before and after" {
  // A chain opens out into a hundred nodes, which all lead to another chain.
  var pairs: List<(Node, Node)> = [(0, 1), (102, 103), (103, 104)]
  for middle in 2..102 { pairs.extend([(1, Node(middle)), (Node(middle), 102)]) }

  answer = search(directed(105, pairs), [0])
  expect answer.level_sizes == [1, 1, 100, 1, 1, 1]
  expect answer.directions == [:push, :pull, :pull, :push, :push]
}

test "the parent is found however many lower predecessors are unreached" {
  start = Node(each(0..19))
  graph = directed(21, List.filled_by(20, from => (Node(from), Node(20))))
  expect search(graph, [19, start], only: each(Direction.all)).parent(20) == start
}

test "a repeated link, or one from a node to itself, changes only the directions" {
  plain = search(town(), [0])
  answer = search(Graph.directed(80, town_links() + links_of([(0, 0), (0, 1)])), [0])
  expect answer.reached() == plain.reached()
  expect answer.distances() == plain.distances() and answer.parents() == plain.parents()
  expect answer.directions == [:pull, :pull, :pull, :push, :push]
}
