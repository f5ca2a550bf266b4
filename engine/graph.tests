import /tests/helpers { links_of }

test "a directed link leads one way" {
  graph = Graph.directed(4, links_of([(3, 1), (0, 1), (2, 1), (0, 1)]))
  expect graph.node_count == 4 and graph.link_count == 4
  expect graph.predecessors(1) == [0, 0, 2, 3] and graph.successors(1).is_empty()
  expect graph.successors(0) == [1, 1] and graph.predecessors(0).is_empty()
}

test "an undirected link leads both ways" {
  graph = Graph.undirected(3, links_of([(1, 2), (0, 1), (1, 1)]))
  expect graph.link_count == 6
  expect graph.predecessors(1) == [0, 1, 1, 2] and graph.successors(1) == [0, 1, 1, 2]
  expect graph.predecessors(0) == [1] and graph.successors(2) == [1]
}

test "the first link that leaves the graph is refused" {
  links = links_of([(0, 1), each((2, 0), (0, 2)), (9, 9)])
  expect Graph.directed(2, links) fails :bad_link(1, _)
  expect Graph.undirected(2, links) fails :bad_link(1, _)
  expect "{GraphError.bad_link(2, links[2])}"
    == "link 2, from 9 to 9, names a node that isn't in the graph"
}

test "a node count has to fit in 32 bits" {
  expect Graph.directed(-1, []) fails :bad_node_count(-1)
  expect Graph.undirected(1 << 32, []) fails :bad_node_count(0x1_0000_0000)
  expect "{GraphError.bad_node_count(-1)}" == "a graph has 0 to 4294967295 nodes, not -1"
  expect Graph.directed(0, []).node_count == 0
}
