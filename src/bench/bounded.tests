import frontier { search, search_within }
import /tests/helpers { chain }

test "it accepts only the answer that's cut off in the right place" {
  graph = Graph.directed(5, chain(5))
  all_bounds = [
    Bounds {},
    Bounds { max_hops: 2 },
    Bounds { targets: [2, 3] },
    Bounds { targets: [3] },
  ]
  (asked, checked) = (each(0..4), each(0..4))
  answer = search_within(graph, [0], all_bounds[asked])
  expect is_cut_from(answer, search(graph, [0]), all_bounds[checked]) == (asked == checked)
}

test "it accepts only the answer that has all the levels that fit its cap" {
  graph = Graph.directed(5, chain(5))
  (asked, checked) = (each(0..=5), each(0..=5))
  answer = search_within(graph, [0], Bounds {}, max_nodes: asked)
  expect is_cut_from(answer, search(graph, [0]), Bounds {}, checked) == (asked == checked)
}
