import frontier { Link, search, search_within }

test "it accepts only the answer that's cut off in the right place" {
  chain = Graph.directed(5, List.filled_by(4, at => Link { from: Node(at), to: Node(at + 1) }))
  all_bounds = [
    Bounds {},
    Bounds { max_hops: 2 },
    Bounds { targets: [2, 3] },
    Bounds { targets: [3] },
  ]
  (asked, checked) = (each(0..4), each(0..4))
  answer = search_within(chain, [0], all_bounds[asked])
  expect is_cut_from(answer, search(chain, [0]), all_bounds[checked]) == (asked == checked)
}

test "it accepts only the answer that has all the levels that fit its cap" {
  chain = Graph.directed(5, List.filled_by(4, at => Link { from: Node(at), to: Node(at + 1) }))
  (asked, checked) = (each(0..=5), each(0..=5))
  answer = search_within(chain, [0], Bounds {}, max_nodes: asked)
  expect is_cut_from(answer, search(chain, [0]), Bounds {}, checked) == (asked == checked)
}
