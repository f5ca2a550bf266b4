# A program that may only panic explicitly can test a node against the graph's node count.
cat > src/main.stet <<'STET'
must only panic explicitly

import graphs/frontier { Bounds, Graph, Link, Node }

fn hops(graph: Graph, node: Node) -> u32? {
  if node >= graph.node_count { return none }
  frontier.search(graph, [0]).distance(node)
}

fn hops_within(graph: Graph, node: Node) -> u32? {
  if node >= graph.node_count { return none }
  frontier.search_within(graph, [0], Bounds { max_hops: 1 }).distance(node)
}

fn main() {
  graph = Graph.undirected(4, [Link { from: 0, to: 1 }])
  Console.print("{List.filled_by(6, node => hops(graph, Node(node)) else 9)}")
  Console.print("{List.filled_by(6, node => hops_within(graph, Node(node)) else 9)}")
}
STET

release_without_claims
expect_output "[0, 1, 9, 9, 9, 9]
[0, 1, 9, 9, 9, 9]"
