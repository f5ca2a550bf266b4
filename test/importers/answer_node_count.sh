# The answer's node count is enough in a function that didn't make the search.
cat > src/main.stet <<'STET'
must only panic explicitly

import graphs/frontier { Answer, Graph, Link, Node }

fn hops(answer: Answer, node: Node) -> u32? {
  if node >= answer.node_count() { return none }
  answer.distance(node)
}

fn main() {
  answer = frontier.search(Graph.undirected(4, [Link { from: 0, to: 1 }]), [0])
  Console.print("{List.filled_by(6, node => hops(answer, Node(node)) else 9)}")
}
STET

release_without_claims
expect_output "[0, 1, 9, 9, 9, 9]"
