# Either count will do, for any search, and for anything that can be asked about a node.
number=0 calls= expected=
echo 'must only panic explicitly

import graphs/frontier { Bounds, Graph, Link, Node, NodeCap }' > src/main.stet

# Adds a function for each count and search, and expects it to print $2 for the nodes 0 to 5.
ask() {
  for count in 'graph.node_count' 'answer.node_count()'; do
    for search in 'search(graph, [0])' 'search_within(graph, [0], Bounds { max_hops: 1 })' \
      'search_within(graph, [0], Bounds {}, :pull, NodeCap.of(graph.link_count))'; do
      number=$((number + 1))
      calls="$calls
  Console.print(\"{List.filled_by(6, node => ask$number(graph, Node(node)))}\")"
      expected="$expected$2
"
      echo "
fn ask$number(graph: Graph, node: Node) -> Int {
  answer = frontier.$search
  _ = answer
  if node >= $count { return 9 }
  $1
}" >> src/main.stet
    done
  done
}

ask 'answer.distance(node) else 9' '[0, 1, 9, 9, 9, 9]'
ask 'answer.distances()[node] else 9' '[0, 1, 9, 9, 9, 9]'
ask 'answer.parent(node) else 9' '[9, 0, 9, 9, 9, 9]'
ask 'answer.parents()[node] else 9' '[9, 0, 9, 9, 9, 9]'
ask 'answer.path_to(node)?.size else 9' '[1, 2, 9, 9, 9, 9]'
ask 'graph.successors(node).size' '[1, 1, 0, 0, 9, 9]'
ask 'graph.predecessors(node).size' '[1, 1, 0, 0, 9, 9]'
echo "
fn main() {
  graph = Graph.undirected(4, [Link { from: 0, to: 1 }])$calls
}" >> src/main.stet

release_without_claims
expect_output "$(printf %s "$expected")"
