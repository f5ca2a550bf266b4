#!/bin/sh
set -e
# Does what a user does: adds the package to a new project, and releases a program that imports it.
# The other tests are inside the package, where a release asks less of it.

package=$PWD
work=$(mktemp -d)
trap 'rm -r "$work"' EXIT
cd "$work"
stet new . tool empty > /dev/null
stet add "$package" graphs/frontier > /dev/null

# A program with no claims shouldn't have to prove the package's, which takes minutes. With a warm
# cache that wouldn't show in the time.
release() {
  stet release > report.txt 2>&1 || { cat report.txt; exit 1; }
  if grep -E '^Proved +[0-9]+ claim' report.txt; then exit 1; fi
}

awk '/^```stet/ { is_code = 1; next } /^```/ { is_code = 0 } is_code' "$package/README.md" \
  > src/main.stet
release
[ "$(out/main)" = "[0, 1, 3]
[1, 2, 1]
found_target [0, 2, 3]
at_limit [0, 1, 2]" ]

# The same goes for a program that reaches all that the package offers.
cat > src/main.stet <<'STET'
import graphs/frontier { Bounds, Direction, Graph, Link }

fn main() {
  links = [Link { from: 0, to: 1 }, Link { from: 2, to: 1 }]
  for graph in [Graph.directed(3, links), Graph.undirected(3, links)] {
    Console.print("{graph.link_count} {graph.successors(1)} {graph.predecessors(1)}")
    for only in Direction.all {
      answer = frontier.search(graph, [0], only)
      distances = answer.distances().map(hops => hops else 9)
      parents = answer.parents().map(parent => parent else 9)
      Console.print("{distances} {parents} {answer.level_sizes} {answer.directions}")
      Console.print("{answer.distance(2) else 9} {answer.parent(2) else 9} {answer.path_to(2) else []}")
    }

    near = frontier.search_within(graph, [0, 2], Bounds { max_hops: 1, targets: [1], avoided: [0] })
    Console.print("{near.reached()} {near.ending} {near.nearest_target else 9}")
    capped = frontier.search_within(graph, [0, 2], Bounds {}, max_nodes: 2)
    Console.print("{capped.reached()} {capped.ending}")
  }

  // A program may name every field, and then a new one would stop it from building.
  Bounds { max_hops: _, targets: _, avoided: _ } = Bounds {}
}
STET

release
out/main > output.txt
diff - output.txt <<'EOF'
2 [] [0, 2]
[0, 1, 9] [9, 0, 9] [1, 1] [push, push]
9 9 []
[0, 1, 9] [9, 0, 9] [1, 1] [pull, pull]
9 9 []
[2, 1] found_target 1
[0, 2] at_limit
4 [0, 2] [0, 2]
[0, 1, 2] [9, 0, 1] [1, 1, 1] [push, push]
2 1 [0, 1, 2]
[0, 1, 2] [9, 0, 1] [1, 1, 1] [pull, pull]
2 1 [0, 1, 2]
[2, 1] found_target 1
[0, 2] at_limit
EOF

# A claim that main doesn't import is proved by the release, and none of the package's are.
cat > src/main.stet <<'STET'
import graphs/frontier { Graph, Link }
import ./limits { clamp6 }

fn main() {
  graph = Graph.undirected(4, [Link { from: 0, to: 1 }])
  Console.print("{clamp6(frontier.search(graph, [0]).level_sizes.size)}")
}
STET

echo 'pub fn clamp6(n: Int) -> Int { min(n, 6) }' > src/limits.stet
cat > src/laws.stet <<'STET'
import ./limits

claim every n: Int { limits.clamp6(n) <= 6 }
STET

stet release > report.txt 2>&1 || { cat report.txt; exit 1; }
grep '^Proved  *1 claim ' report.txt
[ "$(out/main)" = 2 ]

echo 'pub fn clamp6(n: Int) -> Int { min(n, 7) }' > src/limits.stet
if stet release > report.txt 2>&1; then exit 1; fi
grep 'the claim at src/laws.stet:3 is false' report.txt
rm src/laws.stet

# A `where` that the compiler proves costs nothing either, and nor does a claim that's only tested.
cat > src/limits.stet <<'STET'
must only panic explicitly

pub type AtMostSix = Int where it <= 6

pub fn clamp6(n: Int) -> AtMostSix {
  tested claim result <= n

  min(n, 6)
}
STET

release
[ "$(out/main)" = 2 ]

# A program that may only panic explicitly can test a node against the graph's node count.
rm src/limits.stet
cat > src/main.stet <<'STET'
must only panic explicitly

import graphs/frontier { Bounds, Graph, Link, Node }

fn hops(graph: Graph, node: Node) -> u32? {
  if node >= graph.node_count { return none }
  frontier.search(graph, [0]).distance(node)
}

fn hops_within(graph: Graph, node: Node) -> u32? {
  if node >= graph.node_count { return none }
  frontier.search_within(graph, [0], Bounds { max_hops: 1 }).distance(node)
}

fn main() {
  graph = Graph.undirected(4, [Link { from: 0, to: 1 }])
  Console.print("{List.filled_by(6, node => hops(graph, Node(node)) else 9)}")
  Console.print("{List.filled_by(6, node => hops_within(graph, Node(node)) else 9)}")
}
STET

release
[ "$(out/main)" = "[0, 1, 9, 9, 9, 9]
[0, 1, 9, 9, 9, 9]" ]

# Either count will do, for any search, and for anything that can be asked about a node.
number=0 calls= expected=
echo 'must only panic explicitly

import graphs/frontier { Bounds, Graph, Link, Node, NodeCap }' > src/main.stet

# Adds a function for each count and search, and expects it to print $2 for the nodes 0 to 5.
ask() {
  for count in 'graph.node_count' 'answer.node_count()'; do
    for search in 'search(graph, [0])' 'search_within(graph, [0], Bounds { max_hops: 1 })' \
      'search_within(graph, [0], Bounds {}, :pull, NodeCap.of(graph.link_count))'; do
      number=$((number + 1))
      calls="$calls
  Console.print(\"{List.filled_by(6, node => ask$number(graph, Node(node)))}\")"
      expected="$expected$2
"
      echo "
fn ask$number(graph: Graph, node: Node) -> Int {
  answer = frontier.$search
  _ = answer
  if node >= $count { return 9 }
  $1
}" >> src/main.stet
    done
  done
}

ask 'answer.distance(node) else 9' '[0, 1, 9, 9, 9, 9]'
ask 'answer.distances()[node] else 9' '[0, 1, 9, 9, 9, 9]'
ask 'answer.parent(node) else 9' '[9, 0, 9, 9, 9, 9]'
ask 'answer.parents()[node] else 9' '[9, 0, 9, 9, 9, 9]'
ask 'answer.path_to(node)?.size else 9' '[1, 2, 9, 9, 9, 9]'
ask 'graph.successors(node).size' '[1, 1, 0, 0, 9, 9]'
ask 'graph.predecessors(node).size' '[1, 1, 0, 0, 9, 9]'
echo "
fn main() {
  graph = Graph.undirected(4, [Link { from: 0, to: 1 }])$calls
}" >> src/main.stet

release
out/main > output.txt
printf %s "$expected" | diff - output.txt

# The answer's count also does in a function that didn't make the search.
cat > src/main.stet <<'STET'
must only panic explicitly

import graphs/frontier { Answer, Graph, Link, Node }

fn hops(answer: Answer, node: Node) -> u32? {
  if node >= answer.node_count() { return none }
  answer.distance(node)
}

fn main() {
  answer = frontier.search(Graph.undirected(4, [Link { from: 0, to: 1 }]), [0])
  Console.print("{List.filled_by(6, node => hops(answer, Node(node)) else 9)}")
}
STET

release
[ "$(out/main)" = "[0, 1, 9, 9, 9, 9]" ]
