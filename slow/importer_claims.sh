#!/bin/sh
set -e
# Releases a program whose own claims rest on each thing that README.md calls proved. Its release
# has to prove the package's claims again, and may assume less than the package's own proof does.
# Run this from the project's top after changing a proof. It takes about 5 minutes.
. test/lib/importer.sh

new_project
cat > src/main.stet <<'STET'
import graphs/frontier { Answer, Bounds, Direction, Graph, Link, Node, NodeCap }

pub fn build(node_count: Int, links: [Link], is_directed: Bool) -> Graph {
  require 0 <= node_count < 1 << 32
  claim succeeds == every link in links { link.from < node_count and link.to < node_count }
  claim if succeeds {
    every link in links { result.predecessors(link.to).has(link.from) }
  }

  if is_directed { Graph.directed(node_count, links) } else { Graph.undirected(node_count, links) }
}

pub fn search(graph: Graph, start: Node, only: Direction?) -> Answer {
  claim succeeds == (start < graph.node_count)
  claim if succeeds {
    result.distances()[start] == 0
      and result.parents()[start] is none
      and result.level_sizes.size > 0
      and result.directions.size <= result.level_sizes.size
  }

  frontier.search(graph, [start], only)
}

pub fn search_near(graph: Graph, start: Node, bounds: Bounds) -> Answer {
  claim if succeeds { result.level_sizes.size - 1 <= (bounds.max_hops else result.level_sizes.size) }
  claim if succeeds and result.nearest_target is some(target) { bounds.targets.has(target) }
  claim if succeeds {
    every node in bounds.avoided { result.distances()[node] is none }
  }

  frontier.search_within(graph, [start], bounds)
}

pub fn search_few(graph: Graph, start: Node, cap: NodeCap) -> Answer {
  claim if succeeds { result.level_sizes.sum() <= cap }

  frontier.search_within(graph, [start], Bounds {}, max_nodes: cap)
}

pub fn list(answer: Answer) -> List<Node> {
  claim every node in result { answer.distance(node) is not none }

  answer.reached()
}

pub fn hops_to(answer: Answer, node: Node) -> Int? {
  require node < answer.node_count()
  claim never panics
  claim result == answer.distance(node).map(hops => Int(hops))

  (try answer.path_to(node)).size - 1
}

fn main() {
  for is_directed in [true, false] {
    graph = build(3, [Link { from: 0, to: 1 }, Link { from: 2, to: 1 }], is_directed)
    Console.print("{hops_to(search(graph, 0, none), 2) else -1}")
    Console.print("{list(search_near(graph, 2, Bounds { max_hops: 2, avoided: [0] }))}")
    Console.print("{list(search_few(graph, 1, 2))}")
  }
}
STET

# A user has none of this machine's cached proofs.
release --fresh
expect_output "-1
[2, 1]
[1]
2
[2, 1]
[1]"
