# A program that reaches all that the package offers proves none of its claims.
cat > src/main.stet <<'STET'
import graphs/frontier { Bounds, Direction, Graph, Link }

fn main() {
  links = [Link { from: 0, to: 1 }, Link { from: 2, to: 1 }]
  for graph in [Graph.directed(3, links), Graph.undirected(3, links)] {
    Console.print("{graph.link_count} {graph.successors(1)} {graph.predecessors(1)}")
    for only in Direction.all {
      answer = frontier.search(graph, [0], only)
      distances = answer.distances().map(hops => hops else 9)
      parents = answer.parents().map(parent => parent else 9)
      Console.print("{distances} {parents} {answer.level_sizes} {answer.directions}")
      Console.print("{answer.distance(2) else 9} {answer.parent(2) else 9} {answer.path_to(2) else []}")
    }

    near = frontier.search_within(graph, [0, 2], Bounds { max_hops: 1, targets: [1], avoided: [0] })
    Console.print("{near.reached()} {near.ending} {near.nearest_target else 9}")
    capped = frontier.search_within(graph, [0, 2], Bounds {}, max_nodes: 2)
    Console.print("{capped.reached()} {capped.ending}")
  }

  // A program may name every field, and then a new one would stop it from building.
  Bounds { max_hops: _, targets: _, avoided: _ } = Bounds {}
}
STET

release_without_claims
expect_output "2 [] [0, 2]
[0, 1, 9] [9, 0, 9] [1, 1] [push, push]
9 9 []
[0, 1, 9] [9, 0, 9] [1, 1] [pull, pull]
9 9 []
[2, 1] found_target 1
[0, 2] at_limit
4 [0, 2] [0, 2]
[0, 1, 2] [9, 0, 1] [1, 1, 1] [push, push]
2 1 [0, 1, 2]
[0, 1, 2] [9, 0, 1] [1, 1, 1] [pull, pull]
2 1 [0, 1, 2]
[2, 1] found_target 1
[0, 2] at_limit"
