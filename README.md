# frontier

A parallel breadth-first search, as a Stet package. Given links and starting nodes, it finds each node's distance, its parent and a shortest path, and the size of each level. A node's parent is its lowest-numbered predecessor one level nearer, so the answer is the same on any number of threads.

## Using it
Add it to your project with `stet add DIR graphs/frontier`, where DIR is this folder. It needs no grants.

```stet
import graphs/frontier { Graph, Link }

fn main() {
  links = [
    Link { from: 0, to: 2 },
    Link { from: 0, to: 1 },
    Link { from: 2, to: 3 },
    Link { from: 1, to: 3 },
  ]

  graph = Graph.directed(5, links)  // The nodes are 0 to 4.
  answer = frontier.search(graph, [0])
  if answer.path_to(3) is some(path) { Console.print("{path}") }  // [0, 1, 3]
  Console.print("{answer.level_sizes}")  // [1, 2, 1]
}
```

| Call | What it gives |
|-|-|
| `Graph.directed(node_count, links)`, `Graph.undirected(…)` | A graph of up to 2^32 - 1 nodes, which any number of searches can share. A bad count or link fails with a `GraphError`. |
| `frontier.search(graph, starts)` | An `Answer`, or the failure `BadStart`. To force every step one way, add `only: :push` or `only: :pull`. |
| `answer.distance(node)`, `distances()` | The fewest hops from any start, or none if the node wasn't reached. |
| `answer.parent(node)`, `parents()` | The parent, or none for a start or a node that wasn't reached. |
| `answer.path_to(node)` | The nodes from a start to this one, or none. |
| `answer.level_sizes`, `answer.directions` | How many nodes are at each distance, and which way each step went. |

It uses every core, or as many as `STET_CORES` says. Inside a server's request, Stet keeps it to one. demo/main.stet is a longer example.

## How it works
While the frontier is small, a step *pushes* along its links (engine/push.stet). Once its nodes and links come to a 20th of the graph's, a step *pulls*: each unreached node tries its predecessors in ascending order against a bitmap, and stops at the first hit (engine/pull.stet). Either way a thread writes only to its own range of nodes, so there are no locks or atomics.

## Speed
The benchmark makes a network of a hundred million links, searches it, and checks every distance and parent. It needs up to 5 GB, and `--links` makes it smaller.

    stet build src/bench/main.stet -o tmp/bench
    tmp/bench --shape social --undirected

These are undirected, on a shared 4-core Xeon, where times vary by a third between runs.

| Shape | Nodes | Build the graph | Search | Only pushing | Search on one core |
|-|-:|-:|-:|-:|-:|
| social | 4M | 1.3 s | 0.05 s | 0.44 s | 0.09 s |
| random | 6M | 1.0 s | 0.11 s | 0.42 s | 0.29 s |
| sparse | 50M | 1.6 s | 1.0 s | 1.9 s | 2.9 s |
| grid | 50M | 1.2 s | 1.9 s | 1.9 s | 2.6 s |
| star | 100M | 1.1 s | 0.5 s | 0.5 s | 1.2 s |
| chain | 100M | 0.9 s | 1.9 s | 1.9 s | 1.8 s |

The slowest case that we found is that chain with its nodes numbered at random, at 29 s. It has nothing to share among threads, and every hop waits for memory.

A graph keeps 8 bytes for each link, and 8 for each node (16 if it's directed). Building it briefly takes 8 more for each link (16 if it's undirected). An answer keeps 8 bytes for each node, and 9 for each level.

## What's proved
- Building a graph fails exactly when the node count is out of range or a link names a node outside it. A search fails exactly when a start is outside the graph.
- The direction rule pulls exactly when the frontier's counts come to at least a 20th of the graph's. The counting is only tested.
- A path from `path_to` ends at its node, follows the parents, and has as many hops as the distance.
- Any answer that meets the condition in engine/rules.stet has no path shorter than its distances, has parents that make real paths, and is the only answer that meets it (proved.stet).

None of these rules out a panic. Indexes and arithmetic that aren't proved safe are checked at run time.

## What's only tested
That the search's own distances, parents and level sizes are right is tested, not proved.
- On generated graphs, it's checked against that condition and compared with a plain version (tests/), when it pushes, pulls or chooses.
- Each kind of step has to reach the same state from the same frontier.
- Every shape is checked on 1, 2, 3 and 8 threads, and the social one at a hundred million links (test/).
