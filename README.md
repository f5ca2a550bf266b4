# frontier

A parallel breadth-first search, as a Stet package. Given links and starting nodes, it finds each node's distance, its parent and a shortest path, and the size of each level. A node's parent is its lowest-numbered predecessor one level nearer, so the answer is the same on any number of threads.

## Using it
Add it to your project with `stet add DIR graphs/frontier`, where DIR is this folder. It needs no grants.

```stet
import graphs/frontier { Graph, Link }

fn main() {
  links = [
    Link { from: 0, to: 2 },
    Link { from: 0, to: 1 },
    Link { from: 2, to: 3 },
    Link { from: 1, to: 3 },
  ]

  graph = Graph.directed(5, links)  // The nodes are 0 to 4.
  answer = frontier.search(graph, [0])
  if answer.path_to(3) is some(path) { Console.print("{path}") }  // [0, 1, 3]
  Console.print("{answer.level_sizes}")  // [1, 2, 1]
}
```

| Call | What it gives |
|-|-|
| `Graph.directed(node_count, links)`, `Graph.undirected(…)` | A graph of up to 2^32 - 1 nodes, which any number of searches can share. A bad count or link fails with a `GraphError`. |
| `frontier.search(graph, starts)` | An `Answer`, or the failure `BadStart`. To force every step one way, add `only: :push` or `only: :pull`. |
| `answer.distance(node)`, `distances()` | The fewest hops from any start, or none if the node wasn't reached. |
| `answer.parent(node)`, `parents()` | The parent, or none for a start or a node that wasn't reached. |
| `answer.path_to(node)` | The nodes from a start to this one, or none. |
| `answer.level_sizes`, `answer.directions` | How many nodes are at each distance, and which way each step went. |

It uses every core, or as many as `STET_CORES` says. Inside a server's request, Stet keeps it to one. demo/main.stet is a longer example.

Your release proves the package's claims only if your own proofs rely on them, which takes about 4 minutes the first time. Under `must only panic explicitly`, test a node against the graph's or the answer's node count before you ask about it.

## How it works
While the frontier is small, a step *pushes* along its links (engine/push.stet). Once its nodes and links come to a 20th of the graph's, a step *pulls*: each unreached node tries its predecessors in ascending order against a bitmap, and stops at the first hit (engine/pull.stet). Either way a thread writes only to its own ranges of nodes, so there are no locks or atomics.

- A node's distance and parent are packed into one number, of which the greater is the better, so the order of the writes doesn't matter (engine/visits.stet).
- In a push, each thread keeps the same stripes of nodes from level to level, and mails the links that leave them (engine/stripes.stet). It uses up to 16 threads.
- If most nodes have up to four links, to numbers within 32,767 of their own, the graph keeps those rows in a shorter form too (engine/nearby.stet). So number a map's nodes by where they are.

## Speed
The benchmark makes a network of a hundred million links, searches it, and checks every distance and parent. It needs up to 4 GB, and `--links` makes it smaller. With `--load list` it searches 16 times instead, and after each it reads every distance and a thousand paths.

    stet build src/bench/main.stet -o tmp/bench
    tmp/bench --shape social --undirected

These are from a shared 4-core Xeon on a busy day, where a time can halve from one run to the next. All but `references` are undirected. The peak includes the caller's 800 MB of links.

| Shape, with `--load list` | Nodes | Build the graph | 16 searches | Their distances | Their paths | Peak |
|-|-:|-:|-:|-:|-:|-:|
| social | 4M | 1.2 s | 0.7 s | 0.2 s | 0.002 s | 1.9 GB |
| references | 25M | 1.1 s | 7.0 s | 1.0 s | 0.02 s | 2.0 GB |
| road | 67M | 2.0 s | 11 s | 3.0 s | 1.2 s | 2.4 GB |
| jumbled (road, less neatly numbered) | 67M | 1.8 s | 14 s | 3.0 s | 6.2 s | 2.9 GB |

| Shape | Nodes | Build the graph | One search | Only pushing | Search on one core |
|-|-:|-:|-:|-:|-:|
| social | 4M | 1.2 s | 0.04 s | 0.6 s | 0.1 s |
| random | 6M | 1.2 s | 0.12 s | 0.6 s | 0.4 s |
| sparse | 50M | 1.3 s | 1.0 s | 2.0 s | 4.0 s |
| grid | 50M | 1.2 s | 0.5 s | 0.4 s | 0.9 s |
| star | 100M | 1.7 s | 0.4 s | 0.5 s | 1.5 s |
| chain | 100M | 1.7 s | 4.3 s | 3.9 s | 3.8 s |

The slowest case that we found is `tangle`, which is that chain with its nodes numbered at random, at 38 s. It has nothing to share among threads, and every hop waits for memory.

A graph keeps 8 bytes for each link, and 4 for each node (8 if it's directed, and twice that once `link_count` reaches 2^32). The shorter rows add 1 or 8 for each node. Building it briefly takes 2 more for each link (4 if it's undirected), and up to twice as much again if a few nodes with nearby numbers have most of the links. An answer keeps 9 bytes for each level and 4 for each node, or 8 if a distance and a parent don't fit in 32 bits together. That counts nodes that have no links, so number yours without large gaps.

## What's proved
These hold for every graph that a caller can build and any starts, whether the search chooses its directions or is forced.
- **Refusals.** Building a graph fails exactly when the node count is out of range or a link names a node outside it. A search fails exactly when a start is outside the graph. The failure names that count, the first such link, or one such start.
- **Links.** A graph's successors and predecessors are just the links that it was given, each as many times, and the predecessors are in ascending order.
- **Distances and parents.** Every distance is the true fewest hops, a node has none only if no start leads to it, and each parent is the lowest-numbered predecessor one level nearer. Only one answer fits that, so no choice of direction changes it.
- **Paths.** A path from `path_to` leads from a start to its node along the caller's own links, and no other is shorter. It's none only if there's no path.
- **Level sizes** count the nodes at each distance.
- **Directions.** Unless it's forced, a step pulls exactly when its frontier's nodes and links come to at least a 20th of the graph's, even where it skips counting them. So a search pulls at most 20 times.
- **Reading** a graph's links or an answer's distances, parents and paths never panics, for a node in the graph.

To check what's claimed, read `search` in frontier.stet, its terms in engine/rules.stet, the constructors in engine/graph.stet, and proved.stet. The other claims are steps toward those. They cover the packed cells and their widening, the shorter rows, the mail and the bitmaps, and compare each level with the right answer in engine/truth.stet.

### Where the proofs stop
- They're about calls that return. That building and searching always end, and never panic, is only tested. Indexes and arithmetic that aren't proved safe are checked at run time, so a slip there would panic, and wouldn't give a wrong answer.
- They follow each parallel loop as if its passes ran in order, and rely on Stet to give that same result on any number of threads. They also take the claims of Stet's own libraries as given, such as its sort's.
- They say nothing of time or memory, apart from the number of pulls.

## What's only tested
- **That the work is linear.** test/linear_work.py counts the work of building, searching and reading 13 shapes of four million links, and holds each to a budget for each node and link. It can't speak for other shapes, and would miss a growth as slow as a logarithm's. The times under Speed are measured by hand.
- **Real threads and real sizes.** Every shape gets the same answer on 1, 2, 3 and 8 threads, and the social and road ones are checked at a hundred million links (test/). No test comes near 2^32 nodes or links.
- **That nothing panics or hangs.** On generated graphs, the search is compared with a plain version (tests/), when it pushes, pulls or chooses. That's repeated with limits so low that a small graph is shared among threads' stripes and outgrows its 32 bits. Each form of the rows and each kind of step has tests of its own.
- **That a program that imports the package can be released** (test/importer.sh). If it has claims of its own, its release proves ours again and may assume less, so a proof can pass here and fail there. slow/importer_claims.sh tries one such program. The gate doesn't run that, so run it after changing a proof.
