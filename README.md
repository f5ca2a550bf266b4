# frontier

A parallel breadth-first search, as a Stet package. Given links and starting nodes, it finds each node's distance, its parent and a shortest path, and the size of each level. A node's parent is its lowest-numbered predecessor one level nearer, so the answer is the same on any number of threads. A search can stop at a hop limit, at a cap on the nodes that it reaches or at the nearest target, and can avoid nodes.

## Using it
Add it to your project with `stet add DIR graphs/frontier`, where DIR is this folder. It needs no grants.

```stet
import graphs/frontier { Bounds, Graph, Link }

fn main() {
  links = [
    Link { from: 0, to: 2 },
    Link { from: 0, to: 1 },
    Link { from: 2, to: 3 },
    Link { from: 1, to: 3 },
  ]

  graph = Graph.directed(5, links)  // The nodes are 0 to 4.
  answer = frontier.search(graph, [0])
  if answer.path_to(3) is some(path) { Console.print("{path}") }  // [0, 1, 3]
  Console.print("{answer.level_sizes}")  // [1, 2, 1]

  detour = frontier.search_within(graph, [0], Bounds { targets: [3], avoided: [1] })
  Console.print("{detour.ending} {detour.reached()}")  // found_target [0, 2, 3]

  few = frontier.search_within(graph, [0], Bounds {}, max_nodes: 3)
  Console.print("{few.ending} {few.reached()}")  // at_limit [0, 1, 2]
}
```

| Call | What it gives |
|-|-|
| `Graph.directed(node_count, links)`, `Graph.undirected(…)` | A graph of up to 2^32 - 1 nodes, which any number of searches can share. A bad count or link fails with a `GraphError`. |
| `frontier.search(graph, starts)` | An `Answer`, or the failure `BadStart`. To force every step one way, add `only: :push` or `only: :pull`. |
| `frontier.search_within(graph, starts, bounds)` | The same within `Bounds`, and it takes `only` and `max_nodes` too. It fails with a `SearchError`, which is `bad_start`, `bad_target` or `bad_avoided` and the node. |
| `answer.distance(node)`, `distances()` | The fewest hops from any start, or none if the node wasn't reached. |
| `answer.parent(node)`, `parents()` | The parent, or none for a start or a node that wasn't reached. |
| `answer.path_to(node)` | The nodes from a start to this one, or none. |
| `answer.reached()` | The nodes that were reached, by distance and then by number, so the level sizes cut the list into levels. |
| `answer.level_sizes`, `answer.directions` | How many nodes are at each distance, and which way each step went. |
| `answer.ending`, `answer.nearest_target` | Why the search ended, which is `found_target`, `nothing_left` or `at_limit`, and the target that it found, or none. |

There are four bounds, which can be given in any mix. The first three are the fields of `Bounds`, and the last is an argument of `search_within`. They belong to one search, and never change the graph. The lists may have any order and repeats, and an empty one bounds nothing.
- `max_hops`: no node farther than this is reached. It's a `HopLimit`, which can't be negative, so test a number from outside with `HopLimit.of`.
- `targets`: the search ends at the first level that holds one. That level is whole, and its lowest-numbered target is the nearest.
- `avoided`: these are never reached, even as starts or targets, and no path goes through them.
- `max_nodes`: no more nodes than this are reached. The starts count, each once, and avoided nodes don't. It's a `NodeCap`, which can't be negative, so test a number from outside with `NodeCap.of`. **A level that doesn't fit is left out whole,** with any target in it. So an answer may be far smaller than its cap, and it's empty if the starts don't fit, as with a cap of 0.

`HopLimit.of` and `NodeCap.of` give none for a negative number, and a search takes none to mean no bound. So handle that case yourself: `max_nodes: NodeCap.of(room)` has no cap at all when `room` is -1.

A level that holds a target ends the search with `found_target`. Failing that, it's `nothing_left` if every node that isn't avoided has been reached, and then `at_limit` if the level is at the hop limit or uses up the cap, whether or not anything lies beyond. A step that finds nothing also ends with `nothing_left`, and a level that doesn't fit ends it with `at_limit`. Either way the last step is listed in `directions`. If there's no start that isn't avoided, it's `nothing_left`, even with a cap of 0.

It uses every core. `STET_CORES` is an upper limit, so it can lower the number of threads, but can't raise it past the number of cores. Inside a server's request, Stet keeps it to one. demo/main.stet is a longer example.

### Releasing your program
Under `must only panic explicitly`, test a node against the graph's or the answer's node count before you ask about it. Both are as quick to release. The graph's count covers an answer in the function that made the search. For one that's passed in, or returned by a function of yours, use `answer.node_count()`. Code under `must not panic` can't build a graph or search one, since those aren't proved never to panic.

A program that has no proofs of its own proves none of the package's claims, and releases in 10 to 15 seconds on four cores. **Any proof in the code that you ship has your release prove the package's claims too, even if it has nothing to do with them.** With no cached proofs, that's about 110 of them and 3 to 4 minutes for a program that builds a graph and searches it. If your proofs do rely on the package's, it's about 5 minutes.

You're affected if main's file, or a module of yours that it leads to, has a `claim` to prove, a `proved require`, an `invariant` or a `prove` step, or a guard that `stet check -v` says is left to the prover of claims. Stet then proves every `proved require` and every type's claim in the code that the program can reach, and ours rest on most of the engine. To avoid the wait, do one of these:
- **Keep Stet's cache,** which is ~/.cache/stet or the folder that `STET_CACHE` names, between your CI's runs. Only the first release is then slow, until the package or Stet changes, and the rest take seconds. Committing proofs/found/ isn't enough.
- **Put the claim in a file that main doesn't import,** such as src/laws.stet, and the function in a module that doesn't import the package. Write it as `claim every n: Int { limits.clamp6(n) <= 6 }`. Your release still proves it, and proves none of ours, as long as that file doesn't lead to the package either.
- **Say it in a type,** such as `Int where it <= 6`, which costs nothing if `stet check` can prove it. Nor does a `tested claim`, though that isn't proved.

## How it works
While the frontier is small, a step *pushes* along its links (engine/push.stet). Once its nodes and links come to a 20th of the graph's, a step *pulls*: each unreached node tries its predecessors in ascending order against a bitmap, and stops at the first hit (engine/pull.stet). Either way a thread writes only to its own ranges of nodes, so there are no locks or atomics.

- A node's distance and parent are packed into one number, of which the greater is the better, so the order of the writes doesn't matter (engine/sheet.stet).
- In a push, each thread keeps the same stripes of nodes from level to level, and mails the links that leave them (engine/stripes.stet). It uses up to 16 threads.
- If most nodes have up to four links, to numbers within 32,767 of their own, the graph keeps those rows in a shorter form too (engine/nearby.stet). So number a map's nodes by where they are.
- An avoided node is marked as reached before the search begins, so nothing finds it, and it's cleared at the end.
- `search_within` first tries a search on one thread that keeps only what it reaches, in a hash table (engine/local.stet). If the nodes that it's given, and the nodes and links that it follows, come to over a 64th of the graph's node count, it begins again in the usual way.
- Under a cap, that search first looks at just enough links to see whether the next level is too large, so it needn't read all of a hub's. If it is, the step is listed with the direction that was chosen for it, even if that's a pull.

## Speed
The benchmark makes a network of a hundred million links, searches it, and checks every distance and parent. It needs up to 4 GB, and `--links` makes it smaller. With `--load list` it searches 16 times instead, and after each it reads every distance and a thousand paths.

    stet build src/bench/main.stet -o tmp/bench
    tmp/bench --shape social --undirected

These are from a shared 4-core Xeon on a busy day, where a time can halve from one run to the next. All but `references` are undirected. The peak includes the caller's 800 MB of links.

| Shape, with `--load list` | Nodes | Build the graph | 16 searches | Their distances | Their paths | Peak |
|-|-:|-:|-:|-:|-:|-:|
| social | 4M | 1.2 s | 0.7 s | 0.2 s | 0.002 s | 1.9 GB |
| references | 25M | 1.1 s | 7.0 s | 1.0 s | 0.02 s | 2.0 GB |
| road | 67M | 2.0 s | 11 s | 3.0 s | 1.2 s | 2.4 GB |
| jumbled (road, less neatly numbered) | 67M | 1.8 s | 14 s | 3.0 s | 6.2 s | 2.9 GB |

| Shape | Nodes | Build the graph | One search | Only pushing | Search on one core |
|-|-:|-:|-:|-:|-:|
| social | 4M | 1.2 s | 0.04 s | 0.6 s | 0.1 s |
| random | 6M | 1.2 s | 0.12 s | 0.6 s | 0.4 s |
| sparse | 50M | 1.3 s | 1.0 s | 2.0 s | 4.0 s |
| grid | 50M | 1.2 s | 0.5 s | 0.4 s | 0.9 s |
| star | 100M | 1.7 s | 0.4 s | 0.5 s | 1.5 s |
| chain | 100M | 1.7 s | 4.3 s | 3.9 s | 3.8 s |

The slowest case that we found is `tangle`, which is that chain with its nodes numbered at random, at 38 s. It has nothing to share among threads, and every hop waits for memory.

### Bounded searches
On a road map of 25 million junctions, **a thousand searches of 20 hops take 0.12 s in all**. Each avoids ten nodes, and lists the 670 or so that it reaches. They take no longer on a map of 67 million.

    tmp/bench --shape road --links 37500000 --undirected --local

| On that map | Search | `reached()` |
|-|-:|-:|
| `--avoided 10`, which reaches 25M nodes | 0.26 s, against 0.24 s with no bounds | 1.0 s |
| `--targets 5000000 --avoided 2000000`, which reaches 13M | 0.33 s | 0.5 s |

Listing the 90 million levels of a chain takes 0.8 s.

With `--max-nodes 1000` in place of the hop limit, the thousand searches take 0.24 s on that map, 0.09 s on the social network, and 0.12 s on the star, whose hub has a hundred million links.

A small search still pays for the whole graph in these cases:
- **It's forced to pull.** Each step then reads the whole graph, so one search of 20 hops on that map takes 2.3 s.
- **It's made by `search`,** which always sets up a cell for every node, and whose `reached()` reads them all. If you expect to reach little, call `search_within` with `Bounds {}`.
- **You call `distances()` or `parents()`,** which have an item for every node. Use `reached()`, and ask about those nodes.
- **It passes that 64th of the node count,** and then costs what `search` does for the same levels. On that map, that's at about 100,000 nodes. Repeated links count toward it. If a level then doesn't fit the cap, it's found in full and cleared again, which reads every cell, in about 0.02 s on that map.

### Memory
A graph keeps 8 bytes for each link, and 4 for each node (8 if it's directed, and twice that once `link_count` reaches 2^32). The shorter rows add 1 or 8 for each node. Building it briefly takes 2 more for each link (4 if it's undirected), and up to twice as much again if a few nodes with nearby numbers have most of the links. An answer keeps 9 bytes for each level and 4 for each node, or 8 if a distance and a parent don't fit in 32 bits together. That counts nodes that have no links, so number yours without large gaps. A small bounded search's answer instead keeps a hash table's entry for each node that it reached.

## What's proved
These hold for every graph that a caller can build and any starts, bounds and cap, whether the search chooses its directions or is forced.
- **Refusals.** Building a graph fails exactly when the node count is out of range or a link names a node outside it, and the failure names that count or the first such link. A search fails exactly when a start, a target or an avoided node is outside the graph, and the failure names such a node. `search_within` names the first, checking starts, then targets, then avoided nodes.
- **Links.** A graph's successors and predecessors are just the links that it was given, each as many times, and the predecessors are in ascending order.
- **Distances and parents.** Without bounds, every distance is the true fewest hops, a node has none only if no start leads to it, and each parent is the lowest-numbered predecessor one level nearer. Only one answer fits that, so no choice of direction changes it.
- **Paths.** Without bounds, a path from `path_to` leads from a start to its node along the caller's own links, and no other is shorter. It's none only if there's no path.
- **Level sizes** count the nodes at each distance.
- **Bounds.** A bounded search has exactly the distances, parents, paths and level sizes of a full search of the network without its avoided nodes, cut off after the last level. Its paths follow the caller's links, and never pass the limit or go through an avoided node.
- **Targets.** The target that's named is one of the caller's, and is in the last level. No target within the bounds is nearer, or as near with a lower number. If any path within the bounds leads to a target, one is named, unless the cap ends the search first. A cap can hide even a target that's a start, or one hop from a start.
- **The cap.** An answer never has more nodes than its cap, even a cap of 0. It has the same levels as the search without the cap, up to the first that doesn't fit. If the search without the cap reaches fewer nodes than the cap allows, the two answers are the same.
- **Endings.** A search ends at the level, and for the reason, given under "Using it". If it ends with `nothing_left`, nothing was cut off.
- **The list** from `reached` has each node that has a distance once, and no others, by distance and then by number.
- **Directions.** Unless the direction is forced, `directions` lists a step as a pull exactly when its frontier's nodes and links come to at least a 20th of the graph's, and so lists at most 20 pulls. That a step really goes the way that's listed isn't proved. Going the other way would change only its time.
- **Reading** a graph's links or an answer's distances, parents and paths never panics, for a node in the graph.

To check what's claimed, read `search` and `search_within` in frontier.stet, their terms in engine/answer.stet (`is_right`) and engine/rules.stet, the constructors in engine/graph.stet, and proved.stet. The other claims are steps toward those. They cover the packed cells and their widening, the shorter rows, the mail and the bitmaps, and compare each level with the right answer in engine/truth.stet.

### Where the proofs stop
- They're about calls that return. That building, searching and `reached` always end, and never panic, is only tested. Indexes and arithmetic that aren't proved safe are checked at run time, so a slip there would panic, and wouldn't give a wrong answer.
- They follow each parallel loop as if its passes ran in order, and rely on Stet to give that same result on any number of threads. They also take the claims of Stet's own libraries as given, such as its sort's.
- They say nothing of time or memory, so it isn't proved that a small hop limit or cap makes a search cheap.

## What's only tested
- **That the work is linear.** test/linear_work.py, with its twin for undirected graphs, counts the work of building, searching, reading and listing 13 shapes of four million links, and of searching them with two million targets or avoided nodes or a cap of half their nodes, and holds each to a budget for each node and link. On seven of them, it holds a small search to a fixed budget, and on all of them, a search with a cap of ten. It can't speak for other shapes, and would miss a growth as slow as a logarithm's. The times under Speed are measured by hand.
- **Real threads and real sizes.** Every shape gets the same answer with `STET_CORES` at 1, 2, 3 and 8, and so do five of them with bounds and caps. That's only 8 threads on a machine with 8 cores or more. On a smaller one, a setting above its core count gives a thread for each core, so four cores cover 1, 2, 3 and 4 threads, and one core compares nothing. We've only run it on four. The social and road ones are checked at a hundred million links, and the thousand small searches have to take under two seconds, by hop limit on the road map and by cap on the social network (test/). No test comes near 2^32 nodes or links.
- **That nothing panics or hangs.** On generated graphs, the search is compared with a plain version (tests/), with and without bounds and caps, when it pushes, pulls or chooses. That's repeated with limits so low that a small graph is shared among threads' stripes and outgrows its 32 bits, and again in the hash table with no limit on its work. Each form of the rows and each kind of step has tests of its own.
- **That a program that imports the package can be released** and what that proves. test/importer.sh tries programs that should prove none of our claims. A release that does prove them may assume less, so a proof can pass here and fail there. slow/importer_cost.sh tries each kind of unrelated proof, and the cache, and slow/importer_claims.sh tries a program that relies on our claims. The gate doesn't run those two, so run them after changing a proof.
