# frontier

This Stet package finds how many hops separate each node of a network from some starting nodes, and by what path. It's a parallel breadth-first search that handles a hundred million links in seconds. Each node's parent is its lowest-numbered predecessor one level nearer, so the answer is the same on any number of threads.

## Your first search
In an empty folder, make a project and add the package, where DIR is this folder. It needs no grants.

    stet new . tool empty
    stet add DIR graphs/frontier

Save this as src/main.stet, and run it with `stet run src/main.stet`. The comment beside each `print` shows its output.

```stet
import graphs/frontier { Bounds, Graph, Link }

fn main() {
  links = [
    Link { from: 0, to: 2 },
    Link { from: 0, to: 1 },
    Link { from: 2, to: 3 },
    Link { from: 1, to: 3 },
  ]

  graph = Graph.directed(5, links)  // The nodes are 0 to 4.
  answer = frontier.search(graph, [0])
  if answer.path_to(3) is some(path) { Console.print("{path}") }  // [0, 1, 3]
  Console.print("{answer.level_sizes}")  // [1, 2, 1]

  detour = frontier.search_within(graph, [0], Bounds { targets: [3], avoided: [1] })
  Console.print("{detour.ending} {detour.reached()}")  // found_target [0, 2, 3]

  few = frontier.search_within(graph, [0], Bounds {}, max_nodes: 3)
  Console.print("{few.ending} {few.reached()}")  // at_limit [0, 1, 2]
}
```

Build a graph once, with `Graph.directed` or `Graph.undirected`, and search it as often as you like. Number its nodes from 0 without large gaps, since each number takes memory. A link, start, target or avoided node that's outside the graph makes the call fail, and the failure names it.

An answer gives a node's `distance`, `parent` and `path_to`, which are none if the node wasn't reached. Asking about a node outside the graph panics. `distances()` and `parents()` cover every node, `reached()` lists the reached ones by distance and then by number, and `level_sizes` counts those at each distance.

Each step either *pushes* along the frontier's links, or *pulls*, by having the unreached nodes look backward. The search chooses for itself and lists its choices in `directions`, unless you pass `only: :push` or `only: :pull`. It uses every core, and `STET_CORES` can lower the number of threads but can't raise it.

## Bounding a search
`search` always sets up for the whole graph. `search_within` is cheap when it reaches little, and takes any mix of four bounds. The first three are fields of `Bounds`, whose lists may be empty, repeat a node or come in any order.
- `max_hops` leaves out the nodes that are farther than that.
- `targets` ends the search after the first level that holds one. That level's lowest-numbered target is the answer's `nearest_target`.
- `avoided` nodes are never reached, even as starts or targets, and no path goes through them.
- `max_nodes` is a cap on how many nodes are reached, counting the starts.

The answer's `ending` is `found_target`, `nothing_left` or `at_limit`. [NOTES.md](NOTES.md) says exactly when each applies.

**A negative number can turn into no bound at all.** You test a number with `HopLimit.of` or `NodeCap.of`, which give none if it's negative, and a search takes none to mean no bound. So `max_nodes: NodeCap.of(room)` has no cap when `room` is -1. Handle that case yourself.

**A level that doesn't fit the cap is left out whole,** with any target in it. So an answer may be far smaller than its cap, and it's empty if the starts don't fit, as with a cap of 0.

## Releasing your program
**Any proof in the code that you ship has your release prove this package's claims too,** even if it has nothing to do with them. With no cached proofs, that takes 3 to 5 minutes on four cores, in place of 10 to 15 seconds. A `claim`, a `proved require`, an `invariant` and a `prove` step all count, as does a guard that `stet check -v` leaves to the prover of claims. There are three ways round it.
- Keep Stet's cache, which is ~/.cache/stet or the folder that `STET_CACHE` names, between your CI's runs. Only the first release is then slow, until the package or Stet changes. Committing proofs/found/ isn't enough.
- Put the claim in a file that main doesn't import and that doesn't lead to this package. For example, src/laws.stet could say `claim every n: Int { limits.clamp6(n) <= 6 }`, and your release would prove just that.
- Say it in a type that `stet check` can prove, such as `Int where it <= 6`, or settle for a `tested claim`.

Under `must only panic explicitly`, test a node against `answer.node_count()` before you ask about it. In the function that made the search, `graph.node_count` does too. Code under `must not panic` can't build a graph or search one.

## What's proved
These hold for every graph and any starts, bounds and cap, whether or not the direction is forced.
- Building or searching fails exactly when the node count is out of range or a node is outside the graph, and the failure names the culprit. A graph has just the links that it was given, and lists predecessors in ascending order.
- Without bounds, every distance is the true fewest hops, and each parent is the lowest-numbered predecessor one level nearer. A path follows your links from a start, and no other is shorter. A node has no distance or path only if no start leads to it.
- A bounded search has exactly the distances, parents, paths and level sizes of a full search of the network without its avoided nodes, cut off after the last level. It ends where and why NOTES.md says, and with `nothing_left`, nothing was cut off.
- The target that's named is one of yours, and none within the bounds is nearer, or as near with a lower number. If one can be reached within the bounds, one is named, unless the cap ends the search first.
- An answer never has more nodes than its cap, and has the same levels as without the cap, up to the first that doesn't fit. A cap with room to spare changes nothing.
- The level sizes count the nodes at each distance, and `reached()` lists each reached node once, in order.
- Unless it's forced, a step is listed as a pull exactly when its frontier's nodes and links come to at least a 20th of the graph's, so at most 20 are.
- Reading a graph's links, or an answer's distances, parents and paths, never panics for a node in the graph.

The laws are in [proved.stet](proved.stet), and on the calls in frontier.stet and engine/graph.stet. Their terms are in [engine/rules.stet](engine/rules.stet). The proofs are about calls that return. They rely on Stet's own libraries, and on a parallel loop giving the same result as one that runs in order. They don't show that a step really goes the way that's listed, though that would change only its time.

## What's only tested
- That building, searching and `reached()` always end and never panic is tested on generated graphs, against a plain search (tests/).
- That the work is linear, and that a small hop limit or cap is cheap, is tested by counting the work on 13 shapes of network, or on seven for the hop limit. That would miss other shapes, and a growth as slow as a logarithm's.
- Real threads are tested on those shapes with `STET_CORES` at 1, 2, 3 and 8. We've only run that on four cores, so more than 4 threads have never been tried.
- Two shapes are checked at a hundred million links. No test comes near the limit of 2^32 - 1 nodes, or near 2^32 links.
- That an importer can be released, and what its release proves, is tested by test/importer.sh and the scripts in slow/.

## Where to read more
demo/main.stet is a longer example. [src/bench/README.md](src/bench/README.md) gives times and memory, which were measured by hand, and [engine/README.md](engine/README.md) says how the search works.
