# Notes

## Open questions about the spec
- **Is it acceptable that an importer's unrelated claim has its release prove ours (rule 8)?** The ticket asks for it to prove just its own. But once a program has any proof, Stet proves each type's claim and `proved require` in the package code that it reaches. Graph's and Answer's claims are what make a search right for any graph that a caller holds, so they stay. The alternatives are to drop those claims, or to have callers trust the package, and the ticket rules out both.

## Rules that must always hold
1. Every distance is the true fewest hops from the nearest start, through no avoided node. Without bounds, a node has no distance only if no start leads to it.
2. Each node's parent is its lowest-numbered predecessor one level nearer.
3. The whole answer is the same on any number of threads.
4. The choice of direction depends only on the graph and the frontier, and never changes the answer.
5. A path follows real links from a start, in the fewest hops, and the level sizes count the nodes at each distance.
6. A link, start, target or avoided node that names a node outside the graph is refused, and nothing else is. A negative hop limit or cap can't be given.
7. A hundred million links take seconds, and no shape of network makes the work grow faster than its size. Nor do millions of targets or avoided nodes, or listing millions of levels.
8. A program that does as README.md says can be released, and its release proves just what README.md says it does. It proves the package's claims only if one of its files leads both to the package and to a proof of the program's own, related or not. With no cached proofs, such a release takes up to 5 minutes, in place of 15 seconds. The caller can keep its cache, move the claim to a file that main doesn't import and that doesn't lead to the package, or use a `where`.
9. A bounded search gives exactly the distances, parents, paths and level sizes of a full search of the network without its avoided nodes, cut off after the last level. It never changes the graph.
10. No target that can be reached within the bounds is nearer than the one named, and none is missed.
11. A small bounded search costs about what it reaches and is given, and not the size of the graph. One with a small cap costs about its cap, even beside a hub. README.md lists the exceptions.
12. An answer never has more nodes than its cap, even a cap of 0.
13. A cap that's greater than the number of nodes that the search would reach without it changes nothing in the answer.

## Other rules
- A start that's given twice counts once. With no starts, nothing is reached and there are no levels.
- Repeated links and links from a node to itself are accepted. They change no distance or parent, but they count toward the choice of direction.
- The starts count toward a cap, each once, and avoided nodes don't.
- At each level, the first of these that applies decides. If the level doesn't fit in what's left of the cap, it's left out whole, with any target in it, and the search is *at the limit*, and the step that found it is still listed in `directions`. If the level holds a target, the search has *found a target*. If every node that isn't avoided has been reached, there's *nothing left*. If the level is at the hop limit or uses up the cap, it's *at the limit*, whether or not anything lies beyond. Otherwise it takes a step, and if that finds nothing there's *nothing left*, and the step is still listed in `directions`. With no start that isn't avoided, there's *nothing left*, even under a cap of 0.
- The choice of direction knows nothing of earlier levels or of bounds. It counts the whole graph, and all the links that leave the frontier, even those to avoided nodes.
- An avoided start isn't a start, and an avoided target is never found. Both lists may have any order and repeats, and an empty one bounds nothing.
- Starts are checked first, then targets, then avoided nodes, and the first bad one is named.
- A plain `search` sets up for the whole graph, however little it reaches. Only `search_within` is cheap when it's small.
- Asking a graph or an answer about a node outside the graph is the caller's bug, and panics.
- A search that's forced to pull may read the whole graph for every level, so rules 7 and 11 don't cover it.
- A chain of a hundred million nodes that are numbered at random may take 40 seconds.
- Nodes are numbered without large gaps, so a graph's time and memory go by its node count.
