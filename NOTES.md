# Notes

## Open questions about the spec
- **Do links have a direction?** The spec says both "predecessor" and "neighbor". The caller chooses, by `Graph.directed` or `Graph.undirected`.
- **May the choice of direction look at what's still unvisited?** The best-known rule does, but the spec says "only on the graph and the frontier". We take that literally, so the rule knows nothing of earlier levels.
- **Does "in seconds" cover every network?** Most in the benchmark take under 3 s to build and search, and a single chain of a hundred million nodes takes about 6 s. Numbered at random, that chain takes 40 s, since each hop has to wait for the last. We accept that.

## Rules that must always hold
1. Every distance is the true fewest hops from the nearest start, and a node has no distance only if no start leads to it.
2. Each node's parent is its lowest-numbered predecessor one level nearer.
3. The answer is the same on any number of threads.
4. The choice of direction depends only on the graph and the frontier, and never changes the answer.
5. A path follows real links from a start, in the fewest hops, and the level sizes count the nodes at each distance.
6. A link or a start that names a node outside the graph is refused, and nothing else is.
7. A hundred million links take seconds, and no shape of network makes the work grow faster than its size.

## Other rules
- A start that's given twice counts once. With no starts, nothing is reached and there are no levels.
- Repeated links and links from a node to itself are accepted. They change no distance or parent, but they count toward the choice of direction.
- A search stops as soon as every node is reached. Otherwise its last step finds nothing, and is still listed in `directions`.
- Asking a graph or an answer about a node outside the graph is the caller's bug, and panics.
- A search that's forced to pull may read the whole graph for every level, so rule 7 doesn't cover it.
