# Notes

## Open questions about the spec
- **Do links have a direction?** The spec says both "predecessor" and "neighbor". The caller chooses, by `Graph.directed` or `Graph.undirected`.
- **May the choice of direction look at what's still unvisited?** The best-known rule does, but the spec says "only on the graph and the frontier". We take that literally, so the rule knows nothing of earlier levels.

## Rules that must always hold
1. Every distance is the true fewest hops from the nearest start, and a node has no distance only if no start leads to it.
2. Each node's parent is its lowest-numbered predecessor one level nearer.
3. The answer is the same on any number of threads.
4. The choice of direction depends only on the graph and the frontier, and never changes the answer.
5. A path follows real links from a start, in the fewest hops, and the level sizes count the nodes at each distance.
6. A link or a start that names a node outside the graph is refused, and nothing else is.
7. A hundred million links take seconds, whatever the shape of the network.

## Other rules
