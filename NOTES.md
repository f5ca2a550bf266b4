# Notes

## Open questions about the spec
- **Do links have a direction?** The spec says both "predecessor" and "neighbor". The caller chooses, by `Graph.directed` or `Graph.undirected`.
- **May the choice of direction look at what's still unvisited?** The best-known rule does, but the spec says "only on the graph and the frontier". We take that literally, so the rule knows nothing of earlier levels.
- **Does "in seconds" cover every network?** Most in the benchmark take under 3 s to build and search, and a single chain of a hundred million nodes takes about 6 s. Numbered at random, that chain takes 35 to 40 s, since each hop has to wait for the last. Three such chains side by side take 18 s, and a hundred take 11 s. We accept that. The alternative is to renumber the nodes while building, which every graph would pay for.
- **Should callers be able to force a pull?** The spec doesn't ask for `only`, which lets a caller check that the direction changes nothing. But with `only: :pull`, a chain of just 200,000 links takes a minute. We keep it. The alternative is to leave it to the tests.
- **May a node's number be any id, such as an IP address?** We take nodes to be numbered without large gaps, so time and memory go by the node count. With 2^32 - 1 nodes, 9,000 links take 16 s and 17 GB to build. With 2^30 nodes and one link from end to end, a search takes 8 GB however little it reaches. The alternative is a map from ids to numbers.

## Rules that must always hold
1. Every distance is the true fewest hops from the nearest start, and a node has no distance only if no start leads to it.
2. Each node's parent is its lowest-numbered predecessor one level nearer.
3. The answer is the same on any number of threads.
4. The choice of direction depends only on the graph and the frontier, and never changes the answer.
5. A path follows real links from a start, in the fewest hops, and the level sizes count the nodes at each distance.
6. A link or a start that names a node outside the graph is refused, and nothing else is.
7. A hundred million links take seconds, and no shape of network makes the work grow faster than its size.
8. A program that imports the package can be released, and proves the package's claims only if its own proofs rely on them.

## Other rules
- A start that's given twice counts once. With no starts, nothing is reached and there are no levels.
- Repeated links and links from a node to itself are accepted. They change no distance or parent, but they count toward the choice of direction.
- A search stops as soon as every node is reached. Otherwise its last step finds nothing, and is still listed in `directions`.
- Asking a graph or an answer about a node outside the graph is the caller's bug, and panics.
- A search that's forced to pull may read the whole graph for every level, so rule 7 doesn't cover it.
