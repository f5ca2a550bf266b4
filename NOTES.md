# Notes

## Rules that must always hold
1. **An answer is that of a full search of the network without its avoided nodes, cut off after the last level.** Every distance is the true fewest hops from the nearest start, each parent is the node's lowest-numbered predecessor one level nearer, a path follows real links from a start in the fewest hops, and the level sizes count the nodes at each distance. Without bounds, a node has no distance only if no start leads to it. No search changes the graph.
2. **The whole answer is the same on any number of threads.**
3. **The choice of direction depends only on the graph and the frontier,** and never changes a distance or a parent.
4. **No target that can be reached within the bounds is missed,** or is nearer than the one that's named.
5. **An answer never has more nodes than its cap,** even a cap of 0. A cap that's greater than the number of nodes that the search would reach without it changes nothing.
6. **A link, start, target or avoided node that's outside the graph is refused,** as is a node count that's out of range, and nothing else is. A negative hop limit or cap can't be given.
7. **The work grows no faster than the input.** A hundred million links take seconds, whatever the network's shape, even with millions of targets, avoided nodes or levels to list. A small bounded search costs about what it reaches and is given, and one with a small cap costs about its cap, even beside a hub. The exceptions are under "Costs" below.
8. **A program that does as README.md says can be released.** Its release proves the package's claims only if one of its files leads both to the package and to a proof of its own.

## Other rules
### How a search ends
At each level, the first of these that applies decides.
1. If the level doesn't fit in what's left of the cap, it's left out, and the ending is `at_limit`. The step that found it is still listed in `directions`.
2. If the level holds a target, the ending is `found_target`.
3. If every node that isn't avoided has been reached, it's `nothing_left`.
4. If the level is at the hop limit or uses up the cap, it's `at_limit`, whether or not anything lies beyond.
5. Otherwise the search takes a step. If that finds nothing, the ending is `nothing_left`, and the step is still listed.

With no start that isn't avoided, there are no levels, and the ending is `nothing_left`, even under a cap of 0.

### Inputs and directions
- A start that's given twice counts once, toward a cap too. Avoided nodes don't count toward a cap.
- Starts are checked first, then targets, then avoided nodes, and the first bad one is named.
- Repeated links and links from a node to itself are accepted. They change no distance or parent, but they count toward the choice of direction.
- The choice of direction counts the whole graph, and all the links that leave the frontier, even those to avoided nodes.

### Costs
- A search that's forced to pull may read the whole graph for every level.
- `distances()` and `parents()` have an item for every node, however small the search was.
- A bounded search stops being small once it chooses to pull, or once the nodes that it's given, and the nodes and links that it follows, pass a 64th of the graph's node count. Repeated links count too. It then costs what `search` does for the same levels, and a level that doesn't fit the cap is found in full and cleared again.
- A chain of a hundred million nodes that are numbered at random may take 40 seconds.
- Inside a server's request, a search has one thread.
