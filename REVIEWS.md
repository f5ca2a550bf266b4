# Reviews

## 2027-01-07, at a0a311e (the cap on nodes reached)
**No bug found.**

### What I tried
All of it was from a separate program that imports the package.
- **Answers.** 170,000 searches of 17,000 generated graphs of up to 700,000 nodes, on 1, 2, 3 and 8 threads, against a plain search of my own. They mixed all four bounds and forced directions, with caps at a level's edge and one to either side, repeated links and ties, and links of about 32,767 in span. Every distance, parent, level size, direction, ending, nearest target, list and sampled path agreed. So did 32 searches of one graph, run at once and then in turn.
- **Time.** 17 shapes of a hundred million links, among them hubs whose links come in awkward orders, one link repeated throughout, a complete graph, a ladder and a chain that ends in a crowd. Each took under 2 s to build and under 1 s to search. Node numbers that are all multiples of a power of two don't slow a small search.
- **Limits.** Graphs of 0, 2^30 + 1, 2^31 + 65 and 2^32 - 1 nodes give right answers. I couldn't fit 2^32 links in memory. Bad counts, links and targets are refused. A cap of 0 or -1 doesn't build as a literal, and panics as an untested Int.
- **Older callers** that pass or store `search_within` as a function of four arguments still build.

### For the owner to decide
None of these breaks a written rule, but each could hurt a caller.
1. **A cap of 0 can turn into no cap.** README.md says to test a number with `NodeCap.of`, which gives none below 1, and `max_nodes` takes none to mean no cap. So `max_nodes: NodeCap.of(room)` builds with no warning, and a caller with no room left gets everything. With the link 0→1, the start 0 and a `room` of 0, it gave the list 0, 1 and `nothing_left`. `max_hops: HopLimit.of(n)` likewise lifts the limit when n is -1. Should that be harder to write?
2. **A level that doesn't fit is left out whole** (the open question in NOTES.md). From the hub of a star with 1,001 leaves, a cap of 1,000 and the target 1 give just the hub, `at_limit` and no target, though the target is one hop away. The starts 1, 2, 3 with a cap of 2 give an empty answer, even though 1 is a target. Should the cap be filled instead?
3. **A small cap beside a hub can cost as much as no cap,** once a close-knit group has used up the 64th that README.md describes. Take 50 million nodes, undirected, of which 0 to 1,499 all link to each other, and 1,499 links to all the rest. From 0, a cap of 2,000 reached 1,500 nodes in 78 ms, where no cap reached all 50 million in 71 ms, and a hop limit of 1 gave the same 1,500 in 0.02 ms. Is that cheap enough for the ticket's "a small cap should make for a cheap search"?

## 2027-01-07, at 0524471 (a second look, where the first didn't)
**One bug, in what it costs to release an importer.** I found no wrong answer, panic or hang in a search.

### Bug: any claim in an importer has its release prove the whole engine
**Input.** Make a project with `stet new . tool empty`, add the package with `stet add DIR graphs/frontier`, and run `stet release --fresh` with this as src/main.stet:

```stet
import graphs/frontier { Graph, Link }

fn clamp6(n: Int) -> Int {
  claim result <= 6
  min(n, 6)
}

fn main() {
  graph = Graph.undirected(4, [Link { from: 0, to: 1 }])
  Console.print("{clamp6(frontier.search(graph, [0]).level_sizes.size)}")
}
```

**The right answer.** It proves that one claim, and takes seconds. The claim is about an Int, and its function calls nothing in the package. Rule 8 in NOTES.md, and README.md under "Using it", say that a release proves the package's claims only if its own proofs rely on them.

**What it did.** It printed "Proved 110 claims", and took 174 s on four cores. Without the `claim` line, it proved none and took 12 s. The proofs/found/ that it asks the importer to commit didn't help: with that in place, another `--fresh` release took 190 s. The release does pass, and takes 3 s once the machine has the proofs cached. So it's paid on each new machine, and on each CI run that keeps no cache.

README.md's last bullet says that an importer with claims of its own proves ours again, which is what happens, but contradicts both of those promises. test/importer.sh only tries importers that have no claims.

### What else I tried
- **Where the cells widen.** 2,700 searches of graphs of up to 2 million nodes, each a long stalk that meets a wide body just as the 32-bit cells run out. Caps, hop limits and targets fell within three levels of that point, with avoided nodes and forced directions. On 1 and 4 threads, every part of the answer matched a plain search of my own.
- **Reading large answers.** On 13 shapes of a hundred million links, `reached()`, `parents()` and the longest path each took under 4 s, apart from `tangle`, where the list took 12 s and the path 16 s. Memory stayed about level over 2,000 capped searches, on each of two graphs.
- **A busy machine.** With four programs at once, eight busy loops beside it, or just one core, searches of thousands of levels in a hundred million links took under 5 s.
- **Speed without a cap.** On six loads, it's about what it was before the cap was added.
- **Other callers.** A server that imports the package was released, and gave the same reply to 64 requests, sent eight at a time. `stet run` works, and the failures' messages are right. The benchmark passed 546 runs on networks of 0 to 7,000 links.

### For the owner to decide
1. **Under `must only panic explicitly`, the graph's node count isn't enough for an answer.** README.md says to test a node against "the graph's or the answer's node count". But after `if node >= graph.node_count { return none }`, a release rejects `frontier.search(graph, [0]).distance(node)` as unproved, though `search` claims that the two counts are equal. So it does with `search_within`. Testing against `answer.node_count()` works. Should either count do, or should README.md say which?
2. **"8 threads" has only been 4.** On this 4-core machine, `STET_CORES` of 8, 17 or 64 gave a process of 4 threads. So test/threads.sh only tries 8 on a machine that has 8 cores, and README.md's "as many as `STET_CORES` says" is an upper limit. The same probably goes for the 8 threads in the review above. Should someone run it on a larger machine?
