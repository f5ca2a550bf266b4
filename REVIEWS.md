# Reviews

## 2027-01-07, at a0a311e (the cap on nodes reached)
**No bug found.**

### What I tried
All of it was from a separate program that imports the package.
- **Answers.** 170,000 searches of 17,000 generated graphs of up to 700,000 nodes, on 1, 2, 3 and 8 threads, against a plain search of my own. They mixed all four bounds and forced directions, with caps at a level's edge and one to either side, repeated links and ties, and links of about 32,767 in span. Every distance, parent, level size, direction, ending, nearest target, list and sampled path agreed. So did 32 searches of one graph, run at once and then in turn.
- **Time.** 17 shapes of a hundred million links, among them hubs whose links come in awkward orders, one link repeated throughout, a complete graph, a ladder and a chain that ends in a crowd. Each took under 2 s to build and under 1 s to search. Node numbers that are all multiples of a power of two don't slow a small search.
- **Limits.** Graphs of 0, 2^30 + 1, 2^31 + 65 and 2^32 - 1 nodes give right answers. I couldn't fit 2^32 links in memory. Bad counts, links and targets are refused. A cap of 0 or -1 doesn't build as a literal, and panics as an untested Int.
- **Older callers** that pass or store `search_within` as a function of four arguments still build.

### For the owner to decide
None of these breaks a written rule, but each could hurt a caller.
1. **A cap of 0 can turn into no cap.** README.md says to test a number with `NodeCap.of`, which gives none below 1, and `max_nodes` takes none to mean no cap. So `max_nodes: NodeCap.of(room)` builds with no warning, and a caller with no room left gets everything. With the link 0→1, the start 0 and a `room` of 0, it gave the list 0, 1 and `nothing_left`. `max_hops: HopLimit.of(n)` likewise lifts the limit when n is -1. Should that be harder to write?
2. **A level that doesn't fit is left out whole** (the open question in NOTES.md). From the hub of a star with 1,001 leaves, a cap of 1,000 and the target 1 give just the hub, `at_limit` and no target, though the target is one hop away. The starts 1, 2, 3 with a cap of 2 give an empty answer, even though 1 is a target. Should the cap be filled instead?
3. **A small cap beside a hub can cost as much as no cap,** once a close-knit group has used up the 64th that README.md describes. Take 50 million nodes, undirected, of which 0 to 1,499 all link to each other, and 1,499 links to all the rest. From 0, a cap of 2,000 reached 1,500 nodes in 78 ms, where no cap reached all 50 million in 71 ms, and a hop limit of 1 gave the same 1,500 in 0.02 ms. Is that cheap enough for the ticket's "a small cap should make for a cheap search"?
