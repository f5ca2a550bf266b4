# The engine

## How it works
While the frontier is small, a step *pushes* along its links (push.stet). Once its nodes and links come to a 20th of the graph's, a step *pulls*: each unreached node tries its predecessors in ascending order against a bitmap, and stops at the first hit (pull.stet). Either way a thread writes only to its own ranges of nodes, so there are no locks or atomics.

- A node's distance and parent are packed into one number, of which the greater is the better, so the order of the writes doesn't matter (sheet.stet).
- In a push, each thread keeps the same stripes of nodes from level to level, and mails the links that leave them (stripes.stet). It uses up to 16 threads.
- If most nodes have up to four links, to numbers within 32,767 of their own, the graph keeps those rows in a shorter form too (nearby.stet). So number a map's nodes by where they are.
- An avoided node is marked as reached before the search begins, so nothing finds it, and it's cleared at the end.
- `search_within` first tries a search on one thread that keeps only what it reaches, in a hash table (local.stet). If the nodes that it's given, and the nodes and links that it follows, come to over a 64th of the graph's node count, it begins again in the usual way.
- Under a cap, that search first looks at just enough links to see whether the next level is too large, so it needn't read all of a hub's. If it is, the step is listed with the direction that was chosen for it, even if that's a pull.

## Where things are
| Job | Files |
|-|-|
| Building a graph | graph.stet, adjacency.stet and nearby.stet |
| The two searches | walk.stet has a cell for every node, and local.stet has a hash table. Both ask progress.stet when to end, and finish in `answer.new`. |
| One step | push.stet with its parts in push/, whose inner loops are in hop.stet, and pull.stet. direction.stet chooses between them. |
| Reading an answer | answer.stet, reach.stet and lookahead.stet |
| What's right | rules.stet says what a right answer is, and truth.stet works one out for the proofs to compare each level with. Both stay apart from the code that they check, however alike they look. |
| Steps toward the proof | level.stet is about the cells during a step, and grouping.stet is about the sort that builds the rows. |

## What's there only for importers
Some code looks as if it could be simpler, and is as it is so that a program that imports the package can be built and released. The package's own proof won't notice if you undo one of these, so run the script that's named. Their comments begin with `For importers:`, and a new one's should too.

| What | Where | Why | Script |
|-|-|-|-|
| A function that has a `proved require` is `internal`, or private. Where it has to be `pub`, it has a plain `require`. | Every `internal fn` with a `proved require`, and `walk.search` and `local.search` | A release proves each `proved require` on a `pub` function, and all the claims behind it. Every importer would wait minutes. | test/importer.sh |
| The answer's node count has a claim of its own, in every function that passes an answer on. | `answer.new`, `Walk.finish`, `walk.search`, `local.search` and both searches in frontier.stet | An importer's guards can only use a claim that's quick to prove by itself. This one lets them test a node against the graph's count, and then ask the answer about it. | test/importer.sh |
| The number of cells is tested, though it's proved to be right. | `Walk.finish` | That keeps the same claim from resting on the whole engine. Storing the count in the answer would do too, but made reading a distance nearly twice as slow. | test/importer.sh |
| `max_nodes` is an argument, and isn't a field of `Bounds`. | `search_within` | A caller's pattern that lists all the fields would stop building. | test/importer.sh |
| Lemmas say `is_ascending`, and not `is_sorted`. | node.stet, used in adjacency.stet and pull.stet | An importer's prover won't pass a proof's list, which has no size limit, to ordinary code. | slow/importer_claims.sh |
| The lanes' links are counted by `parallel.filled_by`, and not `parallel.map`. | `Pusher.link_count` | An importer's prover fails on the claims of `map` for this closure. | slow/importer_claims.sh |
| Some proof steps stay that `stet prove --prune` would remove. They have no comment. | Throughout | An importer's prover may assume less than ours, and has none of proofs/found/. | Both scripts in slow/ |
