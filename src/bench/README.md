# Speed and memory

The benchmark makes a network of a hundred million links, searches it, and checks every distance and parent. It needs up to 4 GB, and `--links` makes it smaller. With `--load list` it searches 16 times instead, and after each it reads every distance and a thousand paths. Run it from the project's top.

    stet build src/bench/main.stet -o tmp/bench
    tmp/bench --shape social --undirected

These are from a shared 4-core Xeon on a busy day, where a time can halve from one run to the next. All but `references` are undirected. The peak includes the caller's 800 MB of links.

| Shape, with `--load list` | Nodes | Build the graph | 16 searches | Their distances | Their paths | Peak |
|-|-:|-:|-:|-:|-:|-:|
| social | 4M | 1.2 s | 0.7 s | 0.2 s | 0.002 s | 1.9 GB |
| references | 25M | 1.1 s | 7.0 s | 1.0 s | 0.02 s | 2.0 GB |
| road | 67M | 2.0 s | 11 s | 3.0 s | 1.2 s | 2.4 GB |
| jumbled (road, less neatly numbered) | 67M | 1.8 s | 14 s | 3.0 s | 6.2 s | 2.9 GB |

| Shape | Nodes | Build the graph | One search | Only pushing | Search on one core |
|-|-:|-:|-:|-:|-:|
| social | 4M | 1.2 s | 0.04 s | 0.6 s | 0.1 s |
| random | 6M | 1.2 s | 0.12 s | 0.6 s | 0.4 s |
| sparse | 50M | 1.3 s | 1.0 s | 2.0 s | 4.0 s |
| grid | 50M | 1.2 s | 0.5 s | 0.4 s | 0.9 s |
| star | 100M | 1.7 s | 0.4 s | 0.5 s | 1.5 s |
| chain | 100M | 1.7 s | 4.3 s | 3.9 s | 3.8 s |

The slowest case that we found is `tangle`, which is that chain with its nodes numbered at random, at 38 s. It has nothing to share among threads, and every hop waits for memory.

## Bounded searches
On a road map of 25 million junctions, **a thousand searches of 20 hops take 0.12 s in all**. Each avoids ten nodes, and lists the 670 or so that it reaches. They take no longer on a map of 67 million.

    tmp/bench --shape road --links 37500000 --undirected --local

| On that map | Search | `reached()` |
|-|-:|-:|
| `--avoided 10`, which reaches 25M nodes | 0.26 s, against 0.24 s with no bounds | 1.0 s |
| `--targets 5000000 --avoided 2000000`, which reaches 13M | 0.33 s | 0.5 s |

Listing the 90 million levels of a chain takes 0.8 s.

With `--max-nodes 1000` in place of the hop limit, the thousand searches take 0.24 s on that map, 0.09 s on the social network, and 0.12 s on the star, whose hub has a hundred million links.

NOTES.md says when a small search still pays for the whole graph. On that map, one search of 20 hops takes 2.3 s if it's forced to pull. A search stops being small at about 100,000 nodes, and clearing a level that then doesn't fit its cap takes about 0.02 s.

## Memory
A graph keeps 8 bytes for each link, and 4 for each node (8 if it's directed, and twice that once `link_count` reaches 2^32). The shorter rows add 1 or 8 for each node. Building it briefly takes 2 more for each link (4 if it's undirected), and up to twice as much again if a few nodes with nearby numbers have most of the links. An answer keeps 9 bytes for each level and 4 for each node, or 8 if a distance and a parent don't fit in 32 bits together. That counts nodes that have no links, so number yours without large gaps. A small bounded search's answer instead keeps a hash table's entry for each node that it reached.
