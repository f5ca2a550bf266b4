// The backward step, in which each unreached node looks for a predecessor in a bitmap.
//
// The frontier needs no bitmap of its own. If an unreached node has a predecessor that's been
// reached, that one is in the frontier, or the node would have been reached already. Predecessors
// are in ascending order, so the first that's found is the parent, and the rest are skipped.
import parallel
import ./adjacency { Adjacency }
import ./bitmap
import ./graph { Graph }
import ./node { Link, Node, NodeCount, Shards }
import ./state { Frontier, State }
import ./visits { Cell, Layout, Visits }

// Many more than there are cores, so that threads stay busy when some shards are slower.
const default_max_shards = 1024

// A multiple of 64, which is small enough that a block's rows stay in the L1 cache.
const block_size = 256

// How many predecessors the nodes of a block try side by side, before each goes on alone.
const shared_rounds = 8

pub fn step<C: Cell + Plain>(
  graph: Graph,
  edit visits: Visits<C>,
  edit state: State,
  max_shards: NodeCount = default_max_shards,
) {
  require max_shards > 0

  state.distance += 1
  layout = visits.layout
  stamp = layout.stamp(state.distance)
  shards = Shards.new(graph.node_count, max_shards)
  width = shards.width()
  words = width / 64

  // Threads read the bitmap as it was, so that none mistakes a new node for one of the frontier's.
  reached_before = copy state.reached
  edit cells = visits.cells[..]
  edit reached = state.reached[..]
  var found = List.filled(shards.count, Frontier {})
  parallel.each_index(shards.count, shard => {
    edit own_cells = cells.chunk_up_to(shard, width)
    edit own_reached = reached.chunk_up_to(shard, words)
    found[shard] = pull_shard(
      graph,
      reached_before,
      layout,
      stamp,
      shard * width,
      edit own_cells,
      edit own_reached,
    )
  })

  state.frontier.set_to_union(found)
}

// `cells` and `reached` are the shard's own parts, which begin at the node `first`.
fn pull_shard<C: Cell + Plain>(
  graph: Graph,
  reached_before: [u64],
  layout: Layout,
  stamp: u64,
  first: Size,
  edit cells: [C],
  edit reached: [u64],
) -> Frontier {
  incoming = graph.incoming_rows()
  var found = Frontier {}, block = Block {}
  for start in 0..cells.size by block_size {
    block.gather(incoming, reached_before, first + start, min(block_size, cells.size - start))
    for _ in 0..shared_rounds { block.probe_once(incoming.neighbors, reached_before) }
    block.probe_to_end(incoming.neighbors, reached_before)

    for link in block.hits[..block.hit_count] {
      at = Int(link.to) - first
      cells[at] = C.from_bits(layout.cell(stamp, link))
      bitmap.add(edit reached, at)
      found.nodes.push(link.to)
      found.link_count += graph.successors(link.to).size
    }
  }

  found
}

// A node that has no parent yet, and the part of the incoming links that it has still to try.
type Seeker { node: Node = 0, next: Int = 0, end: Int = 0 }

// A run of nodes that look for their parents side by side. Most rows end or succeed within a few
// links, so a loop for each node would spend its time on wrong branch guesses, each of which waits
// for a cache miss. Here an item is always stored, and its count decides whether it's kept.
type Block {
  seekers: [Seeker; block_size] = [Seeker {}; block_size],
  seeker_count: Int = 0,
  hits: [Link; block_size] = [Link { from: 0, to: 0 }; block_size],
  hit_count: Int = 0,
}

// Starts over with those of the `size` nodes from `first` that are unreached and have a
// predecessor.
fn Block.gather(edit self, incoming: Adjacency, reached: [u64], first: Size, size: Size) {
  offsets = incoming.offsets[first..]
  var count = 0
  bitmap.each_missing(reached[first / 64..], size, at => {
    seeker = Seeker { node: Node(first + at), next: offsets[at], end: offsets[at + 1] }
    incoming.neighbors.prefetch(seeker.next)
    @seekers[count] = seeker
    count += Int(seeker.next < seeker.end)
  })

  @seeker_count = count
  @hit_count = 0
}

// Has each seeker try one more predecessor.
fn Block.probe_once(edit self, predecessors: [Node], reached: [u64]) {
  for seeker in @seekers[..@seeker_count] { bitmap.prefetch(reached, predecessors[seeker.next]) }

  var kept = 0, hit_count = @hit_count
  for at in 0..@seeker_count {
    Seeker { node, next, end } = @seekers[at]
    from = predecessors[next]
    is_hit = bitmap.has(reached, from)
    @hits[hit_count] = Link { from, to: node }
    hit_count += Int(is_hit)
    @seekers[kept] = Seeker { node, next: next + 1, end }
    kept += Int((not is_hit) & (next + 1 < end))
  }

  @seeker_count = kept
  @hit_count = hit_count
}

// Finishes the long rows, for which a plain loop is faster.
fn Block.probe_to_end(edit self, predecessors: [Node], reached: [u64]) {
  for at in 0..@seeker_count {
    Seeker { node, next, end } = @seekers[at]
    if predecessors[next..end].first_where(each => bitmap.has(reached, each)) is some(from) {
      @hits[@hit_count] = Link { from, to: node }
      @hit_count += 1
    }
  }
}
