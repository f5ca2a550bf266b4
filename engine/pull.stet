// The backward step, in which each unreached node looks for a predecessor in a bitmap.
//
// The frontier needs no bitmap of its own. If an unreached node has a predecessor that's been
// reached, that one is in the frontier, or the node would have been reached already. Predecessors
// are in ascending order, so the first that's found is the parent, and the rest are skipped.
import masks
import parallel
import ./adjacency { Adjacency }
import ./bitmap
import ./graph { Graph }
import ./node { Link, Node, Shards }
import ./visits { Layout, Visits }
import ./word { Word }

// Many more than there are cores, so that threads stay busy when some shards are slower.
const max_shards = 1024

// Counting the frontier's links can stop after each run of this many shards.
const shards_per_count = 64

// A multiple of 64, which is small enough that a block's rows stay in the L1 cache.
const block_size = 256

// How many predecessors the nodes of a block try side by side, before each goes on alone.
const shared_rounds = 8

// Holds the frontier, which is the nodes that are in the one bitmap and not in the other.
pub type Puller {
  // This is empty until it's first needed. It's far smaller than the cells, so it stays in the
  // cache.
  pub readonly reached: List<u64> = [],
  reached_before: List<u64> = [],
  pub readonly size: Int = 0,
}

pub fn Puller.new() -> Puller { Puller {} }

// Catches up with the nodes that pushes have reached. It has no frontier until its next step.
pub fn Puller.resume<C: Word + Plain>(edit self, cells: [C]) {
  if @reached.is_empty() {
    @reached = bitmap.new(cells.size)
    @reached_before = bitmap.new(cells.size)
  }

  @reached.parallel_chunks(
    1024,
    (first, edit words) => mark_reached(cells[64 * first..], edit words),
  )
}

simd fn mark_reached<C: Word + Plain>(cells: [C], edit words: [u64]) {
  for at in 0..words.size {
    if cells.slice(64 * at, 64 * at + 64) is some(run) {
      words[at] = masks.bitmask_x64(lane => run[lane].bits() != 0)
    } else {
      for lane, cell in cells[64 * at..] {
        if cell.bits() != 0 { bitmap.add(edit words, 64 * at + lane) }
      }
    }
  }
}

// Counts the links that leave the frontier, but may stop at any count that `is_enough` accepts.
pub inline fn Puller.link_count(self, graph: Graph, is_enough: fn(Int) -> Bool) -> Int {
  shards = Shards.new(graph.node_count, max_shards)
  var count = 0
  for first in 0..shards.count by shards_per_count {
    if is_enough(count) { break }
    size = min(shards_per_count, shards.count - first)
    count += parallel.filled_by(size, at => @links_of_shard(graph, shards, first + at)).sum()
  }

  count
}

fn Puller.links_of_shard(self, graph: Graph, shards: Shards, shard: Int) -> Int {
  outgoing = graph.outgoing_rows()
  first = shard * shards.width()
  var count = 0
  @each_node(first, min(first + shards.width(), graph.node_count), node => {
    outgoing.offsets.prefetch(Int(node) + 1024)
    count += outgoing.row_size(node)
  })

  count
}

// The frontier's nodes from `low` up to `high`.
pub fn Puller.nodes_in(self, low: Int, high: Int) -> List<Node> {
  var nodes = List<Node>()
  @each_node(low, high, node => nodes.push(node))
  nodes
}

inline fn Puller.each_node(self, low: Int, high: Int, visit: fn(Node)) {
  for first in low - low % 64..high by 64 {
    var word = @reached[first / 64] & ~@reached_before[first / 64]
    if high - first < 64 { word &= (u64(1) << (high - first)) - 1 }
    if first < low { word &= ~((u64(1) << (low - first)) - 1) }
    bitmap.each_in_word(word, bit => visit(Node(first + bit)))
  }
}

// Moves on from the frontier at `distance`.
pub fn Puller.step<C: Word + Plain>(
  edit self,
  graph: Graph,
  distance: u32,
  edit visits: Visits<C>,
) {
  layout = visits.layout
  stamp = layout.stamp<C>(distance + 1)
  shards = Shards.new(graph.node_count, max_shards)
  width = shards.width()
  words = width / 64

  // Threads read the bitmap as it was, so that none mistakes a new node for one of the frontier's.
  swap(edit @reached, edit @reached_before)
  reached_before = @reached_before[..]
  edit cells = visits.cells[..graph.node_count]
  edit reached = @reached[..]
  var sizes = List.filled(shards.count, 0)
  parallel.each_index(shards.count, shard => {
    edit own_cells = cells.chunk_up_to(shard, width)
    edit own_reached = reached.chunk_up_to(shard, words)
    own_reached.copy_from(reached_before.chunk_up_to(shard, words))
    sizes[shard] = pull_shard(
      graph,
      reached_before,
      layout,
      stamp,
      shard * width,
      edit own_cells,
      edit own_reached,
    )
  })

  @size = sizes.sum()
}

// `cells` and `reached` are the shard's own parts, which begin at the node `first`. Returns how
// many nodes it reached.
fn pull_shard<C: Word + Plain>(
  graph: Graph,
  reached_before: [u64],
  layout: Layout,
  stamp: C,
  first: Size,
  edit cells: [C],
  edit reached: [u64],
) -> Int {
  incoming = graph.incoming_rows()
  var size = 0, block = Block {}
  for start in 0..cells.size by block_size {
    for ahead in start..start + block_size by 16 {
      incoming.offsets.prefetch(first + block_size + ahead)
      cells.prefetch(ahead)
    }

    block.gather(incoming, reached_before, first + start, min(block_size, cells.size - start))
    for _ in 0..shared_rounds { block.probe_once(incoming.neighbors, reached_before) }
    block.probe_to_end(incoming.neighbors, reached_before)

    size += block.hit_count
    for link in block.hits[..block.hit_count] {
      at = Int(link.to) - first
      cells[at] = layout.cell(stamp, link)
      bitmap.add(edit reached, at)
    }
  }

  size
}

// A node that has no parent yet, and the part of the incoming links that it has still to try.
type Seeker { node: Node = 0, next: Int = 0, end: Int = 0 }

// A run of nodes that look for their parents side by side. Most rows end or succeed within a few
// links, so a loop for each node would spend its time on wrong branch guesses, each of which waits
// for a cache miss. Here an item is always stored, and its count decides whether it's kept.
type Block {
  seekers: [Seeker; block_size] = [Seeker {}; block_size],
  seeker_count: Int = 0,
  hits: [Link; block_size] = [Link { from: 0, to: 0 }; block_size],
  hit_count: Int = 0,
}

// Starts over with those of the `size` nodes from `first` that are unreached and have a
// predecessor.
fn Block.gather(edit self, incoming: Adjacency, reached: [u64], first: Size, size: Size) {
  var count = 0
  bitmap.each_missing(reached[first / 64..], size, at => {
    seeker = Seeker {
      node: Node(first + at),
      next: incoming.offset(first + at),
      end: incoming.offset(first + at + 1),
    }

    incoming.neighbors.prefetch(seeker.next)
    @seekers[count] = seeker
    count += Int(seeker.next < seeker.end)
  })

  @seeker_count = count
  @hit_count = 0
}

// Has each seeker try one more predecessor.
fn Block.probe_once(edit self, predecessors: [Node], reached: [u64]) {
  for seeker in @seekers[..@seeker_count] { bitmap.prefetch(reached, predecessors[seeker.next]) }

  var kept = 0, hit_count = @hit_count
  for at in 0..@seeker_count {
    Seeker { node, next, end } = @seekers[at]
    from = predecessors[next]
    is_hit = bitmap.has(reached, from)
    @hits[hit_count] = Link { from, to: node }
    hit_count += Int(is_hit)
    @seekers[kept] = Seeker { node, next: next + 1, end }
    kept += Int((not is_hit) & (next + 1 < end))
  }

  @seeker_count = kept
  @hit_count = hit_count
}

// Finishes the long rows, for which a plain loop is faster.
fn Block.probe_to_end(edit self, predecessors: [Node], reached: [u64]) {
  for at in 0..@seeker_count {
    Seeker { node, next, end } = @seekers[at]
    if predecessors[next..end].first_where(each => bitmap.has(reached, each)) is some(from) {
      @hits[@hit_count] = Link { from, to: node }
      @hit_count += 1
    }
  }
}
