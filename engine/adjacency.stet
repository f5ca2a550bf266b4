// Each node's neighbors, packed into one list (compressed sparse rows).
//
// Writing each link straight to its row would miss the cache every time, and threads couldn't share
// the work. So the rows are built by two counting sorts. First each batch of links is sorted by
// shard, and then each shard collects its links from the batches, and sorts them by node.
import parallel
import sorted/numbers
import ./node { Link, Node, NodeCount, Shards }

// A batch writes to this many places at once, and a cache line for each fits in the L1 cache.
const max_shards = 512

// A batch is read twice, so it should fit in the L2 cache beside its sorted copy.
const default_batch_size = 1 << 16

// Node n's row is neighbors[offsets[n]..offsets[n + 1]].
pub type Adjacency { pub readonly offsets: List<Int>, pub readonly neighbors: List<Node> }

pub type RowOrder = as_given | ascending

// Puts the `to` of each link in the row of its `from`, which has to be below `node_count`.
pub inline fn Adjacency.new(
  node_count: NodeCount,
  link_count: Size,
  link_at: pure fn(Int) -> Link,
  order: RowOrder,
  batch_size: Size = default_batch_size,
) -> Adjacency {
  require batch_size > 0

  shards = Shards.new(node_count, max_shards)
  var links = List.filled(link_count, Link { from: 0, to: 0 })
  var bounds = List.filled(link_count.ceil_div(batch_size), List<Int>())
  parallel.each_index(bounds.size, batch => {
    first = batch * batch_size
    edit own = links.chunk_up_to(batch, batch_size)
    bounds[batch] = sort_by_shard(edit own, shards, at => link_at(first + at))
  })

  Batches { shards, batch_size, links, bounds }.to_rows(node_count, order)
}

pub fn Adjacency.node_count(self) -> Size { @offsets.size - 1 }

pub inline fn Adjacency.row(self, node: Size) -> [Node] {
  @neighbors[@offsets[node]..@offsets[node + 1]]
}

// How many neighbors come after the first `length` of their row.
pub fn Adjacency.count_beyond(self, length: Size) -> Int {
  parallel.fold(
    @node_count(),
    64,
    0,
    (edit count, node) => { count += max(@row(node).size - length, 0) },
    (edit count, take part) => { count += part },
  )
}

pub spec fn Adjacency.has_shape(self, node_count: Int, link_count: Int) -> Bool {
  @offsets.size == node_count + 1
    and @offsets.is_sorted()
    and @offsets[0] == 0
    and @offsets[node_count] == link_count
    and @neighbors.size == link_count
    and every neighbor in @neighbors { neighbor < node_count }
}

// In batch b, shard s has the links from bounds[b][s] up to bounds[b][s + 1].
type Batches { shards: Shards, batch_size: Size, links: List<Link>, bounds: List<List<Int>> }

// Fills a batch with its links in order of shard, and returns the shards' bounds.
inline fn sort_by_shard(
  edit batch: [Link],
  shards: Shards,
  link_at: pure fn(Int) -> Link,
) -> List<Int> {
  var bounds = List.filled(shards.count + 1, 0)
  edit cursors = bounds[1..]
  for at in 0..batch.size { cursors[shards.of(link_at(at).from)] += 1 }
  sizes_to_starts(edit cursors, 0)

  prefetch_all(batch, 8)

  // Each cursor moves from its shard's start to its end, which is the next one's start.
  for at in 0..batch.size {
    link = link_at(at)
    edit cursor = cursors[shards.of(link.from)]
    batch[cursor] = link
    cursor += 1
  }

  bounds
}

fn Batches.to_rows(self, node_count: NodeCount, order: RowOrder) -> Adjacency {
  width = @shards.width()
  var shard_bounds = List.filled(@shards.count + 1, 0)
  for batch_bounds in @bounds {
    for shard, bound in batch_bounds { shard_bounds[shard] += bound }
  }

  var offsets = List.filled(node_count + 1, 0)
  offsets[node_count] = @links.size
  offsets[..node_count].parallel_chunks(width, (first, edit own) => {
    shard = first / width
    @each_link(shard, link => { own[Int(link.from) - first] += 1 })
    sizes_to_starts(edit own, shard_bounds[shard])
  })

  var neighbors = List.filled(@links.size, Node(0))
  parallel.parts(edit neighbors, shard_bounds, (shard, edit own) => {
    first = shard * width
    @fill_rows(shard, offsets[first..min(first + width, node_count)], order, edit own)
  })

  Adjacency { offsets, neighbors }
}

// Fills one shard's part of the neighbors, given its part of the offsets.
fn Batches.fill_rows(self, shard: Size, offsets: [Int], order: RowOrder, edit neighbors: [Node]) {
  first = shard * @shards.width()
  prefetch_all(neighbors, 16)
  var cursors = offsets.map(offset => offset - offsets[0])
  @each_link(shard, link => {
    edit cursor = cursors[Int(link.from) - first]
    neighbors[cursor] = link.to
    cursor += 1
  })

  if order is :ascending {
    var start = 0
    for end in cursors {
      if end - start > 1 { numbers.sort_u32s(edit neighbors[start..end]) }
      start = end
    }
  }
}

inline fn Batches.each_link(self, shard: Size, visit: fn(Link)) {
  for batch in 0..@bounds.size {
    for link in @piece(batch, shard) { visit(link) }
  }
}

inline fn Batches.piece(self, batch: Size, shard: Size) -> [Link] {
  first = batch * @batch_size
  @links[first + @bounds[batch][shard]..first + @bounds[batch][shard + 1]]
}

// Memory that's about to be written in a scattered order is much quicker to fetch in order first.
inline fn prefetch_all<T: Any>(items: [T], per_cache_line: Int) {
  require per_cache_line > 0

  for at in 0..items.size by per_cache_line { items.prefetch(at) }
}

// Replaces each size with where its part starts, if the parts are laid end to end from `start`.
fn sizes_to_starts(edit sizes: [Int], start: Int) {
  var next = start
  for edit size in sizes { next += replace(edit size, next) }
}
