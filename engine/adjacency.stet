// Each node's neighbors, packed into one list (compressed sparse rows).
//
// Writing each link straight to its row would miss the cache every time, and threads couldn't share
// the work. So the rows are built by two counting sorts. First each batch of links is sorted by
// bucket, which is a run of nodes, and then each bucket is sorted by node. In between, a link's far
// end waits in its bucket's part of the finished list, and only its *key*, the node's place in the
// bucket, takes other memory.
import parallel
import sorted/numbers
import ./node { Link, Node, NodeCount, Shards }
import ./word { Word, Words }

// A batch writes to this many places at once, unless a key would then need more than 16 bits.
const usual_buckets = 1024

// How many batches ahead a bucket starts to fetch its pieces.
const prefetch_distance = 4

// Node n's row is neighbors[offsets[n]..offsets[n + 1]].
pub type Adjacency { pub readonly offsets: Words, pub readonly neighbors: List<Node> }

// Whose row a link goes in. Rows that hold predecessors are in ascending order.
pub type Rows = successors | predecessors | both

// These change no row. Tests lower them.
pub data Limits {
  // How many links a batch has for each bucket. It should fit in the L2 cache, twice over.
  links_per_bucket: Int where 0 < it <= 1024 = 48,
  // How many batches are sorted before their links are moved on.
  batches_at_once: Int where 0 < it <= 1024 = 32,
  max_narrow_offset: u32 = 0xffff_ffff,
}

// Every link has to be among the nodes.
pub inline fn Adjacency.new(
  node_count: NodeCount,
  links: [Link],
  rows: Rows,
  limits: Limits = Limits {},
) -> Adjacency {
  buckets = Shards.new(node_count, max(usual_buckets, node_count.ceil_div(1 << 16)))
  batches = links.chunks(limits.links_per_bucket * max(buckets.count, 16)).list()
  bounds = parallel.map(batches, batch => bucket_bounds(batch, rows, buckets))
  var piles = Piles.new(buckets, bounds)
  var neighbors = List.filled(piles.keys.size, Node(0))
  var sorted = List.filled(min(limits.batches_at_once * piles.batch_size, neighbors.size), Node(0))
  var filled = List.filled(buckets.count, 0)
  for first in 0..batches.size by limits.batches_at_once {
    count = min(limits.batches_at_once, batches.size - first)
    size = piles.batch_size
    edit keys = piles.keys[first * size..]
    all_bounds = piles.bounds[first..]
    parallel.each_index(count, k => {
      edit own_keys = keys.chunk_up_to(k, size)
      edit own_ends = sorted.chunk_up_to(k, size)
      sort_batch(batches[first + k], rows, buckets, all_bounds[k], edit own_keys, edit own_ends)
    })

    piles.move_ends(first, count, sorted, edit filled, edit neighbors)
  }

  offsets: Words = if neighbors.size <= limits.max_narrow_offset {
    :narrow(piles.sort_rows<u32>(node_count, rows, edit neighbors))
  } else {
    :wide(piles.sort_rows<u64>(node_count, rows, edit neighbors))
  }

  Adjacency { offsets, neighbors }
}

pub fn Adjacency.node_count(self) -> Size { @offsets.count() - 1 }

pub inline fn Adjacency.offset(self, node: Size) -> Int { Int(@offsets.at(node)) }

pub inline fn Adjacency.row(self, node: Size) -> [Node] {
  @neighbors[@offset(node)..@offset(node + 1)]
}

pub inline fn Adjacency.row_size(self, node: Size) -> Int { @offset(node + 1) - @offset(node) }

// How many neighbors come after the first `length` of their row.
pub fn Adjacency.count_beyond(self, length: Size) -> Int {
  parallel.fold(
    @node_count(),
    64,
    0,
    (edit count, node) => { count += max(@row_size(node) - length, 0) },
    (edit count, take part) => { count += part },
  )
}

pub spec fn Adjacency.has_shape(self, node_count: Int, link_count: Int) -> Bool {
  @offsets.count() == node_count + 1
    and (every node in 0..node_count { @offsets.at(node) <= @offsets.at(node + 1) })
    and @offsets.at(0) == 0
    and @offsets.at(node_count) == link_count
    and @neighbors.size == link_count
    and every neighbor in @neighbors { neighbor < node_count }
}

// Visits each link as `visit(node, far_end)`, where it goes in the row of `node`.
inline fn each_entry(links: [Link], rows: Rows, visit: fn(Node, Node)) {
  for at, link in links {
    links.prefetch(at + 256)
    if rows is not :predecessors { visit(link.from, link.to) }
    if rows is not :successors { visit(link.to, link.from) }
  }
}

// Once the batch is sorted, bucket b will have its entries from bounds[b] up to bounds[b + 1].
inline fn bucket_bounds(batch: [Link], rows: Rows, buckets: Shards) -> List<u32> {
  var bounds = List.filled(buckets.count + 1, u32(0))
  edit counts = bounds[1..]
  each_entry(batch, rows, (node, _) => { counts[buckets.of(node)] += 1 })
  for bucket in 0..buckets.count { bounds[bucket + 1] += bounds[bucket] }
  bounds
}

inline fn sort_batch(
  batch: [Link],
  rows: Rows,
  buckets: Shards,
  bounds: [u32],
  edit keys: [u16],
  edit ends: [Node],
) {
  // Scattering to one list, and then splitting it, writes to half as many cache lines at once.
  var cursors = copy bounds, entries = List.filled(keys.size, Link { from: 0, to: 0 })
  each_entry(batch, rows, (node, far_end) => {
    edit cursor = cursors[buckets.of(node)]
    entries[cursor] = Link { from: node, to: far_end }
    cursor += 1
  })

  split_entries(entries, u16(min(buckets.width(), 1 << 16) - 1), edit keys, edit ends[..keys.size])
}

simd fn split_entries(entries: [Link], key_mask: u16, edit keys: [u16], edit ends: [Node]) {
  require keys.size == entries.size, ends.size == entries.size

  for at, entry in entries {
    keys[at] = u16(entry.from & key_mask)
    ends[at] = entry.to
  }
}

// The keys of every batch, each in order of bucket.
type Piles {
  buckets: Shards,
  // Each batch's bounds, and then where each bucket's part of the neighbors begins.
  bounds: List<List<u32>>,
  starts: List<Int>,
  // How many entries each batch has, apart from the last.
  batch_size: Size,
  keys: List<u16>,
}

fn Piles.new(buckets: Shards, take bounds: List<List<u32>>) -> Piles {
  var starts = List.filled(buckets.count + 1, 0)
  for batch in bounds {
    for bucket, bound in batch { starts[bucket] += bound }
  }

  batch_size = if bounds.first() is some(batch) { Int(batch[buckets.count]) } else { 0 }
  keys = List.filled(starts[buckets.count], u16(0))
  Piles { buckets, bounds, starts, batch_size, keys }
}

// Visits a bucket's piece of each of `count` batches from `first`, which `items` begins with.
inline fn Piles.each_piece<T: Plain>(
  self,
  bucket: Size,
  first: Int,
  count: Int,
  items: [T],
  visit: fn([T]),
) {
  bounds = @bounds[first..first + count]
  for batch, own in bounds {
    if bounds.get(batch + 2 * prefetch_distance) is some(later) { later.prefetch(bucket) }
    if bounds.get(batch + prefetch_distance) is some(later) {
      start = (batch + prefetch_distance) * @batch_size + later[bucket]
      for ahead in 0..128 by 16 { items.prefetch(start + ahead) }
    }

    visit(items[batch * @batch_size + own[bucket]..batch * @batch_size + own[bucket + 1]])
  }
}

// Adds the far ends of some sorted batches to each bucket's part, of which `filled` is used so far.
fn Piles.move_ends(
  self,
  first: Int,
  count: Int,
  ends: [Node],
  edit filled: [Int],
  edit neighbors: [Node],
) {
  sizes = parallel.map_parts(edit neighbors, @starts, (bucket, edit own) => {
    var size = filled[bucket]
    @each_piece(bucket, first, count, ends, piece => {
      own[size..size + piece.size].copy_from(piece)
      size += piece.size
    })

    size
  })

  filled.copy_from(sizes)
}

// Sorts each bucket's part of the neighbors into rows, and returns their offsets.
fn Piles.sort_rows<W: Word + Plain>(
  self,
  node_count: NodeCount,
  rows: Rows,
  edit neighbors: [Node],
) -> List<W> {
  width = @buckets.width()
  var offsets = List.filled(node_count + 1, W.from_bits(0))
  offsets[1..].parallel_chunks(
    width,
    (first, edit row_ends) => @find_row_ends(first / width, edit row_ends),
  )
  parallel.parts(edit neighbors, @starts, (bucket, edit own) => {
    own_offsets = offsets[bucket * width..].first_items(width + 1)
    by_node = @scatter(bucket, own_offsets, own)
    if rows is :successors {
      own.copy_from(by_node)
    } else {
      sort_each_row(own_offsets, by_node, edit own)
    }
  })

  offsets
}

fn Piles.find_row_ends<W: Word + Plain>(self, bucket: Size, edit row_ends: [W]) {
  @each_piece(bucket, 0, @bounds.size, @keys, keys => {
    for key in keys { row_ends[key] = W.from_bits(row_ends[key].bits() + 1) }
  })

  var end = u64(@starts[bucket])
  for edit size in row_ends {
    end += size.bits()
    size = W.from_bits(end)
  }
}

// Returns a bucket's far ends in order of their keys.
fn Piles.scatter<W: Word + Plain>(self, bucket: Size, offsets: [W], ends: [Node]) -> List<Node> {
  var cursors = offsets.map(offset => W.from_bits(offset.bits() - offsets[0].bits()))
  var by_node = List.filled(ends.size, Node(0)), places = [W.from_bits(0); 256], done = 0
  @each_piece(bucket, 0, @bounds.size, @keys, piece => {
    for keys in piece.chunks(places.size) {
      // In one loop, each cursor would wait to learn where the last end was stored.
      for at, key in keys {
        places[at] = cursors[key]
        cursors[key] = W.from_bits(places[at].bits() + 1)
      }

      ends.prefetch(done + 512)
      for at, end in ends[done..done + keys.size] { by_node[Int(places[at].bits())] = end }
      done += keys.size
    }
  })

  by_node
}

simd fn sort_each_row<W: Word + Plain>(offsets: [W], unsorted: [Node], edit neighbors: [Node]) {
  require unsorted.size == neighbors.size

  var start = 0
  for offset in offsets[1..] {
    end = Int(offset.bits() - offsets[0].bits())
    if end - start <= 4 and start + 4 <= neighbors.size {
      // What this writes past the row's end is replaced by the rows that follow.
      sort_first(end - start, unsorted[start..start + 4], edit neighbors[start..start + 4])
    } else {
      neighbors[start..end].copy_from(unsorted[start..end])
      numbers.sort_u32s(edit neighbors[start..end])
    }

    start = end
  }
}

// Sorts the first `size` of four nodes by a fixed network, which has no branch to guess wrong.
inline fn sort_first(size: Int, four: [Node], edit sorted: [Node]) {
  require four.size == 4, sorted.size == 4

  var own = [Node(0); 4]
  for k in 0..4 { own[k] = four[k] | (0xffff_ffff * u32(k >= size)) }
  (a, b) = in_order(own[0], own[1])
  (c, d) = in_order(own[2], own[3])
  (lowest, e) = in_order(a, c)
  (f, highest) = in_order(b, d)
  (low, high) = in_order(e, f)
  (sorted[0], sorted[1], sorted[2], sorted[3]) = (lowest, low, high, highest)
}

inline fn in_order(a: Node, b: Node) -> (Node, Node) { (min(a, b), max(a, b)) }
