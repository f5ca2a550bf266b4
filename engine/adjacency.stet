// Each node's neighbors, packed into one list (compressed sparse rows).
//
// Writing each link straight to its row would miss the cache every time, and threads couldn't share
// the work. So the rows are built by two counting sorts. First each batch of links is sorted by
// bucket, which is a run of nodes, and then each bucket is sorted by node. In between, a link's far
// end waits in its bucket's part of the finished list, and only its *key*, the node's place in the
// bucket, takes other memory.
import parallel
import sorted/numbers
import ./grouping { Bits, joined, key_of, members, place, row_of, start_of, tally }
import ./node { Link, Node, NodeCount, Shards, is_ascending }
import ./word { Word, Words }

// A batch writes to this many places at once, unless a key would then need more than 16 bits.
const usual_buckets = 1024

// How many batches ahead a bucket starts to fetch its pieces.
const prefetch_distance = 4

const link_prefetch_distance = 256

const count_batch_size = 1 << 16

// Node n's row is neighbors[offsets[n]..offsets[n + 1]].
pub type Adjacency { pub readonly offsets: Words, pub readonly neighbors: List<Node> }
  claim are_rows(@offsets, @neighbors.size)

spec fn are_rows(offsets: Words, size: Int) -> Bool {
  0 < offsets.count() <= 1 << 32
    and offsets.at(0) == 0
    and offsets.at(offsets.count() - 1) == size
    and every high in 0..offsets.count() {
      every low in 0..=high { offsets.at(low) <= offsets.at(high) }
    }
}

// Whose row a link goes in. Rows that hold predecessors are in ascending order.
pub type RowKind = successors | predecessors | both

// These change no row. Tests lower them.
pub data Limits {
  // How many links a batch has for each bucket. It should fit in the L2 cache, twice over.
  links_per_bucket: Int where 0 < it <= 1024 = 48,
  // How many batches are sorted before their links are moved on.
  batches_at_once: Int where 0 < it <= 1024 = 32,
  max_narrow_offset: u32 = 0xffff_ffff,
}

// How many times `entry.to` belongs in the row of `entry.from`.
pub spec fn times_in_row(links: [Link], kind: RowKind, entry: Link) -> Int {
  match kind {
    :successors => links.count_of(entry)
    :predecessors => links.count_of(entry.reversed())
    :both => links.count_of(entry) + links.count_of(entry.reversed())
  }
}

// How many neighbors the rows have in all.
pub spec fn entry_count(link_count: Int, kind: RowKind) -> Int {
  if kind is :both { 2 * link_count } else { link_count }
}

internal inline fn Adjacency.new(
  node_count: NodeCount,
  links: [Link],
  kind: RowKind,
  limits: Limits = Limits {},
) -> Adjacency {
  proved require every link in links { link.is_inside(node_count) }
  claim result.node_count() == node_count
  claim result.neighbors.size == entry_count(links.size, kind)
  claim every node in 0..node_count {
    every end: Node {
      result.row(node).count_of(end)
        == times_in_row(links, kind, Link { from: Node(node), to: end })
    }
  }

  claim kind is :successors or every node in 0..node_count { result.row(node).is_sorted() }

  buckets = Shards.new(node_count, max(usual_buckets, node_count.ceil_div(1 << 16)))
  batches = links.chunks(limits.links_per_bucket * max(buckets.count, 16)).list()
  bounds = parallel.map(batches, batch => bucket_bounds(batch, kind, buckets))
  spec all = entries_of(links, kind)
  spec batched = batches.map(batch => entries_of(batch, kind))
  var piles = Piles.new(buckets, bounds, proof_only(batched))
  proof batches_join(batches, kind, batches.size)
  prove piles.entries() == all
  proof entries_are_inside(links, kind, node_count)
  var neighbors = List.filled(piles.keys.size, Node(0))
  var sorted = List.filled(min(limits.batches_at_once * piles.batch_size, neighbors.size), Node(0))
  var filled = List.filled(buckets.count, 0)
  for first in 0..batches.size by limits.batches_at_once {
    // The earlier batches have their keys sorted, and their far ends in their buckets.
    invariant piles.has_keys(min(first, batches.size))
    invariant piles.has_filled(neighbors, filled, min(first, batches.size))

    count = min(limits.batches_at_once, batches.size - first)
    piles.sort_batches(batches, kind, first, count, edit sorted)
    piles.move_ends(first, count, sorted, edit filled, edit neighbors)
  }

  proof grouping.all_are_sorted(all, buckets.bits, buckets.count, node_count)
  offsets: Words = if neighbors.size <= limits.max_narrow_offset {
    :narrow(piles.sort_rows<u32>(node_count, kind, edit neighbors))
  } else {
    :wide(piles.sort_rows<u64>(node_count, kind, edit neighbors))
  }

  prove every node in 0..=node_count { offsets.at(node) == start_of(all, 0, node) }
  prove every high in 0..=node_count {
    every low in 0..=high { start_of(all, 0, low) <= start_of(all, 0, high) }
  }

  prove neighbors.size == all.size
  proof entries_by_index(links, kind)
  adjacency = Adjacency { offsets, neighbors }
  prove every node in 0..node_count { is_row(adjacency.row(node), row_of(all, node), kind) } by {
    grouping.groups_are_adjacent(all, 0, node)
  }

  prove every node in 0..node_count {
    every end: Node {
      adjacency.row(node).count_of(end)
        == times_in_row(links, kind, Link { from: Node(node), to: end })
    }
  } by {
    row_has_its_links(adjacency.row(node), links, kind, Link { from: Node(node), to: end })
  }

  adjacency
}

pub fn Adjacency.node_count(self) -> Size { @offsets.count() - 1 }

pub inline fn Adjacency.offset(self, node: Size) -> Int { Int(@offsets.at(node)) }

pub inline fn Adjacency.row(self, node: Size) -> [Node] {
  @neighbors[@offset(node)..@offset(node + 1)]
}

pub inline fn Adjacency.row_size(self, node: Size) -> Int { @offset(node + 1) - @offset(node) }

// How many neighbors come after the first `length` of their row.
pub fn Adjacency.count_beyond(self, length: Size) -> Int {
  claim result == @excess(length, @node_count())

  counts = parallel.filled_by(@node_count().ceil_div(count_batch_size), batch => {
    @count_some_beyond(
      length,
      batch * count_batch_size,
      min((batch + 1) * count_batch_size, @node_count()),
    )
  })

  var total = 0
  for batch, count in counts {
    invariant total == @excess(length, min(batch * count_batch_size, @node_count()))

    total += count
  }

  total
}

fn Adjacency.count_some_beyond(self, length: Size, low: Size, high: Size) -> Int {
  require low <= high <= @node_count()
  claim result == @excess(length, high) - @excess(length, low)

  var count = 0
  for node in low..high { count += max(@row_size(node) - length, 0) }

  count
}

// The same, for the rows of the nodes below `end`.
pub spec fn Adjacency.excess(self, length: Int, end: Int) -> Int {
  decreases end

  if end <= 0 or end > @node_count() { return 0 }
  @excess(length, end - 1) + max(@row(end - 1).size - length, 0)
}

// The links as they go in rows, so that `from` is the row's node.
pub spec fn entries_of(links: [Link], kind: RowKind) -> [Link] {
  link = links.last() else return []
  entries_of(links[..links.size - 1], kind) + match kind {
    :successors => [link]
    :predecessors => [link.reversed()]
    :both => [link, link.reversed()]
  }
}

proof fn entries_are_inside(links: [Link], kind: RowKind, node_count: Int) {
  require every link in links { link.from < node_count and link.to < node_count }
  claim every entry in entries_of(links, kind) { entry.from < node_count }

  if links.size > 0 {
    entries_are_inside(links[..links.size - 1], kind, node_count)
  }
}

proof fn entries_count_links(links: [Link], kind: RowKind, entry: Link) {
  claim entries_of(links, kind).count_of(entry) == times_in_row(links, kind, entry)

  if links.size > 0 { entries_count_links(links[..links.size - 1], kind, entry) }
}

proof fn row_has_its_links(row: [Node], links: [Link], kind: RowKind, entry: Link) {
  require is_row(row, row_of(entries_of(links, kind), entry.from), kind)
  claim row.count_of(entry.to) == times_in_row(links, kind, entry)

  grouping.row_counts_its_entries(entries_of(links, kind), entry)
  entries_count_links(links, kind, entry)
}

proof fn entries_join(a: [Link], b: [Link], kind: RowKind) {
  claim entries_of(a + b, kind) == entries_of(a, kind) + entries_of(b, kind)

  if b.size > 0 { entries_join(a, b[..b.size - 1], kind) }
}

proof fn batches_join(batches: [List<Link>], kind: RowKind, count: Int) {
  require 0 <= count <= batches.size
  claim joined(batches.map(batch => entries_of(batch, kind)), count)
    == entries_of(batches[..count].flat_map(batch => batch), kind)

  if count > 0 {
    batches_join(batches, kind, count - 1)
    entries_join(batches[..count - 1].flat_map(batch => batch), batches[count - 1], kind)
  }
}

proof fn entries_by_index(links: [Link], kind: RowKind) {
  spec entries = entries_of(links, kind)
  claim entries.size == entry_count(links.size, kind)
  claim every at, link in links {
    (kind is :predecessors or entries[entry_count(at, kind)] == link)
      and (kind is :successors or entries[entry_count(at + 1, kind) - 1] == link.reversed())
  }

  if links.size > 0 { entries_by_index(links[..links.size - 1], kind) }
}

spec fn are_bounds(bounds: [u32], entries: [Link], buckets: Shards) -> Bool {
  bounds.size == buckets.count + 1
    and every bucket in 0..bounds.size { bounds[bucket] == start_of(entries, buckets.bits, bucket) }
}

// Once the batch is sorted, bucket b will have its entries from bounds[b] up to bounds[b + 1].
inline fn bucket_bounds(batch: [Link], kind: RowKind, buckets: Shards) -> List<u32> {
  spec entries = entries_of(batch, kind)
  claim are_bounds(result, entries, buckets)

  proof entries_by_index(batch, kind)
  var bounds = List.filled(buckets.count + 1, u32(0))
  edit counts = bounds[1..]
  for at, link in batch {
    invariant every bucket in 0..counts.size {
      counts[bucket] == tally(entries, buckets.bits, bucket, entry_count(at, kind))
    }

    batch.prefetch(at + link_prefetch_distance)
    if kind is not :predecessors { counts[buckets.of(link.from)] += 1 }

    if kind is not :successors { counts[buckets.of(link.to)] += 1 }
  }

  for bucket in 0..buckets.count {
    invariant every done in 0..=bucket { bounds[done] == start_of(entries, buckets.bits, done) }

    bounds[bucket + 1] += bounds[bucket]
  }

  bounds
}

// Whether the `room` items from `start` hold the keys of these entries, sorted by bucket.
spec fn has_sorted_keys(keys: [u16], start: Int, room: Int, entries: [Link], bits: Bits) -> Bool {
  every at, entry in entries {
    place(entries, bits, at) < room
      and keys.get(start + place(entries, bits, at)) is some(key)
      and key == key_of(entry, bits)
  }
}

// The same, for their far ends.
spec fn has_sorted_ends(ends: [Node], start: Int, room: Int, entries: [Link], bits: Bits) -> Bool {
  every at, entry in entries {
    place(entries, bits, at) < room and ends.get(start + place(entries, bits, at)) == entry.to
  }
}

inline fn sort_batch(
  batch: [Link],
  kind: RowKind,
  buckets: Shards,
  bounds: [u32],
  edit keys: [u16],
  edit ends: [Node],
) {
  spec all = entries_of(batch, kind)
  require buckets.width() <= 1 << 16
  proved require are_bounds(bounds, all, buckets)
  claim has_sorted_keys(keys, 0, keys.size, all, buckets.bits)
  claim has_sorted_ends(ends, 0, keys.size, all, buckets.bits)

  // Scattering to one list, and then splitting it, writes to half as many cache lines at once.
  proof entries_by_index(batch, kind)
  var cursors = copy bounds, entries = List.filled(keys.size, Link { from: 0, to: 0 })
  for at, link in batch {
    batch.prefetch(at + link_prefetch_distance)
    if kind is not :predecessors {
      put(
        link,
        buckets,
        edit cursors,
        edit entries,
        proof_only(all),
        proof_only(entry_count(at, kind)),
      )
    }

    if kind is not :successors {
      put(
        link.reversed(),
        buckets,
        edit cursors,
        edit entries,
        proof_only(all),
        proof_only(entry_count(at + 1, kind) - 1),
      )
    }
  }

  split_entries(entries, u16(buckets.width() - 1), edit keys, edit ends[..keys.size])
}

// Whether the first `done` of `all` are in their places, and the cursors have moved past them.
spec fn is_scattered(
  cursors: [u32],
  entries: [Link],
  all: [Link],
  buckets: Shards,
  done: Int,
) -> Bool {
  0 <= done <= all.size
    and (every at in 0..done { entries.get(place(all, buckets.bits, at)) == all[at] })
    and every bucket, cursor in cursors {
      cursor == start_of(all, buckets.bits, bucket) + tally(all, buckets.bits, bucket, done)
    }
}

inline fn put(
  entry: Link,
  buckets: Shards,
  edit cursors: [u32],
  edit entries: [Link],
  all: ProofOnly<List<Link>>,
  done: ProofOnly<Int>,
) {
  proved require is_scattered(cursors, entries, all, buckets, done), all.get(done) == entry
  claim is_scattered(cursors, entries, all, buckets, done + 1)

  edit cursor = cursors[buckets.of(entry.from)]
  prove every at in 0..done { place(all, buckets.bits, at) != cursor } by {
    grouping.places_differ(all, buckets.bits, at, done)
  }

  entries[cursor] = entry
  cursor += 1
}

simd fn split_entries(entries: [Link], key_mask: u16, edit keys: [u16], edit ends: [Node]) {
  require keys.size == entries.size, ends.size == entries.size
  claim every at, entry in entries { keys[at] == entry.from & key_mask and ends[at] == entry.to }

  for at, entry in entries {
    keys[at] = u16(entry.from & key_mask)
    ends[at] = entry.to
  }
}

// The keys of every batch, each in order of bucket.
type Piles {
  buckets: Shards,
  // Each batch's bounds, and then where each bucket's part of the neighbors begins.
  bounds: List<List<u32>>,
  starts: List<Int>,
  // How many entries each batch has, apart from the last.
  batch_size: Size,
  keys: List<u16>,
  // Each batch's entries.
  batches: ProofOnly<List<List<Link>>>,
}
  claim @bounds.size == @batches.size
  claim every batch, own in @bounds { are_bounds(own, @batches[batch], @buckets) }
  claim @starts.size == @buckets.count + 1
  claim every bucket, start in @starts {
    start == start_of(joined(@batches, @batches.size), @buckets.bits, bucket)
  }

spec fn Piles.entries(self) -> [Link] { joined(@batches, @batches.size) }

spec fn Piles.members(self, bucket: Int) -> [Link] { members(@entries(), @buckets.bits, bucket) }

// How many of a bucket's members come before this batch.
spec fn Piles.count_before(self, bucket: Int, batch: Int) -> Int {
  members(joined(@batches, batch), @buckets.bits, bucket).size
}

spec fn Piles.has_keys(self, batch_count: Int) -> Bool {
  batch_count <= @batches.size and every batch in 0..batch_count {
    has_sorted_keys(@keys, batch * @batch_size, @batch_size, @batches[batch], @buckets.bits)
  }
}

// Whether `ends` begins with the far ends of `count` sorted batches from `first`.
spec fn Piles.has_ends(self, ends: [Node], first: Int, count: Int) -> Bool {
  0 <= first and first + count <= @batches.size and every k in 0..count {
    has_sorted_ends(ends, k * @batch_size, @batch_size, @batches[first + k], @buckets.bits)
  }
}

// Whether the items from `start` are the far ends of a bucket's first `count` members.
spec fn Piles.has_moved(self, neighbors: [Node], start: Int, bucket: Int, count: Int) -> Bool {
  count <= @members(bucket).size
    and every at in 0..count { neighbors.get(start + at) == @members(bucket)[at].to }
}

fn Piles.new(
  buckets: Shards,
  take bounds: List<List<u32>>,
  batches: ProofOnly<List<List<Link>>>,
) -> Piles {
  proved require bounds.size == batches.size
  proved require every batch, own in bounds { are_bounds(own, batches[batch], buckets) }
  claim result.buckets == buckets and result.batches == batches
  claim result.keys.size == result.starts[buckets.count]

  var starts = List.filled(buckets.count + 1, 0)
  for batch, own in bounds {
    invariant every bucket, start in starts {
      start == start_of(joined(batches, batch), buckets.bits, bucket)
    }

    for bucket, bound in own {
      proof grouping.groups_join(joined(batches, batch), batches[batch], buckets.bits, bucket)
      starts[bucket] += bound
    }
  }

  batch_size = if bounds.first() is some(batch) { Int(batch[buckets.count]) } else { 0 }
  keys = List.filled(starts[buckets.count], u16(0))
  Piles { buckets, bounds, starts, batch_size, keys, batches }
}

// Sorts `count` batches from `first` by bucket. It keeps their keys, and `ends` gets their far
// ends.
inline fn Piles.sort_batches(
  edit self,
  batches: [[Link]],
  kind: RowKind,
  first: Size,
  count: Size,
  edit ends: [Node],
) {
  proved require @batches == batches.map(batch => entries_of(batch, kind))
  proved require @has_keys(first), first + count <= batches.size
  claim @has_keys(first + count), @has_ends(ends, first, count)
  claim self == Piles { ..old self, keys: @keys }

  size = @batch_size
  buckets = @buckets
  spec batched = @batches
  edit keys = @keys[first * size..]
  all_bounds = @bounds[first..]
  parallel.each_index(count, k => {
    invariant every done in 0..k {
      has_sorted_keys(keys, done * size, size, batched[first + done], buckets.bits)
    }

    edit own_keys = keys.chunk_up_to(k, size)
    edit own_ends = ends.chunk_up_to(k, size)
    sort_batch(batches[first + k], kind, buckets, all_bounds[k], edit own_keys, edit own_ends)
  })
}

// A bucket's piece of the kth of `count` batches from `first`, which `items` begins with.
inline fn Piles.piece<T: Plain>(
  self,
  bucket: Size,
  first: Int,
  count: Int,
  k: Int,
  items: [T],
) -> [T] {
  bounds = @bounds[first..first + count]
  if bounds.get(k + 2 * prefetch_distance) is some(later) { later.prefetch(bucket) }
  if bounds.get(k + prefetch_distance) is some(later) {
    start = (k + prefetch_distance) * @batch_size + later[bucket]
    for ahead in 0..128 by 16 { items.prefetch(start + ahead) }
  }

  own = bounds[k]
  items[k * @batch_size + own[bucket]..k * @batch_size + own[bucket + 1]]
}

inline fn Piles.piece_of_ends(
  self,
  bucket: Size,
  first: Int,
  count: Int,
  k: Int,
  ends: [Node],
) -> [Node] {
  spec done = @count_before(bucket, first + k)
  proved require @has_ends(ends, first, count), 0 <= k < count
  claim done + result.size == @count_before(bucket, first + k + 1) <= @members(bucket).size
  claim every at, end in result { end == @members(bucket)[done + at].to }

  piece = @piece(bucket, first, count, k, ends)
  spec batch = @batches[first + k]
  proof grouping.piece_comes_next(@batches, @buckets.bits, bucket, first + k, @batches.size)
  proof grouping.groups_are_adjacent(batch, @buckets.bits, bucket)
  prove every at, end in piece { end == members(batch, @buckets.bits, bucket)[at].to } by {
    grouping.member_is_placed(batch, @buckets.bits, bucket, at)
  }

  piece
}

inline fn Piles.piece_of_keys(self, bucket: Size, batch: Int) -> [u16] {
  spec done = @count_before(bucket, batch)
  proved require @has_keys(@batches.size), 0 <= batch < @batches.size
  claim done + result.size == @count_before(bucket, batch + 1) <= @members(bucket).size
  claim every at, key in result {
    @members(bucket)[done + at].from == bucket * @buckets.width() + key
  }

  piece = @piece(bucket, 0, @bounds.size, batch, @keys)
  spec own = members(@batches[batch], @buckets.bits, bucket)
  proof grouping.piece_comes_next(@batches, @buckets.bits, bucket, batch, @batches.size)
  proof grouping.groups_are_adjacent(@batches[batch], @buckets.bits, bucket)
  prove every at, key in piece { own[at].from == bucket * @buckets.width() + key } by {
    grouping.member_is_placed(@batches[batch], @buckets.bits, bucket, at)
    grouping.key_is_the_rest(own[at], @buckets.bits)
  }

  piece
}

// Whether each bucket's part has the far ends from the first `batch_count` batches.
spec fn Piles.has_filled(self, neighbors: [Node], filled: [Int], batch_count: Int) -> Bool {
  filled.size == @buckets.count and every bucket, count in filled {
    count == @count_before(bucket, batch_count)
      and @has_moved(neighbors, @starts[bucket], bucket, count)
  }
}

// Adds the far ends of some sorted batches to each bucket's part, of which `filled` is used so far.
fn Piles.move_ends(
  self,
  first: Int,
  count: Size,
  ends: [Node],
  edit filled: [Int],
  edit neighbors: [Node],
) {
  proved require @has_ends(ends, first, count), @has_filled(neighbors, filled, first)
  claim @has_filled(neighbors, filled, first + count)

  prove every bucket in 0..@buckets.count {
    @starts[bucket + 1] == @starts[bucket] + @members(bucket).size
  } by {
    grouping.groups_are_adjacent(@entries(), @buckets.bits, bucket)
  }

  prove every high in 0..@starts.size {
    every low in 0..=high { @starts[low] <= @starts[high] }
  }

  sizes = parallel.map_parts(edit neighbors, @starts, (bucket, edit own) => {
    @move_bucket(bucket, first, count, ends, filled[bucket], edit own)
  })

  filled.copy_from(sizes)
}

// Returns how much of the bucket's part is then used.
inline fn Piles.move_bucket(
  self,
  bucket: Size,
  first: Int,
  count: Size,
  ends: [Node],
  filled: Int,
  edit own: [Node],
) -> Int {
  proved require @has_ends(ends, first, count)
  proved require filled == @count_before(bucket, first), @has_moved(own, 0, bucket, filled)
  claim result == @count_before(bucket, first + count), @has_moved(own, 0, bucket, result)

  var size = filled
  for k in 0..count {
    piece = @piece_of_ends(bucket, first, count, k, ends)
    own[size..size + piece.size].copy_from(piece)
    size += piece.size
  }

  size
}

// Whether the items from `start` are a node's row, in order unless they're successors.
spec fn has_row(neighbors: [Node], start: Int, row: [Node], kind: RowKind) -> Bool {
  0 <= start
    and start + row.size <= neighbors.size
    and is_row(neighbors[start..start + row.size], row, kind)
}

spec fn is_row(items: [Node], row: [Node], kind: RowKind) -> Bool {
  opaque

  is_permutation(items, row) and (kind is :successors or is_ascending(items))
}

// Sorts each bucket's part of the neighbors into rows, and returns their offsets.
fn Piles.sort_rows<W: Word + Plain>(
  self,
  node_count: NodeCount,
  kind: RowKind,
  edit neighbors: [Node],
) -> List<W> {
  spec all = @entries()
  proved require @has_keys(@batches.size), @buckets.cover(node_count)
  proved require every bucket in 0..@buckets.count {
    @has_moved(neighbors, @starts[bucket], bucket, @members(bucket).size)
  }

  claim result.size == node_count + 1
  claim every node, offset in result { offset.bits() == start_of(all, 0, node) }
  claim every node in 0..node_count {
    has_row(neighbors, start_of(all, 0, node), row_of(all, node), kind)
  }

  width = @buckets.width()
  offsets = @find_offsets<W>(node_count)
  prove every bucket in 0..@buckets.count {
    @starts[bucket + 1] == @starts[bucket] + @members(bucket).size
  } by {
    grouping.groups_are_adjacent(all, @buckets.bits, bucket)
  }

  prove every high in 0..@starts.size {
    every low in 0..=high { @starts[low] <= @starts[high] }
  }

  parallel.parts(edit neighbors, @starts, (bucket, edit own) => {
    invariant every later in bucket..@buckets.count {
      @has_moved(neighbors, @starts[later], later, @members(later).size)
    }

    invariant every node in 0..min(bucket * width, node_count) {
      has_row(neighbors, start_of(all, 0, node), row_of(all, node), kind)
    }

    proof grouping.bucket_begins(all, @buckets.bits, bucket)
    prove every node in 0..bucket * width {
      start_of(all, 0, node) + row_of(all, node).size <= @starts[bucket]
    } by {
      grouping.starts_rise(all, 0, node + 1, bucket * width)
    }

    @sort_bucket(bucket, offsets, kind, edit own)
  })

  offsets
}

fn Piles.sort_bucket<W: Word + Plain>(
  self,
  bucket: Size,
  offsets: [W],
  kind: RowKind,
  edit own: [Node],
) {
  spec all = @entries()
  spec first = bucket * @buckets.width()
  proved require @has_keys(@batches.size), @has_moved(own, 0, bucket, @members(bucket).size)
  proved require every node, offset in offsets { offset.bits() == start_of(all, 0, node) }
  claim every node in first..min(first + @buckets.width(), offsets.size - 1) {
    has_row(
      own,
      start_of(all, 0, node) - start_of(all, @buckets.bits, bucket),
      row_of(all, node),
      kind,
    )
  }

  own_offsets = offsets[bucket * @buckets.width()..].first_items(@buckets.width() + 1)
  spec entries = @members(bucket)
  proof grouping.bucket_begins(all, @buckets.bits, bucket)
  prove every key, offset in own_offsets {
    offset.bits() - own_offsets[0].bits() == start_of(entries, 0, first + key)
  } by {
    grouping.rows_of_bucket(all, @buckets.bits, bucket, first + key)
  }

  by_node = @scatter(bucket, own_offsets, own)
  if kind is :successors {
    own.copy_from(by_node)
  } else {
    sort_each_row(own_offsets, by_node, edit own, proof_only(entries), proof_only(first))
  }

  prove every node in first..first + own_offsets.size - 1 {
    has_row(
      own,
      start_of(all, 0, node) - start_of(all, @buckets.bits, bucket),
      row_of(all, node),
      kind,
    )
  } by {
    grouping.rows_of_bucket(all, @buckets.bits, bucket, node)
    row_is_placed(by_node, entries, node)
  }
}

proof fn row_is_placed(ends: [Node], entries: [Link], node: Int) {
  require has_sorted_ends(ends, 0, ends.size, entries, 0), entries.size <= ends.size

  spec start = start_of(entries, 0, node)
  claim start + row_of(entries, node).size == start_of(entries, 0, node + 1)
  claim ends[start..start_of(entries, 0, node + 1)] == row_of(entries, node)

  grouping.groups_are_adjacent(entries, 0, node)
  prove every rank, end in row_of(entries, node) { ends[start + rank] == end } by {
    grouping.member_is_placed(entries, 0, node, rank)
  }
}

fn Piles.find_offsets<W: Word + Plain>(self, node_count: NodeCount) -> List<W> {
  proved require @has_keys(@batches.size)
  claim result.size == node_count + 1
  claim every node, offset in result { offset.bits() == start_of(@entries(), 0, node) }

  width = @buckets.width()
  var offsets = List.filled(node_count + 1, W.from_bits(0))
  offsets[1..].parallel_chunks(width, (first, edit row_ends) => {
    @find_row_ends(first / width, edit row_ends)
  })

  offsets
}

fn Piles.find_row_ends<W: Word + Plain>(self, bucket: Size, edit row_ends: [W]) {
  spec first = bucket * @buckets.width()
  proved require @has_keys(@batches.size), row_ends.size <= @buckets.width()
  spec was_clear = every end in old row_ends { end.bits() == 0 }
  claim if was_clear {
    every key, end in row_ends { end.bits() == start_of(@entries(), 0, first + key + 1) }
  }

  spec own = @members(bucket)
  for batch in 0..@bounds.size {
    invariant if was_clear {
      are_tallies(row_ends, own, first, @count_before(bucket, batch))
    }

    for at, key in @piece_of_keys(bucket, batch) {
      invariant if was_clear {
        are_tallies(row_ends, own, first, @count_before(bucket, batch) + at)
      }

      row_ends[key] = W.from_bits(row_ends[key].bits() + 1)
    }
  }

  var end = u64(@starts[bucket])
  proof grouping.bucket_begins(@entries(), @buckets.bits, bucket)
  for key, edit size in row_ends {
    invariant if was_clear {
      end == start_of(@entries(), 0, first + key)
        and (every done in 0..key {
          row_ends[done].bits() == start_of(@entries(), 0, first + done + 1)
        })
        and every later in key..row_ends.size {
          row_ends[later].bits() == tally(own, 0, first + later, own.size)
        }
    }

    proof grouping.rows_of_bucket(@entries(), @buckets.bits, bucket, first + key)
    proof grouping.tally_ends(own, 0, first + key)
    proof grouping.groups_are_adjacent(@entries(), 0, first + key)
    end += size.bits()
    size = W.from_bits(end)
  }
}

spec fn are_tallies<W: Word + Plain>(sizes: [W], entries: [Link], first: Int, done: Int) -> Bool {
  every key, size in sizes { size.bits() == tally(entries, 0, first + key, done) }
}

// Whether these are where the rows of these entries begin, from the node `first`, less the first's.
spec fn are_offsets<W: Word + Plain>(offsets: [W], entries: [Link], first: Int) -> Bool {
  every key, offset in offsets {
    offset.bits() - offsets[0].bits() == start_of(entries, 0, first + key)
  }
}

// Returns a bucket's far ends in order of their keys.
fn Piles.scatter<W: Word + Plain>(self, bucket: Size, offsets: [W], ends: [Node]) -> List<Node> {
  spec first = bucket * @buckets.width()
  spec own = @members(bucket)
  proved require @has_keys(@batches.size), @has_moved(ends, 0, bucket, own.size)
  proved require are_offsets(offsets, own, first)
  claim result.size == ends.size, has_sorted_ends(result, 0, ends.size, own, 0)

  var cursors = offsets.map(offset => W.from_bits(offset.bits() - offsets[0].bits()))
  var by_node = List.filled(ends.size, Node(0)), places = [W.from_bits(0); 256], done = 0
  for batch in 0..@bounds.size {
    invariant done == @count_before(bucket, batch) <= own.size
    invariant are_cursors(cursors, own, first, done), has_placed(by_node, own, done)

    piece = @piece_of_keys(bucket, batch)
    for start in 0..piece.size by places.size {
      invariant done == @count_before(bucket, batch) + min(start, piece.size)

      // In one loop, each cursor would wait to learn where the last end was stored.
      keys = piece[start..].first_items(places.size)
      for at, key in keys {
        invariant are_cursors(cursors, own, first, done + at)
        invariant every each in 0..at { places[each].bits() == place(own, 0, done + each) }

        places[at] = cursors[key]
        cursors[key] = W.from_bits(places[at].bits() + 1)
      }

      ends.prefetch(done + 512)
      for at, end in ends[done..done + keys.size] {
        invariant has_placed(by_node, own, done + at)

        prove every each in 0..done + at { place(own, 0, each) != place(own, 0, done + at) } by {
          grouping.places_differ(own, 0, each, done + at)
        }

        by_node[Int(places[at].bits())] = end
      }

      done += keys.size
    }
  }

  by_node
}

spec fn are_cursors<W: Word + Plain>(cursors: [W], entries: [Link], first: Int, done: Int) -> Bool {
  every key, cursor in cursors {
    cursor.bits() == start_of(entries, 0, first + key) + tally(entries, 0, first + key, done)
  }
}

spec fn has_placed(ends: [Node], entries: [Link], done: Int) -> Bool {
  done <= entries.size and every at in 0..done { ends.get(place(entries, 0, at)) == entries[at].to }
}

simd fn sort_each_row<W: Word + Plain>(
  offsets: [W],
  unsorted: [Node],
  edit neighbors: [Node],
  entries: ProofOnly<List<Link>>,
  first: ProofOnly<Int>,
) {
  require unsorted.size == neighbors.size
  proved require are_offsets(offsets, entries, first)
  proved require has_sorted_ends(unsorted, 0, unsorted.size, entries, 0),
    entries.size <= unsorted.size
  claim every node in first..first + offsets.size - 1 {
    has_row(neighbors, start_of(entries, 0, node), row_of(entries, node), :both)
  }

  var start = 0
  for key, offset in offsets[1..] {
    invariant start == start_of(entries, 0, first + key)
    invariant every node in first..first + key {
      start_of(entries, 0, node) + row_of(entries, node).size <= start
        and has_row(neighbors, start_of(entries, 0, node), row_of(entries, node), :both)
    }

    end = Int(offset.bits() - offsets[0].bits())
    proof row_is_placed(unsorted, entries, first + key)
    if end - start <= 4 and start + 4 <= neighbors.size {
      // What this writes past the row's end is replaced by the rows that follow.
      sort_first(end - start, unsorted[start..start + 4], edit neighbors[start..start + 4])
    } else {
      neighbors[start..end].copy_from(unsorted[start..end])
      numbers.sort_u32s(edit neighbors[start..end])
    }

    prove is_permutation(neighbors[start..end], unsorted[start..end]),
      neighbors[start..end].is_sorted()
    start = end
  }
}

// Sorts the first `size` of four nodes by a fixed network, which has no branch to guess wrong.
inline fn sort_first(size: Int, four: [Node], edit sorted: [Node]) {
  require four.size == 4, sorted.size == 4
  claim if 0 <= size <= 4 {
    is_permutation(sorted[..size], four[..size]) and sorted[..size].is_sorted()
  }

  var own = [Node(0); 4]
  for k in 0..4 { own[k] = four[k] | (0xffff_ffff * u32(k >= size)) }
  (a, b) = in_order(own[0], own[1])
  (c, d) = in_order(own[2], own[3])
  (lowest, e) = in_order(a, c)
  (f, highest) = in_order(b, d)
  (low, high) = in_order(e, f)
  (sorted[0], sorted[1], sorted[2], sorted[3]) = (lowest, low, high, highest)
}

inline fn in_order(a: Node, b: Node) -> (Node, Node) { (min(a, b), max(a, b)) }
