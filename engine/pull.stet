// The backward step, in which each unreached node looks for a predecessor in a bitmap.
//
// The frontier needs no bitmap of its own. If an unreached node has a predecessor that's been
// reached, that one is in the frontier, or the node would have been reached already. Predecessors
// are in ascending order, so the first that's found is the parent, and the rest are skipped.
//
// An avoided node counts as reached, so that it never looks for a parent. It mustn't be one either,
// so the predecessors are tried against a copy of the bitmap that lacks those nodes.
import masks
import parallel
import ./adjacency { Adjacency }
import ./bitmap { has_bit }
import ./graph { Graph }
import ./level { Level }
import ./node { Link, Node, Shards, is_ascending }
import ./sheet { Layout, Sheet }
import ./truth { Truth }
import ./word { Word }

// Many more than there are cores, so that threads stay busy when some shards are slower.
const max_shards = 1024

// Counting the frontier's links can stop after each run of this many shards.
const shards_per_count = 64

// A multiple of 64, which is small enough that a block's rows stay in the L1 cache.
const block_size = 256

// How many predecessors the nodes of a block try side by side, before each goes on alone.
const shared_rounds = 8

// Holds the frontier, which is the nodes that are in the one bitmap and not in the other.
pub type Puller {
  // This is empty until it's first needed. It's far smaller than the cells, so it stays in the
  // cache.
  pub readonly reached: List<u64> = [],
  reached_before: List<u64> = [],
  pub readonly size: Int = 0,
  pub readonly truth: ProofOnly<Truth>,
}

// Whether its frontier is the level at this depth.
pub spec fn Puller.holds(self, depth: Int) -> Bool {
  marks(@reached, @truth, depth + 1)
    and marks(@reached_before, @truth, depth)
    and @size == @truth.total(:nodes, depth)
}

// Whether a bitmap has just the nodes that are nearer than this.
pub spec fn marks(words: [u64], truth: Truth, depth: Int) -> Bool {
  every node in 0..truth.size() { bitmap.holds(words, node) == (truth.depth(node) < depth) }
}

pub spec fn Puller.is_sized(self) -> Bool {
  @reached.size == @reached_before.size
    and (@reached.is_empty() or 64 * @reached.size >= @truth.size())
}

pub fn Puller.new(truth: ProofOnly<Truth>) -> Puller {
  claim result.truth == truth, result.is_sized(), result.reached.is_empty()

  Puller { truth }
}

// Catches up with the nodes that pushes have reached. It has no frontier until its next step.
internal fn Puller.resume<C: Word + Plain>(edit self, cells: [C]) {
  proved require @is_sized(), cells.size == @truth.size()
  claim @truth == old @truth, @is_sized()
  claim every node, cell in cells { bitmap.holds(@reached, node) == (cell.bits() != 0) }

  if @reached.is_empty() {
    @reached = bitmap.new(cells.size)
    @reached_before = bitmap.new(cells.size)
  }

  @reached.parallel_chunks(1024, (first, edit words) => {
    invariant every at in 0..min(first, @reached.size) { is_marked(@reached[at], cells, 64 * at) }

    mark_reached(cells, first, edit words)
  })
}

spec fn is_marked<C: Word + Plain>(word: u64, cells: [C], first: Int) -> Bool {
  every node in max(first, 0)..min(first + 64, cells.size) {
    has_bit(word, node - first) == (cells[node].bits() != 0)
  }
}

// Fills in the words from number `first`.
simd fn mark_reached<C: Word + Plain>(cells: [C], first: Size, edit words: [u64]) {
  claim every at, word in words { is_marked(word, cells, 64 * (first + at)) }

  for at in 0..words.size {
    rest = cells[64 * (first + at)..]
    words[at] = if rest.slice(0, 64) is some(run) {
      masks.bitmask_x64(lane => run[lane].bits() != 0)
    } else {
      masks.bitmask_x64(lane => lane < rest.size and rest[lane].bits() != 0)
    }
  }
}

// Counts the links that leave the frontier, but may stop once there are `enough`.
internal fn Puller.link_count(self, graph: Graph, enough: Int, depth: ProofOnly<Int>) -> Int {
  proved require @holds(depth), @truth.is_of(graph)
  claim result == @truth.total(:links, depth) or enough <= result <= @truth.total(:links, depth)

  shards = Shards.new(graph.node_count, max_shards)
  spec width = shards.width()
  var count = 0
  for first in 0..shards.count by shards_per_count {
    invariant count == @links_before(shards, min(first, shards.count), depth)

    // What's been counted is part of the whole.
    proof @truth.total_rises(:links, depth, min(first * width, graph.node_count), graph.node_count)
    if count >= enough { return count }
    size = min(shards_per_count, shards.count - first)
    counts = parallel.filled_by(size, at => @links_of_shard(graph, shards, first + at, depth))
    for at, own in counts {
      invariant count == @links_before(shards, first + at, depth)

      count += own
    }
  }

  count
}

// How many links leave the frontier's nodes in the shards before this one.
spec fn Puller.links_before(self, shards: Shards, shard: Int, depth: Int) -> Int {
  opaque

  @truth.total_below(:links, depth, min(shard * shards.width(), @truth.size()))
}

fn Puller.links_of_shard(
  self,
  graph: Graph,
  shards: Shards,
  shard: Size,
  depth: ProofOnly<Int>,
) -> Int {
  spec before = @links_before(shards, shard, depth)
  proved require @holds(depth), @truth.is_of(graph)
  claim result == @links_before(shards, shard + 1, depth) - before

  outgoing = graph.outgoing_rows()
  low = min(shard * shards.width(), graph.node_count)
  high = min(low + shards.width(), graph.node_count)
  var count = 0
  spec var next = low
  for first in low - low % 64..high by 64 {
    invariant first % 64 == 0, next == max(low, min(first, high))
    invariant count == @truth.total_below(:links, depth, next) - before

    var word = @frontier_word(first, low, high, depth)
    while word != 0 {
      invariant max(low, first) <= next <= min(first + 64, high),
        has_level(word, @truth, depth, first, next, high)
      invariant count == @truth.total_below(:links, depth, next) - before

      node = first + bitmap.pop_lowest(edit word)
      proof @truth.total_skips(:links, depth, next, node)
      outgoing.offsets.prefetch(node + 1024)
      count += outgoing.row_size(node)
      spec next = node + 1
    }

    proof @truth.total_skips(:links, depth, next, min(first + 64, high))
    spec next = min(first + 64, high)
  }

  count
}

// Whether any of the frontier's nodes is in this bitmap.
internal fn Puller.has_any(self, graph: Graph, wanted: [u64], depth: ProofOnly<Int>) -> Bool {
  proved require @holds(depth), @truth.size() == graph.node_count
  claim result
    == any node in 0..graph.node_count { @truth.is_at(depth, node) and bitmap.holds(wanted, node) }

  for first in 0..graph.node_count by 64 {
    if bitmap.overlap(@frontier_word(first, 0, graph.node_count, depth), wanted[first / 64]) {
      return true
    }
  }

  false
}

// The frontier's nodes from `low` up to `high`.
pub fn Puller.nodes_in(self, low: Size, high: Size, depth: ProofOnly<Int>) -> List<Node> {
  claim if @holds(depth) and high <= @truth.size() { @truth.is_listed(result, depth, low, high) }

  spec is_due = @holds(depth) and high <= @truth.size()
  var nodes = List<Node>()
  for first in low - low % 64..high by 64 {
    invariant first % 64 == 0, if is_due { @truth.is_listed(nodes, depth, low, min(first, high)) }

    var word = @frontier_word(first, low, high, depth)
    spec var next = max(low, first)
    while word != 0 {
      invariant if is_due {
        max(low, first) <= next <= first + 64 and has_level(word, @truth, depth, first, next, high)
      }

      invariant if is_due { @truth.is_listed(nodes, depth, low, min(next, high)) }

      node = first + bitmap.pop_lowest(edit word)
      nodes.push(Node(node))
      spec next = node + 1
    }
  }

  nodes
}

// Whether a word that begins at `first` has just a level's nodes from `low` up to `high`.
spec fn has_level(word: u64, truth: Truth, depth: Int, first: Int, low: Int, high: Int) -> Bool {
  every node in first..first + 64 {
    has_bit(word, node - first) == (low <= node < high and truth.is_at(depth, node))
  }
}

inline fn Puller.frontier_word(
  self,
  first: Size,
  low: Int,
  high: Int,
  depth: ProofOnly<Int>,
) -> u64 {
  proved require first % 64 == 0
  claim if @holds(depth) and high <= @truth.size() {
    has_level(result, @truth, depth, first, low, high)
  }

  word = @reached[first / 64] & ~@reached_before[first / 64]
  bitmap.within(word, low - first, high - first)
}

// Moves on from the frontier at `distance`.
internal fn Puller.step<C: Word + Plain>(
  edit self,
  graph: Graph,
  avoided: [Node],
  distance: u32,
  edit sheet: Sheet<C>,
) {
  spec truth = old @truth
  spec level = Level { truth, layout: old sheet.layout, depth: distance }
  spec next = level.next()
  proved require truth.is_of(graph), next.is_ready(), level.is_full(sheet.cells, 0)
  proved require @is_sized(), marks(@reached, truth, distance + 1), truth.avoids(avoided)
  claim @truth == truth, sheet.layout == old sheet.layout, sheet.cells.size == old sheet.cells.size
  claim @is_sized(), @holds(distance + 1), next.is_full(sheet.cells, 0)

  layout = sheet.layout
  stamp = layout.stamp<C>(distance + 1)
  shards = Shards.new(graph.node_count, max_shards)
  width = shards.width()
  words = width / 64
  prove width == 64 * words

  // Threads read the bitmap as it was, so that none mistakes a new node for one of the frontier's.
  swap(edit @reached, edit @reached_before)
  reached_before = @reached_before[..]
  unavoided = if avoided.is_empty() { List<u64>() } else { bitmap.without(reached_before, avoided) }
  sources = if avoided.is_empty() { reached_before } else { unavoided[..] }
  prove may_seek(next, sources)
  edit cells = sheet.cells[..graph.node_count]
  edit reached = @reached[..]
  var sizes = List.filled(shards.count, 0)
  goal: ProofOnly<Level> = proof_only(next)
  parallel.each_index(shards.count, shard => {
    invariant every node, cell in cells {
      cell.bits()
        == if node < shard * width and next.has(node) {
          next.best(node)
        } else {
          Int((old sheet.cells)[node].bits())
        }
    }

    invariant every node in 0..min(shard * width, graph.node_count) {
      bitmap.holds(reached, node) == (truth.depth(node) <= distance + 1)
    }

    invariant sizes[..shard].sum()
      == truth.total_below(:nodes, distance + 1, min(shard * width, graph.node_count))

    prove shard * width == 64 * (shard * words)
    edit own_cells = cells.chunk_up_to(shard, width)
    edit own_reached = reached.chunk_up_to(shard, words)
    own_reached.copy_from(reached_before.chunk_up_to(shard, words))
    prove every node in shard * width..shard * width + own_cells.size {
      bitmap.holds(own_reached, node - shard * width) == bitmap.holds(reached_before, node)
    }

    sizes[shard] = pull_shard(
      graph,
      reached_before,
      sources,
      layout,
      stamp,
      shard * width,
      edit own_cells,
      edit own_reached,
      goal,
    )
  })

  @size = sizes.sum()
  proof next.all_are_reached()
}

// `cells` and `reached` are the shard's own parts, which begin at the node `first`, and `sources`
// has the nodes that may be parents. Returns how many nodes it reached.
fn pull_shard<C: Word + Plain>(
  graph: Graph,
  reached_before: [u64],
  sources: [u64],
  layout: Layout,
  stamp: C,
  first: Size,
  edit cells: [C],
  edit reached: [u64],
  level: ProofOnly<Level>,
) -> Int {
  spec truth = level.truth
  require first % 64 == 0, first + cells.size <= graph.node_count
  proved require may_seek(level, sources),
    marks(reached_before, truth, level.depth),
    truth.is_of(graph)
  proved require level.layout == layout, stamp.bits() == layout.rank_part(level.depth)
  claim has_pulled(level, first, first + cells.size, old cells, cells, old reached, reached)
  claim result
    == truth.total_below(:nodes, level.depth, first + cells.size)
      - truth.total_below(:nodes, level.depth, first)

  incoming = graph.incoming_rows()
  var size = 0, block = SeekerBlock {}
  for start in 0..cells.size by block_size {
    spec low = first + min(start, cells.size)

    invariant start % 64 == 0, has_pulled(level, first, low, old cells, cells, old reached, reached)

    for ahead in start..start + block_size by 16 {
      incoming.offsets.prefetch(first + block_size + ahead)
      cells.prefetch(ahead)
    }

    block.find_parents(
      graph,
      reached_before,
      sources,
      first + start,
      min(block_size, cells.size - start),
      level,
    )
    size += block.hit_count
    spec hits = block.hits[..block.hit_count]
    proof truth.list_has_the_total(
      :nodes,
      ends_of(hits),
      level.depth,
      low,
      first + min(start + block_size, cells.size),
    )
    for done, link in block.hits[..block.hit_count] {
      invariant cells.size == (old cells).size,
        every node in first..first + cells.size {
          is_new = level.has(node) and (node < low or ends_of(hits[..done]).has(Node(node)))
          cells[node - first].bits()
              == (if is_new { level.best(node) } else { Int((old cells)[node - first].bits()) })
            and bitmap.holds(reached, node - first)
              == (is_new or bitmap.holds(old reached, node - first))
        }

      proof level.best_fits(link.to)
      at = Int(link.to) - first
      cells[at] = layout.cell(stamp, link)
      prove cells[at].bits() == level.best(link.to)
      bitmap.add(edit reached, at)
    }
  }

  size
}

// Whether the level's nodes below `end` have gained their cells and bits, and nothing else has.
spec fn has_pulled<C: Word + Plain>(
  level: Level,
  first: Int,
  end: Int,
  cells_before: [C],
  cells: [C],
  reached_before: [u64],
  reached: [u64],
) -> Bool {
  cells.size == cells_before.size and every node in first..first + cells.size {
    is_new = level.has(node) and node < end
    cells[node - first].bits()
        == (if is_new { level.best(node) } else { Int(cells_before[node - first].bits()) })
      and bitmap.holds(reached, node - first)
        == (is_new or bitmap.holds(reached_before, node - first))
  }
}

// Whether the bitmap has just the nodes that are nearer than this level, and aren't avoided.
spec fn may_seek(level: Level, sources: [u64]) -> Bool {
  level.is_ready() and level.depth > 0 and every node in 0..level.truth.size() {
    bitmap.holds(sources, node) == (0 <= level.truth.depth(node) < level.depth)
  }
}

// A node that has no parent yet, and the part of the incoming links that it has still to try.
type Seeker { node: Node = 0, next: Int = 0, end: Int = 0 }

// Whether the node is unreached, and its parent is among those that it has to try, if it's due one.
spec fn Seeker.is_sound(self, predecessors: [Node], level: Level) -> Bool {
  opaque

  0 <= @next < @end <= predecessors.size
    and level.truth.depth(@node) >= level.depth
    and is_ascending(predecessors[@next..@end])
    and (every from in predecessors[@next..@end] { level.truth.row(from).has(@node) })
    and if level.has(@node) { predecessors[@next..@end].has(level.truth.parent(@node)) }
}

proof fn Seeker.begins(self, graph: Graph, level: Level) {
  spec incoming = graph.incoming_rows()

  require level.is_ready(), level.depth > 0, level.truth.is_of(graph)
  require @node < graph.node_count, level.truth.depth(@node) >= level.depth
  require @next == incoming.offset(@node), @end == incoming.offset(@node + 1)

  claim if @next < @end { @is_sound(incoming.neighbors, level) } else { not level.has(@node) }

  graph.link_is_listed(level.truth.last_hop(@node))
  prove every from in graph.predecessors(@node) { level.truth.row(from).has(@node) } by {
    graph.link_is_listed(Link { from, to: @node })
  }
}

// The first predecessor that's been reached is the parent, and without one the node isn't due.
proof fn Seeker.finds_the_first(self, predecessors: [Node], sources: [u64], level: Level, at: Int) {
  require may_seek(level, sources), @is_sound(predecessors, level), @next <= at <= @end
  require every each in @next..at { not bitmap.holds(sources, predecessors.get(each) else 0) }
  claim 0 <= @next < @end <= predecessors.size
  claim if at == @end {
    not level.has(@node)
  } else {
    Seeker { ..self, next: at }.is_sound(predecessors, level)
      and if bitmap.holds(sources, predecessors[at]) {
        is_hit(level, Link { from: predecessors[at], to: @node })
      }
  }

  if at < @end {
    prove every from in predecessors[at..@end] { predecessors[at] <= from }
  }
}

spec fn is_hit(level: Level, link: Link) -> Bool {
  level.has(link.to) and link == level.truth.last_hop(link.to)
}

spec fn ends_of(hits: [Link]) -> [Node] { hits.map(link => link.to) }

// A run of nodes that look for their parents side by side. Most rows end or succeed within a few
// links, so a loop for each node would spend its time on wrong branch guesses, each of which waits
// for a cache miss. Here an item is always stored, and its count decides whether it's kept.
type SeekerBlock {
  seekers: [Seeker; block_size] = [Seeker {}; block_size],
  seeker_count: Int = 0,
  hits: [Link; block_size] = [Link { from: 0, to: 0 }; block_size],
  hit_count: Int = 0,
}

spec fn SeekerBlock.is_sound(self, predecessors: [Node], level: Level) -> Bool {
  0 <= @seeker_count <= block_size
    and 0 <= @hit_count <= block_size
    and (every at in 0..@seeker_count { @seekers[at].is_sound(predecessors, level) })
    and every at in 0..@hit_count { is_hit(level, @hits[at]) }
}

// How many times a node is among the first `seeker_count` seekers and the first `hit_count` hits.
spec fn SeekerBlock.times(self, node: Node, seeker_count: Int, hit_count: Int) -> Int {
  require 0 <= seeker_count <= block_size, 0 <= hit_count <= block_size

  @seekers[..seeker_count].count(seeker => seeker.node == node)
    + @hits[..hit_count].count(link => link.to == node)
}

// Leaves a hit for each of the `size` nodes from `first` that's on the next level.
inline fn SeekerBlock.find_parents(
  edit self,
  graph: Graph,
  reached: [u64],
  sources: [u64],
  first: Size,
  size: Size,
  level: ProofOnly<Level>,
) {
  proved require may_seek(level, sources),
    marks(reached, level.truth, level.depth),
    level.truth.is_of(graph),
    first % 64 == 0,
    first + size <= graph.node_count
  claim 0 <= @hit_count <= block_size, every link in @hits[..@hit_count] { is_hit(level, link) }
  claim level.truth.is_listed(ends_of(@hits[..@hit_count]), level.depth, first, first + size)

  predecessors = graph.incoming_rows().neighbors[..]
  @gather(graph, reached, first, size, level)
  for _ in 0..shared_rounds {
    invariant every node: Node {
      if level.has(node) {
        @times(node, @seeker_count, @hit_count) == Int(first <= node < first + size)
      }
    }

    @probe_once(predecessors, sources, level)
  }

  @probe_to_end(predecessors, sources, level)
  prove every node: Node {
    ends_of(@hits[..@hit_count]).count_of(node)
      == @hits[..@hit_count].count(link => link.to == node)
  }
}

// Starts over with those of the `size` nodes from `first` that are unreached and have a
// predecessor.
fn SeekerBlock.gather(
  edit self,
  graph: Graph,
  reached: [u64],
  first: Size,
  size: Size,
  level: ProofOnly<Level>,
) {
  proved require level.is_ready(),
    level.depth > 0,
    marks(reached, level.truth, level.depth),
    level.truth.is_of(graph),
    first % 64 == 0,
    first + size <= graph.node_count
  claim @is_sound(graph.incoming_rows().neighbors, level)
  claim every node: Node {
    if level.has(node) {
      @times(node, @seeker_count, @hit_count) == Int(first <= node < first + size)
    }
  }

  incoming = graph.incoming_rows()
  var count = 0
  for start in first..first + size by 64 {
    invariant every at in 0..count { @seekers[at].is_sound(incoming.neighbors, level) }
    invariant every node: Node {
      if level.has(node) {
        @times(node, count, 0) == Int(first <= node < min(start, first + size))
      }
    }

    var missing = bitmap.missing_word(reached, start, first + size)
    while missing != 0 {
      invariant 0 <= count <= block_size
      invariant every bit in 0..64 {
        if has_bit(missing, bit) {
          start + bit < first + size and level.truth.depth(start + bit) >= level.depth
        }
      }

      invariant every node: Node {
        if level.has(node) {
          @times(node, count, 0) == Int(
            first <= node < min(start + 64, first + size) and not has_bit(missing, node - start)
          )
        }
      }

      node = start + bitmap.pop_lowest(edit missing)
      seeker = Seeker {
        node: Node(node),
        next: incoming.offset(node),
        end: incoming.offset(node + 1),
      }

      proof seeker.begins(graph, level)
      incoming.neighbors.prefetch(seeker.next)
      @seekers[count] = seeker
      count += Int(seeker.next < seeker.end)
    }
  }

  @seeker_count = count
  @hit_count = 0
}

// Has each seeker try one more predecessor.
fn SeekerBlock.probe_once(
  edit self,
  predecessors: [Node],
  sources: [u64],
  level: ProofOnly<Level>,
) {
  proved require may_seek(level, sources), @is_sound(predecessors, level)
  claim @is_sound(predecessors, level)
  claim every node: Node {
    if level.has(node) {
      @times(node, @seeker_count, @hit_count)
        == (old self).times(node, old @seeker_count, old @hit_count)
    }
  }

  for seeker in @seekers[..@seeker_count] { bitmap.prefetch(sources, predecessors[seeker.next]) }

  var kept = 0, hit_count = @hit_count
  for at in 0..@seeker_count {
    invariant every node: Node {
      if level.has(node) {
        @times(node, kept, hit_count) == (old self).times(node, at, old @hit_count)
      }
    }

    Seeker { node, next, end } = @seekers[at]
    from = predecessors[next]
    is_found = bitmap.has(sources, from)
    proof @seekers[at].finds_the_first(predecessors, sources, level, next)
    proof if not is_found {
      @seekers[at].finds_the_first(predecessors, sources, level, next + 1)
    }

    @hits[hit_count] = Link { from, to: node }
    hit_count += Int(is_found)
    @seekers[kept] = Seeker { node, next: next + 1, end }
    kept += Int((not is_found) & (next + 1 < end))
  }

  @seeker_count = kept
  @hit_count = hit_count
}

// Finishes the long rows, for which a plain loop is faster.
fn SeekerBlock.probe_to_end(
  edit self,
  predecessors: [Node],
  sources: [u64],
  level: ProofOnly<Level>,
) {
  proved require may_seek(level, sources), @is_sound(predecessors, level)
  claim @is_sound(predecessors, level)
  claim every node: Node {
    if level.has(node) {
      @times(node, 0, @hit_count) == (old self).times(node, old @seeker_count, old @hit_count)
    }
  }

  for at in 0..@seeker_count {
    invariant @is_sound(predecessors, level)
    invariant every node: Node {
      if level.has(node) {
        @times(node, 0, @hit_count) == (old self).times(node, at, old @hit_count)
      }
    }

    Seeker { node, next, end } = @seekers[at]
    found = predecessors[next..end].find_where(each => bitmap.has(sources, each))
    proof @seekers[at].finds_the_first(predecessors, sources, level, next + (found else end - next))
    if found is some(tried) {
      @hits[@hit_count] = Link { from: predecessors[next + tried], to: node }
      @hit_count += 1
    }
  }
}
