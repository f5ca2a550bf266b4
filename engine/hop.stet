// The inner loops of a push, which follow links into one stripe's cells.
import ./bitmap
import ./graph { Graph }
import ./nearby { Entry, Patterns, Steps }
import ./node { Link, Node, NodeCount, max_node_count }
import ./stripes { Stripes }
import ./visits { Layout, offer }
import ./word { Word }

// How many items ahead a loop starts to fetch what it will need.
const prefetch_distance = 16

// The same for short rows, which are fetched twice this far ahead, and their cells after them.
const steps_distance = 20

// A loop without branches writes to arrays, which have room for what this many nodes can find.
const block_size = 64

// Fewer nodes than this don't repay clearing those arrays.
pub const min_block_size = 4

// The links that one lane has to leave to other stripes, with a list for each.
pub type Outbox { stripes: Stripes, lists: List<List<Link>> = [], pub readonly count: Int = 0 }

pub fn Outbox.new(stripes: Stripes) -> Outbox { Outbox { stripes } }

pub fn Outbox.clear(edit self) {
  if @count == 0 { return }
  for edit links in @lists {
    if not links.is_empty() { links.clear() }
  }

  @count = 0
}

pub inline fn Outbox.mail_for(self, stripe: Int) -> [Link] {
  if @count == 0 { [] } else { @lists[stripe] }
}

inline fn Outbox.post(edit self, link: Link) {
  if @lists.is_empty() { @lists.grow_to(@stripes.count(), []) }
  @lists[@stripes.of(link.to)].push(link)
  @count += 1
}

// What one stripe needs to make its offers. Its cells begin at the node `first`.
pub data Hop<C> { layout: Layout, stamp: C, first: NodeCount }

// Offers the nodes as parents along their links, and adds to `found` the nodes that are new.
// `reached` is empty, or is a bitmap of some of the nodes that have been reached.
pub fn Hop.follow<C: Word + Plain>(
  self,
  graph: Graph,
  reached: [u64],
  nodes: [Node],
  edit cells: [C],
  edit found: List<Node>,
  edit outbox: Outbox,
) {
  patterns = graph.nearby.patterns
  misfits = match graph.nearby.entries {
    :own(entries) if nodes.size >= min_block_size => @follow_steps(
      Rows { entries: entries[@first..@first + cells.size], patterns },
      nodes,
      edit cells,
      edit found,
      edit outbox,
    )
    :shared(entries) if nodes.size >= min_block_size => @follow_steps(
      Rows { entries: entries[@first..@first + cells.size], patterns },
      nodes,
      edit cells,
      edit found,
      edit outbox,
    )
    else => {
      @follow_rows(graph, reached, nodes, edit cells, edit found, edit outbox)
      return
    }
  }

  @follow_rows(graph, reached, misfits, edit cells, edit found, edit outbox)
}

// One stripe's short rows.
type Rows<E> { entries: [E], patterns: read Patterns }

inline fn Rows.steps<E: Entry + Plain>(self, at: Int) -> Steps { @entries[at].steps_in(@patterns) }

inline fn Rows.prefetch_cells<E: Entry + Plain, C: Any>(self, at: Int, cells: [C]) {
  steps = @steps(at)
  for k in 0..nearby.width { cells.prefetch(at + steps[k]) }
}

// Returns the nodes that it passed over, because their rows don't fit.
fn Hop.follow_steps<C: Word + Plain, E: Entry + Plain>(
  self,
  rows: Rows<E>,
  nodes: [Node],
  edit cells: [C],
  edit found: List<Node>,
  edit outbox: Outbox,
) -> List<Node> {
  var block = Block {}, misfits = List<Node>()
  for node in nodes.first_items(2 * steps_distance) { rows.entries.prefetch(Int(node) - @first) }
  for node in nodes.first_items(steps_distance) { rows.prefetch_cells(Int(node) - @first, cells) }
  for start in 0..nodes.size by block_size {
    block.follow(self, rows, nodes[start..], edit cells)
    found.extend(block.nodes[..block.node_count])
    for link in block.mail[..block.mail_count] { outbox.post(link) }
    misfits.extend(block.misfits[..block.misfit_count])
  }

  misfits
}

type Block {
  nodes: [Node; nearby.width * block_size] = [0; nearby.width * block_size],
  node_count: Int = 0,
  mail: [Link; nearby.width * block_size] = [Link { from: 0, to: 0 }; nearby.width * block_size],
  mail_count: Int = 0,
  misfits: [Node; block_size] = [0; block_size],
  misfit_count: Int = 0,
}

// Starts over with the first `block_size` of the nodes.
fn Block.follow<C: Word + Plain, E: Entry + Plain>(
  edit self,
  hop: Hop<C>,
  rows: Rows<E>,
  nodes: [Node],
  edit cells: [C],
) {
  require rows.entries.size == cells.size, hop.first + cells.size <= max_node_count

  // Copies stay in registers.
  Hop { layout, stamp, first } = hop
  own = Rows { entries: rows.entries, patterns: rows.patterns }
  if layout.is_relative() {
    // A code then depends only on the link's step, and rises with it.
    no_step = layout.cell(stamp, Link { from: 0, to: 0 })
    @follow_each(first, own, nodes, edit cells, (_, step) => no_step.plus(step))
  } else {
    // A code then depends only on the parent.
    @follow_each(first, own, nodes, edit cells, (from, _) => layout.cell(stamp, Link {
      from,
      to: from,
    }))
  }
}

inline fn Block.follow_each<C: Word + Plain, E: Entry + Plain>(
  edit self,
  first: NodeCount,
  rows: Rows<E>,
  nodes: [Node],
  edit cells: [C],
  cell_for: fn(Node, i16) -> C,
) {
  require rows.entries.size == cells.size, first + cells.size <= max_node_count

  @mail_count = 0
  @misfit_count = 0
  var count = 0
  with_followers = (nodes.size - 2 * steps_distance).clamp(0, block_size)
  for index in 0..with_followers {
    rows.entries.prefetch(Int(nodes[index + 2 * steps_distance]) - first)
    rows.prefetch_cells(Int(nodes[index + steps_distance]) - first, cells)
    count = @follow_one(first, rows, nodes[index], count, edit cells, cell_for)
  }

  for index in with_followers..min(nodes.size, block_size) {
    if nodes.get(index + steps_distance) is some(soon) {
      rows.prefetch_cells(Int(soon) - first, cells)
    }

    count = @follow_one(first, rows, nodes[index], count, edit cells, cell_for)
  }

  @node_count = count
}

// Each link's end is stored after the `kept` nodes, and the count that's returned decides whether
// it stays.
inline fn Block.follow_one<C: Word + Plain, E: Entry + Plain>(
  edit self,
  first: NodeCount,
  rows: Rows<E>,
  from: Node,
  kept: Int,
  edit cells: [C],
  cell_for: fn(Node, i16) -> C,
) -> Int {
  require rows.entries.size == cells.size, first + cells.size <= max_node_count

  at = Int(from) - first
  own_steps = rows.steps(at)
  if not nearby.fits(own_steps) {
    @misfits[@misfit_count] = from
    @misfit_count += 1
    return kept
  }

  var count = kept
  for k in 0..nearby.width {
    step = own_steps[k]
    if edit cells.get(at + step) is some(cell) {
      is_new = offer(edit cell, cell_for(from, step))
      @nodes[count] = Node(Int(from) + step)
      count += Int(is_new)
    } else {
      @mail[@mail_count] = Link { from, to: Node(Int(from) + step) }
      @mail_count += 1
    }
  }

  count
}

// The same, for any graph, and with nothing to set up.
pub inline fn Hop.follow_rows<C: Word + Plain>(
  self,
  graph: Graph,
  reached: [u64],
  nodes: [Node],
  edit cells: [C],
  edit found: List<Node>,
  edit outbox: Outbox,
) {
  outgoing = graph.outgoing_rows()
  for index, from in nodes {
    if nodes.get(index + 3 * prefetch_distance / 2) is some(later) {
      outgoing.offsets.prefetch(later)
    }

    if nodes.get(index + prefetch_distance) is some(later) {
      outgoing.neighbors.prefetch(outgoing.offset(later))
      if @layout.is_relative() { cells.prefetch(Int(later) - @first) }
    }

    for to in outgoing.row(from) {
      if not reached.is_empty() and bitmap.has(reached, to) { continue }
      link = Link { from, to }
      if edit cells.get(Int(to) - @first) is some(cell) {
        if offer(edit cell, @layout.cell(@stamp, link)) { found.push(to) }
      } else {
        outbox.post(link)
      }
    }
  }
}

// Offers links that other stripes sent, and adds to `found` the nodes that are new.
pub fn Hop.open<C: Word + Plain>(self, mail: [Link], edit cells: [C], edit found: List<Node>) {
  for link in mail.first_items(prefetch_distance) { cells.prefetch(Int(link.to) - @first) }
  for index, link in mail {
    if mail.get(index + prefetch_distance) is some(later) { cells.prefetch(Int(later.to) - @first) }
    if offer(edit cells[Int(link.to) - @first], @layout.cell(@stamp, link)) { found.push(link.to) }
  }
}
