// The inner loops of a push, which follow links into one stripe's cells.
import ./bitmap
import ./graph { Graph }
import ./level { Level, has_cell }
import ./nearby { Entry, Patterns, Steps, stands_for }
import ./node { Link, Node, NodeCount, max_node_count }
import ./sheet { Layout, offer }
import ./stripes { Stripes }
import ./word { Word }

// How many items ahead a loop starts to fetch what it will need.
const prefetch_distance = 16

// The same for short rows, which are fetched twice this far ahead, and their cells after them.
const steps_distance = 20

// A loop without branches writes to arrays, which have room for what this many nodes can find.
const block_size = 64

// Fewer nodes than this don't repay clearing those arrays.
pub const min_block_size = 4

// The links that one lane has to leave to other stripes, with a list for each.
pub type Outbox {
  pub readonly stripes: Stripes,
  lists: List<List<Link>> = [],
  pub readonly count: Int = 0,
  pub readonly posted: ProofOnly<List<Link>> = proof_only([]),
}
  claim @count == @posted.size
  claim every link in @posted {
    @lists.get(@stripes.of(link.to)) is some(links) and links.has(link)
  }
  claim every stripe, links in @lists {
    every link in links { @posted.has(link) and @stripes.of(link.to) == stripe }
  }

pub fn Outbox.new(stripes: Stripes) -> Outbox { Outbox { stripes } }

pub fn Outbox.clear(edit self) {
  claim @stripes == old @stripes, @posted == []

  if @count == 0 { return }
  for edit links in @lists {
    if not links.is_empty() { links.clear() }
  }

  @count = 0
  @posted = proof_only([])
}

pub inline fn Outbox.mail_for(self, stripe: Int) -> [Link] {
  claim every link: Link {
    result.has(link) == (@posted.has(link) and @stripes.of(link.to) == stripe)
  }

  if @count == 0 { [] } else { @lists[stripe] }
}

inline fn Outbox.post(edit self, link: Link) {
  claim @stripes == old @stripes, @posted == old @posted + [link]

  if @lists.is_empty() { @lists.grow_to(@stripes.count(), []) }
  @lists[@stripes.of(link.to)].push(link)
  @count += 1
  @posted = proof_only(@posted + [link])
}

inline fn Outbox.post_all(edit self, links: [Link]) {
  claim @stripes == old @stripes, @posted == old @posted + links

  for link in links { @post(link) }
}

// What one stripe needs to make its offers to `level`. Its cells begin at the node `first`.
pub data Hop<C> {
  layout: Layout,
  stamp: C,
  first: NodeCount,
  level: ProofOnly<Level>,
  // Whether the stripe was as it should be. A pass of a parallel loop can't require that of its
  // chunk, so the terms below are simply true if it wasn't.
  is_due: ProofOnly<Bool>,
}

pub spec fn Hop.is_ready<C: Word + Plain>(self) -> Bool {
  @level.is_ready()
    and @level.depth > 0
    and @level.layout == @layout
    and @stamp.bits() == @layout.rank_part(@level.depth)
}

pub spec fn Hop.may_fill<C: Word + Plain>(self, cells: [C]) -> Bool {
  if @is_due { @level.is_filling(cells, @first) }
}

// Whether these nodes are in the frontier, which is the level before.
pub spec fn Hop.may_leave<C: Word + Plain>(self, nodes: [Node]) -> Bool {
  if @is_due {
    every node in nodes { @level.truth.is_at(@level.depth - 1, node) }
  }
}

// Whether the cells have only come closer to their best.
pub spec fn Hop.has_grown<C: Word + Plain>(self, before: [C], cells: [C]) -> Bool {
  cells.size == before.size
    and if @is_due {
      every node in @first..@first + cells.size {
        @level.admits(node, cells[node - @first].bits())
          and before[node - @first].bits() <= cells[node - @first].bits()
      }
    }
}

// Whether a list has gained each newly reached node once, and no others.
pub spec fn Hop.has_found<C: Word + Plain>(
  self,
  before: [C],
  cells: [C],
  known: [Node],
  found: [Node],
) -> Bool {
  if @is_due {
    every node: Node {
      found.count_of(node) - known.count_of(node)
        == Int(has_cell(cells, @first, node)) - Int(has_cell(before, @first, node))
    }
  }
}

// Whether the mail has only gained offers.
pub spec fn Hop.has_mailed<C: Word + Plain>(self, before: [Link], mail: [Link]) -> Bool {
  if @is_due {
    (every link in before { mail.has(link) })
      and every link in mail { before.has(link) or @level.is_offer(link) }
  }
}

// Whether a node has its best cell, or if it's in another stripe, that's in the mail.
pub spec fn Hop.is_served<C: Word + Plain>(self, cells: [C], mail: [Link], node: Node) -> Bool {
  if @is_due {
    if @first <= node < @first + cells.size {
      cells[node - @first].bits() == @level.best(node)
    } else {
      mail.has(@level.truth.last_hop(node))
    }
  }
}

// Whether that's so of the children of all these nodes, apart from those in `skipped`.
pub spec fn Hop.has_served<C: Word + Plain>(
  self,
  cells: [C],
  mail: [Link],
  nodes: [Node],
  skipped: [Node],
) -> Bool {
  every node: Node {
    parent = @level.truth.parent(node)
    if @level.has(node) and nodes.has(parent) {
      skipped.has(parent) or @is_served(cells, mail, node)
    }
  }
}

inline fn Hop.cell_for<C: Word + Plain>(self, link: Link) -> C {
  proved require @is_ready()
  claim if @layout.has_code(link) { result.bits() == @layout.packed(@level.depth, link) }

  @layout.cell(@stamp, link)
}

// Offers the nodes as parents along their links, and adds to `found` the nodes that are new.
// `reached` is empty, or is a bitmap of some of the nodes that have been reached.
internal fn Hop.follow<C: Word + Plain>(
  self,
  graph: Graph,
  reached: [u64],
  nodes: [Node],
  edit cells: [C],
  edit found: List<Node>,
  edit outbox: Outbox,
) {
  proved require @is_ready(), @may_fill(cells), @may_leave(nodes)
  proved require @level.truth.is_of(graph), @level.may_skip(reached)
  claim @has_grown(old cells, cells), @has_found(old cells, cells, old found, found)
  claim outbox.stripes == old outbox.stripes, @has_mailed(old outbox.posted, outbox.posted)
  claim @has_served(cells, outbox.posted, nodes, [])

  patterns = graph.nearby.patterns
  misfits = match graph.nearby.entries {
    :own(entries) if nodes.size >= min_block_size => @follow_steps(
      ShortRows { entries: entries[@first..@first + cells.size], patterns },
      nodes,
      edit cells,
      edit found,
      edit outbox,
    )
    :shared(entries) if nodes.size >= min_block_size => @follow_steps(
      ShortRows { entries: entries[@first..@first + cells.size], patterns },
      nodes,
      edit cells,
      edit found,
      edit outbox,
    )
    else => {
      @follow_rows(graph, reached, nodes, edit cells, edit found, edit outbox)
      return
    }
  }

  @follow_rows(graph, reached, misfits, edit cells, edit found, edit outbox)
}

// One stripe's short rows.
type ShortRows<E> { entries: [E], patterns: read Patterns }

inline fn ShortRows.steps<E: Entry + Plain>(self, at: Int) -> Steps {
  @entries[at].steps_in(@patterns)
}

spec fn ShortRows.are_true<E: Entry + Plain, C: Word + Plain>(self, hop: Hop<C>) -> Bool {
  every at in 0..@entries.size {
    stands_for(@steps(at), hop.level.truth.row(hop.first + at), hop.first + at)
  }
}

inline fn ShortRows.prefetch_cells<E: Entry + Plain, C: Any>(self, at: Int, cells: [C]) {
  steps = @steps(at)
  for k in 0..nearby.width { cells.prefetch(at + steps[k]) }
}

// Returns the nodes that it passed over, because their rows don't fit.
fn Hop.follow_steps<C: Word + Plain, E: Entry + Plain>(
  self,
  rows: ShortRows<E>,
  nodes: [Node],
  edit cells: [C],
  edit found: List<Node>,
  edit outbox: Outbox,
) -> List<Node> {
  proved require @is_ready(), @may_fill(cells), @may_leave(nodes)
  proved require rows.are_true(self)
  claim @has_grown(old cells, cells), @has_found(old cells, cells, old found, found)
  claim outbox.stripes == old outbox.stripes, @has_mailed(old outbox.posted, outbox.posted)
  claim @may_leave(result), @has_served(cells, outbox.posted, nodes, result)

  var block = Block {}, misfits = List<Node>()
  for node in nodes.first_items(2 * steps_distance) { rows.entries.prefetch(Int(node) - @first) }
  for node in nodes.first_items(steps_distance) { rows.prefetch_cells(Int(node) - @first, cells) }
  for start in 0..nodes.size by block_size {
    invariant @has_grown(old cells, cells), @has_found(old cells, cells, old found, found)
    invariant outbox.stripes == old outbox.stripes, @has_mailed(old outbox.posted, outbox.posted)
    invariant @may_leave(misfits),
      @has_served(cells, outbox.posted, nodes[..min(start, nodes.size)], misfits)

    block.follow(self, rows, nodes[start..], edit cells)
    found.extend(block.nodes[..block.node_count])
    outbox.post_all(block.mail[..block.mail_count])
    misfits.extend(block.misfits[..block.misfit_count])
  }

  misfits
}

type Block {
  nodes: [Node; nearby.width * block_size] = [0; nearby.width * block_size],
  node_count: Int = 0,
  mail: [Link; nearby.width * block_size] = [Link { from: 0, to: 0 }; nearby.width * block_size],
  mail_count: Int = 0,
  misfits: [Node; block_size] = [0; block_size],
  misfit_count: Int = 0,
}

// Whether it holds what came of following these nodes, of which `count` new ones were kept.
spec fn Block.has_followed<C: Word + Plain>(
  self,
  hop: Hop<C>,
  before: [C],
  cells: [C],
  nodes: [Node],
  count: Int,
) -> Bool {
  0 <= count <= @nodes.size
    and 0 <= @mail_count <= @mail.size
    and 0 <= @misfit_count <= @misfits.size
    and hop.has_grown(before, cells)
    and hop.has_found(before, cells, [], @nodes[..count])
    and hop.has_mailed([], @mail[..@mail_count])
    and hop.may_leave(@misfits[..@misfit_count])
    and hop.has_served(cells, @mail[..@mail_count], nodes, @misfits[..@misfit_count])
}

// Starts over with the first `block_size` of the nodes.
fn Block.follow<C: Word + Plain, E: Entry + Plain>(
  edit self,
  hop: Hop<C>,
  rows: ShortRows<E>,
  nodes: [Node],
  edit cells: [C],
) {
  require rows.entries.size == cells.size, hop.first + cells.size <= max_node_count
  proved require hop.is_ready(), hop.may_fill(cells), hop.may_leave(nodes)
  proved require rows.are_true(hop)
  claim @has_followed(hop, old cells, cells, nodes[..min(nodes.size, block_size)], @node_count)

  // Copies stay in registers.
  own_hop = Hop {
    layout: hop.layout,
    stamp: hop.stamp,
    first: hop.first,
    level: hop.level,
    is_due: hop.is_due,
  }

  own = ShortRows { entries: rows.entries, patterns: rows.patterns }
  no_step = own_hop.cell_for(Link { from: 0, to: 0 })
  if own_hop.layout.is_relative() {
    @follow_each(own_hop, no_step, true, own, nodes, edit cells)
  } else {
    @follow_each(own_hop, no_step, false, own, nodes, edit cells)
  }
}

inline fn Block.follow_each<C: Word + Plain, E: Entry + Plain>(
  edit self,
  hop: Hop<C>,
  no_step: C,
  is_relative: Bool,
  rows: ShortRows<E>,
  nodes: [Node],
  edit cells: [C],
) {
  require rows.entries.size == cells.size, hop.first + cells.size <= max_node_count
  proved require hop.is_ready(), hop.may_fill(cells), hop.may_leave(nodes)
  proved require rows.are_true(hop), hop.has_base(no_step, is_relative)
  claim @has_followed(hop, old cells, cells, nodes[..min(nodes.size, block_size)], @node_count)

  @mail_count = 0
  @misfit_count = 0
  var count = 0
  with_followers = (nodes.size - 2 * steps_distance).clamp(0, block_size)
  for index in 0..with_followers {
    rows.entries.prefetch(Int(nodes[index + 2 * steps_distance]) - hop.first)
    rows.prefetch_cells(Int(nodes[index + steps_distance]) - hop.first, cells)
    count = @follow_one(
      hop,
      no_step,
      is_relative,
      rows,
      nodes[index],
      count,
      edit cells,
      proof_only(old cells),
      proof_only(nodes[..index]),
    )
  }

  for index in with_followers..min(nodes.size, block_size) {
    invariant @has_followed(hop, old cells, cells, nodes[..index], count)

    if nodes.get(index + steps_distance) is some(soon) {
      rows.prefetch_cells(Int(soon) - hop.first, cells)
    }

    count = @follow_one(
      hop,
      no_step,
      is_relative,
      rows,
      nodes[index],
      count,
      edit cells,
      proof_only(old cells),
      proof_only(nodes[..index]),
    )
  }

  @node_count = count
}

spec fn Hop.has_base<C: Word + Plain>(self, no_step: C, is_relative: Bool) -> Bool {
  is_relative == @layout.is_relative()
    and no_step.bits() == @layout.packed(@level.depth, Link { from: 0, to: 0 })
}

// `no_step` is the cell that a node offers itself, where the layout is relative.
inline fn Hop.cell_for_step<C: Word + Plain>(
  self,
  no_step: C,
  is_relative: Bool,
  from: Node,
  step: i16,
) -> C {
  proved require @is_ready(), @has_base(no_step, is_relative)
  spec link = Link { from, to: Node.wrap(Int(from) + step) }
  spec is_offer = link.to == from + step and @level.is_offer(link)
  claim if is_offer { result.bits() == @layout.packed(@level.depth, link) }

  proof if is_offer {
    @level.offer_is_sound(link)

    // This is why both shortcuts below give the link's own cell.
    sheet.a_cell_follows_its_link(@layout, @level.depth, link)
  }

  if is_relative {
    // A code then depends only on the link's step, and rises with it.
    no_step.plus(step)
  } else {
    // A code then depends only on the parent.
    @cell_for(Link { from, to: from })
  }
}

// Each link's end is stored after the `kept` nodes, and the count that's returned decides whether
// it stays.
inline fn Block.follow_one<C: Word + Plain, E: Entry + Plain>(
  edit self,
  hop: Hop<C>,
  no_step: C,
  is_relative: Bool,
  rows: ShortRows<E>,
  from: Node,
  kept: Int,
  edit cells: [C],
  before: ProofOnly<List<C>>,
  done: ProofOnly<List<Node>>,
) -> Int {
  require rows.entries.size == cells.size, hop.first + cells.size <= max_node_count
  proved require hop.is_ready(),
    hop.may_leave([from]),
    rows.are_true(hop),
    hop.has_base(no_step, is_relative)
  proved require @has_followed(hop, before, cells, done, kept)
  claim @has_followed(hop, before, cells, done + [from], result)

  at = Int(from) - hop.first
  own_steps = rows.steps(at)
  if not nearby.fits(own_steps) {
    @misfits[@misfit_count] = from
    @misfit_count += 1
    return kept
  }

  spec row = hop.level.truth.row(from)
  prove stands_for(own_steps, row, from)
  var count = kept
  for k in 0..nearby.width {
    invariant @has_followed(hop, before, cells, done, count)
    invariant every each in 0..min(k, row.size) {
      if hop.level.has(row[each]) and hop.level.truth.parent(row[each]) == from {
        hop.is_served(cells, @mail[..@mail_count], row[each])
      }
    }

    step = own_steps[k]
    spec link = Link { from, to: if k < row.size { row[k] } else { from } }
    prove link.to == from + step
    proof if hop.is_due { hop.level.offer_is_sound(link) }
    if edit cells.get(at + step) is some(cell) {
      is_new = offer(edit cell, hop.cell_for_step(no_step, is_relative, from, step))
      @nodes[count] = Node(Int(from) + step)
      count += Int(is_new)
    } else {
      @mail[@mail_count] = Link { from, to: Node(Int(from) + step) }
      @mail_count += 1
    }
  }

  proof hop.level.parents_offer()
  count
}

// The same, for any graph, and with nothing to set up.
internal inline fn Hop.follow_rows<C: Word + Plain>(
  self,
  graph: Graph,
  reached: [u64],
  nodes: [Node],
  edit cells: [C],
  edit found: List<Node>,
  edit outbox: Outbox,
) {
  proved require @is_ready(), @may_fill(cells), @may_leave(nodes)
  proved require @level.truth.is_of(graph), @level.may_skip(reached)
  claim @has_grown(old cells, cells), @has_found(old cells, cells, old found, found)
  claim outbox.stripes == old outbox.stripes, @has_mailed(old outbox.posted, outbox.posted)
  claim @has_served(cells, outbox.posted, nodes, [])

  proof @level.parents_offer()
  outgoing = graph.outgoing_rows()
  for index, from in nodes {
    invariant outbox.stripes == old outbox.stripes, @has_mailed(old outbox.posted, outbox.posted)
    invariant @has_served(cells, outbox.posted, nodes[..index], [])

    if nodes.get(index + 3 * prefetch_distance / 2) is some(later) {
      outgoing.offsets.prefetch(later)
    }

    if nodes.get(index + prefetch_distance) is some(later) {
      outgoing.neighbors.prefetch(outgoing.offset(later))
      if @layout.is_relative() { cells.prefetch(Int(later) - @first) }
    }

    row = outgoing.row(from)
    prove row == @level.truth.row(from)
    for at, to in row {
      invariant @has_grown(old cells, cells), @has_found(old cells, cells, old found, found)
      invariant @has_served(cells, outbox.posted, nodes[..index], [])
      invariant every each in 0..at {
        if @level.has(row[each]) and @level.truth.parent(row[each]) == from {
          @is_served(cells, outbox.posted, row[each])
        }
      }

      proof if @is_due { @level.offer_is_sound(Link { from, to }) }
      if not reached.is_empty() and bitmap.has(reached, to) { continue }
      link = Link { from, to }
      if edit cells.get(Int(to) - @first) is some(cell) {
        if offer(edit cell, @cell_for(link)) { found.push(to) }
      } else {
        outbox.post(link)
      }
    }
  }
}

// Offers links that other stripes sent, and adds to `found` the nodes that are new.
internal fn Hop.open<C: Word + Plain>(self, mail: [Link], edit cells: [C], edit found: List<Node>) {
  proved require @is_ready(), @may_fill(cells), every link in mail { @level.is_offer(link) }
  claim @has_grown(old cells, cells), @has_found(old cells, cells, old found, found)
  claim every node: Node {
    if @level.has(node) and mail.has(@level.truth.last_hop(node)) { @is_served(cells, [], node) }
  }

  for link in mail.first_items(prefetch_distance) { cells.prefetch(Int(link.to) - @first) }
  for index, link in mail {
    invariant @has_grown(old cells, cells), @has_found(old cells, cells, old found, found)
    invariant every each in 0..index {
      if @level.has(mail[each].to) and mail[each] == @level.truth.last_hop(mail[each].to) {
        @is_served(cells, [], mail[each].to)
      }
    }

    proof @level.offer_is_sound(link)
    if mail.get(index + prefetch_distance) is some(later) { cells.prefetch(Int(later.to) - @first) }
    if offer(edit cells[Int(link.to) - @first], @cell_for(link)) { found.push(link.to) }
  }
}
