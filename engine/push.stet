// The outward step, which follows every link that leaves the frontier.
//
// A thread writes only to its own stripes of the cells. A link into another stripe is sent there as
// *mail*, which is opened at the start of the next step. So a level takes one parallel loop, and
// where links are short, a core keeps its piece of the frontier in its cache from level to level.
//
// This file has the Pusher, which is all that a search sees. It deals its frontier out to lanes
// (push/dealing.stet), and takes a step in one pass (push/pass.stet), in which each lane works
// through its stripes (push/lane.stet). The terms of its claims are in push/holding.stet.
part push/dealing, push/holding, push/lane, push/pass

import parallel
import ./bitmap
import ./graph { Graph }
import ./hop { Hop, Outbox, min_block_size }
import ./level { Level, has_cell }
import ./node { Link, Node }
import ./pull { Puller }
import ./sheet { Layout, Sheet, offer }
import ./stripes { LaneCount, Stripes, max_lanes, rounds, shares_equally, turn }
import ./truth { Truth }
import ./word { Word }

// How many nodes and links a step needs before it's worth sharing among threads.
pub const default_min_shared_work = 2048

// Holds the frontier, which is the nodes that were found and any new ones that the mail leads to.
pub type Pusher {
  min_shared_work: Size where it > 0,
  stripes: Stripes,
  // The frontier is in either the lanes or `nodes`. A small one has no lanes, and no mail.
  lanes: List<Lane> = [],
  mail: List<Outbox> = [],
  nodes: List<Node> = [],
  // The frontier has at least `min_size` nodes, and at most `max_size`.
  pub readonly min_size: Int = 0,
  pub readonly max_size: Int = 0,
  // Kept so that a search of millions of tiny levels doesn't allocate for each.
  spare: List<Node> = [],
  no_mail: Outbox,
  pub readonly truth: ProofOnly<Truth>,
}

pub fn Pusher.new(graph: Graph, min_shared_work: Size, truth: ProofOnly<Truth>) -> Pusher {
  require min_shared_work > 0
  claim result.is_new(), result.truth == truth

  one_lane = Stripes.new(graph.node_count, 1)
  Pusher { min_shared_work, stripes: one_lane, no_mail: Outbox.new(one_lane), truth }
}

internal fn Pusher.begin<C: Word + Plain>(edit self, starts: [Node], edit sheet: Sheet<C>) {
  spec level = (old self).level(old sheet.layout, 0)
  proved require @is_new(),
    level.is_ready(),
    @truth.starts_at(starts),
    every start in starts { start < @truth.size() }
  proved require sheet.cells.size >= @truth.size(), level.is_blocked(sheet.cells)
  claim @truth == old @truth, sheet.layout == old sheet.layout, @holds(sheet, 0)

  stamp = sheet.layout.stamp<C>(0)
  for at, start in starts {
    invariant level.is_listed(sheet.cells, 0, @nodes)
    invariant every node, cell in sheet.cells {
      is_set = @truth.depth(node) < 0 or (node < @truth.size() and starts[..at].has(Node(node)))
      cell.bits() == if is_set { level.best(node) } else { 0 }
    }

    proof @truth.node_is_sound(start)
    proof level.best_fits(start)
    cell = sheet.layout.cell(stamp, Link { from: start, to: start })
    if offer(edit sheet.cells[start], cell) { @nodes.push(start) }
  }

  @min_size = @nodes.size
  @max_size = @min_size
}

// Moves on from the frontier at `distance`, and returns what its size was. About `link_count` links
// leave it. `reached` is empty, or is a bitmap of some of the nodes that have been reached.
internal inline fn Pusher.step<C: Word + Plain>(
  edit self,
  graph: Graph,
  distance: u32,
  link_count: Int,
  reached: [u64],
  edit sheet: Sheet<C>,
) -> Int {
  proved require @may_step(graph, distance, reached, sheet)
  claim @truth == old @truth, sheet.layout == old sheet.layout
  claim @holds(sheet, distance + 1), result == @truth.total(:nodes, distance)

  work = @max_size + link_count
  if work >= @min_shared_work or not @lanes.is_empty() {
    @fit_lanes(graph, distance, work, edit sheet)
    if not @lanes.is_empty() { return @step_in_lanes(graph, distance, reached, edit sheet) }
  }

  @step_alone(graph, distance, reached, edit sheet)
}

inline fn Pusher.step_alone<C: Word + Plain>(
  edit self,
  graph: Graph,
  distance: u32,
  reached: [u64],
  edit sheet: Sheet<C>,
) -> Int {
  proved require @may_step(graph, distance, reached, sheet), @lanes.is_empty()
  claim @truth == old @truth, sheet.layout == old sheet.layout
  claim @holds(sheet, distance + 1), result == @truth.total(:nodes, distance)

  spec next = @level(sheet.layout, distance + 1)
  proof @has_it_all(sheet, distance)
  proof next.parents_offer()
  prove @listed() == @nodes, next.is_filling(sheet.cells, 0), next.is_listed(sheet.cells, 0, [])
  prove every node: Node {
    if next.has(node) { @nodes.has(@truth.parent(node)) }
  }

  size = @nodes.size
  @spare.clear()
  whole = Hop {
    layout: sheet.layout,
    stamp: sheet.layout.stamp<C>(distance + 1),
    first: 0,
    level: proof_only(next),
    is_due: proof_only(true),
  }

  spec before = sheet.cells
  edit cells = sheet.cells[..graph.node_count]
  if size < min_block_size {
    whole.follow_rows(graph, reached, @nodes, edit cells, edit @spare, edit @no_mail)
  } else {
    whole.follow(graph, reached, @nodes, edit cells, edit @spare, edit @no_mail)
  }

  prove every node in 0..graph.node_count { next.admits(node, sheet.cells[node].bits()) }
  prove every node: Node {
    if next.has(node) { sheet.cells[node].bits() == next.best(node) }
  }

  prove next.is_listed(sheet.cells, 0, @spare)
  swap(edit @nodes, edit @spare)
  @min_size = @nodes.size
  @max_size = @min_size
  size
}

fn Pusher.step_in_lanes<C: Word + Plain>(
  edit self,
  graph: Graph,
  distance: u32,
  reached: [u64],
  edit sheet: Sheet<C>,
) -> Int {
  proved require @may_step(graph, distance, reached, sheet), not @lanes.is_empty()
  claim @truth == old @truth, sheet.layout == old sheet.layout
  claim @holds(sheet, distance + 1), result == @truth.total(:nodes, distance)

  spec next = @level(sheet.layout, distance + 1)
  pass = @pass(graph, @mail, sheet.layout, distance)
  pass.step(reached, edit sheet.cells, edit @lanes)
  proof pass.shares_add_up(@lanes, @lanes.size)
  proof @truth.total_skips(:nodes, distance, @truth.size(), @stripes.start(0, rounds))
  size = @lanes.sum(lane => lane.left_count)
  proof next.parents_offer()
  proof @stripes.all_have_turns()
  @collect_mail()
  prove every node: Node {
    if next.has(node) {
      sheet.cells[node].bits() == next.best(node)
        or @mail[@stripes.turn_of(@truth.parent(node)) / rounds].posted.has(@truth.last_hop(node))
    }
  }

  size
}

// Opens the mail now, after which the frontier's size is known.
internal fn Pusher.deliver<C: Word + Plain>(
  edit self,
  graph: Graph,
  distance: u32,
  edit sheet: Sheet<C>,
) {
  proved require @holds(sheet, distance)
  claim @truth == old @truth, sheet.layout == old sheet.layout
  claim @holds(sheet, distance), @min_size == @max_size

  if @min_size == @max_size { return }
  pass = @pass(graph, @mail, sheet.layout, distance)
  pass.deliver(edit sheet.cells, edit @lanes)
  @collect_mail()
  proof mail_adds_up(@mail, @mail.size)
}

// `mail` is its own. A pass that borrowed it through `self` couldn't then edit the lanes.
inline fn Pusher.pass(self, graph: Graph, mail: [Outbox], layout: Layout, distance: u32) -> Pass {
  from graph, mail

  Pass { graph, stripes: @stripes, mail, layout, distance, truth: @truth }
}

// Each lane gets back the mail that it sent before, whose lists it can use again.
fn Pusher.collect_mail(edit self) {
  proved require @nodes.is_empty(),
    @has_lanes(),
    every lane in @lanes { lane.node_count == size_of(lane.nodes, rounds) }
  claim @truth == old @truth,
    @stripes == old @stripes,
    @is_in_order(),
    @lanes.size == old @lanes.size
  claim every number, lane in @lanes {
    lane.nodes == (old @lanes)[number].nodes and @mail[number] == (old @lanes)[number].outbox
  }

  for number, edit lane in @lanes { swap(edit lane.outbox, edit @mail[number]) }
  proof lanes_add_up(@lanes, @lanes.size)
  proof mail_adds_up(@mail, @mail.size)
  @min_size = @lanes.sum(lane => lane.node_count)
  @max_size = @min_size + @mail.sum(outbox => outbox.count)
}

// How many links leave the frontier. The mail has to have been delivered.
internal fn Pusher.link_count(self, graph: Graph) -> Int {
  proved require @truth.is_of(graph), @is_in_order()
  claim result == @truth.weight_of(:links, @listed())

  if @lanes.is_empty() { return count_links(graph, @nodes, @truth) }

  // For importers: their proof fails on the claims of `parallel.map` for this closure.
  counts = parallel.filled_by(@lanes.size, number => @lanes[number].link_count(graph, @truth))
  prove every done in 0..=@lanes.size {
    counts[..done].sum() == @truth.weight_of(:links, nodes_of(@lanes, done))
  }

  counts.sum()
}

fn count_links(graph: Graph, nodes: [Node], truth: ProofOnly<Truth>) -> Int {
  proved require truth.is_of(graph)
  claim result == truth.weight_of(:links, nodes)

  outgoing = graph.outgoing_rows()
  var count = 0
  for node in nodes { count += outgoing.row_size(node) }

  count
}

// Whether any of the frontier's nodes is in this bitmap. The mail has to have been delivered.
internal fn Pusher.has_any(self, wanted: [u64]) -> Bool {
  proved require @is_in_order()
  claim result == any node in @listed() { bitmap.holds(wanted, node) }

  proof lanes_have_any(@lanes, @lanes.size, wanted)
  has_any(@nodes, wanted) or @lanes.any(lane => lane.nodes.any(nodes => has_any(nodes, wanted)))
}

fn has_any(nodes: [Node], wanted: [u64]) -> Bool {
  claim result == any node in nodes { bitmap.holds(wanted, node) }

  nodes.any(node => bitmap.has(wanted, node))
}
