// The outward step, which follows every link that leaves the frontier.
//
// A thread writes only to its own stripes of the cells. A link into another stripe is sent there as
// *mail*, which is opened at the start of the next step. So a level takes one parallel loop, and
// where links are short, a core keeps its piece of the frontier in its cache from level to level.
import parallel
import ./bitmap
import ./graph { Graph }
import ./hop { Hop, Outbox, min_block_size }
import ./level { Level, has_cell }
import ./node { Link, Node }
import ./pull { Puller }
import ./stripes { LaneCount, Stripes, max_lanes, rounds, turn }
import ./truth { Truth }
import ./sheet { Layout, Sheet, offer }
import ./word { Word }

// How many nodes and links a step needs before it's worth sharing among threads.
pub const default_min_shared_work = 2048

// More lanes mean more mail, so there are only a few until there's this many times that work.
const few_lanes = 8
const wide_work_factor = 64

type Lane {
  // Its piece of the frontier, by round.
  nodes: List<List<Node>>,
  outbox: Outbox,
  // How many nodes it left in the last step, and how many it has now.
  left_count: Int = 0,
  node_count: Int = 0,
  spare: List<Node> = [],
  // Keeps two lanes from writing to one cache line.
  padding: [Int; 16] = [0; 16],
}

// Holds the frontier, which is the nodes that were found and any new ones that the mail leads to.
pub type Pusher {
  min_shared_work: Size where it > 0,
  stripes: Stripes,
  // The frontier is in either the lanes or `nodes`. A small one has no lanes, and no mail.
  lanes: List<Lane> = [],
  mail: List<Outbox> = [],
  nodes: List<Node> = [],
  // The frontier has at least `min_size` nodes, and at most `max_size`.
  pub readonly min_size: Int = 0,
  pub readonly max_size: Int = 0,
  // Kept so that a search of millions of tiny levels doesn't allocate for each.
  spare: List<Node> = [],
  no_mail: Outbox,
  pub readonly truth: ProofOnly<Truth>,
}

pub spec fn Pusher.level(self, layout: Layout, depth: Int) -> Level {
  Level { truth: @truth, layout, depth }
}

// Whether its frontier is the level at this depth, and the cells have been filled as far as that.
pub spec fn Pusher.holds<C: Word + Plain>(self, sheet: Sheet<C>, depth: Int) -> Bool {
  level = @level(sheet.layout, depth)
  @is_in_order()
    and level.is_ready()
    and sheet.cells.size >= @truth.size()
    and is_on_its_way(level, @mail, sheet.cells, 0)
    and if @lanes.is_empty() {
      level.is_listed(sheet.cells, 0, @nodes)
    } else {
      are_offers(@mail, @stripes, level)
        and are_listed(level, @stripes, sheet.cells, @lanes, turn(@lanes.size, 0))
    }
}

spec fn Pusher.is_in_order(self) -> Bool {
  @min_size == @listed().size
    and @max_size == @min_size + posted_in(@mail, @mail.size).size
    and if @lanes.is_empty() { @max_size == @min_size } else { @nodes.is_empty() and @has_lanes() }
}

spec fn Pusher.has_lanes(self) -> Bool {
  are_lanes(@lanes, @stripes)
    and @mail.size == @lanes.size
    and @stripes.start(0, rounds) >= @truth.size()
    and every outbox in @mail { outbox.stripes == @stripes }
}

// Whether it has lanes that list the whole of a level, and no mail.
pub spec fn Pusher.has_dealt(self, depth: Int) -> Bool {
  @is_in_order()
    and not @lanes.is_empty()
    and @min_size == @max_size
    and every number, lane in @lanes {
      every round, nodes in lane.nodes {
        every node: Node {
          nodes.count_of(node)
            == Int(@stripes.turn_of(node) == turn(number, round) and @truth.is_at(depth, node))
        }
      }
    }
}

pub spec fn Pusher.is_new(self) -> Bool {
  @nodes.is_empty() and @lanes.is_empty() and @mail.is_empty()
}

// The nodes of the frontier that aren't only in the mail.
pub spec fn Pusher.listed(self) -> [Node] { @nodes + nodes_of(@lanes, @lanes.size) }

// The nodes of the first `count` lanes.
spec fn nodes_of(lanes: [Lane], count: Int) -> [Node] {
  decreases count

  if count <= 0 or count > lanes.size {
    []
  } else {
    nodes_of(lanes, count - 1) + lanes[count - 1].listed()
  }
}

spec fn Lane.listed(self) -> [Node] {
  claim result.size == size_of(@nodes, rounds)

  if @nodes.size == rounds { @nodes[0] + @nodes[1] + @nodes[2] + @nodes[3] } else { [] }
}

// The links in the first `count` outboxes.
spec fn posted_in(mail: [Outbox], count: Int) -> [Link] {
  decreases count

  if count <= 0 or count > mail.size {
    []
  } else {
    posted_in(mail, count - 1) + mail[count - 1].posted
  }
}

proof fn mail_adds_up(mail: [Outbox], count: Int) {
  require 0 <= count <= mail.size
  claim posted_in(mail, count).size == mail[..count].sum(outbox => outbox.count)
  claim every at in 0..count {
    every link in mail[at].posted { posted_in(mail, count).has(link) }
  }

  claim (posted_in(mail, count).size == 0) == every at in 0..count { mail[at].count == 0 }

  if count > 0 { mail_adds_up(mail, count - 1) }
}

proof fn lanes_add_up(lanes: [Lane], count: Int) {
  require 0 <= count <= lanes.size,
    every lane in lanes { lane.node_count == size_of(lane.nodes, rounds) }
  claim nodes_of(lanes, count).size == lanes[..count].sum(lane => lane.node_count)

  if count > 0 { lanes_add_up(lanes, count - 1) }
}

// `wanted` is how many times the node is in the list for its turn. It's in no other.
proof fn only_its_turn_lists(lanes: [Lane], count: Int, node: Node, own_turn: Int, wanted: Bool) {
  require 0 <= count <= lanes.size, every lane in lanes { lane.nodes.size == rounds }
  require every number, lane in lanes {
    every round, nodes in lane.nodes {
      nodes.count_of(node) == Int(own_turn == turn(number, round) and wanted)
    }
  }

  claim nodes_of(lanes, count).count_of(node) == Int(0 <= own_turn < turn(count, 0) and wanted)

  if count > 0 {
    only_its_turn_lists(lanes, count - 1, node, own_turn, wanted)
  }
}

proof fn Pusher.lists_what_was_reached<C: Word + Plain>(self, sheet: Sheet<C>, depth: Int) {
  spec level = @level(sheet.layout, depth)

  require @holds(sheet, depth)

  claim level.is_listed(sheet.cells, 0, @listed())

  @stripes.all_have_turns()
  if not @lanes.is_empty() {
    prove every node: Node {
      @listed().count_of(node) == Int(level.has(node) and has_cell(sheet.cells, 0, node))
    } by {
      only_its_turn_lists(
        @lanes,
        @lanes.size,
        node,
        @stripes.turn_of(node),
        level.has(node) and has_cell(sheet.cells, 0, node),
      )
    }
  }
}

pub proof fn Pusher.sizes_bound_the_level<C: Word + Plain>(self, sheet: Sheet<C>, depth: Int) {
  require @holds(sheet, depth)
  claim @truth.total(:nodes, depth) <= @max_size
  claim if @min_size > 0 { @truth.total(:nodes, depth) > 0 }

  @lists_what_was_reached(sheet, depth)
  @level(sheet.layout, depth).all_are_reached()
  mail_adds_up(@mail, @mail.size)
  ends = posted_in(@mail, @mail.size).map(link => link.to)
  prove every node: Node {
    if @truth.is_at(depth, node) { @listed().has(node) or ends.has(node) }
  }

  @truth.list_bounds_the_total(@listed() + ends, depth, @truth.size())
  if @min_size > 0 {
    prove @listed().count_of(@listed()[0]) > 0
    @truth.node_is_counted(depth, @listed()[0])
  }
}

// With no mail, the level is whole.
pub proof fn Pusher.has_it_all<C: Word + Plain>(self, sheet: Sheet<C>, depth: Int) {
  require @holds(sheet, depth), @min_size == @max_size
  claim @level(sheet.layout, depth).is_full(sheet.cells, 0)
  claim @truth.is_listed(@listed(), depth, 0, @truth.size())
  claim @min_size == @truth.total(:nodes, depth)
  claim @truth.weight_of(:links, @listed()) == @truth.total(:links, depth)

  @lists_what_was_reached(sheet, depth)
  @level(sheet.layout, depth).all_are_reached()
  mail_adds_up(@mail, @mail.size)
  @truth.list_has_the_total(:nodes, @listed(), depth, 0, @truth.size())
  @truth.list_has_the_total(:links, @listed(), depth, 0, @truth.size())
}

pub proof fn Pusher.holds_what_it_dealt<C: Word + Plain>(self, sheet: Sheet<C>, depth: Int) {
  spec level = @level(sheet.layout, depth)

  require @has_dealt(depth),
    level.is_ready(),
    level.is_full(sheet.cells, 0),
    sheet.cells.size >= @truth.size()

  claim @holds(sheet, depth)

  mail_adds_up(@mail, @mail.size)
}

pub proof fn Pusher.holds_once_widened(self, narrow: Sheet<u32>, wide: Sheet<u64>, depth: Int) {
  require @holds(narrow, depth), sheet.is_widened(wide, narrow)
  claim @holds(wide, depth)

  level.widening_keeps_the_best(@truth, narrow.layout, wide.layout)
  @level(narrow.layout, depth).all_are_reached()
}

pub fn Pusher.new(graph: Graph, min_shared_work: Size, truth: ProofOnly<Truth>) -> Pusher {
  require min_shared_work > 0
  claim result.is_new(), result.truth == truth

  one_lane = Stripes.new(graph.node_count, 1)
  Pusher { min_shared_work, stripes: one_lane, no_mail: Outbox.new(one_lane), truth }
}

internal fn Pusher.begin<C: Word + Plain>(edit self, starts: [Node], edit sheet: Sheet<C>) {
  spec level = (old self).level(old sheet.layout, 0)
  proved require @is_new(),
    level.is_ready(),
    @truth.starts_at(starts),
    every start in starts { start < @truth.size() }
  proved require sheet.cells.size >= @truth.size(), level.is_blocked(sheet.cells)
  claim @truth == old @truth, sheet.layout == old sheet.layout, @holds(sheet, 0)

  stamp = sheet.layout.stamp<C>(0)
  for at, start in starts {
    invariant level.is_listed(sheet.cells, 0, @nodes)
    invariant every node, cell in sheet.cells {
      is_set = @truth.depth(node) < 0 or (node < @truth.size() and starts[..at].has(Node(node)))
      cell.bits() == if is_set { level.best(node) } else { 0 }
    }

    proof @truth.node_is_sound(start)
    proof level.best_fits(start)
    cell = sheet.layout.cell(stamp, Link { from: start, to: start })
    if offer(edit sheet.cells[start], cell) { @nodes.push(start) }
  }

  @min_size = @nodes.size
  @max_size = @min_size
}

// Takes over the frontier that a pull left.
internal fn Pusher.resume(edit self, graph: Graph, puller: Puller, depth: ProofOnly<Int>) {
  proved require @truth.size() == graph.node_count, puller.truth == @truth, puller.holds(depth)
  claim @truth == old @truth, @has_dealt(depth)

  @nodes.clear()
  @open_lanes(graph, max_lanes)
  split = @stripes
  spec truth = @truth
  @lanes.parallel_each((number, edit lane) => {
    invariant every other, each in @lanes {
      each.outbox.count == 0
        and each.node_count == size_of(each.nodes, if other < number { rounds } else { 0 })
    }

    invariant every other in 0..number {
      has_dealt(@lanes[other].nodes, other, rounds, split, truth, depth)
    }

    for round, edit nodes in lane.nodes {
      invariant lane.nodes.size == rounds, lane.node_count == size_of(lane.nodes, round)
      invariant has_dealt(lane.nodes, number, round, split, truth, depth)

      proof split.turn_has_its_stripe(number, round)
      stripe = split.number(number, round)
      nodes = puller.nodes_in(
        min(split.first(stripe), graph.node_count),
        min(split.first(stripe + 1), graph.node_count),
        depth,
      )
      lane.node_count += nodes.size
    }
  })

  @collect_mail()
  proof mail_adds_up(@mail, @mail.size)
}

spec fn has_dealt(
  lists: [List<Node>],
  number: Int,
  done: Int,
  stripes: Stripes,
  truth: Truth,
  depth: Int,
) -> Bool {
  every round, nodes in lists {
    if round < done {
      every node: Node {
        nodes.count_of(node)
          == Int(stripes.turn_of(node) == turn(number, round) and truth.is_at(depth, node))
      }
    }
  }
}

// Opens the mail now, after which the frontier's size is known.
internal fn Pusher.deliver<C: Word + Plain>(
  edit self,
  graph: Graph,
  distance: u32,
  edit sheet: Sheet<C>,
) {
  proved require @holds(sheet, distance)
  claim @truth == old @truth, sheet.layout == old sheet.layout
  claim @holds(sheet, distance), @min_size == @max_size

  if @min_size == @max_size { return }
  pass = Pass {
    graph,
    stripes: @stripes,
    mail: @mail,
    layout: sheet.layout,
    distance,
    truth: @truth,
  }

  pass.deliver(edit sheet.cells, edit @lanes)
  @collect_mail()
  proof mail_adds_up(@mail, @mail.size)
}

// How many links leave the frontier. The mail has to have been delivered.
internal fn Pusher.link_count(self, graph: Graph) -> Int {
  proved require @truth.is_of(graph), @is_in_order()
  claim result == @truth.weight_of(:links, @listed())

  if @lanes.is_empty() { return count_links(graph, @nodes, @truth) }

  // An importer's proof fails on the claims of `parallel.map` for this closure.
  counts = parallel.filled_by(@lanes.size, number => @lanes[number].link_count(graph, @truth))
  prove every done in 0..=@lanes.size {
    counts[..done].sum() == @truth.weight_of(:links, nodes_of(@lanes, done))
  }

  counts.sum()
}

fn Lane.link_count(self, graph: Graph, truth: ProofOnly<Truth>) -> Int {
  proved require truth.is_of(graph), @nodes.size == rounds
  claim result == truth.weight_of(:links, @listed())

  counts = @nodes.map(nodes => count_links(graph, nodes, truth))
  counts[0] + counts[1] + counts[2] + counts[3]
}

fn count_links(graph: Graph, nodes: [Node], truth: ProofOnly<Truth>) -> Int {
  proved require truth.is_of(graph)
  claim result == truth.weight_of(:links, nodes)

  outgoing = graph.outgoing_rows()
  var count = 0
  for node in nodes { count += outgoing.row_size(node) }

  count
}

// Whether any of the frontier's nodes is in this bitmap. The mail has to have been delivered.
internal fn Pusher.has_any(self, wanted: [u64]) -> Bool {
  proved require @is_in_order()
  claim result == any node in @listed() { bitmap.holds(wanted, node) }

  proof lanes_have_any(@lanes, @lanes.size, wanted)
  has_any(@nodes, wanted) or @lanes.any(lane => lane.nodes.any(nodes => has_any(nodes, wanted)))
}

fn has_any(nodes: [Node], wanted: [u64]) -> Bool {
  claim result == any node in nodes { bitmap.holds(wanted, node) }

  nodes.any(node => bitmap.has(wanted, node))
}

proof fn lanes_have_any(lanes: [Lane], count: Int, wanted: [u64]) {
  require 0 <= count <= lanes.size, every lane in lanes { lane.nodes.size == rounds }
  claim (any node in nodes_of(lanes, count) { bitmap.holds(wanted, node) })
    == any number in 0..count {
      any nodes in lanes[number].nodes {
        any node in nodes { bitmap.holds(wanted, node) }
      }
    }

  if count > 0 { lanes_have_any(lanes, count - 1, wanted) }
}

pub spec fn Pusher.may_step<C: Word + Plain>(
  self,
  graph: Graph,
  distance: Int,
  reached: [u64],
  sheet: Sheet<C>,
) -> Bool {
  next = @level(sheet.layout, distance + 1)
  @holds(sheet, distance) and @truth.is_of(graph) and next.is_ready() and next.may_skip(reached)
}

// Moves on from the frontier at `distance`, and returns what its size was. About `link_count` links
// leave it. `reached` is empty, or is a bitmap of some of the nodes that have been reached.
internal inline fn Pusher.step<C: Word + Plain>(
  edit self,
  graph: Graph,
  distance: u32,
  link_count: Int,
  reached: [u64],
  edit sheet: Sheet<C>,
) -> Int {
  proved require @may_step(graph, distance, reached, sheet)
  claim @truth == old @truth, sheet.layout == old sheet.layout
  claim @holds(sheet, distance + 1), result == @truth.total(:nodes, distance)

  work = @max_size + link_count
  if work >= @min_shared_work or not @lanes.is_empty() {
    @fit_lanes(graph, distance, work, edit sheet)
    if not @lanes.is_empty() { return @step_in_lanes(graph, distance, reached, edit sheet) }
  }

  @step_alone(graph, distance, reached, edit sheet)
}

inline fn Pusher.step_alone<C: Word + Plain>(
  edit self,
  graph: Graph,
  distance: u32,
  reached: [u64],
  edit sheet: Sheet<C>,
) -> Int {
  proved require @may_step(graph, distance, reached, sheet), @lanes.is_empty()
  claim @truth == old @truth, sheet.layout == old sheet.layout
  claim @holds(sheet, distance + 1), result == @truth.total(:nodes, distance)

  spec next = @level(sheet.layout, distance + 1)
  proof @has_it_all(sheet, distance)
  proof next.parents_offer()
  prove @listed() == @nodes, next.is_filling(sheet.cells, 0), next.is_listed(sheet.cells, 0, [])
  prove every node: Node {
    if next.has(node) { @nodes.has(@truth.parent(node)) }
  }

  size = @nodes.size
  @spare.clear()
  whole = Hop {
    layout: sheet.layout,
    stamp: sheet.layout.stamp<C>(distance + 1),
    first: 0,
    level: proof_only(next),
    is_due: proof_only(true),
  }

  spec before = sheet.cells
  edit cells = sheet.cells[..graph.node_count]
  if size < min_block_size {
    whole.follow_rows(graph, reached, @nodes, edit cells, edit @spare, edit @no_mail)
  } else {
    whole.follow(graph, reached, @nodes, edit cells, edit @spare, edit @no_mail)
  }

  prove every node in 0..graph.node_count { next.admits(node, sheet.cells[node].bits()) }
  prove every node: Node {
    if next.has(node) { sheet.cells[node].bits() == next.best(node) }
  }

  prove next.is_listed(sheet.cells, 0, @spare)
  swap(edit @nodes, edit @spare)
  @min_size = @nodes.size
  @max_size = @min_size
  size
}

fn Pusher.step_in_lanes<C: Word + Plain>(
  edit self,
  graph: Graph,
  distance: u32,
  reached: [u64],
  edit sheet: Sheet<C>,
) -> Int {
  proved require @may_step(graph, distance, reached, sheet), not @lanes.is_empty()
  claim @truth == old @truth, sheet.layout == old sheet.layout
  claim @holds(sheet, distance + 1), result == @truth.total(:nodes, distance)

  spec next = @level(sheet.layout, distance + 1)
  pass = Pass {
    graph,
    stripes: @stripes,
    mail: @mail,
    layout: sheet.layout,
    distance,
    truth: @truth,
  }

  pass.step(reached, edit sheet.cells, edit @lanes)
  proof pass.shares_add_up(@lanes, @lanes.size)
  proof @truth.total_skips(:nodes, distance, @truth.size(), @stripes.start(0, rounds))
  size = @lanes.sum(lane => lane.left_count)
  proof next.parents_offer()
  proof @stripes.all_have_turns()
  @collect_mail()
  prove every node: Node {
    if next.has(node) {
      sheet.cells[node].bits() == next.best(node)
        or @mail[@stripes.turn_of(@truth.parent(node)) / rounds].posted.has(@truth.last_hop(node))
    }
  }

  size
}

proof fn Pass.shares_add_up(self, lanes: [Lane], count: Int) {
  require 0 <= count <= lanes.size,
    every number, lane in lanes { lane.left_count == @share(number, rounds) }
  claim lanes[..count].sum(lane => lane.left_count)
    == @run(0, count) + @run(1, count) + @run(2, count) + @run(3, count)

  if count > 0 { @shares_add_up(lanes, count - 1) }
}

// How many of the frontier's nodes the first `count` lanes have in one round.
spec fn Pass.run(self, round: Int, count: Int) -> Int {
  @truth.total_below(:nodes, @distance, @stripes.start(count, round))
    - @truth.total_below(:nodes, @distance, @stripes.start(0, round))
}

// Lanes are kept until the work has halved, so that their number doesn't change back and forth.
fn Pusher.fit_lanes<C: Word + Plain>(
  edit self,
  graph: Graph,
  distance: u32,
  work: Int,
  edit sheet: Sheet<C>,
) {
  proved require @holds(sheet, distance), @truth.size() == graph.node_count
  claim @truth == old @truth, sheet.layout == old sheet.layout, @holds(sheet, distance)

  wanted = @lanes_for(work)
  if wanted <= @lanes.size <= @lanes_for(2 * work) { return }

  @deliver(graph, distance, edit sheet)
  proof @has_it_all(sheet, distance)
  @close_lanes()
  if LaneCount.of(wanted) is some(lane_count) {
    @deal_nodes(graph, lane_count, proof_only(distance))
    proof @holds_what_it_dealt(sheet, distance)
  }
}

inline fn Pusher.close_lanes(edit self) {
  proved require @is_in_order()
  claim self == Pusher { ..old self, lanes: [], nodes: @nodes }, @nodes == (old self).listed()

  for number, lane in @lanes {
    invariant @nodes == old @nodes + nodes_of(@lanes, number)

    spec before = @nodes
    for round, nodes in lane.nodes {
      invariant @nodes == before + lane.nodes[..round].flat_map(each => each)

      @nodes.extend(nodes)
    }

    prove lane.nodes == [lane.nodes[0], lane.nodes[1], lane.nodes[2], lane.nodes[3]]
  }

  @lanes.clear()
}

inline fn Pusher.deal_nodes(edit self, graph: Graph, lane_count: LaneCount, depth: ProofOnly<Int>) {
  proved require lane_count is 8 | 16, @truth.size() == graph.node_count
  proved require @truth.is_listed(@nodes, depth, 0, graph.node_count)
  proved require @min_size == @nodes.size, @max_size == @min_size
  claim @truth == old @truth, @has_dealt(depth)

  @open_lanes(graph, lane_count)
  for at, node in @nodes {
    invariant @has_lanes()
    invariant every number, lane in @lanes {
      every round, nodes in lane.nodes {
        every each: Node {
          nodes.count_of(each)
            == if @stripes.turn_of(each) == turn(number, round) {
              @nodes[..at].count_of(each)
            } else {
              0
            }
        }
      }
    }

    stripe = @stripes.of(node)
    @lanes[stripe % lane_count].nodes[stripe / lane_count].push(node)
    proof @stripes.turn_of_its_stripe(node)
    prove @stripes.turn_of(node) == turn(stripe % lane_count, stripe / lane_count)
  }

  proof @stripes.all_have_turns()
  prove every node: Node {
    nodes_of(@lanes, @lanes.size).count_of(node) == Int(@truth.is_at(depth, node))
  } by {
    only_its_turn_lists(
      @lanes,
      @lanes.size,
      node,
      @stripes.turn_of(node),
      @truth.is_at(depth, node),
    )
  }

  proof @truth.list_has_the_total(:nodes, @nodes, depth, 0, graph.node_count)
  proof @truth.list_has_the_total(:nodes, nodes_of(@lanes, @lanes.size), depth, 0, graph.node_count)
  proof mail_adds_up(@mail, @mail.size)
  @nodes.clear()
}

fn Pusher.lanes_for(self, work: Int) -> Int {
  if work < @min_shared_work {
    0
  } else if work < wide_work_factor * @min_shared_work {
    few_lanes
  } else {
    max_lanes
  }
}

fn Pusher.open_lanes(edit self, graph: Graph, lane_count: LaneCount) {
  proved require lane_count is 8 | 16, @truth.size() == graph.node_count
  claim self == Pusher { ..old self, stripes: @stripes, lanes: @lanes, mail: @mail }
  claim @has_lanes(), @stripes.lane_count == lane_count, every outbox in @mail { outbox.count == 0 }
  claim every lane in @lanes {
    lane.node_count == 0
      and lane.outbox.count == 0
      and every nodes in lane.nodes { nodes.is_empty() }
  }

  @stripes = Stripes.new(graph.node_count, lane_count)
  outbox = Outbox.new(@stripes)
  @lanes = List.filled(lane_count, Lane { nodes: List.filled(rounds, List<Node>()), outbox })
  @mail = List.filled(lane_count, outbox)
}

// Each lane gets back the mail that it sent before, whose lists it can use again.
fn Pusher.collect_mail(edit self) {
  proved require @nodes.is_empty(),
    @has_lanes(),
    every lane in @lanes { lane.node_count == size_of(lane.nodes, rounds) }
  claim @truth == old @truth,
    @stripes == old @stripes,
    @is_in_order(),
    @lanes.size == old @lanes.size
  claim every number, lane in @lanes {
    lane.nodes == (old @lanes)[number].nodes and @mail[number] == (old @lanes)[number].outbox
  }

  for number, edit lane in @lanes { swap(edit lane.outbox, edit @mail[number]) }
  proof lanes_add_up(@lanes, @lanes.size)
  proof mail_adds_up(@mail, @mail.size)
  @min_size = @lanes.sum(lane => lane.node_count)
  @max_size = @min_size + @mail.sum(outbox => outbox.count)
}

// What all the lanes of one parallel loop read. `distance` is the frontier's.
type Pass {
  graph: read Graph,
  stripes: Stripes,
  mail: [Outbox],
  layout: Layout,
  distance: u32,
  truth: ProofOnly<Truth>,
}

spec fn Pass.level(self) -> Level { Level { truth: @truth, layout: @layout, depth: @distance } }

spec fn is_mailed(mail: [Outbox], link: Link) -> Bool {
  any outbox in mail { outbox.posted.has(link) }
}

spec fn are_offers(mail: [Outbox], stripes: Stripes, level: Level) -> Bool {
  every outbox in mail {
    outbox.stripes == stripes and every link in outbox.posted { level.is_offer(link) }
  }
}

// Whether each node of the level has its best cell, or will once the mail is opened.
spec fn is_on_its_way<C: Word + Plain>(
  level: Level,
  mail: [Outbox],
  cells: [C],
  first: Int,
) -> Bool {
  level.is_filling(cells, first) and every node: Node {
    if level.has(node) and first <= node < first + cells.size {
      cells[node - first].bits() == level.best(node) or is_mailed(mail, level.truth.last_hop(node))
    }
  }
}

spec fn are_lanes(lanes: [Lane], stripes: Stripes) -> Bool {
  lanes.size == stripes.lane_count
    and every lane in lanes { lane.nodes.size == rounds and lane.outbox.stripes == stripes }
}

// Whether the lists before this turn have their stripes' nodes of the level that have been reached.
spec fn are_listed<C: Word + Plain>(
  level: Level,
  stripes: Stripes,
  cells: [C],
  lanes: [Lane],
  now: Int,
) -> Bool {
  every number, lane in lanes {
    every round, nodes in lane.nodes {
      if turn(number, round) < now {
        every node: Node {
          nodes.count_of(node) == Int(
            stripes.turn_of(node) == turn(number, round)
              and level.has(node)
              and has_cell(cells, 0, node)
          )
        }
      }
    }
  }
}

spec fn Pass.is_ready(self) -> Bool {
  @level().is_ready() and are_offers(@mail, @stripes, @level())
}

spec fn Pass.may_step(self, reached: [u64]) -> Bool {
  @truth.is_of(@graph) and @level().next().is_ready() and @level().next().may_skip(reached)
}

// Whether a lane's stripe for this round is as a pass expects to find it.
spec fn Pass.is_waiting<C: Word + Plain>(
  self,
  lane: Lane,
  number: Int,
  round: Int,
  cells: [C],
) -> Bool {
  first = @stripes.start(number, round)
  0 <= number < @stripes.lane_count
    and 0 <= round < lane.nodes.size
    and cells.size == @stripes.width
    and is_on_its_way(@level(), @mail, cells, first)
    and @level().is_listed(cells, first, lane.nodes[round])
}

// Whether the cells and lists are as they were, from this turn on.
spec fn Pass.are_untouched<C: Word + Plain>(
  self,
  cells_before: [C],
  cells: [C],
  lanes_before: [Lane],
  lanes: [Lane],
  now: Int,
) -> Bool {
  cells.size == cells_before.size
    and are_lanes(lanes, @stripes)
    and (every node in 0..cells.size {
      if @stripes.turn_of(node) >= now { cells[node].bits() == cells_before[node].bits() }
    })
    and are_lanes(lanes_before, @stripes)
    and every number, lane in lanes {
      every round, nodes in lane.nodes {
        if turn(number, round) >= now { nodes == lanes_before[number].nodes[round] }
      }
    }
}

spec fn Pass.may_begin<C: Word + Plain>(self, cells: [C], lanes: [Lane]) -> Bool {
  @is_ready()
    and are_lanes(lanes, @stripes)
    and is_on_its_way(@level(), @mail, cells, 0)
    and are_listed(@level(), @stripes, cells, lanes, turn(lanes.size, 0))
}

// How many of the frontier's nodes are in a lane's first `done` stripes.
spec fn Pass.share(self, number: Int, done: Int) -> Int {
  decreases done

  if done <= 0 { return 0 }
  first = @stripes.start(number, done - 1)
  @share(number, done - 1)
    + @truth.total_below(:nodes, @distance, first + @stripes.width)
    - @truth.total_below(:nodes, @distance, first)
}

// How many nodes the lists of the first `done` rounds have.
spec fn size_of(lists: [List<Node>], done: Int) -> Int {
  if lists.size != rounds { return 0 }
  (if done > 0 { lists[0].size } else { 0 })
    + (if done > 1 { lists[1].size } else { 0 })
    + (if done > 2 { lists[2].size } else { 0 })
    + (if done > 3 { lists[3].size } else { 0 })
}

// How many rounds a lane has had before this turn.
spec fn rounds_done(number: Int, now: Int) -> Int { max(0, min(now - turn(number, 0), rounds)) }

fn Pass.deliver<C: Word + Plain>(self, edit cells: [C], edit lanes: [Lane]) {
  spec level = @level()
  proved require @may_begin(cells, lanes)
  claim are_lanes(lanes, @stripes), level.is_full(cells, 0)
  claim are_listed(level, @stripes, cells, lanes, turn(lanes.size, 0))
  claim every lane in lanes {
    lane.outbox.count == 0 and lane.node_count == size_of(lane.nodes, rounds)
  }

  @stripes.deal(edit cells, edit lanes, (number, round, edit own, edit lane) => {
    spec now = turn(number, round)

    invariant @are_untouched(old cells, cells, old lanes, lanes, now)
    invariant are_listed(level, @stripes, cells, lanes, now)
    invariant every node in 0..cells.size {
      if @stripes.turn_of(node) < now { level.is_final(node, cells[node].bits()) }
    }

    invariant every other, each in lanes {
      done = rounds_done(other, now)
      if done > 0 {
        each.outbox.count == 0 and each.node_count == size_of(each.nodes, done)
      }
    }

    proof @stripes.turn_has_its_stripe(number, round)
    prove lane.nodes[round] == (old lanes)[number].nodes[round]
    proof @stripe_is_waiting(old cells, old lanes, lane, number, round, own)
    lane.deliver(self, number, round, edit own)
  })

  proof @stripes.all_have_turns()
}

fn Pass.step<C: Word + Plain>(self, reached: [u64], edit cells: [C], edit lanes: [Lane]) {
  spec next = @level().next()
  proved require @may_begin(cells, lanes), @may_step(reached)
  claim are_lanes(lanes, @stripes), cells.size == @stripes.start(0, rounds)
  claim next.is_filling(cells, 0), are_listed(next, @stripes, cells, lanes, turn(lanes.size, 0))
  claim @has_offered(cells, lanes, turn(lanes.size, 0)), @has_counted(lanes, turn(lanes.size, 0))

  @stripes.deal(edit cells, edit lanes, (number, round, edit own, edit lane) => {
    spec now = turn(number, round)

    invariant @are_untouched(old cells, cells, old lanes, lanes, now)
    invariant are_listed(next, @stripes, cells, lanes, now)
    invariant every node in 0..cells.size {
      if @stripes.turn_of(node) < now { next.admits(node, cells[node].bits()) }
    }

    invariant @has_offered(cells, lanes, now)
    invariant @has_counted(lanes, now)

    proof @stripes.turn_has_its_stripe(number, round)
    proof @stripe_is_waiting(old cells, old lanes, lane, number, round, own)
    lane.step(self, reached, number, round, edit own)
  })
}

// Whether the stripes before this turn have made their offers to the next level.
spec fn Pass.has_offered<C: Word + Plain>(self, cells: [C], lanes: [Lane], now: Int) -> Bool {
  next = @level().next()
  every node: Node {
    sender = @stripes.turn_of(@truth.parent(node))
    if next.has(node) and 0 <= sender < now {
      if @stripes.turn_of(node) == sender {
        node < cells.size and cells[node].bits() == next.best(node)
      } else {
        sender / rounds < lanes.size
          and lanes[sender / rounds].outbox.posted.has(@truth.last_hop(node))
      }
    }
  }
}

// Whether the lanes' counts are right up to this turn, and their mail has only offers.
spec fn Pass.has_counted(self, lanes: [Lane], now: Int) -> Bool {
  every number, lane in lanes {
    done = rounds_done(number, now)
    if done > 0 {
      lane.node_count == size_of(lane.nodes, done)
        and lane.left_count == @share(number, done)
        and every link in lane.outbox.posted { @level().next().is_offer(link) }
    }
  }
}

proof fn Pass.stripe_is_waiting<C: Word + Plain>(
  self,
  cells: [C],
  lanes: [Lane],
  lane: Lane,
  number: Int,
  round: Int,
  own: [C],
) {
  spec first = @stripes.start(number, round)

  require @may_begin(cells, lanes), 0 <= number < lanes.size, 0 <= round < rounds
  require lane.nodes.size == rounds, lane.nodes[round] == lanes[number].nodes[round]
  require own.size == @stripes.width, 0 <= first, first + own.size <= cells.size
  require every node in first..first + own.size { own[node - first].bits() == cells[node].bits() }

  claim @is_waiting(lane, number, round, own)

  @stripes.turn_has_its_stripe(number, round)
}

// Whether only this round's list has changed, and the counts and the mail, which round 0 clears.
spec fn Lane.is_later(self, before: Lane, round: Int, left: Int, found: Int) -> Bool {
  @nodes.size == before.nodes.size
    and (every other, nodes in @nodes { other == round or nodes == before.nodes[other] })
    and @outbox.stripes == before.outbox.stripes
    and @left_count == (if round == 0 { 0 } else { before.left_count }) + left
    and @node_count == (if round == 0 { 0 } else { before.node_count }) + found
}

spec fn Lane.mail_kept(self, round: Int) -> [Link] {
  if round == 0 { [] } else { @outbox.posted }
}

spec fn Lane.is_delivered<C: Word + Plain>(
  self,
  before: Lane,
  pass: Pass,
  number: Int,
  round: Int,
  cells: [C],
) -> Bool {
  first = pass.stripes.start(number, round)
  @outbox.posted == before.mail_kept(round)
    and pass.level().is_full(cells, first)
    and pass.level().is_listed(cells, first, @nodes.get(round) else [])
}

fn Lane.deliver<C: Word + Plain>(edit self, pass: Pass, number: Int, round: Int, edit cells: [C]) {
  proved require pass.is_ready()
  claim if pass.is_waiting(old self, number, round, old cells) {
    @is_later(old self, round, 0, @nodes[round].size)
      and @is_delivered(old self, pass, number, round, cells)
  }

  @open_mail(pass, number, round, edit cells)
  @node_count += @nodes[round].size
}

fn Lane.step<C: Word + Plain>(
  edit self,
  pass: Pass,
  reached: [u64],
  number: Int,
  round: Int,
  edit cells: [C],
) {
  spec start = pass.stripes.start(number, round)
  spec next = pass.level().next()
  spec kept = (old self).mail_kept(round)
  spec is_due = pass.is_waiting(old self, number, round, old cells)
  proved require pass.is_ready(), pass.may_step(reached)
  claim @nodes.size == old @nodes.size
  claim if is_due {
    @is_later(
      old self,
      round,
      pass.share(number, round + 1) - pass.share(number, round),
      @nodes[round].size,
    )
  }

  claim if is_due {
    next.is_filling(cells, start) and next.is_listed(cells, start, @nodes[round])
  }

  claim if is_due {
    every link in kept { @outbox.posted.has(link) }
  }

  claim if is_due {
    every link in @outbox.posted { kept.has(link) or next.is_offer(link) }
  }

  claim if is_due {
    every node: Node {
      if next.has(node) and start <= pass.truth.parent(node) < start + cells.size {
        if start <= node < start + cells.size {
          cells[node - start].bits() == next.best(node)
        } else {
          @outbox.posted.has(pass.truth.last_hop(node))
        }
      }
    }
  }

  @open_mail(pass, number, round, edit cells)
  proof next.parents_offer()
  proof if is_due {
    prove next.is_filling(cells, start)
    pass.truth.list_has_the_total(:nodes, @nodes[round], pass.distance, start, start + cells.size)
  }

  if @nodes[round].is_empty() { return }

  first = pass.stripes.first(pass.stripes.number(number, round))
  onward = Hop {
    layout: pass.layout,
    stamp: pass.layout.stamp<C>(pass.distance + 1),
    first,
    level: proof_only(next),
    is_due: proof_only(is_due),
  }

  size = min(cells.size, pass.graph.node_count - first)
  @spare.clear()
  onward.follow(pass.graph, reached, @nodes[round], edit cells[..size], edit @spare, edit @outbox)

  prove if is_due { next.is_listed(cells, start, @spare) }
  @left_count += @nodes[round].size
  @node_count += @spare.size
  swap(edit @nodes[round], edit @spare)
}

// Begins each round of a pass.
fn Lane.open_mail<C: Word + Plain>(
  edit self,
  pass: Pass,
  number: Int,
  round: Int,
  edit cells: [C],
) {
  spec first = pass.stripes.start(number, round)
  spec level = pass.level()
  spec is_due = pass.is_waiting(old self, number, round, old cells)
  proved require pass.is_ready()
  claim @is_later(old self, round, 0, 0)
  claim if is_due { @is_delivered(old self, pass, number, round, cells) }

  if round == 0 {
    // Other cores wrote the mail, and it's quicker to wait for all of it at once.
    for later in 0..rounds {
      for outbox in pass.mail {
        outbox.mail_for(pass.stripes.number(number, later)).prefetch(0)
      }
    }

    @outbox.clear()
    @left_count = 0
    @node_count = 0
  }

  stripe = pass.stripes.number(number, round)
  prove every node: Node {
    if is_due and first <= node < first + cells.size { pass.stripes.of(node) == stripe }
  }

  for sender, outbox in pass.mail {
    invariant @is_later(old self, round, 0, 0), @outbox.posted == (old self).mail_kept(round)
    invariant if is_due {
      level.is_filling(cells, first) and level.is_listed(cells, first, @nodes[round])
    }

    invariant every node: Node {
      if is_due and level.has(node) and first <= node < first + cells.size {
        cells[node - first].bits() == level.best(node) or any later in sender..pass.mail.size {
          pass.mail[later].posted.has(level.truth.last_hop(node))
        }
      }
    }

    mail = outbox.mail_for(stripe)
    if mail.is_empty() { continue }
    prove level.is_offer(mail[0])
    proof pass.truth.node_is_sound(mail[0].from)
    inward = Hop {
      layout: pass.layout,
      stamp: pass.layout.stamp<C>(pass.distance),
      first: pass.stripes.first(stripe),
      level: proof_only(level),
      is_due: proof_only(is_due),
    }

    inward.open(mail, edit cells, edit @nodes[round])
  }

  proof level.all_are_reached()
}
