// The outward step, which follows every link that leaves the frontier.
//
// A thread writes only to its own stripes of the cells. A link into another stripe is sent there as
// *mail*, which is opened at the start of the next step. So a level takes one parallel loop, and
// where links are short, a core keeps its piece of the frontier in its cache from level to level.
import parallel
import ./graph { Graph }
import ./hop { Hop, Outbox, min_block_size }
import ./level { Level }
import ./node { Link, Node }
import ./stripes { LaneCount, Stripes, max_lanes, rounds }
import ./truth { Truth }
import ./visits { Layout, Visits, offer }
import ./word { Word }

// How many nodes and links a step needs before it's worth sharing among threads.
pub const default_min_shared_work = 2048

// More lanes mean more mail, so there are only a few until there's this many times that work.
const few_lanes = 8
const wide_work_factor = 64

type Lane {
  // Its piece of the frontier, by round.
  nodes: List<List<Node>>,
  outbox: Outbox,
  // How many nodes it left in the last step, and how many it has now.
  left_count: Int = 0,
  node_count: Int = 0,
  spare: List<Node> = [],
  // Keeps two lanes from writing to one cache line.
  padding: [Int; 16] = [0; 16],
}

// Holds the frontier, which is the nodes that were found and any new ones that the mail leads to.
pub type Pusher {
  min_shared_work: Size where it > 0,
  stripes: Stripes,
  // The frontier is in either the lanes or `nodes`. A small one has no lanes, and no mail.
  lanes: List<Lane> = [],
  mail: List<Outbox> = [],
  nodes: List<Node> = [],
  // The frontier has at least `min_size` nodes, and at most `max_size`.
  pub readonly min_size: Int = 0,
  pub readonly max_size: Int = 0,
  // Kept so that a search of millions of tiny levels doesn't allocate for each.
  spare: List<Node> = [],
  no_mail: Outbox,
  pub readonly truth: ProofOnly<Truth>,
}

pub fn Pusher.new(graph: Graph, min_shared_work: Size, truth: ProofOnly<Truth>) -> Pusher {
  require min_shared_work > 0

  one_lane = Stripes.new(graph.node_count, 1)
  Pusher { min_shared_work, stripes: one_lane, no_mail: Outbox.new(one_lane), truth }
}

pub fn Pusher.begin<C: Word + Plain>(edit self, starts: [Node], edit visits: Visits<C>) {
  stamp = visits.layout.stamp<C>(0)
  for start in starts {
    cell = visits.layout.cell(stamp, Link { from: start, to: start })
    if offer(edit visits.cells[start], cell) { @nodes.push(start) }
  }

  @min_size = @nodes.size
  @max_size = @min_size
}

// Takes over a frontier, given a way to list its nodes between two bounds.
pub inline fn Pusher.resume(edit self, graph: Graph, nodes_in: pure fn(Int, Int) -> List<Node>) {
  @nodes.clear()
  @open_lanes(graph, max_lanes)
  split = @stripes
  @lanes.parallel_each((number, edit lane) => {
    for round, edit nodes in lane.nodes {
      stripe = split.number(number, round)
      nodes = nodes_in(
        min(split.first(stripe), graph.node_count),
        min(split.first(stripe + 1), graph.node_count),
      )
      lane.node_count += nodes.size
    }
  })

  @collect_mail()
}

// Opens the mail now, after which the frontier's size is known.
pub fn Pusher.deliver<C: Word + Plain>(
  edit self,
  graph: Graph,
  distance: u32,
  edit visits: Visits<C>,
) {
  if @min_size == @max_size { return }
  pass = Pass {
    graph,
    stripes: @stripes,
    mail: @mail,
    layout: visits.layout,
    distance,
    truth: @truth,
  }

  pass.stripes.deal(edit visits.cells, edit @lanes, (number, round, edit cells, edit lane) => {
    lane.deliver(pass, number, round, edit cells)
  })

  @collect_mail()
}

// How many links leave the frontier. The mail has to have been delivered.
pub fn Pusher.link_count(self, graph: Graph) -> Int {
  if @lanes.is_empty() { return count_links(graph, @nodes) }
  parallel.map(@lanes, lane => lane.nodes.sum(nodes => count_links(graph, nodes))).sum()
}

fn count_links(graph: Graph, nodes: [Node]) -> Int {
  outgoing = graph.outgoing_rows()
  nodes.sum(node => outgoing.row_size(node))
}

// Moves on from the frontier at `distance`, and returns what its size was. About `link_count` links
// leave it. `reached` is empty, or is a bitmap of some of the nodes that have been reached.
pub inline fn Pusher.step<C: Word + Plain>(
  edit self,
  graph: Graph,
  distance: u32,
  link_count: Int,
  reached: [u64],
  edit visits: Visits<C>,
) -> Int {
  work = @max_size + link_count
  if work >= @min_shared_work or not @lanes.is_empty() {
    @fit_lanes(graph, distance, work, edit visits)
    if not @lanes.is_empty() { return @step_in_lanes(graph, distance, reached, edit visits) }
  }

  size = @nodes.size
  @spare.clear()
  whole = Hop {
    layout: visits.layout,
    stamp: visits.layout.stamp<C>(distance + 1),
    first: 0,
    level: proof_only(Level { truth: @truth, layout: visits.layout, depth: distance + 1 }),
  }

  edit cells = visits.cells[..graph.node_count]
  if size < min_block_size {
    whole.follow_rows(graph, reached, @nodes, edit cells, edit @spare, edit @no_mail)
  } else {
    whole.follow(graph, reached, @nodes, edit cells, edit @spare, edit @no_mail)
  }

  swap(edit @nodes, edit @spare)
  @min_size = @nodes.size
  @max_size = @min_size
  size
}

fn Pusher.step_in_lanes<C: Word + Plain>(
  edit self,
  graph: Graph,
  distance: u32,
  reached: [u64],
  edit visits: Visits<C>,
) -> Int {
  pass = Pass {
    graph,
    stripes: @stripes,
    mail: @mail,
    layout: visits.layout,
    distance,
    truth: @truth,
  }

  pass.stripes.deal(edit visits.cells, edit @lanes, (number, round, edit cells, edit lane) => {
    lane.step(pass, reached, number, round, edit cells)
  })

  @collect_mail()
  @lanes.sum(lane => lane.left_count)
}

// Lanes are kept until the work has halved, so that their number doesn't change back and forth.
fn Pusher.fit_lanes<C: Word + Plain>(
  edit self,
  graph: Graph,
  distance: u32,
  work: Int,
  edit visits: Visits<C>,
) {
  wanted = @lanes_for(work)
  if wanted <= @lanes.size <= @lanes_for(2 * work) { return }

  @deliver(graph, distance, edit visits)
  for lane in @lanes {
    for nodes in lane.nodes { @nodes.extend(nodes) }
  }

  @lanes.clear()
  if LaneCount.of(wanted) is some(lane_count) {
    @open_lanes(graph, lane_count)
    for node in @nodes {
      stripe = @stripes.of(node)
      @lanes[stripe % lane_count].nodes[stripe / lane_count].push(node)
    }

    @nodes.clear()
  }
}

fn Pusher.lanes_for(self, work: Int) -> Int {
  if work < @min_shared_work {
    0
  } else if work < wide_work_factor * @min_shared_work {
    few_lanes
  } else {
    max_lanes
  }
}

fn Pusher.open_lanes(edit self, graph: Graph, lane_count: LaneCount) {
  @stripes = Stripes.new(graph.node_count, lane_count)
  outbox = Outbox.new(@stripes)
  @lanes = List.filled(lane_count, Lane { nodes: List.filled(rounds, List<Node>()), outbox })
  @mail = List.filled(lane_count, outbox)
}

// Each lane gets back the mail that it sent before, whose lists it can use again.
fn Pusher.collect_mail(edit self) {
  for number, edit lane in @lanes { swap(edit lane.outbox, edit @mail[number]) }
  @min_size = @lanes.sum(lane => lane.node_count)
  @max_size = @min_size + @mail.sum(outbox => outbox.count)
}

// What all the lanes of one parallel loop read. `distance` is the frontier's.
type Pass {
  graph: read Graph,
  stripes: Stripes,
  mail: [Outbox],
  layout: Layout,
  distance: u32,
  truth: ProofOnly<Truth>,
}

spec fn Pass.level(self) -> Level { Level { truth: @truth, layout: @layout, depth: @distance } }

fn Lane.deliver<C: Word + Plain>(edit self, pass: Pass, number: Int, round: Int, edit cells: [C]) {
  @open_mail(pass, number, round, edit cells)
  @node_count += @nodes[round].size
}

fn Lane.step<C: Word + Plain>(
  edit self,
  pass: Pass,
  reached: [u64],
  number: Int,
  round: Int,
  edit cells: [C],
) {
  @open_mail(pass, number, round, edit cells)
  if @nodes[round].is_empty() { return }

  first = pass.stripes.first(pass.stripes.number(number, round))
  onward = Hop {
    layout: pass.layout,
    stamp: pass.layout.stamp<C>(pass.distance + 1),
    first,
    level: proof_only(pass.level().next()),
  }

  edit own = cells.first_items(pass.graph.node_count - first)
  @spare.clear()
  onward.follow(pass.graph, reached, @nodes[round], edit own, edit @spare, edit @outbox)
  @left_count += @nodes[round].size
  @node_count += @spare.size
  swap(edit @nodes[round], edit @spare)
}

// Begins each round of a pass.
fn Lane.open_mail<C: Word + Plain>(
  edit self,
  pass: Pass,
  number: Int,
  round: Int,
  edit cells: [C],
) {
  if round == 0 {
    // Other cores wrote the mail, and it's quicker to wait for all of it at once.
    for later in 0..rounds {
      for outbox in pass.mail {
        outbox.mail_for(pass.stripes.number(number, later)).prefetch(0)
      }
    }

    @outbox.clear()
    @left_count = 0
    @node_count = 0
  }

  stripe = pass.stripes.number(number, round)
  for outbox in pass.mail {
    mail = outbox.mail_for(stripe)
    if mail.is_empty() { continue }
    inward = Hop {
      layout: pass.layout,
      stamp: pass.layout.stamp<C>(pass.distance),
      first: pass.stripes.first(stripe),
      level: proof_only(pass.level()),
    }

    inward.open(mail, edit cells, edit @nodes[round])
  }
}
