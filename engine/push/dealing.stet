// How many lanes a step gets, and how the frontier is dealt out to them and gathered again.
part of push

// More lanes mean more mail, so there are only a few until there's this many times that work.
const few_lanes = 8
const wide_work_factor = 64

fn Pusher.lanes_for(self, work: Int) -> Int {
  if work < @min_shared_work {
    0
  } else if work < wide_work_factor * @min_shared_work {
    few_lanes
  } else {
    max_lanes
  }
}

// Lanes are kept until the work has halved, so that their number doesn't change back and forth.
fn Pusher.fit_lanes<C: Word + Plain>(
  edit self,
  graph: Graph,
  distance: u32,
  work: Int,
  edit sheet: Sheet<C>,
) {
  proved require @holds(sheet, distance), @truth.size() == graph.node_count
  claim @truth == old @truth, sheet.layout == old sheet.layout, @holds(sheet, distance)

  wanted = @lanes_for(work)
  if wanted <= @lanes.size <= @lanes_for(2 * work) { return }

  @deliver(graph, distance, edit sheet)
  proof @has_it_all(sheet, distance)
  @close_lanes()
  if LaneCount.of(wanted) is some(lane_count) {
    @deal_nodes(graph, lane_count, proof_only(distance))
    proof @holds_what_it_dealt(sheet, distance)
  }
}

fn Pusher.open_lanes(edit self, graph: Graph, lane_count: LaneCount) {
  proved require shares_equally(lane_count), @truth.size() == graph.node_count
  claim self == Pusher { ..old self, stripes: @stripes, lanes: @lanes, mail: @mail }
  claim @has_lanes(), @stripes.lane_count == lane_count, every outbox in @mail { outbox.count == 0 }
  claim every lane in @lanes {
    lane.node_count == 0
      and lane.outbox.count == 0
      and every nodes in lane.nodes { nodes.is_empty() }
  }

  @stripes = Stripes.new(graph.node_count, lane_count)
  outbox = Outbox.new(@stripes)
  @lanes = List.filled(lane_count, Lane { nodes: List.filled(rounds, List<Node>()), outbox })
  @mail = List.filled(lane_count, outbox)
}

inline fn Pusher.close_lanes(edit self) {
  require rounds == 4
  proved require @is_in_order()
  claim self == Pusher { ..old self, lanes: [], nodes: @nodes }, @nodes == (old self).listed()

  for number, lane in @lanes {
    invariant @nodes == old @nodes + nodes_of(@lanes, number)

    spec before = @nodes
    for round, nodes in lane.nodes {
      invariant @nodes == before + lane.nodes[..round].flat_map(each => each)

      @nodes.extend(nodes)
    }

    prove lane.nodes == [lane.nodes[0], lane.nodes[1], lane.nodes[2], lane.nodes[3]]
  }

  @lanes.clear()
}

inline fn Pusher.deal_nodes(edit self, graph: Graph, lane_count: LaneCount, depth: ProofOnly<Int>) {
  proved require shares_equally(lane_count), @truth.size() == graph.node_count
  proved require @truth.is_listed(@nodes, depth, 0, graph.node_count)
  proved require @min_size == @nodes.size, @max_size == @min_size
  claim @truth == old @truth, @has_dealt(depth)

  @open_lanes(graph, lane_count)
  for at, node in @nodes {
    invariant @has_lanes()
    invariant every number, lane in @lanes {
      every round, nodes in lane.nodes {
        every each: Node {
          nodes.count_of(each)
            == if @stripes.turn_of(each) == turn(number, round) {
              @nodes[..at].count_of(each)
            } else {
              0
            }
        }
      }
    }

    stripe = @stripes.of(node)
    @lanes[stripe % lane_count].nodes[stripe / lane_count].push(node)
    proof @stripes.turn_of_its_stripe(node)
    prove @stripes.turn_of(node) == turn(stripe % lane_count, stripe / lane_count)
  }

  proof @stripes.all_have_turns()
  prove every node: Node {
    nodes_of(@lanes, @lanes.size).count_of(node) == Int(@truth.is_at(depth, node))
  } by {
    only_its_turn_lists(
      @lanes,
      @lanes.size,
      node,
      @stripes.turn_of(node),
      @truth.is_at(depth, node),
    )
  }

  proof @truth.list_has_the_total(:nodes, @nodes, depth, 0, graph.node_count)
  proof @truth.list_has_the_total(:nodes, nodes_of(@lanes, @lanes.size), depth, 0, graph.node_count)
  proof mail_adds_up(@mail, @mail.size)
  @nodes.clear()
}

// Takes over the frontier that a pull left.
internal fn Pusher.resume(edit self, graph: Graph, puller: Puller, depth: ProofOnly<Int>) {
  proved require @truth.size() == graph.node_count, puller.truth == @truth, puller.holds(depth)
  claim @truth == old @truth, @has_dealt(depth)

  @nodes.clear()
  @open_lanes(graph, max_lanes)
  split = @stripes
  spec truth = @truth
  @lanes.parallel_each((number, edit lane) => {
    invariant every other, each in @lanes {
      each.outbox.count == 0
        and each.node_count == size_of(each.nodes, if other < number { rounds } else { 0 })
    }

    invariant every other in 0..number {
      has_dealt(@lanes[other].nodes, other, rounds, split, truth, depth)
    }

    for round, edit nodes in lane.nodes {
      invariant lane.nodes.size == rounds, lane.node_count == size_of(lane.nodes, round)
      invariant has_dealt(lane.nodes, number, round, split, truth, depth)

      proof split.turn_has_its_stripe(number, round)
      stripe = split.number(number, round)
      nodes = puller.nodes_in(
        min(split.first(stripe), graph.node_count),
        min(split.first(stripe + 1), graph.node_count),
        depth,
      )
      lane.node_count += nodes.size
    }
  })

  @collect_mail()
  proof mail_adds_up(@mail, @mail.size)
}

spec fn has_dealt(
  lists: [List<Node>],
  number: Int,
  done: Int,
  stripes: Stripes,
  truth: Truth,
  depth: Int,
) -> Bool {
  every round, nodes in lists {
    if round < done {
      every node: Node {
        nodes.count_of(node)
          == Int(stripes.turn_of(node) == turn(number, round) and truth.is_at(depth, node))
      }
    }
  }
}
