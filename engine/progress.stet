// The levels that a search has counted, and the rule for when it ends.
import ./bounds { Bounds, Ending, NodeCap }
import ./direction { Direction }
import ./graph { Graph }
import ./node { Node }
import ./rules
import ./truth { Truth }

pub type Progress {
  // How many nodes are in none of the levels so far, and aren't avoided.
  pub readonly unreached_count: Int,
  // How many more nodes the cap allows. With no cap, it's more than any graph has.
  pub readonly room: Int,
  pub readonly max_nodes: ProofOnly<NodeCap?>,
  pub level_sizes: List<Size> = [],
  pub directions: List<Direction> = [],
  // A search whose last step finds nothing leaves this as it is.
  pub readonly ending: Ending = :nothing_left,
}

// `avoided` has no repeats.
internal fn Progress.new(
  graph: Graph,
  avoided: [Node],
  max_nodes: NodeCap?,
  truth: ProofOnly<Truth>,
) -> Progress {
  proved require truth.is_of(graph), truth.is_listed(avoided, -1, 0, truth.size())
  claim result == Progress {
    unreached_count: result.unreached_count,
    room: max_nodes else Int.max_value(),
    max_nodes: result.max_nodes,
  }

  claim result.max_nodes == max_nodes
  claim result.unreached_count == truth.count_from(0, truth.size()) <= truth.size()

  proof truth.list_has_the_total(:nodes, avoided, -1, 0, truth.size())
  proof truth.levels_use_up_the_nodes(-1, truth.size())
  Progress {
    unreached_count: graph.node_count - avoided.size,
    room: max_nodes else Int.max_value(),
    max_nodes: proof_only(max_nodes),
  }
}

// Decides whether the next level is too large for the cap, and if so ends the search without it.
// A search that has counted only some of the level may ask early, and again once it has them all.
pub inline fn Progress.ends_before(edit self, size: Int) -> Bool {
  if size <= @room { return false }
  @ending = :at_limit
  true
}

pub inline fn Progress.add_level(edit self, size: Int) {
  @level_sizes.push(size)
  @unreached_count -= size
  @room -= size
}

// Decides whether the search ends at the level that was just added, and if so notes why.
pub inline fn Progress.ends_here(edit self, bounds: Bounds, has_target: Bool) -> Bool {
  spec reason = rules.reason_to_end(
    has_target,
    old @unreached_count == 0,
    bounds.max_hops == old @level_sizes.size - 1 or old @room == 0,
  )
  claim result == (reason is not none)
  claim self == Progress { ..old self, ending: reason else old @ending }

  @ending = if has_target {
    :found_target
  } else if @unreached_count == 0 {
    :nothing_left
  } else if bounds.max_hops == @level_sizes.size - 1 or @room == 0 {
    :at_limit
  } else {
    return false
  }

  true
}

// Whether its level sizes and directions are right so far.
pub spec fn Progress.has_measured(self, truth: Truth, graph: Graph, only: Direction?) -> Bool {
  truth.is_of(graph)
    and @unreached_count == truth.count_from(@level_sizes.size, truth.size())
    and @level_sizes.size + @unreached_count <= truth.size()
    and @level_sizes.sum() + @unreached_count <= truth.size() < 1 << 32
    and 0 <= @room == (@max_nodes else Int.max_value()) - @level_sizes.sum()
    and (every depth, size in @level_sizes { size > 0 and size == truth.total(:nodes, depth) })
    and every depth, way in @directions { way == way_at(truth, graph, only, depth) }
}

pub spec fn way_at(truth: Truth, graph: Graph, only: Direction?, depth: Int) -> Direction {
  only else rules.way_for(graph, truth.total(:nodes, depth) + truth.total(:links, depth))
}

// Whether neither a target nor the limit ends the search at one of the first `count` levels.
spec fn goes_past(truth: Truth, bounds: Bounds, count: Int) -> Bool {
  count <= (bounds.max_hops else count)
    and every target in bounds.targets { truth.depth(target) < 0 or truth.depth(target) >= count }
}

// Whether it has taken a step from each of its levels, and was right to.
pub spec fn Progress.goes_on(self, truth: Truth, bounds: Bounds) -> Bool {
  @ending is :nothing_left and @has_stepped(truth, bounds)
}

spec fn Progress.has_stepped(self, truth: Truth, bounds: Bounds) -> Bool {
  @directions.size == @level_sizes.size
    and (@level_sizes.is_empty() or (@unreached_count > 0 and @room > 0))
    and goes_past(truth, bounds, @level_sizes.size)
}

// Whether its last step found nothing or too much, or it had a reason not to take one.
pub spec fn Progress.is_over(self, truth: Truth, bounds: Bounds) -> Bool {
  last = @level_sizes.size - 1
  if @directions.size == last {
    goes_past(truth, bounds, last)
      and @ending == rules.reason_to_end(
        truth.has_any_at(last, bounds.targets),
        @unreached_count == 0,
        bounds.max_hops == last or @room == 0,
      )
  } else if @ending is :at_limit {
    @has_stepped(truth, bounds)
      and last + 1 < truth.size()
      and truth.total(:nodes, last + 1) > @room
  } else {
    @goes_on(truth, bounds) and truth.ends_at(@level_sizes.size)
  }
}

pub proof fn Progress.ending_follows_the_rule(
  self,
  truth: Truth,
  graph: Graph,
  starts: [Node],
  bounds: Bounds,
  only: Direction?,
  distances: [u32?],
  parents: [Node?],
) {
  require @has_measured(truth, graph, only), @is_over(truth, bounds), truth.avoids(bounds.avoided)
  require truth.starts_at(starts), truth.is_told(@level_sizes.size, distances, parents)

  spec level_count = @level_sizes.size
  spec into = rules.predecessors_in(graph)
  spec next_size =
    rules.count_next(into, starts, bounds.avoided, level_count, distances, graph.node_count)
  claim rules.has_ended(
    @ending, @level_sizes, next_size, @directions.size, bounds, @max_nodes, distances,
  )

  if @directions.size == level_count and level_count < truth.size() {
    truth.next_is_counted(
      graph,
      starts,
      bounds.avoided,
      level_count,
      distances,
      parents,
      truth.size(),
    )
    if @ending is :nothing_left { truth.total_skips(:nodes, level_count, 0, truth.size()) }
  }
}
