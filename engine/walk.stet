// The search itself, which takes one step for each level.
import ./answer { Answer }
import ./bitmap
import ./bounds { Bounds }
import ./direction { Direction }
import ./graph { Graph }
import ./level { Level, has_codes, is_finished }
import ./node { Link, Node }
import ./progress { Progress }
import ./pull { Puller }
import ./push { Pusher }
import ./rules
import ./truth { Truth, truth_of }
import ./visits { CellBits, Layout, Visits }
import ./word { Word, Words }

// These change no answer. Tests lower them.
pub data Limits {
  cell_bits: CellBits = 32,
  min_shared_work: Size where it > 0 = push.default_min_shared_work,
}

type Walk {
  only: Direction?,
  // This has no repeats.
  avoided: List<Node>,
  pusher: Pusher,
  puller: Puller,
  // Which of those two has the frontier.
  last_way: Direction = :push,
  // This doesn't count the frontier yet.
  progress: Progress,
}

spec fn Walk.truth(self) -> Truth { @pusher.truth }

// Whether its level sizes and directions are right so far.
spec fn Walk.has_measured(self, graph: Graph) -> Bool {
  truth = @truth()
  truth.is_of(graph)
    and @puller.truth == truth
    and @puller.is_sized()
    and @progress.unreached_count == truth.count_from(@progress.level_sizes.size, truth.size())
    and @progress.level_sizes.size + @progress.unreached_count <= truth.size()
    and (every depth, size in @progress.level_sizes {
      size > 0 and size == truth.total(:nodes, depth)
    })
    and every depth, way in @progress.directions { way == @way_at(graph, depth) }
}

spec fn Walk.way_at(self, graph: Graph, depth: Int) -> Direction {
  @only else rules.way_for(graph, @truth().total(:nodes, depth) + @truth().total(:links, depth))
}

// Whether the pusher or the puller has this level as its frontier.
spec fn Walk.has_frontier<C: Word + Plain>(self, found: Visits<C>, depth: Int) -> Bool {
  level = @pusher.level(found.layout, depth)
  level.is_ready()
    and level.next().may_skip(@puller.reached)
    and found.cells.size >= @truth().size()
    and match @last_way {
      :push => @pusher.holds(found, depth)
      :pull => @puller.holds(depth) and level.is_full(found.cells, 0)
    }
}

spec fn Walk.has_not_begun<C: Word + Plain>(self, found: Visits<C>) -> Bool {
  @pusher.is_new()
    and @puller.reached.is_empty()
    and @last_way is :push
    and found.cells.size >= @truth().size()
    and every cell in found.cells { cell.bits() == 0 }
}

// What holds between two steps.
spec fn Walk.is_under_way<C: Word + Plain>(self, graph: Graph, found: Visits<C>) -> Bool {
  @has_measured(graph)
    and has_codes(@truth(), found.layout)
    and @progress.directions.size == @progress.level_sizes.size
    and if @progress.level_sizes.is_empty() {
      @has_not_begun(found)
    } else {
      @progress.unreached_count > 0 and @has_frontier(found, @progress.level_sizes.size)
    }
}

spec fn Walk.is_over<C: Word + Plain>(self, graph: Graph, found: Visits<C>) -> Bool {
  @has_measured(graph)
    and @truth().ends_at(@progress.level_sizes.size)
    and is_finished(@truth(), found.layout, found.cells)
    and @progress.directions.size
      == @progress.level_sizes.size
        - Int(@progress.unreached_count == 0 and @progress.level_sizes.size > 0)
}

// Whether these are the right distances, parents, level sizes and directions.
spec fn is_right(
  answer: Answer,
  distances: [u32?],
  parents: [Node?],
  graph: Graph,
  starts: [Node],
  only: Direction?,
) -> Bool {
  rules.is_right(rules.predecessors_in(graph), starts, distances, parents)
    and rules.are_level_sizes(answer.level_sizes, distances)
    and rules.are_directions(answer.directions, answer.level_sizes.size, graph, only, distances)
}

pub fn search(
  graph: Graph,
  starts: [Node],
  bounds: Bounds,
  only: Direction?,
  limits: Limits = Limits {},
) -> Answer {
  // On a `pub` function, a `proved require` has every importer's release prove the whole engine.
  require every start in starts { start < graph.node_count }
  claim result.node_count() == graph.node_count
  claim is_right(result, result.distances(), result.parents(), graph, starts, only)

  proof truth.truth_exists(graph, starts, bounds.avoided)
  pusher =
    Pusher.new(graph, limits.min_shared_work, proof_only(truth_of(graph, starts, bounds.avoided)))
  avoided = bounds.distinct_avoided()
  unreached_count = graph.node_count - avoided.size
  var walk = Walk {
    only,
    avoided,
    pusher,
    puller: Puller.new(pusher.truth),
    progress: Progress { unreached_count },
  }

  layout = Layout.narrow(graph.node_count, graph.max_span, limits.cell_bits)

  // No link spans more than `max_span`, so a cell has a code for any parent.
  prove has_codes(walk.truth(), layout)
  proof walk.truth().levels_use_up_the_nodes(0, graph.node_count)
  var narrow = visits.unreached(graph.node_count, layout)
  if walk.run(graph, starts, bounds, edit narrow) {
    visits.clear(edit narrow, walk.avoided)
    spec found = narrow
    narrow.cells.truncate(graph.node_count)
    return walk.finish<u32>(
      graph,
      starts,
      bounds,
      layout,
      :narrow(take narrow.cells),
      proof_only(found),
    )
  }

  spec before = narrow
  var wide = visits.widen(narrow)
  proof walk.goes_on_once_widened(graph, before, wide)
  if not walk.run(graph, starts, bounds, edit wide) { panic("wide cells hold any distance") }
  visits.clear(edit wide, walk.avoided)
  spec found = wide
  wide.cells.truncate(graph.node_count)
  walk.finish<u64>(graph, starts, bounds, wide.layout, :wide(take wide.cells), proof_only(found))
}

fn Walk.finish<C: Word + Plain>(
  take self,
  graph: Graph,
  starts: [Node],
  bounds: Bounds,
  layout: Layout,
  take cells: Words,
  found: ProofOnly<Visits<C>>,
) -> Answer {
  proved require @is_over(graph, found), @truth().starts_at(starts), layout == found.layout
  proved require cells.count() == graph.node_count,
    every node in 0..graph.node_count { cells.at(node) == found.cells[node].bits() }
  claim result.node_count() == graph.node_count
  claim is_right(result, result.distances(), result.parents(), graph, starts, @only)

  spec walk = self
  prove every node in 0..graph.node_count {
    cell = cells.at(node)
    layout.can_read(cell)
      and walk.truth().is_told_at(node, layout.distance(cell), layout.parent(Node(node), cell))
      and walk.truth().is_sound_at(Node(node))
  } by {
    level.cell_tells_the_truth(walk.truth(), layout, found.cells, Node(node))
  }

  done = answer.new(:dense(layout, cells), take @progress, bounds.targets)
  proof walk.is_right_once_over(graph, starts, found, done, done.distances(), done.parents())
  done
}

proof fn Walk.goes_on_once_widened(self, graph: Graph, narrow: Visits<u32>, wide: Visits<u64>) {
  require @is_under_way(graph, narrow), visits.is_widened(wide, narrow)
  claim @is_under_way(graph, wide)

  level.widening_keeps_the_best(@truth(), narrow.layout, wide.layout)
  if @progress.level_sizes.size > 0 and @last_way is :push {
    @pusher.holds_once_widened(narrow, wide, @progress.level_sizes.size)
  }
}

proof fn Walk.is_right_once_over<C: Word + Plain>(
  self,
  graph: Graph,
  starts: [Node],
  found: Visits<C>,
  answer: Answer,
  distances: [u32?],
  parents: [Node?],
) {
  spec truth = @truth()

  require @is_over(graph, found), truth.starts_at(starts), truth.is_told(distances, parents)
  require answer.level_sizes == @progress.level_sizes, answer.directions == @progress.directions

  claim is_right(answer, distances, parents, graph, starts, @only)

  truth.is_right(graph, starts, @progress.level_sizes.size, distances, parents)
  prove every depth in 0..@progress.level_sizes.size {
    truth.total(:nodes, depth) == distances.count(each => rules.is_at(each, depth))
      and truth.total(:nodes, depth) + truth.total(:links, depth)
        == rules.work_below(graph, distances, depth, graph.node_count)
  } by {
    truth.totals_are_counts(graph, distances, parents, depth, graph.node_count)
  }
}

// Returns false if it had to pause, because the cells can't hold the next distance.
fn Walk.run<C: Word + Plain>(
  edit self,
  graph: Graph,
  starts: [Node],
  bounds: Bounds,
  edit found: Visits<C>,
) -> Bool {
  proved require @is_under_way(graph, found), @truth().starts_at(starts)
  proved require every start in starts { start < graph.node_count }
  claim @truth() == (old self).truth(), @only == old @only, found.layout == old found.layout
  claim if result { @is_over(graph, found) } else { @is_under_way(graph, found) }

  targets = bitmap.of(bounds.targets, graph.node_count)
  max_hops = bounds.max_hops else Int.max_value()
  while @progress.unreached_count > 0 {
    invariant @is_under_way(graph, found)

    distance = u32(@progress.level_sizes.size)
    if not found.layout.holds(min(Int(distance) + 1, graph.node_count - 1)) { return false }
    if distance == 0 {
      visits.block(edit found, @avoided)
      @pusher.begin(starts, edit found)
    }

    has_target = not targets.is_empty() and @has_any(graph, targets, distance, edit found)
    if not has_target and distance < max_hops and @is_sure_to_push(graph) {
      @push_uncounted(graph, distance, edit found)
    } else if not @measure_and_step(graph, bounds, has_target, distance, edit found) {
      return true
    }
  }

  true
}

spec fn Walk.may_step<C: Word + Plain>(
  self,
  graph: Graph,
  distance: Int,
  found: Visits<C>,
) -> Bool {
  @has_measured(graph)
    and distance == @progress.level_sizes.size
    and distance == @progress.directions.size
    and @progress.unreached_count > 0
    and @has_frontier(found, distance)
    and min(distance + 1, graph.node_count - 1) < found.layout.top_rank
}

// Whether any of the frontier's nodes is in this bitmap, including those that were in the mail.
fn Walk.has_any<C: Word + Plain>(
  edit self,
  graph: Graph,
  wanted: [u64],
  distance: u32,
  edit found: Visits<C>,
) -> Bool {
  if @last_way is :pull { return @puller.has_any(graph, wanted, proof_only(distance)) }
  @pusher.deliver(graph, distance, edit found)
  @pusher.has_any(wanted)
}

// Whether the next step is a modest push, whatever the frontier's exact size. Most are, and they
// needn't wait for the mail or count their links.
inline fn Walk.is_sure_to_push(self, graph: Graph) -> Bool {
  claim if result { @is_sure(graph) }

  most = @pusher.max_size
  @last_way is :push
    and @pusher.min_size > 0
    and most < @progress.unreached_count
    and graph.usual_link_count(most) <= graph.node_count
    and @way_for(graph, most, graph.max_link_count(most)) is :push
}

spec fn Walk.is_sure(self, graph: Graph) -> Bool {
  most = @pusher.max_size
  @last_way is :push
    and @pusher.min_size > 0
    and most < @progress.unreached_count
    and (@only else rules.way_for(graph, most + graph.link_bound(most, graph.node_count))) is :push
}

inline fn Walk.push_uncounted<C: Word + Plain>(
  edit self,
  graph: Graph,
  distance: u32,
  edit found: Visits<C>,
) {
  proved require @may_step(graph, distance, found), @is_sure(graph)
  claim @truth() == (old self).truth(), @only == old @only, found.layout == old found.layout
  claim @is_under_way(graph, found)

  proof @pusher.sizes_bound_the_level(found, distance)
  proof @truth().links_are_bounded(graph, distance, graph.node_count)
  proof @truth().levels_use_up_the_nodes(distance, graph.node_count)

  // Counting the links would have given the same direction.
  prove @way_at(graph, distance) is :push
  link_count = graph.usual_link_count(@pusher.max_size)
  @progress.directions.push(:push)
  @progress.add_level(@pusher.step(graph, distance, link_count, @puller.reached, edit found))
}

// Returns false if there was no step to take.
fn Walk.measure_and_step<C: Word + Plain>(
  edit self,
  graph: Graph,
  bounds: Bounds,
  has_target: Bool,
  distance: u32,
  edit found: Visits<C>,
) -> Bool {
  proved require @may_step(graph, distance, found)
  claim @truth() == (old self).truth(), @only == old @only, found.layout == old found.layout
  claim if result { @is_under_way(graph, found) } else { @is_over(graph, found) }

  spec truth = @truth()
  spec level = @pusher.level(found.layout, distance)
  depth: ProofOnly<Int> = proof_only(distance)
  if @last_way is :push { @pusher.deliver(graph, distance, edit found) }
  proof if @last_way is :push { @pusher.has_it_all(found, distance) }
  size = if @last_way is :push { @pusher.min_size } else { @puller.size }
  prove size == truth.total(:nodes, distance),
    level.is_full(found.cells, 0),
    found.cells.size >= graph.node_count
  proof truth.levels_use_up_the_nodes(distance, graph.node_count)
  if size == 0 {
    prove every node in 0..graph.node_count {
      truth.depth(node) < distance or truth.depth(node) == truth.size()
    } by {
      truth.nothing_lies_beyond(distance, Node(node))
    }

    proof level.is_the_last(found.cells)
    return false
  }

  @progress.add_level(size)
  if @progress.ends_here(bounds, has_target) { return false }

  // More links can only turn a push into a pull, so counting can stop once they have.
  link_count = match @last_way {
    :push => @pusher.link_count(graph)
    :pull => @puller.link_count(graph, @links_to_pull(graph, size), depth)
  }

  way = @way_for(graph, size, link_count)
  prove way == @way_at(graph, distance), level.next().is_ready()
  match way {
    :push => @push(graph, distance, link_count, edit found)
    :pull => @pull(graph, distance, edit found)
  }

  @progress.directions.push(way)
  true
}

// Whether the frontier is whole, and there's room for the next.
spec fn Walk.may_move<C: Word + Plain>(
  self,
  graph: Graph,
  distance: Int,
  found: Visits<C>,
) -> Bool {
  level = @pusher.level(found.layout, distance)
  @truth().is_of(graph)
    and @puller.truth == @truth()
    and @puller.is_sized()
    and @has_frontier(found, distance)
    and level.is_full(found.cells, 0)
    and level.next().is_ready()
}

spec fn Walk.has_moved<C: Word + Plain>(
  self,
  before: Walk,
  distance: Int,
  found: Visits<C>,
) -> Bool {
  self == Walk { ..before, pusher: @pusher, puller: @puller, last_way: @last_way }
    and @truth() == before.truth()
    and @puller.truth == @truth()
    and @puller.is_sized()
    and @has_frontier(found, distance + 1)
}

inline fn Walk.push<C: Word + Plain>(
  edit self,
  graph: Graph,
  distance: u32,
  link_count: Int,
  edit found: Visits<C>,
) {
  proved require @may_move(graph, distance, found)
  claim found.layout == old found.layout, @has_moved(old self, distance, found)

  if @last_way is :pull {
    @pusher.resume(graph, @puller, proof_only(distance))
    proof @pusher.holds_what_it_dealt(found, distance)
  } else if link_count > graph.node_count {
    // A fresh bitmap saves more mail than it costs.
    @puller.resume(found.cells[..graph.node_count])
  }

  _ = @pusher.step(graph, distance, link_count, @puller.reached, edit found)
  @last_way = :push
}

inline fn Walk.pull<C: Word + Plain>(
  edit self,
  graph: Graph,
  distance: u32,
  edit found: Visits<C>,
) {
  proved require @may_move(graph, distance, found)
  claim found.layout == old found.layout, @has_moved(old self, distance, found)

  if @last_way is :push { @puller.resume(found.cells[..graph.node_count]) }
  @puller.step(graph, @avoided, distance, edit found)
  @last_way = :pull
}

inline fn Walk.way_for(self, graph: Graph, size: Int, link_count: Int) -> Direction uses nothing {
  claim result == (@only else rules.way_for(graph, size + link_count))

  @only else direction.choose(graph.node_count, graph.link_count, size, link_count)
}

// How many links have to leave a frontier of this size for its step to be a pull.
fn Walk.links_to_pull(self, graph: Graph, size: Int) -> Int {
  match @only {
    none => direction.large_size(graph.node_count, graph.link_count) - size
    some(:pull) => 0
    some(:push) => Int.max_value()
  }
}
