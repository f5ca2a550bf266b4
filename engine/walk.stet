// The search itself, which takes one step for each level.
import ./answer { Answer }
import ./bitmap
import ./bounds { Bounds, NodeCap }
import ./direction { Direction }
import ./graph { Graph }
import ./level { Level, has_codes, is_finished }
import ./node { Link, Node }
import ./progress { Progress }
import ./pull { Puller }
import ./push { Pusher }
import ./reach { Reach }
import ./rules
import ./sheet { CellBits, Layout, Sheet }
import ./truth { Truth, truth_of }
import ./word { Word, Words }

// These change no answer. Tests lower them.
pub data Limits {
  cell_bits: CellBits = 32,
  min_shared_work: Size where it > 0 = push.default_min_shared_work,
}

type Walk {
  only: Direction?,
  // This has no repeats.
  avoided: List<Node>,
  pusher: Pusher,
  puller: Puller,
  // Which of those two has the frontier.
  last_way: Direction = :push,
  // This doesn't count the frontier yet.
  progress: Progress,
}

spec fn Walk.truth(self) -> Truth { @pusher.truth }

spec fn Walk.has_kept(self, before: Walk) -> Bool {
  @truth() == before.truth()
    and @only == before.only
    and @avoided == before.avoided
    and @progress.max_nodes == before.progress.max_nodes
}

spec fn Walk.has_measured(self, graph: Graph) -> Bool {
  @progress.has_measured(@truth(), graph, @only)
    and @truth().avoids(@avoided)
    and @puller.truth == @truth()
    and @puller.is_sized()
}

spec fn Walk.way_at(self, graph: Graph, depth: Int) -> Direction {
  progress.way_at(@truth(), graph, @only, depth)
}

// Whether the pusher or the puller has this level as its frontier.
spec fn Walk.has_frontier<C: Word + Plain>(self, found: Sheet<C>, depth: Int) -> Bool {
  level = @pusher.level(found.layout, depth)
  level.is_ready()
    and level.next().may_skip(@puller.reached)
    and found.cells.size >= @truth().size()
    and match @last_way {
      :push => @pusher.holds(found, depth)
      :pull => @puller.holds(depth) and level.is_full(found.cells, 0)
    }
}

spec fn Walk.has_not_begun<C: Word + Plain>(self, found: Sheet<C>) -> Bool {
  @pusher.is_new()
    and @puller.reached.is_empty()
    and @last_way is :push
    and found.cells.size >= @truth().size()
    and every cell in found.cells { cell.bits() == 0 }
}

// What holds between two steps.
spec fn Walk.is_under_way<C: Word + Plain>(
  self,
  graph: Graph,
  bounds: Bounds,
  found: Sheet<C>,
) -> Bool {
  @has_measured(graph)
    and has_codes(@truth(), found.layout)
    and @progress.goes_on(@truth(), bounds)
    and if @progress.level_sizes.is_empty() {
      @has_not_begun(found)
    } else {
      @has_frontier(found, @progress.level_sizes.size)
    }
}

spec fn Walk.is_over<C: Word + Plain>(self, graph: Graph, bounds: Bounds, found: Sheet<C>) -> Bool {
  @has_measured(graph)
    and @progress.is_over(@truth(), bounds)
    and is_finished(@truth(), found.layout, @progress.level_sizes.size, found.cells)
}

pub fn search(
  graph: Graph,
  starts: [Node],
  bounds: Bounds,
  only: Direction?,
  max_nodes: NodeCap?,
  limits: Limits = Limits {},
) -> Answer {
  // For importers: on a `pub` function, a `proved require` has them prove the whole engine.
  require every start in starts { start < graph.node_count }
  require every target in bounds.targets { target < graph.node_count }
  require every node in bounds.avoided { node < graph.node_count }

  // For importers: their guards can rely on the node count only while it's quick to prove alone.
  claim result.node_count() == graph.node_count
  claim rules.is_right_answer(
    result,
    result.distances(),
    result.parents(),
    graph,
    starts,
    bounds,
    only,
    max_nodes,
  )

  proof truth.truth_exists(graph, starts, bounds.avoided)
  pusher =
    Pusher.new(graph, limits.min_shared_work, proof_only(truth_of(graph, starts, bounds.avoided)))
  avoided = bounds.distinct_avoided()
  var walk = Walk {
    only,
    progress: Progress.new(graph, avoided, max_nodes, pusher.truth),
    avoided,
    pusher,
    puller: Puller.new(pusher.truth),
  }

  layout = Layout.narrow(graph.node_count, graph.max_span, limits.cell_bits)

  // No link spans more than `max_span`, so a cell has a code for any parent.
  prove has_codes(walk.truth(), layout)
  var narrow = sheet.unreached(graph.node_count, layout)
  if walk.run(graph, starts, bounds, edit narrow) {
    return walk.finish(graph, starts, bounds, narrow)
  }

  spec before = narrow
  var wide = sheet.widen(narrow)
  proof walk.goes_on_once_widened(graph, bounds, before, wide)
  if not walk.run(graph, starts, bounds, edit wide) { panic("wide cells hold any distance") }
  walk.finish(graph, starts, bounds, wide)
}

// Clears the avoided nodes' cells, drops the padding, and gives the rest to the answer.
fn Walk.finish<C: Word + Plain>(
  take self,
  graph: Graph,
  starts: [Node],
  bounds: Bounds,
  take found: Sheet<C>,
) -> Answer {
  proved require @is_over(graph, bounds, found), @truth().starts_at(starts)
  proved require @truth().avoids(bounds.avoided),
    every target in bounds.targets { target < graph.node_count }

  // For importers: their guards can rely on the node count only while it's quick to prove alone.
  claim result.node_count() == graph.node_count
  claim rules.is_right_answer(
    result,
    result.distances(),
    result.parents(),
    graph,
    starts,
    bounds,
    @only,
    @progress.max_nodes,
  )

  spec truth = @truth()
  spec level_count = @progress.level_sizes.size
  spec full = found.cells
  sheet.clear(edit found, @avoided)
  found.cells.truncate(graph.node_count)
  layout = found.layout
  cells = C.words_of(take found.cells)

  // For importers: this can't happen, but it takes the whole engine's proof to show that. Testing
  // it makes the claim about the node count quick to prove.
  if cells.count() != graph.node_count { panic("there's a cell for each node") }

  prove every node in 0..graph.node_count {
    cell = cells.at(node)
    layout.can_read(cell)
      and truth.is_told_at(
        level_count,
        node,
        layout.distance(cell),
        layout.parent(Node(node), cell),
      )
  } by {
    level.cell_tells_the_truth(truth, layout, level_count, full, Node(node), cells.at(node))
  }

  answer.new(
    :dense(layout, cells),
    take @progress,
    proof_only(graph),
    proof_only(starts),
    bounds,
    proof_only(@only),
    proof_only(truth),
  )
}

proof fn Walk.goes_on_once_widened(
  self,
  graph: Graph,
  bounds: Bounds,
  narrow: Sheet<u32>,
  wide: Sheet<u64>,
) {
  require @is_under_way(graph, bounds, narrow), sheet.is_widened(wide, narrow)
  claim @is_under_way(graph, bounds, wide)

  level.widening_keeps_the_best(@truth(), narrow.layout, wide.layout)
  if @progress.level_sizes.size > 0 and @last_way is :push {
    @pusher.holds_once_widened(narrow, wide, @progress.level_sizes.size)
  }
}

// Returns false if it had to pause, because the cells can't hold the next distance.
fn Walk.run<C: Word + Plain>(
  edit self,
  graph: Graph,
  starts: [Node],
  bounds: Bounds,
  edit found: Sheet<C>,
) -> Bool {
  proved require @is_under_way(graph, bounds, found), @truth().starts_at(starts)
  proved require every start in starts { start < graph.node_count }
  claim @has_kept(old self), found.layout == old found.layout
  claim if result { @is_over(graph, bounds, found) } else { @is_under_way(graph, bounds, found) }

  targets = bitmap.of(bounds.targets, graph.node_count)
  max_hops = bounds.max_hops else Int.max_value()
  while @progress.unreached_count > 0 {
    invariant @is_under_way(graph, bounds, found), @has_kept(old self)

    distance = u32(@progress.level_sizes.size)
    if not found.layout.holds(min(Int(distance) + 1, graph.node_count - 1)) { return false }
    if distance == 0 { @begin(starts, edit found) }

    has_target = not targets.is_empty() and @has_any(graph, targets, distance, edit found)
    if not has_target and distance < max_hops and @is_sure_to_push(graph) {
      @push_uncounted(graph, proof_only(bounds), distance, edit found)
    } else if not @measure_and_step(graph, bounds, has_target, distance, edit found) {
      return true
    }
  }

  true
}

fn Walk.begin<C: Word + Plain>(edit self, starts: [Node], edit found: Sheet<C>) {
  spec level = (old self).pusher.level(old found.layout, 0)
  proved require @has_not_begun(found),
    level.is_ready(),
    @truth().starts_at(starts),
    @truth().avoids(@avoided)
  proved require every start in starts { start < @truth().size() }
  claim self == Walk { ..old self, pusher: @pusher }, @truth() == (old self).truth()
  claim found.layout == old found.layout, @has_frontier(found, 0)

  sheet.block(edit found, @avoided)

  @pusher.begin(starts, edit found)
}

spec fn Walk.may_step<C: Word + Plain>(
  self,
  graph: Graph,
  bounds: Bounds,
  distance: Int,
  found: Sheet<C>,
) -> Bool {
  @has_measured(graph)
    and @progress.goes_on(@truth(), bounds)
    and distance == @progress.level_sizes.size
    and @progress.unreached_count > 0
    and @has_frontier(found, distance)
    and min(distance + 1, graph.node_count - 1) < found.layout.top_rank
}

// Whether any of the frontier's nodes is in this bitmap, including those that were in the mail.
fn Walk.has_any<C: Word + Plain>(
  edit self,
  graph: Graph,
  wanted: [u64],
  distance: u32,
  edit found: Sheet<C>,
) -> Bool {
  proved require @has_measured(graph), @has_frontier(found, distance)
  claim self == Walk { ..old self, pusher: @pusher }, @truth() == (old self).truth()
  claim found.layout == old found.layout, @has_frontier(found, distance)
  claim result == any node: Node {
    @truth().is_at(distance, node) and bitmap.holds(wanted, node)
  }

  if @last_way is :pull { return @puller.has_any(graph, wanted, proof_only(distance)) }
  @pusher.deliver(graph, distance, edit found)
  proof @pusher.has_it_all(found, distance)
  prove every node: Node { @pusher.listed().has(node) == @truth().is_at(distance, node) }
  @pusher.has_any(wanted)
}

// Whether the next step is a modest push, whatever the frontier's exact size. Most are, and they
// needn't wait for the mail or count their links.
inline fn Walk.is_sure_to_push(self, graph: Graph) -> Bool {
  claim if result { @is_sure(graph) }

  most = @pusher.max_size
  @last_way is :push
    and @pusher.min_size > 0
    and most < @progress.unreached_count
    and most < @progress.room
    and graph.usual_link_count(most) <= graph.node_count
    and @way_for(graph, most, graph.max_link_count(most)) is :push
}

spec fn Walk.is_sure(self, graph: Graph) -> Bool {
  most = @pusher.max_size
  @last_way is :push
    and @pusher.min_size > 0
    and most < @progress.unreached_count
    and most < @progress.room
    and (@only else rules.way_for(graph, most + graph.link_bound(most, graph.node_count))) is :push
}

inline fn Walk.push_uncounted<C: Word + Plain>(
  edit self,
  graph: Graph,
  bounds: ProofOnly<Bounds>,
  distance: u32,
  edit found: Sheet<C>,
) {
  proved require @may_step(graph, bounds, distance, found), @is_sure(graph)
  proved require bounds.max_hops != Int(distance), not @truth().has_any_at(distance, bounds.targets)
  claim @has_kept(old self), found.layout == old found.layout
  claim @is_under_way(graph, bounds, found)

  proof @pusher.sizes_bound_the_level(found, distance)
  proof @truth().links_are_bounded(graph, distance, graph.node_count)
  proof @truth().levels_use_up_the_nodes(distance, graph.node_count)

  // Counting the links would have given the same direction.
  prove @way_at(graph, distance) is :push
  link_count = graph.usual_link_count(@pusher.max_size)
  @progress.directions.push(:push)
  @progress.add_level(@pusher.step(graph, distance, link_count, @puller.reached, edit found))
}

// Returns false if there was no step to take.
fn Walk.measure_and_step<C: Word + Plain>(
  edit self,
  graph: Graph,
  bounds: Bounds,
  has_target: Bool,
  distance: u32,
  edit found: Sheet<C>,
) -> Bool {
  proved require @may_step(graph, bounds, distance, found)
  proved require has_target == @truth().has_any_at(distance, bounds.targets)
  claim @has_kept(old self), found.layout == old found.layout
  claim if result { @is_under_way(graph, bounds, found) } else { @is_over(graph, bounds, found) }

  spec truth = @truth()
  spec level = @pusher.level(found.layout, distance)
  depth: ProofOnly<Int> = proof_only(distance)
  if @last_way is :push { @pusher.deliver(graph, distance, edit found) }
  proof if @last_way is :push { @pusher.has_it_all(found, distance) }
  size = if @last_way is :push { @pusher.min_size } else { @puller.size }
  prove size == truth.total(:nodes, distance),
    level.is_full(found.cells, 0),
    found.cells.size >= graph.node_count
  proof truth.levels_use_up_the_nodes(distance, graph.node_count)
  proof level.is_the_last(found.cells)
  proof if size == 0 { truth.ends_at_an_empty_level(distance) }
  if size == 0 { return false }
  if @progress.ends_before(size) {
    spec full = found.cells
    sheet.clear_level(edit found, distance)
    proof level.is_left_out(full, found.cells)
    return false
  }

  @progress.add_level(size)
  if @progress.ends_here(bounds, has_target) { return false }

  // More links can only turn a push into a pull, so counting can stop once they have.
  link_count = match @last_way {
    :push => @pusher.link_count(graph)
    :pull => @puller.link_count(graph, @links_to_pull(graph, size), depth)
  }

  way = @way_for(graph, size, link_count)
  prove way == @way_at(graph, distance), level.next().is_ready()
  match way {
    :push => @push(graph, distance, link_count, edit found)
    :pull => @pull(graph, distance, edit found)
  }

  @progress.directions.push(way)
  true
}

// Whether the frontier is whole, and there's room for the next.
spec fn Walk.may_move<C: Word + Plain>(self, graph: Graph, distance: Int, found: Sheet<C>) -> Bool {
  level = @pusher.level(found.layout, distance)
  @truth().is_of(graph)
    and @truth().avoids(@avoided)
    and @puller.truth == @truth()
    and @puller.is_sized()
    and @has_frontier(found, distance)
    and level.is_full(found.cells, 0)
    and level.next().is_ready()
}

spec fn Walk.has_moved<C: Word + Plain>(
  self,
  before: Walk,
  distance: Int,
  found: Sheet<C>,
) -> Bool {
  self == Walk { ..before, pusher: @pusher, puller: @puller, last_way: @last_way }
    and @truth() == before.truth()
    and @puller.truth == @truth()
    and @puller.is_sized()
    and @has_frontier(found, distance + 1)
}

inline fn Walk.push<C: Word + Plain>(
  edit self,
  graph: Graph,
  distance: u32,
  link_count: Int,
  edit found: Sheet<C>,
) {
  proved require @may_move(graph, distance, found)
  claim found.layout == old found.layout, @has_moved(old self, distance, found)

  if @last_way is :pull {
    @pusher.resume(graph, @puller, proof_only(distance))
    proof @pusher.holds_what_it_dealt(found, distance)
  } else if link_count > graph.node_count {
    // A fresh bitmap saves more mail than it costs.
    @puller.resume(found.cells[..graph.node_count])
  }

  _ = @pusher.step(graph, distance, link_count, @puller.reached, edit found)
  @last_way = :push
}

inline fn Walk.pull<C: Word + Plain>(edit self, graph: Graph, distance: u32, edit found: Sheet<C>) {
  proved require @may_move(graph, distance, found)
  claim found.layout == old found.layout, @has_moved(old self, distance, found)

  if @last_way is :push { @puller.resume(found.cells[..graph.node_count]) }
  @puller.step(graph, @avoided, distance, edit found)
  @last_way = :pull
}

inline fn Walk.way_for(self, graph: Graph, size: Int, link_count: Int) -> Direction uses nothing {
  claim result == (@only else rules.way_for(graph, size + link_count))

  @only else direction.choose(graph.node_count, graph.link_count, size, link_count)
}

// How many links have to leave a frontier of this size for its step to be a pull.
fn Walk.links_to_pull(self, graph: Graph, size: Int) -> Int {
  match @only {
    none => direction.large_size(graph.node_count, graph.link_count) - size
    some(:pull) => 0
    some(:push) => Int.max_value()
  }
}
