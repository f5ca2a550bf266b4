// A search that keeps just the nodes that it reaches, and so costs nothing for the rest.
//
// The cells in sheet.stet are far quicker for each node, but merely making and reading them takes
// time in proportion to the graph. So a bounded search is tried here first, on one thread, and only
// begins again in walk.stet once it has proved to be large.
import ./answer { Answer }
import ./bounds { Bounds, NodeCap }
import ./direction { Direction }
import ./graph { Graph }
import ./node { Link, Node }
import ./progress { Progress }
import ./reach { Reach, Visit }
import ./rules
import ./truth { Truth, truth_of }

// Giving up after this fraction of the node count wastes little beside a search of the whole graph.
const small_divisor = 64

// The most nodes and links that a small search is given and follows.
pub fn usual_max_work(graph: Graph) -> Size { graph.node_count / small_divisor }

// Returns none if the search has to pull, or comes to more than `max_work`. A last step that finds
// too much for the cap never has to pull, and only counts the links that it takes to see that.
pub fn search(
  graph: Graph,
  starts: [Node],
  bounds: Bounds,
  only: Direction?,
  max_nodes: NodeCap?,
  max_work: Size,
) -> Answer? {
  // For importers: on a `pub` function, a `proved require` has them prove the whole engine.
  require every start in starts { start < graph.node_count }
  require every target in bounds.targets { target < graph.node_count }
  require every node in bounds.avoided { node < graph.node_count }

  // For importers: their guards can rely on the node count only while it's quick to prove alone.
  claim if result is some(done) { done.node_count() == graph.node_count }
  claim if result is some(done) {
    rules.is_right_answer(
      done,
      done.distances(),
      done.parents(),
      graph,
      starts,
      bounds,
      only,
      max_nodes,
    )
  }

  given = starts.size + bounds.targets.size + bounds.avoided.size
  if given > max_work { return none }

  proof truth.truth_exists(graph, starts, bounds.avoided)
  right: ProofOnly<Truth> = proof_only(truth_of(graph, starts, bounds.avoided))
  avoided = bounds.distinct_avoided()
  var progress = Progress.new(graph, avoided, max_nodes, right)
  var area = Area { avoided: Set.of(avoided), truth: right }
  if not area.explore(graph, starts, bounds, only, max_work - given, edit progress) { return none }

  answer.new(
    :sparse(graph.node_count, take area.visits),
    progress,
    proof_only(graph),
    proof_only(starts),
    bounds,
    proof_only(only),
    right,
  )
}

type Area { avoided: Set<Node>, visits: Map<Node, Visit> = Map(), truth: ProofOnly<Truth> }

// Whether it has the right visits for the nodes that are nearer than `depth`, and for `found`,
// which are at that depth, and has no others.
spec fn Area.is_filling(self, depth: Int, found: [Node]) -> Bool {
  every node: Node {
    own = @truth.depth(node)
    @avoided.has(node) == (own < 0)
      and found.count_of(node) == Int(own == depth and @visits.has(node))
      and if @visits.get(node) is some(visit) {
        0 <= own <= depth
          and own < @truth.size()
          and visit.distance == own
          and visit.parent == @truth.parent(node)
      } else {
        own < 0 or own >= depth
      }
  }
}

spec fn Area.has_level(self, depth: Int, found: [Node]) -> Bool {
  @is_filling(depth, found) and @truth.is_listed(found, depth, 0, @truth.size())
}

// Adds one level after another until the search is over. Returns false if it gave up instead.
inline fn Area.explore(
  edit self,
  graph: Graph,
  starts: [Node],
  bounds: Bounds,
  only: Direction?,
  max_work: Int,
  edit progress: Progress,
) -> Bool {
  spec truth = old @truth
  proved require @is_filling(0, []), truth.starts_at(starts), progress.level_sizes.is_empty()
  proved require progress.has_measured(truth, graph, only), progress.goes_on(truth, bounds)
  proved require every start in starts { start < graph.node_count }
  claim progress.max_nodes == old progress.max_nodes
  claim if result {
    progress.has_measured(truth, graph, only)
      and progress.is_over(truth, bounds)
      and Reach.sparse(graph.node_count, @visits).tells(truth, progress.level_sizes.size)
  }

  targets = Set.of(bounds.targets)
  var frontier = @begin(starts), work_left = max_work
  loop {
    spec depth = progress.level_sizes.size

    invariant @truth == truth, @has_level(depth, frontier)
    invariant progress.has_measured(truth, graph, only), progress.goes_on(truth, bounds)

    proof truth.list_has_the_total(:nodes, frontier, depth, 0, truth.size())
    proof truth.list_has_the_total(:links, frontier, depth, 0, truth.size())
    proof truth.levels_use_up_the_nodes(depth, truth.size())
    proof if frontier.is_empty() { truth.ends_at_an_empty_level(depth) }
    if frontier.is_empty() { break }
    if progress.ends_before(frontier.size) {
      @forget(frontier)
      break
    }

    progress.add_level(frontier.size)
    has_target = frontier.any(node => targets.has(node))
    prove has_target == truth.has_any_at(depth, bounds.targets)
    if progress.ends_here(bounds, has_target) { break }

    link_count = frontier.sum(node => graph.successors(node).size)
    prove link_count == truth.total(:links, depth)
    way = only else direction.choose(graph.node_count, graph.link_count, frontier.size, link_count)
    progress.directions.push(way)
    if link_count > progress.room {
      seen = @count_ahead(graph, frontier, progress.room, work_left, proof_only(depth))
      if progress.ends_before(seen) { break }
    }

    work_left -= frontier.size + link_count
    if way is :pull or work_left < 0 { return false }

    frontier.sort()
    frontier = @push(graph, frontier, u32(progress.level_sizes.size))
  }

  // Without this step, the claim takes most of a minute to prove.
  prove every node: Node {
    if @visits.has(node) { node < graph.node_count }
  }

  true
}

// Returns the first level.
fn Area.begin(edit self, starts: [Node]) -> List<Node> {
  proved require @truth.is_sound(), @truth.starts_at(starts), @is_filling(0, [])
  proved require every start in starts { start < @truth.size() }
  claim @truth == old @truth, @has_level(0, result)

  var found = List<Node>()
  for start in starts {
    @offer(start, Visit { distance: 0, parent: start }, edit found)
  }

  found
}

// Returns the level at `distance`. The frontier is in ascending order, so a node's first offer is
// from its parent.
fn Area.push(edit self, graph: Graph, frontier: [Node], distance: u32) -> List<Node> {
  spec truth = old @truth
  proved require truth.is_of(graph), 0 < distance < truth.size()
  proved require @has_level(distance - 1, frontier), frontier.is_sorted()
  claim @truth == truth, @has_level(distance, result)

  prove every node: Node { frontier.has(node) == truth.is_at(distance - 1, node) }
  prove every node: Node {
    if truth.is_at(distance, node) {
      frontier.has(truth.parent(node)) and truth.row(truth.parent(node)).has(node)
    }
  }

  var found = List<Node>()
  for index, from in frontier {
    invariant @truth == truth, @is_filling(distance, found)
    invariant every node: Node {
      if truth.is_at(distance, node) and frontier[..index].has(truth.parent(node)) {
        @visits.has(node)
      }
    }

    row = graph.successors(from)
    for at, to in row {
      // Every visit so far is right, and the children of the links so far all have one.
      invariant @truth == truth, @is_filling(distance, found)
      invariant every node: Node {
        if truth.is_at(distance, node)
            and (frontier[..index].has(truth.parent(node)) or row[..at].has(node)) {
          @visits.has(node)
        }
      }

      proof truth.link_is_sound(Link { from, to })
      prove every later in frontier[index..] { from <= later }
      @offer(to, Visit { distance, parent: from }, edit found)
    }
  }

  found
}

// Counts some of the next level's nodes, to see whether there are more than `room`. It stops as
// soon as there are, or after `max_links` links, so a small cap doesn't pay for all of a hub's.
fn Area.count_ahead(
  self,
  graph: Graph,
  frontier: [Node],
  room: Int,
  max_links: Int,
  depth: ProofOnly<Int>,
) -> Int {
  proved require @truth.is_of(graph),
    0 <= depth,
    depth + 1 < @truth.size(),
    @has_level(depth, frontier)
  claim result <= @truth.total(:nodes, depth + 1)

  if max_links <= room { return 0 }

  var found = Set<Node>(), followed = 0
  for from in frontier {
    invariant found.size <= @truth.total(:nodes, depth + 1)
    invariant every node in found { @truth.is_at(depth + 1, node) }

    for to in graph.successors(from) {
      invariant found.size <= @truth.total(:nodes, depth + 1)
      invariant every node in found { @truth.is_at(depth + 1, node) }

      proof @truth.link_is_sound(Link { from, to })
      if followed == max_links { return found.size }
      followed += 1
      if @visits.has(to) or @avoided.has(to) { continue }
      found.add(to)
      proof @truth.total_bounds_the_list(found.keys(), depth + 1, 1 << 32)
      if found.size > room { return found.size }
    }
  }

  found.size
}

fn Area.forget(edit self, nodes: [Node]) {
  claim @truth == old @truth
  claim every node: Node {
    @visits.get(node) == if nodes.has(node) { none } else { (old @visits).get(node) }
  }

  for node in nodes { _ = @visits.swap_remove(node) }
}

inline fn Area.offer(edit self, node: Node, visit: Visit, edit found: List<Node>) {
  proved require @is_filling(visit.distance, found)
  proved require @visits.has(node)
    or @avoided.has(node)
    or (@truth.is_at(visit.distance, node)
      and visit.distance < @truth.size()
      and visit.parent == @truth.parent(node))
  claim @truth == old @truth, @is_filling(visit.distance, found)
  claim every other: Node {
    @visits.has(other) == ((old @visits).has(other) or (other == node and not @avoided.has(node)))
  }

  if @visits.has(node) or @avoided.has(node) { return }
  @visits[node] = visit
  found.push(node)
}
