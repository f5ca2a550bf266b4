// What a caller can rely on, from its own links to the path that comes back. This follows from the
// condition in engine/rules.stet, and shows that the condition means what the spec says.
import ./engine/graph { links_from, rows_add_up }
import ./engine/node { Link, Node }
import ./engine/rules { is_at, is_path, are_shortest, are_shortest_within }
import ./frontier { Answer, Bounds, Direction, Ending, Graph, NodeCap }

// What a caller has before it builds a graph.
pub data Network { node_count: Int, links: [Link], is_directed: Bool }

spec fn Network.has(self, link: Link) -> Bool {
  @links.has(link) or (not @is_directed and @links.has(link.reversed()))
}

// Whether `path` leads from a start to `end`, along links that the caller gave.
spec fn Network.has_route(self, starts: [Node], path: [Node], end: Node) -> Bool {
  path.size > 0
    and starts.has(path[0])
    and path[path.size - 1] == end
    and every at in 1..path.size { @has(Link { from: path[at - 1], to: path[at] }) }
}

// A path that comes back is real. If there's any other, one does come back, and it's no longer.
pub fn a_path_is_real_and_shortest(
  network: Network,
  starts: [Node],
  only: Direction?,
  end: Node,
  other: ProofOnly<List<Node>>,
) -> List<Node>? {
  require end < network.node_count
  claim if succeeds and result is some(path) { network.has_route(starts, path, end) }
  claim if succeeds and network.has_route(starts, other, end) {
    result is some(path) and path.size <= other.size
  }

  graph = if network.is_directed {
    Graph.directed(network.node_count, network.links)
  } else {
    Graph.undirected(network.node_count, network.links)
  }

  answer = frontier.search(graph, starts, only)
  found = answer.path_to(end)
  spec into = rules.predecessors_in(graph)
  prove every link: Link {
    network.has(link) == (link.to < graph.node_count and into[link.to].has(link.from))
  }

  proof if found is some(path) {
    parents_make_a_path(into, starts, answer.distances(), answer.parents(), path)
  }

  proof if network.has_route(starts, other, end) {
    no_path_is_shorter(into, starts, answer.distances(), answer.parents(), other)
  }

  found
}

// A node that any path leads to has a distance, and it's no more than that path's hops.
pub proof fn no_path_is_shorter(
  into: [List<Node>],
  starts: [Node],
  distances: [u32?],
  parents: [Node?],
  path: [Node],
) {
  require are_shortest(into, starts, distances, parents), is_path(into, starts, path)
  claim distances[path[path.size - 1]] is some(hops) and hops <= path.size - 1

  if path.size > 1 {
    no_path_is_shorter(into, starts, distances, parents, path[..path.size - 1])
  }
}

// Going back from a node through as many parents as its distance gives a real path from a start.
pub proof fn parents_make_a_path(
  into: [List<Node>],
  starts: [Node],
  distances: [u32?],
  parents: [Node?],
  path: [Node],
) {
  require are_shortest(into, starts, distances, parents)
  require path.size > 0, path[path.size - 1] < into.size
  require is_at(distances[path[path.size - 1]], path.size - 1)
  require every at in 1..path.size { path[at] < into.size and parents[path[at]] == path[at - 1] }
  claim is_path(into, starts, path)

  if path.size > 1 {
    parents_make_a_path(into, starts, distances, parents, path[..path.size - 1])
  }
}

// So two searches that are both right can't differ, whatever their threads and directions.
pub proof fn only_one_answer_is_right(
  into: [List<Node>],
  starts: [Node],
  distances: [u32?],
  parents: [Node?],
  other_distances: [u32?],
  other_parents: [Node?],
) {
  require are_shortest(into, starts, distances, parents)
  require are_shortest(into, starts, other_distances, other_parents)
  claim distances == other_distances and parents == other_parents

  levels_agree(into, starts, distances, parents, other_distances, other_parents, 1 << 32)
}

proof fn levels_agree(
  into: [List<Node>],
  starts: [Node],
  distances: [u32?],
  parents: [Node?],
  other_distances: [u32?],
  other_parents: [Node?],
  limit: Int,
) {
  require are_shortest(into, starts, distances, parents)
  require are_shortest(into, starts, other_distances, other_parents)
  claim every node in 0..into.size {
    if is_within(distances[node], limit) or is_within(other_distances[node], limit) {
      distances[node] == other_distances[node]
    }
  }

  if limit > 0 {
    levels_agree(into, starts, distances, parents, other_distances, other_parents, limit - 1)
  }
}

spec fn is_within(distance: u32?, limit: Int) -> Bool { distance is some(hops) and hops <= limit }

// A pull may read the whole graph, so a search that pulled at every level wouldn't be linear.
pub fn few_steps_pull(graph: Graph, starts: [Node]) -> Answer {
  claim if succeeds { result.directions.count_of(:pull) <= 20 }

  answer = frontier.search(graph, starts)
  spec ways = answer.directions
  spec distances = answer.distances()
  prove if ways.size > 0 { graph.node_count > 0 }
  proof pulls_are_paid_for(graph, distances, ways)
  proof levels_share_the_work(graph, distances, ways.size, graph.node_count)
  proof rows_add_up(graph)
  answer
}

pub fn few_bounded_steps_pull(
  graph: Graph,
  starts: [Node],
  bounds: Bounds,
  max_nodes: NodeCap?,
) -> Answer {
  claim if succeeds { result.directions.count_of(:pull) <= 20 }

  answer = frontier.search_within(graph, starts, bounds, none, max_nodes)
  spec ways = answer.directions
  spec distances = answer.distances()
  prove rules.go_the_right_way(ways, graph, none, distances),
    if ways.size > 0 { graph.node_count > 0 }
  proof pulls_are_paid_for(graph, distances, ways)
  proof levels_share_the_work(graph, distances, ways.size, graph.node_count)
  proof rows_add_up(graph)
  answer
}

// Counts the nodes below `end` that are nearer than `hops`, and the links that leave them.
spec fn work_within(graph: Graph, distances: [u32?], hops: Int, end: Int) -> Int {
  require end <= graph.node_count, distances.size == graph.node_count
  decreases end
  claim result >= 0

  if end <= 0 { return 0 }
  work_within(graph, distances, hops, end - 1)
    + if is_within(distances[end - 1], hops - 1) {
      1 + graph.successors(Node(end - 1)).size
    } else {
      0
    }
}

proof fn levels_share_the_work(graph: Graph, distances: [u32?], hops: Int, end: Int) {
  require 0 <= end <= graph.node_count, distances.size == graph.node_count
  claim work_within(graph, distances, hops, end) <= end + links_from(graph, end)
  claim work_within(graph, distances, hops + 1, end)
    == work_within(graph, distances, hops, end) + rules.work_below(graph, distances, hops, end)
  decreases end

  if end > 0 { levels_share_the_work(graph, distances, hops, end - 1) }
}

proof fn pulls_are_paid_for(graph: Graph, distances: [u32?], ways: [Direction]) {
  require distances.size == graph.node_count
  require every hops, way in ways {
    way == rules.way_for(graph, rules.work_below(graph, distances, hops, graph.node_count))
  }

  claim ways.count_of(:pull) * (graph.node_count + graph.link_count)
    <= 20 * work_within(graph, distances, ways.size, graph.node_count)

  if ways.size > 0 {
    pulls_are_paid_for(graph, distances, ways[..ways.size - 1])
    levels_share_the_work(graph, distances, ways.size - 1, graph.node_count)
  }
}

// Whether `path` is within the hop limit, and has no avoided node.
spec fn keeps_within(bounds: Bounds, path: [Node]) -> Bool {
  path.size - 1 <= (bounds.max_hops else path.size)
    and every node in path { not bounds.avoided.has(node) }
}

fn Network.graph(self) -> Graph {
  claim if succeeds { result.node_count == @node_count }
  claim if succeeds {
    every link: Link {
      @has(link) == (link.to < result.node_count and result.predecessors(link.to).has(link.from))
    }
  }

  if @is_directed {
    Graph.directed(@node_count, @links)
  } else {
    Graph.undirected(@node_count, @links)
  }
}

// A path that comes back is real, and keeps within the bounds.
pub fn a_bounded_path_is_allowed(
  network: Network,
  starts: [Node],
  bounds: Bounds,
  only: Direction?,
  max_nodes: NodeCap?,
  end: Node,
) -> List<Node>? {
  require end < network.node_count
  claim if succeeds and result is some(path) {
    network.has_route(starts, path, end) and keeps_within(bounds, path)
  }

  graph = network.graph()
  answer = frontier.search_within(graph, starts, bounds, only, max_nodes)
  found = answer.path_to(end)
  spec into = rules.predecessors_in(graph)
  spec distances = answer.distances()
  spec parents = answer.parents()
  prove rules.is_right_answer(answer, distances, parents, graph, starts, bounds, only, max_nodes)
  proof if found is some(path) {
    parents_make_an_open_path(
      into,
      starts,
      bounds.avoided,
      rules.kept_step_count(answer),
      distances,
      parents,
      path,
    )
  }

  found
}

// The target that's named is one of the caller's. If any path within the bounds leads to a target,
// one is named, and it's nearer than that, or else as near and no higher. A cap only hides a target
// by ending the search at the limit, in fewer hops than that path has.
pub fn no_target_is_nearer_or_missed(
  network: Network,
  starts: [Node],
  bounds: Bounds,
  only: Direction?,
  max_nodes: NodeCap?,
  target: Node,
  other: ProofOnly<List<Node>>,
) -> Answer {
  claim if succeeds {
    (result.ending is :found_target) == (result.nearest_target is not none)
  }

  claim if succeeds and result.nearest_target is some(named) {
    bounds.targets.has(named) and is_at(result.distance(named), result.level_sizes.size - 1)
  }

  claim if succeeds
      and bounds.targets.has(target)
      and network.has_route(starts, other, target)
      and keeps_within(bounds, other) {
    if result.nearest_target is some(named) {
      result.level_sizes.size < other.size
        or (result.level_sizes.size == other.size and named <= target)
    } else {
      max_nodes is not none and result.ending is :at_limit and result.level_sizes.size < other.size
    }
  }

  graph = network.graph()
  answer = frontier.search_within(graph, starts, bounds, only, max_nodes)
  spec into = rules.predecessors_in(graph)
  spec distances = answer.distances()
  spec parents = answer.parents()
  prove rules.is_right_answer(answer, distances, parents, graph, starts, bounds, only, max_nodes)
  proof if network.has_route(starts, other, target) and keeps_within(bounds, other) {
    no_open_path_is_shorter(
      into,
      starts,
      bounds.avoided,
      rules.kept_step_count(answer),
      distances,
      parents,
      other,
    )
  }

  answer
}

// A path that has no avoided node bounds its end's distance, unless it runs into the last level.
proof fn no_open_path_is_shorter(
  into: [List<Node>],
  starts: [Node],
  avoided: [Node],
  step_count: Int,
  distances: [u32?],
  parents: [Node?],
  path: [Node],
) {
  require are_shortest_within(into, starts, avoided, step_count, distances, parents),
    is_path(into, starts, path)
  require every node in path { not avoided.has(node) }
  claim is_within(distances[path[path.size - 1]], path.size - 1)
    or step_count < 0
    or (step_count < path.size - 1
      and any distance in distances { distance is some(hops) and hops >= step_count })

  if path.size > 1 {
    no_open_path_is_shorter(
      into,
      starts,
      avoided,
      step_count,
      distances,
      parents,
      path[..path.size - 1],
    )
  }
}

proof fn parents_make_an_open_path(
  into: [List<Node>],
  starts: [Node],
  avoided: [Node],
  step_count: Int,
  distances: [u32?],
  parents: [Node?],
  path: [Node],
) {
  require are_shortest_within(into, starts, avoided, step_count, distances, parents)
  require path.size > 0, path[path.size - 1] < into.size
  require is_at(distances[path[path.size - 1]], path.size - 1)
  require every at in 1..path.size { path[at] < into.size and parents[path[at]] == path[at - 1] }
  claim is_path(into, starts, path), every node in path { not avoided.has(node) }

  if path.size > 1 {
    parents_make_an_open_path(
      into,
      starts,
      avoided,
      step_count,
      distances,
      parents,
      path[..path.size - 1],
    )
  }
}

fn Network.graph_without(self, avoided: [Node]) -> Graph {
  claim if succeeds { result.node_count == @node_count }
  claim if succeeds {
    every link: Link {
      (link.to < result.node_count and result.predecessors(link.to).has(link.from))
        == (@has(link) and not avoided.has(link.from) and not avoided.has(link.to))
    }
  }

  links = @links.filter(link => not avoided.has(link.from) and not avoided.has(link.to))
  Network { ..self, links }.graph()
}

// A bounded search is a full search of the network without its avoided nodes, cut off after the
// last level. Nothing is cut off if it ends with nothing left.
pub fn a_bounded_search_is_a_full_one_cut_off(
  network: Network,
  starts: [Node],
  bounds: Bounds,
  only: Direction?,
  max_nodes: NodeCap?,
  node: Node,
) -> (Answer, Answer) {
  require node < network.node_count
  claim if succeeds {
    (near, full) = result
    if is_within(full.distance(node), near.level_sizes.size - 1) {
      near.distance(node) == full.distance(node)
        and near.parent(node) == full.parent(node)
        and near.path_to(node) == full.path_to(node)
    } else {
      near.distance(node) is none
        and near.parent(node) is none
        and near.path_to(node) is none
        and if near.ending is :nothing_left { full.distance(node) is none }
    }
  }

  claim if succeeds { result.0.level_sizes.is_prefix_of(result.1.level_sizes) }

  graph = network.graph()
  rest = network.graph_without(bounds.avoided)
  open_starts = starts.filter(start => not bounds.avoided.has(start))
  near = frontier.search_within(graph, starts, bounds, only, max_nodes)
  full = frontier.search(rest, open_starts)
  spec both = Comparison {
    into: rules.predecessors_in(graph),
    starts,
    avoided: bounds.avoided,
    step_count: rules.kept_step_count(near),
    distances: near.distances(),
    parents: near.parents(),
    open_into: rules.predecessors_in(rest),
    open_starts,
    full_distances: full.distances(),
    full_parents: full.parents(),
  }

  prove rules.is_right_answer(
    near, both.distances, both.parents, graph, starts, bounds, only, max_nodes,
  )
  prove every to in 0..graph.node_count {
    every from: Node {
      both.into[to].has(from) == network.has(Link { from, to: Node(to) })
    }
  }

  proof both.agrees_up_to(both.step_count)
  proof if near.ending is :nothing_left { both.agrees_up_to(1 << 32) }
  proof both.sizes_agree(near.level_sizes, full.level_sizes)
  proof if near.path_to(node) is some(path) and full.path_to(node) is some(full_path) {
    both.paths_agree(path, full_path)
  }

  (near, full)
}

// A bounded answer, and a full one for the network without the avoided nodes.
spec data Comparison {
  into: List<List<Node>>,
  starts: List<Node>,
  avoided: List<Node>,
  step_count: Int,
  distances: List<u32?>,
  parents: List<Node?>,
  open_into: List<List<Node>>,
  open_starts: List<Node>,
  full_distances: List<u32?>,
  full_parents: List<Node?>,
}

spec fn Comparison.is_right(self) -> Bool {
  are_shortest_within(@into, @starts, @avoided, @step_count, @distances, @parents)
    and are_shortest(@open_into, @open_starts, @full_distances, @full_parents)
    and @open_into.size == @into.size < 1 << 32
    and @step_count >= -1
    and (every node: Node {
      @open_starts.has(node) == (@starts.has(node) and not @avoided.has(node))
    })
    and every to in 0..@into.size {
      every from: Node {
        @open_into[to].has(from)
          == (@into[to].has(from) and not @avoided.has(from) and not @avoided.has(Node(to)))
      }
    }
}

// Whether no link was left unfollowed that could have led anywhere new.
spec fn Comparison.has_nothing_left(self) -> Bool {
  (every distance in @distances { distance is none or is_within(distance, @step_count - 1) })
    or every node, distance in @distances {
      is_within(distance, @step_count) or @avoided.any(each => each == node)
    }
}

spec fn Comparison.has_same_distances(self, limit: Int) -> Bool {
  require @distances.size == @full_distances.size

  every node in 0..@distances.size {
    if is_within(@distances[node], limit) or is_within(@full_distances[node], limit) {
      @distances[node] == @full_distances[node]
    }
  }
}

proof fn Comparison.agrees_up_to(self, limit: Int) {
  require @is_right(), limit <= @step_count or (@step_count >= 0 and @has_nothing_left())
  claim @has_same_distances(limit)
  claim every node in 0..@into.size {
    if is_within(@distances[node], limit) { @parents[node] == @full_parents[node] }
  }

  decreases limit

  if limit > 0 { @agrees_up_to(limit - 1) }
}

proof fn Comparison.sizes_agree(self, sizes: [Size], full_sizes: [Size]) {
  require @distances.size == @full_distances.size, @has_same_distances(sizes.size - 1)
  require rules.are_level_sizes(sizes, @distances),
    rules.are_level_sizes(full_sizes, @full_distances)
  claim sizes.is_prefix_of(full_sizes)
}

// Going back from one node through the same parents gives the same path.
proof fn Comparison.paths_agree(self, path: [Node], full_path: [Node]) {
  require @parents.size == @full_parents.size
  require every node, parent in @parents { parent is none or parent == @full_parents[node] }
  require path.size == full_path.size, path.last() == full_path.last()
  require every at in 1..path.size {
    path[at] < @parents.size and @parents[path[at]] == path[at - 1]
  }

  require every at in 1..path.size {
    full_path[at] < @parents.size and @full_parents[full_path[at]] == full_path[at - 1]
  }

  claim path == full_path

  if path.size > 1 {
    @paths_agree(path[..path.size - 1], full_path[..path.size - 1])
  }
}

// An answer never has more nodes than its cap, which is any count that a caller has room for.
pub fn an_answer_fits_its_cap(
  graph: Graph,
  starts: [Node],
  bounds: Bounds,
  only: Direction?,
  room: Int,
) -> List<Node> {
  claim if succeeds and room >= 0 { result.size <= room }

  answer = frontier.search_within(graph, starts, bounds, only, NodeCap.of(room))
  nodes = answer.reached()
  spec distances = answer.distances()
  proof sizes_add_up_to_the_list(answer.level_sizes, distances, nodes)
  nodes
}

proof fn sizes_add_up_to_the_list(sizes: [Size], distances: [u32?], nodes: [Node]) {
  require rules.are_level_sizes(sizes, distances), distances.size < 1 << 32
  require every node: Node {
    nodes.count_of(node) == Int(rules.is_reached(distances, node))
  }

  claim sizes.sum() == nodes.size

  sizes_add_up(sizes, distances, sizes.size)
  list_counts_the_reached(distances, nodes, distances.size)
  prove every node in nodes { node < distances.size }
}

proof fn sizes_add_up(sizes: [Size], distances: [u32?], count: Int) {
  require rules.are_level_sizes(sizes, distances), 0 <= count <= sizes.size
  claim sizes[..count].sum() == distances.count(each => is_within(each, count - 1))
  decreases count

  if count > 0 { sizes_add_up(sizes, distances, count - 1) }
}

proof fn list_counts_the_reached(distances: [u32?], nodes: [Node], end: Int) {
  require 0 <= end <= distances.size < 1 << 32
  require every node: Node {
    nodes.count_of(node) == Int(rules.is_reached(distances, node))
  }

  claim nodes.count(node => node < end) == distances[..end].count(each => each is not none)
  decreases end

  if end > 0 { list_counts_the_reached(distances, nodes, end - 1) }
}

// A cap leaves out only the levels that don't fit. If it's greater than the number of nodes that
// are reached without it, it changes nothing.
pub fn a_cap_leaves_out_only_what_does_not_fit(
  graph: Graph,
  starts: [Node],
  bounds: Bounds,
  only: Direction?,
  cap: NodeCap,
) -> (Answer, Answer) {
  claim if succeeds {
    (capped, free) = result
    count = capped.level_sizes.size
    capped.level_sizes.is_prefix_of(free.level_sizes)
      and if count < free.level_sizes.size {
        capped.ending is :at_limit and capped.level_sizes.sum() + free.level_sizes[count] > cap
      }
  }

  claim if succeeds and cap > result.1.level_sizes.sum() {
    (capped, free) = result
    capped.distances() == free.distances()
      and capped.parents() == free.parents()
      and capped.level_sizes == free.level_sizes
      and capped.directions == free.directions
      and capped.ending == free.ending
      and capped.nearest_target == free.nearest_target
  }

  capped = frontier.search_within(graph, starts, bounds, only, cap)
  free = frontier.search_within(graph, starts, bounds, only)
  spec query = Query { into: rules.predecessors_in(graph), starts, bounds }
  spec near = outcome_of(capped, capped.distances(), capped.parents(), cap)
  spec far = outcome_of(free, free.distances(), free.parents(), none)
  prove rules.is_right_answer(
    capped, near.distances, near.parents, graph, starts, bounds, only, cap,
  )
  prove rules.is_right_answer(free, far.distances, far.parents, graph, starts, bounds, only, none)
  proof query.cap_only_cuts(near, far, cap)
  prove if cap > far.sizes.sum() {
    near.distances == far.distances and capped.directions == free.directions
  }

  (capped, free)
}

// What a search is asked, apart from its cap.
spec data Query { into: List<List<Node>>, starts: List<Node>, bounds: Bounds }

// What it answers under one cap, or none.
spec data Outcome {
  max_nodes: NodeCap?,
  ending: Ending,
  sizes: List<Size>,
  step_count: Int,
  distances: List<u32?>,
  parents: List<Node?>,
}

spec fn outcome_of(
  answer: Answer,
  distances: [u32?],
  parents: [Node?],
  max_nodes: NodeCap?,
) -> Outcome {
  Outcome {
    max_nodes,
    ending: answer.ending,
    sizes: answer.level_sizes,
    step_count: answer.directions.size,
    distances,
    parents,
  }
}

spec fn Outcome.kept_steps(self) -> Int {
  if @ending is :at_limit { @sizes.size - 1 } else { @step_count }
}

spec fn Query.next_size(self, outcome: Outcome, end: Int) -> Int {
  rules.count_next(@into, @starts, @bounds.avoided, outcome.sizes.size, outcome.distances, end)
}

spec fn Query.has_levels(self, outcome: Outcome) -> Bool {
  are_shortest_within(
    @into,
    @starts,
    @bounds.avoided,
    outcome.kept_steps(),
    outcome.distances,
    outcome.parents,
  )
}

spec fn Query.is_answered(self, outcome: Outcome) -> Bool {
  @has_levels(outcome)
    and rules.are_level_sizes(outcome.sizes, outcome.distances)
    and rules.has_ended(
      outcome.ending,
      outcome.sizes,
      @next_size(outcome, @into.size),
      outcome.step_count,
      @bounds,
      outcome.max_nodes,
      outcome.distances,
    )
}

spec fn Outcome.is_same_within(self, other: Outcome, limit: Int) -> Bool {
  @distances.size == other.distances.size and every node in 0..@distances.size {
    if is_within(@distances[node], limit) or is_within(other.distances[node], limit) {
      @distances[node] == other.distances[node]
    }
  }
}

proof fn Query.cap_only_cuts(self, near: Outcome, far: Outcome, cap: NodeCap) {
  require @is_answered(near), @is_answered(far), near.max_nodes == cap, far.max_nodes is none
  claim near.sizes.is_prefix_of(far.sizes)
  claim if near.sizes.size < far.sizes.size {
    near.ending is :at_limit and near.sizes.sum() + far.sizes[near.sizes.size] > cap
  }

  claim if cap > far.sizes.sum() { near == Outcome { ..far, max_nodes: cap } }

  if far.sizes.size < near.sizes.size { @only_a_cap_stops_sooner(far, near) }
  @agree_up_to(near, far, near.sizes.size - 1)
  near.sizes_agree(far, near.sizes.size - 1)
  if near.sizes.size < far.sizes.size { @only_a_cap_stops_sooner(near, far) }
}

proof fn Query.only_a_cap_stops_sooner(self, near: Outcome, far: Outcome) {
  require @is_answered(near), @is_answered(far), near.sizes.size < far.sizes.size
  claim near.ending is :at_limit
    and near.max_nodes is some(cap)
    and near.sizes.sum() + far.sizes[near.sizes.size] > cap

  count = near.sizes.size
  @agree_up_to(near, far, count - 1)
  @next_is_a_level(near, far, @into.size)

  // So `near` had somewhere to go, and any other reason to end there would have ended `far` too.
  prove @next_size(near, @into.size) == far.sizes[count] > 0
}

proof fn Query.agree_up_to(self, near: Outcome, far: Outcome, limit: Int) {
  require @has_levels(near), @has_levels(far), limit <= near.kept_steps(), limit <= far.kept_steps()
  claim near.is_same_within(far, limit)
  claim every node in 0..@into.size {
    if is_within(near.distances[node], limit) { near.parents[node] == far.parents[node] }
  }

  decreases limit

  if limit > 0 { @agree_up_to(near, far, limit - 1) }
}

proof fn Outcome.sizes_agree(self, other: Outcome, last: Int) {
  require @is_same_within(other, last), last < @sizes.size, last < other.sizes.size
  require rules.are_level_sizes(@sizes, @distances),
    rules.are_level_sizes(other.sizes, other.distances)
  claim every hops in 0..last + 1 { @sizes[hops] == other.sizes[hops] }
}

// The nodes that would have come after `near`'s levels are the next level of `far`.
proof fn Query.next_is_a_level(self, near: Outcome, far: Outcome, end: Int) {
  spec count = near.sizes.size

  require @has_levels(far), count <= far.kept_steps(), 0 <= end <= @into.size
  require near.is_same_within(far, count - 1), rules.are_level_sizes(near.sizes, near.distances)

  claim @next_size(near, end) == far.distances[..end].count(each => is_at(each, count))

  decreases end

  if end > 0 { @next_is_a_level(near, far, end - 1) }
}
