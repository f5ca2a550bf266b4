// The laws that a caller can rely on, from its own links to the path that comes back. They follow
// from the rules in engine/rules.stet, and show that those mean what the spec says.
//
// Each `pub` function is a law: it makes a caller's calls, and its claims say what comes of them.
// The `spec`, `prove` and `proof` lines only guide the prover, by way of lemmas/.
import ./engine/node { Link, Node }
import ./engine/rules { are_shortest, is_at, is_right_answer, is_within, predecessors_in }
import ./frontier { Answer, Bounds, Direction, Graph, NodeCap }
import ./lemmas/cap as caps
import ./lemmas/outcome { Outcome }
import ./lemmas/pulls

// What a caller has before it builds a graph.
pub data Network { node_count: Int, links: [Link], is_directed: Bool }

spec fn Network.has(self, link: Link) -> Bool {
  @links.has(link) or (not @is_directed and @links.has(link.reversed()))
}

// Whether `path` leads from a start to `end`, along links that the caller gave.
spec fn Network.has_route(self, starts: [Node], path: [Node], end: Node) -> Bool {
  path.size > 0
    and starts.has(path[0])
    and path[path.size - 1] == end
    and every at in 1..path.size { @has(Link { from: path[at - 1], to: path[at] }) }
}

// Whether `path` is within the hop limit, and has no avoided node.
spec fn keeps_within(bounds: Bounds, path: [Node]) -> Bool {
  path.size - 1 <= (bounds.max_hops else path.size)
    and every node in path { not bounds.avoided.has(node) }
}

// A path that comes back is real. If there's any other, one does come back, and it's no longer.
pub fn a_path_is_real_and_shortest(
  network: Network,
  starts: [Node],
  only: Direction?,
  end: Node,
  other: ProofOnly<List<Node>>,
) -> List<Node>? {
  require end < network.node_count
  claim if succeeds and result is some(path) { network.has_route(starts, path, end) }
  claim if succeeds and network.has_route(starts, other, end) {
    result is some(path) and path.size <= other.size
  }

  graph = network.graph()
  answer = frontier.search(graph, starts, only)
  found = answer.path_to(end)
  spec full = Outcome.full(predecessors_in(graph), starts, answer.distances(), answer.parents())
  proof if found is some(path) { full.parents_make_a_path(path) }
  proof if network.has_route(starts, other, end) { full.no_path_is_shorter(other) }
  found
}

// Two searches that are both right can't differ, whatever their threads and directions.
pub proof fn only_one_answer_is_right(
  into: [List<Node>],
  starts: [Node],
  distances: [u32?],
  parents: [Node?],
  other_distances: [u32?],
  other_parents: [Node?],
) {
  require are_shortest(into, starts, distances, parents)
  require are_shortest(into, starts, other_distances, other_parents)
  claim distances == other_distances and parents == other_parents

  full = Outcome.full(into, starts, distances, parents)
  full.levels_agree(Outcome.full(into, starts, other_distances, other_parents), 1 << 32)
}

// A bounded search is a full search of the network without its avoided nodes, cut off after the
// last level. Nothing is cut off if it ends with nothing left.
pub fn a_bounded_search_is_a_full_one_cut_off(
  network: Network,
  starts: [Node],
  bounds: Bounds,
  only: Direction?,
  max_nodes: NodeCap?,
  node: Node,
) -> (Answer, Answer) {
  require node < network.node_count
  claim if succeeds {
    (near, full) = result
    if is_within(full.distance(node), near.level_sizes.size - 1) {
      near.distance(node) == full.distance(node)
        and near.parent(node) == full.parent(node)
        and near.path_to(node) == full.path_to(node)
    } else {
      near.distance(node) is none
        and near.parent(node) is none
        and near.path_to(node) is none
        and if near.ending is :nothing_left { full.distance(node) is none }
    }
  }

  claim if succeeds { result.0.level_sizes.is_prefix_of(result.1.level_sizes) }

  graph = network.graph()
  rest = network.graph_without(bounds.avoided)
  open_starts = starts.filter(start => not bounds.avoided.has(start))
  near = frontier.search_within(graph, starts, bounds, only, max_nodes)
  full = frontier.search(rest, open_starts)
  spec cut = Outcome.bounded(near, near.distances(), near.parents(), graph, starts, bounds)
  spec whole = Outcome.full(predecessors_in(rest), open_starts, full.distances(), full.parents())
  prove is_right_answer(near, cut.distances, cut.parents, graph, starts, bounds, only, max_nodes)
  prove every to in 0..graph.node_count {
    every from: Node {
      cut.into[to].has(from) == network.has(Link { from, to: Node(to) })
    }
  }

  prove whole.is_shortest(), cut.has_same_network(whole)
  proof cut.levels_agree(whole, cut.kept_steps)
  proof if near.ending is :nothing_left { cut.levels_agree(whole, 1 << 32) }
  proof cut.sizes_agree(whole, near.level_sizes, full.level_sizes)
  proof if near.path_to(node) is some(path) and full.path_to(node) is some(full_path) {
    cut.paths_agree(whole, path, full_path)
  }

  (near, full)
}

// A path that comes back is real, and keeps within the bounds.
pub fn a_bounded_path_is_allowed(
  network: Network,
  starts: [Node],
  bounds: Bounds,
  only: Direction?,
  max_nodes: NodeCap?,
  end: Node,
) -> List<Node>? {
  require end < network.node_count
  claim if succeeds and result is some(path) {
    network.has_route(starts, path, end) and keeps_within(bounds, path)
  }

  graph = network.graph()
  answer = frontier.search_within(graph, starts, bounds, only, max_nodes)
  found = answer.path_to(end)
  spec near = Outcome.bounded(answer, answer.distances(), answer.parents(), graph, starts, bounds)
  proof if found is some(path) { near.parents_make_a_path(path) }
  found
}

// The target that's named is one of the caller's. If any path within the bounds leads to a target,
// one is named, and it's nearer than that, or else as near and no higher. A cap only hides a target
// by ending the search at the limit, in fewer hops than that path has.
pub fn no_target_is_nearer_or_missed(
  network: Network,
  starts: [Node],
  bounds: Bounds,
  only: Direction?,
  max_nodes: NodeCap?,
  target: Node,
  other: ProofOnly<List<Node>>,
) -> Answer {
  claim if succeeds {
    (result.ending is :found_target) == (result.nearest_target is not none)
  }

  claim if succeeds and result.nearest_target is some(named) {
    bounds.targets.has(named) and is_at(result.distance(named), result.level_sizes.size - 1)
  }

  claim if succeeds
      and bounds.targets.has(target)
      and network.has_route(starts, other, target)
      and keeps_within(bounds, other) {
    if result.nearest_target is some(named) {
      result.level_sizes.size < other.size
        or (result.level_sizes.size == other.size and named <= target)
    } else {
      max_nodes is not none and result.ending is :at_limit and result.level_sizes.size < other.size
    }
  }

  graph = network.graph()
  answer = frontier.search_within(graph, starts, bounds, only, max_nodes)
  spec near = Outcome.bounded(answer, answer.distances(), answer.parents(), graph, starts, bounds)
  prove is_right_answer(
    answer, near.distances, near.parents, graph, starts, bounds, only, max_nodes,
  )
  proof if network.has_route(starts, other, target) and keeps_within(bounds, other) {
    near.no_path_is_shorter(other)
  }

  answer
}

// An answer never has more nodes than its cap, which is any count that a caller has room for.
pub fn an_answer_fits_its_cap(
  graph: Graph,
  starts: [Node],
  bounds: Bounds,
  only: Direction?,
  room: Int,
) -> List<Node> {
  claim if succeeds and room >= 0 { result.size <= room }

  answer = frontier.search_within(graph, starts, bounds, only, NodeCap.of(room))
  nodes = answer.reached()
  proof caps.sizes_add_up_to_the_list(answer.level_sizes, answer.distances(), nodes)
  nodes
}

// A cap leaves out only the levels that don't fit. If it's greater than the number of nodes that
// are reached without it, it changes nothing.
pub fn a_cap_leaves_out_only_what_does_not_fit(
  graph: Graph,
  starts: [Node],
  bounds: Bounds,
  only: Direction?,
  cap: NodeCap,
) -> (Answer, Answer) {
  claim if succeeds {
    (capped, free) = result
    count = capped.level_sizes.size
    capped.level_sizes.is_prefix_of(free.level_sizes)
      and if count < free.level_sizes.size {
        capped.ending is :at_limit and capped.level_sizes.sum() + free.level_sizes[count] > cap
      }
  }

  claim if succeeds and cap > result.1.level_sizes.sum() {
    (capped, free) = result
    capped.distances() == free.distances()
      and capped.parents() == free.parents()
      and capped.level_sizes == free.level_sizes
      and capped.directions == free.directions
      and capped.ending == free.ending
      and capped.nearest_target == free.nearest_target
  }

  capped = frontier.search_within(graph, starts, bounds, only, cap)
  free = frontier.search_within(graph, starts, bounds, only)
  spec near = Outcome.bounded(capped, capped.distances(), capped.parents(), graph, starts, bounds)
  spec far = Outcome.bounded(free, free.distances(), free.parents(), graph, starts, bounds)
  proof caps.cap_only_cuts(capped, near, free, far, bounds, cap)

  (capped, free)
}

// A pull may read the whole graph, so a search that pulled at every level wouldn't be linear.
pub fn few_steps_pull(graph: Graph, starts: [Node]) -> Answer {
  claim if succeeds { result.directions.count_of(:pull) <= 20 }

  answer = frontier.search(graph, starts)
  proof pulls.at_most_20_pull(graph, answer.distances(), answer.directions)
  answer
}

// The same goes for a bounded search.
pub fn few_bounded_steps_pull(
  graph: Graph,
  starts: [Node],
  bounds: Bounds,
  max_nodes: NodeCap?,
) -> Answer {
  claim if succeeds { result.directions.count_of(:pull) <= 20 }

  answer = frontier.search_within(graph, starts, bounds, none, max_nodes)
  proof pulls.at_most_20_pull(graph, answer.distances(), answer.directions)
  answer
}

fn Network.graph(self) -> Graph {
  claim if succeeds { result.node_count == @node_count }
  claim if succeeds {
    every link: Link {
      @has(link) == (link.to < result.node_count and result.predecessors(link.to).has(link.from))
    }
  }

  if @is_directed {
    Graph.directed(@node_count, @links)
  } else {
    Graph.undirected(@node_count, @links)
  }
}

fn Network.graph_without(self, avoided: [Node]) -> Graph {
  claim if succeeds { result.node_count == @node_count }
  claim if succeeds {
    every link: Link {
      (link.to < result.node_count and result.predecessors(link.to).has(link.from))
        == (@has(link) and not avoided.has(link.from) and not avoided.has(link.to))
    }
  }

  links = @links.filter(link => not avoided.has(link.from) and not avoided.has(link.to))
  Network { ..self, links }.graph()
}
