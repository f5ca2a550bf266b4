// A search that keeps just the nodes that it reaches, and so costs nothing for the rest.
//
// The cells in visits.stet are far quicker for each node, but merely making and reading them takes
// time in proportion to the graph. So a bounded search is tried here first, on one thread, and only
// begins again in walk.stet once it has proved to be large.
import ./answer { Answer }
import ./bounds { Bounds }
import ./direction { Direction }
import ./graph { Graph }
import ./node { Node }
import ./progress { Progress }
import ./reach { Visit }

// Giving up after this fraction of the node count wastes little beside a search of the whole graph.
const small_divisor = 64

// The most nodes and links that a small search is given and follows.
pub fn usual_max_work(graph: Graph) -> Size { graph.node_count / small_divisor }

// Returns none if the search has to pull, or comes to more than `max_work`.
pub fn search(
  graph: Graph,
  starts: [Node],
  bounds: Bounds,
  only: Direction?,
  max_work: Size,
) -> Answer? {
  var work = starts.size + bounds.targets.size + bounds.avoided.size
  if work > max_work { return none }

  targets = Set.of(bounds.targets)
  distinct_avoided = bounds.distinct_avoided()
  var progress = Progress { unreached_count: graph.node_count - distinct_avoided.size }
  var area = Area { avoided: Set.of(distinct_avoided) }
  var frontier = area.begin(starts)
  while not frontier.is_empty() {
    progress.add_level(frontier.size)
    if progress.ends_here(bounds, frontier.any(node => targets.has(node))) { break }

    link_count = frontier.sum(node => graph.successors(node).size)
    way = only else direction.choose(graph.node_count, graph.link_count, frontier.size, link_count)
    work += frontier.size + link_count
    if way is :pull or work > max_work { return none }

    progress.directions.push(way)
    frontier.sort()
    frontier = area.push(graph, frontier, u32(progress.level_sizes.size))
  }

  answer.new(:sparse(graph.node_count, take area.visits), progress, bounds.targets)
}

type Area { avoided: Set<Node>, visits: Map<Node, Visit> = Map() }

// Returns the first level.
fn Area.begin(edit self, starts: [Node]) -> List<Node> {
  var found = List<Node>()
  for start in starts {
    @offer(start, Visit { distance: 0, parent: start }, edit found)
  }

  found
}

// Returns the level at `distance`. The frontier is in ascending order, so a node's first offer is
// from its parent.
fn Area.push(edit self, graph: Graph, frontier: [Node], distance: u32) -> List<Node> {
  var found = List<Node>()
  for from in frontier {
    for to in graph.successors(from) { @offer(to, Visit { distance, parent: from }, edit found) }
  }

  found
}

inline fn Area.offer(edit self, node: Node, visit: Visit, edit found: List<Node>) {
  if @visits.has(node) or @avoided.has(node) { return }
  @visits[node] = visit
  found.push(node)
}
