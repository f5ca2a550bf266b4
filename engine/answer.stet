// What a search found, and the ways to read it.
import parallel
import ./bounds { Bounds, Ending, NodeCap }
import ./direction { Direction }
import ./graph { Graph }
import ./lookahead { Lookahead }
import ./node { Node, rising_nodes_differ }
import ./progress { Progress }
import ./reach { Reach }
import ./rules
import ./sheet { Layout }
import ./truth { Truth }
import ./word { Word }

pub type Answer {
  reach: Reach,
  // How many nodes are at each distance, from 0 up to the greatest.
  pub readonly level_sizes: List<Size>,
  // The way that each step went. Item d is the step that left the nodes at distance d. The last
  // may have found nothing, or more than there was room for.
  pub readonly directions: List<Direction>,
  // Why the search ended.
  pub readonly ending: Ending,
  // The lowest-numbered target in the last level, or none if no target was reached.
  pub readonly nearest_target: Node?,
}
  claim @reach.is_readable(), @reach.leads_back()

// Both searches end here. If a search has told the truth so far and was right to stop, then all of
// its answer is right.
internal fn new(
  take reach: Reach,
  take progress: Progress,
  graph: ProofOnly<Graph>,
  starts: ProofOnly<List<Node>>,
  bounds: Bounds,
  only: ProofOnly<Direction?>,
  truth: ProofOnly<Truth>,
) -> Answer {
  proved require truth.starts_at(starts), truth.avoids(bounds.avoided)
  proved require progress.has_measured(truth, graph, only), progress.is_over(truth, bounds)
  proved require reach.tells(truth, progress.level_sizes.size)
  proved require every target in bounds.targets { target < reach.node_count() }

  // For importers: their guards can rely on the node count only while it's quick to prove alone.
  claim result.node_count() == reach.node_count()
  claim rules.is_right_answer(
    result,
    result.distances(),
    result.parents(),
    graph,
    starts,
    bounds,
    only,
    progress.max_nodes,
  )

  spec over = progress
  proof reach.truth_leads_back(truth, over.level_sizes.size)
  Progress { level_sizes, directions, ending, .. } = take progress

  // Only the last level can hold a target.
  nearest_target = bounds.targets.filter(target => reach.distance(target) is not none).min()
  done = Answer { reach, level_sizes, directions, ending, nearest_target }
  proof done.is_right_once_over(
    done.distances(),
    done.parents(),
    graph,
    starts,
    bounds,
    only,
    truth,
    over,
  )
  done
}

proof fn Answer.is_right_once_over(
  self,
  distances: [u32?],
  parents: [Node?],
  graph: Graph,
  starts: [Node],
  bounds: Bounds,
  only: Direction?,
  truth: Truth,
  progress: Progress,
) {
  spec level_count = progress.level_sizes.size

  require truth.starts_at(starts), truth.avoids(bounds.avoided)
  require progress.has_measured(truth, graph, only), progress.is_over(truth, bounds)
  require @level_sizes == progress.level_sizes, @directions == progress.directions
  require @ending == progress.ending, truth.is_told(level_count, distances, parents)
  require rules.is_nearest(@nearest_target, bounds.targets, distances)

  claim rules.is_right_answer(
    self, distances, parents, graph, starts, bounds, only, progress.max_nodes,
  )

  truth.levels_are_shortest(
    graph,
    starts,
    bounds.avoided,
    level_count,
    rules.kept_step_count(self),
    distances,
    parents,
  )
  prove every depth in 0..level_count {
    truth.total(:nodes, depth) == distances.count(each => rules.is_at(each, depth))
      and truth.total(:nodes, depth) + truth.total(:links, depth)
        == rules.work_below(graph, distances, depth, graph.node_count)
  } by {
    truth.totals_are_counts(graph, level_count, distances, parents, depth, graph.node_count)
  }

  progress.ending_follows_the_rule(truth, graph, starts, bounds, only, distances, parents)
}

pub fn Answer.node_count(self) -> Size { @reach.node_count() }

// The fewest hops from any start, or none if this node wasn't reached.
pub fn Answer.distance(self, node: Node) -> u32? {
  require node < @node_count()
  claim never panics

  @reach.distance(node)
}

// The node's lowest-numbered predecessor one level nearer, or none if it's a start or unreached.
pub inline fn Answer.parent(self, node: Node) -> Node? {
  require node < @node_count()
  claim never panics

  @reach.parent(node)
}

// Every node's distance, in order of their numbers.
pub fn Answer.distances(self) -> List<u32?> {
  claim never panics
  claim result.size == @node_count()
  claim every node, distance in result { distance == @distance(Node(node)) }

  :dense(layout, words) =
    @reach else return parallel.filled_by(@node_count(), node => @distance(Node(node)))

  var distances = List<u32?>.filled(@node_count(), none)
  distances.parallel_chunks(1 << 16, (first, edit own) => {
    match words {
      :narrow(cells) => read_distances(layout, cells[first..first + own.size], edit own)
      :wide(cells) => read_distances(layout, cells[first..first + own.size], edit own)
    }
  })

  distances
}

fn read_distances<C: Word + Plain>(layout: Layout, cells: [C], edit distances: [u32?]) {
  require cells.size == distances.size
  claim every at, cell in cells { distances[at] == layout.distance(cell.bits()) }

  for at, cell in cells { distances[at] = layout.distance(cell.bits()) }
}

// Every node's parent, in order of their numbers.
pub fn Answer.parents(self) -> List<Node?> {
  claim never panics
  claim result.size == @node_count()
  claim every node, parent in result { parent == @parent(Node(node)) }

  parallel.filled_by(@node_count(), node => @parent(Node(node)))
}

// The nodes that were reached, in order of distance and then of number. So `level_sizes` cuts the
// list into levels.
pub fn Answer.reached(self) -> List<Node> {
  claim every node: Node {
    result.count_of(node) == Int(node < @node_count() and @distance(node) is not none)
  }

  claim every at in 1..result.size { @comes_before(result[at - 1], result[at]) }

  var nodes = @reach.nodes()
  spec rising = nodes
  proof rising_nodes_differ(rising)

  // This is a radix sort, so it's linear however many levels there are, and it's stable.
  nodes.sort_by_int(node => Int(@distance(node) else panic("it was reached")))
  nodes
}

spec fn Answer.comes_before(self, a: Node, b: Node) -> Bool {
  a < @node_count()
    and b < @node_count()
    and @distance(a) is some(near)
    and @distance(b) is some(far)
    and (near < far or (near == far and a < b))
}

// A shortest path from a start to this node, with both ends, or none if it wasn't reached.
pub fn Answer.path_to(self, node: Node) -> List<Node>? {
  require node < @node_count()
  claim never panics
  claim (result is none) == (@distance(node) is none)
  claim if result is some(path) and @distance(node) is some(hops) {
    path.size == hops + 1 and path[hops] == node and every at in 1..path.size {
      path[at] < @node_count() and @parent(path[at]) == path[at - 1]
    }
  }

  hops = Int(try @distance(node))
  var path = List.filled(hops + 1, node)
  :dense(layout, cells) = @reach else {
    for at in reverse 0..hops {
      invariant path[at] < @node_count(), @distance(path[at]) == u32(at)

      path[at] = @parent(path[at + 1]) else panic("each parent is one level nearer")
    }

    return path
  }

  var child = node, lookahead = Lookahead {}
  for at in reverse 0..hops {
    invariant path[at] == child, child < @node_count(), @distance(child) == u32(at)
    invariant 0 <= lookahead.leap_count <= hops - at

    parent = layout.parent(child, cells.at(child)) else panic("each parent is one level nearer")
    lookahead.note_hop(child, parent, cells)
    path[at] = parent
    child = parent
  }

  path
}
