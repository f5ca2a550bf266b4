// What a search found, and the ways to read it.
import parallel
import ./bounds { Ending }
import ./direction { Direction }
import ./lookahead { Lookahead }
import ./node { Node }
import ./progress { Progress }
import ./reach { Reach }
import ./visits { Layout }
import ./word { Word }

pub type Answer {
  reach: Reach,
  // How many nodes are at each distance, from 0 up to the greatest.
  pub readonly level_sizes: List<Size>,
  // The way that each step went. Item d is the step that left the nodes at distance d.
  pub readonly directions: List<Direction>,
  // Why the search ended.
  pub readonly ending: Ending,
  // The lowest-numbered target in the last level, or none if no target was reached.
  pub readonly nearest_target: Node?,
}
  claim @reach.is_readable(), @reach.leads_back()

internal fn new(take reach: Reach, take progress: Progress, targets: [Node]) -> Answer {
  proved require reach.is_readable(), reach.leads_back()

  Progress { level_sizes, directions, ending, .. } = take progress

  // Only the last level can hold a target.
  nearest_target = targets.filter(target => reach.distance(target) is not none).min()
  Answer { reach, level_sizes, directions, ending, nearest_target }
}

pub fn Answer.node_count(self) -> Size { @reach.node_count() }

// The fewest hops from any start, or none if this node wasn't reached.
pub fn Answer.distance(self, node: Node) -> u32? {
  require node < @node_count()
  claim never panics

  @reach.distance(node)
}

// The node's lowest-numbered predecessor one level nearer, or none if it's a start or unreached.
pub inline fn Answer.parent(self, node: Node) -> Node? {
  require node < @node_count()
  claim never panics

  @reach.parent(node)
}

// Every node's distance, in order of their numbers.
pub fn Answer.distances(self) -> List<u32?> {
  claim never panics
  claim result.size == @node_count()
  claim every node, distance in result { distance == @distance(Node(node)) }

  var distances = List<u32?>.filled(@node_count(), none)
  match @reach {
    :dense(layout, words) => distances.parallel_chunks(1 << 16, (first, edit own) => {
      match words {
        :narrow(cells) => read_distances(layout, cells[first..first + own.size], edit own)
        :wide(cells) => read_distances(layout, cells[first..first + own.size], edit own)
      }
    })
    :sparse(_, visits) => {
      for node, visit in visits { distances[node] = visit.distance }
    }
  }

  distances
}

fn read_distances<C: Word + Plain>(layout: Layout, cells: [C], edit distances: [u32?]) {
  require cells.size == distances.size
  claim every at, cell in cells { distances[at] == layout.distance(cell.bits()) }

  for at, cell in cells { distances[at] = layout.distance(cell.bits()) }
}

// Every node's parent, in order of their numbers.
pub fn Answer.parents(self) -> List<Node?> {
  claim never panics
  claim result.size == @node_count()
  claim every node, parent in result { parent == @parent(Node(node)) }

  parallel.filled_by(@node_count(), node => @parent(Node(node)))
}

// The nodes that were reached, in order of distance and then of number. So `level_sizes` cuts the
// list into levels.
pub fn Answer.reached(self) -> List<Node> {
  var nodes = @reach.nodes()

  // This is a radix sort, so it's linear however many levels there are, and it's stable.
  parallel.sort_by_int(edit nodes, node => Int(@distance(node) else panic("it was reached")))
  nodes
}

// A shortest path from a start to this node, with both ends, or none if it wasn't reached.
pub fn Answer.path_to(self, node: Node) -> List<Node>? {
  require node < @node_count()
  claim never panics
  claim (result is none) == (@distance(node) is none)
  claim if result is some(path) and @distance(node) is some(hops) {
    path.size == hops + 1 and path[hops] == node and every at in 1..path.size {
      path[at] < @node_count() and @parent(path[at]) == path[at - 1]
    }
  }

  hops = Int(try @distance(node))
  var path = List.filled(hops + 1, node), child = node, lookahead = Lookahead {}
  :dense(layout, cells) = @reach else {
    for at in reverse 0..hops {
      path[at] = @parent(path[at + 1]) else panic("each parent is one level nearer")
    }

    return path
  }

  for at in reverse 0..hops {
    invariant path[at] == child, child < @node_count(), @distance(child) == u32(at)
    invariant 0 <= lookahead.leap_count <= hops - at

    parent = layout.parent(child, cells.at(child)) else panic("each parent is one level nearer")
    lookahead.note_hop(child, parent, cells)
    path[at] = parent
    child = parent
  }

  path
}
