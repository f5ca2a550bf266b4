// What a search found, and the ways to read it.
import parallel
import ./direction { Direction }
import ./node { Node }

// The level is one more than the distance, so that zeroed memory means "not reached", and a search
// that stays in a corner of the graph never touches the rest. The two fields are kept together so
// that reaching a node costs one cache miss. The parent means nothing below level 2.
pub data Visit { level: u32 = 0, parent: Node = 0 }

fn Visit.distance(self) -> u32? {
  if @level == 0 { none } else { @level - 1 }
}

fn Visit.known_parent(self) -> Node? {
  if @level <= 1 { none } else { @parent }
}

pub type Answer {
  visits: List<Visit>,
  // How many nodes are at each distance, from 0 up to the greatest.
  pub readonly level_sizes: List<Size>,
  // The way that each step went. Item d is the step that left the nodes at distance d.
  pub readonly directions: List<Direction>,
}

pub fn new(
  take visits: List<Visit>,
  take level_sizes: List<Size>,
  take directions: List<Direction>,
) -> Answer {
  Answer { visits, level_sizes, directions }
}

pub fn Answer.node_count(self) -> Size { @visits.size }

// The fewest hops from any start, or none if no start leads to this node.
pub fn Answer.distance(self, node: Node) -> u32? {
  require node < @node_count()

  @visits[node].distance()
}

// The node's lowest-numbered predecessor one level nearer, or none if it's a start or unreached.
pub fn Answer.parent(self, node: Node) -> Node? {
  require node < @node_count()

  @visits[node].known_parent()
}

// Every node's distance, in order of their numbers.
pub fn Answer.distances(self) -> List<u32?> { parallel.map(@visits, visit => visit.distance()) }

// Every node's parent, in order of their numbers.
pub fn Answer.parents(self) -> List<Node?> { parallel.map(@visits, visit => visit.known_parent()) }

// A shortest path from a start to this node, with both ends, or none if there's no path.
pub fn Answer.path_to(self, node: Node) -> List<Node>? {
  require node < @node_count()
  claim (result is none) == (@distance(node) is none)
  claim if result is some(path) and @distance(node) is some(hops) {
    path.size == hops + 1 and path[hops] == node and every at in 1..path.size {
      path[at] < @node_count() and @parent(path[at]) == path[at - 1]
    }
  }

  hops = Int(try @distance(node))
  var path = List.filled(hops + 1, node)
  for at in reverse 0..hops {
    path[at] = @parent(path[at + 1]) else panic("each parent is one level nearer")
  }

  path
}
