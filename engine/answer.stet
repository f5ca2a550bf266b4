// What a search found, and the ways to read it.
import parallel
import ./direction { Direction }
import ./node { Node, NodeCount }
import ./visits { Layout }

pub type Cells = narrow(List<u32>) | wide(List<u64>)

pub type Answer {
  size: NodeCount,
  layout: Layout,
  cells: Cells,
  // How many nodes are at each distance, from 0 up to the greatest.
  pub readonly level_sizes: List<Size>,
  // The way that each step went. Item d is the step that left the nodes at distance d.
  pub readonly directions: List<Direction>,
}

pub fn new(
  node_count: NodeCount,
  layout: Layout,
  take cells: Cells,
  take level_sizes: List<Size>,
  take directions: List<Direction>,
) -> Answer {
  Answer { size: node_count, layout, cells, level_sizes, directions }
}

pub fn Answer.node_count(self) -> Size { @size }

// The fewest hops from any start, or none if no start leads to this node.
pub fn Answer.distance(self, node: Node) -> u32? {
  require node < @node_count()

  @layout.distance(@cell(node))
}

// The node's lowest-numbered predecessor one level nearer, or none if it's a start or unreached.
pub fn Answer.parent(self, node: Node) -> Node? {
  require node < @node_count()

  if @distance(node) is some(hops) and hops > 0 { @layout.parent(node, @cell(node)) } else { none }
}

// Every node's distance, in order of their numbers.
pub fn Answer.distances(self) -> List<u32?> {
  layout = @layout
  match @cells {
    :narrow(cells) => parallel.map(cells[..@size], cell => layout.distance(cell))
    :wide(cells) => parallel.map(cells[..@size], cell => layout.distance(cell))
  }
}

// Every node's parent, in order of their numbers.
pub fn Answer.parents(self) -> List<Node?> {
  parallel.filled_by(@node_count(), node => @parent(Node(node)))
}

// A shortest path from a start to this node, with both ends, or none if there's no path.
pub fn Answer.path_to(self, node: Node) -> List<Node>? {
  require node < @node_count()
  tested claim (result is none) == (@distance(node) is none)
  tested claim if result is some(path) and @distance(node) is some(hops) {
    path.size == hops + 1 and path[hops] == node and every at in 1..path.size {
      path[at] < @node_count() and @parent(path[at]) == path[at - 1]
    }
  }

  hops = Int(try @distance(node))
  var path = List.filled(hops + 1, node)
  for at in reverse 0..hops {
    path[at] = @parent(path[at + 1]) else panic("each parent is one level nearer")
  }

  path
}

inline fn Answer.cell(self, node: Node) -> u64 {
  match @cells {
    :narrow(cells) => cells[node]
    :wide(cells) => cells[node]
  }
}
