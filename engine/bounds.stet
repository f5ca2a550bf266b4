// How far a caller lets one search go, and why it ended.
import ./node { Node, rising_nodes_differ }

pub type HopLimit = Int where it >= 0
pub type NodeCap = Int where it >= 0

// The lists may come in any order, and with repeats. An empty one bounds nothing.
pub data Bounds {
  // No node farther than this is reached.
  max_hops: HopLimit? = none,
  // The search ends at the first level that holds one of these, and that level is whole.
  targets: List<Node> = [],
  // These are never reached, even as starts or targets, and no path goes through them.
  avoided: List<Node> = [],
}

internal fn Bounds.distinct_avoided(self) -> List<Node> {
  claim every node: Node { result.count_of(node) == Int(@avoided.has(node)) }

  var nodes = @avoided.sorted()
  nodes.dedup()
  prove every node: Node { nodes.has(node) == @avoided.has(node) }
  proof rising_nodes_differ(nodes)
  nodes
}

pub type Ending = found_target | nothing_left | at_limit
