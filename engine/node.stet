// Nodes and links, and the shards that let threads write to nodes without locks.

pub type Node = u32

// A search ranks its levels from 1 in a u32, and each node may be a level of its own.
pub const max_node_count = 0xffff_ffff

pub type NodeCount = Int where 0 <= it <= max_node_count

// For importers: lemmas use this in place of `is_sorted`. Their lists have no size limit, so an
// importer's proof refuses to pass them to ordinary code.
pub spec fn is_ascending(nodes: [Node]) -> Bool {
  every at in 1..nodes.size { nodes[at - 1] <= nodes[at] }
}

pub spec fn is_rising(nodes: [Node]) -> Bool {
  every late in 0..nodes.size {
    every early in 0..late { nodes[early] < nodes[late] }
  }
}

pub proof fn rising_nodes_differ(nodes: [Node]) {
  require is_rising(nodes)
  claim every node: Node { nodes.count_of(node) == Int(nodes.has(node)) }

  if nodes.size > 0 { rising_nodes_differ(nodes[..nodes.size - 1]) }
}

pub data Link { from: Node, to: Node }

pub fn Link.reversed(self) -> Link { Link { from: @to, to: @from } }

pub fn Link.is_inside(self, node_count: Int) -> Bool { max(@from, @to) < node_count }

// How much the numbers at its two ends differ by.
pub inline fn Link.span(self) -> Node { max(@from, @to) - min(@from, @to) }

// Divides the nodes into runs of 2^bits, each of which is written by one thread at a time. A run
// has at least 64 nodes, so that no two share a word of a bitmap.
pub type Shards { pub readonly bits: Int where 6 <= it <= 32, pub readonly count: NodeCount }

// Returns the smallest shards of which `max_count` are enough.
pub fn Shards.new(node_count: NodeCount, max_count: NodeCount) -> Shards {
  require max_count > 0
  claim result.cover(node_count)

  var bits = 6
  while node_count.ceil_div(1 << bits) > max_count { bits += 1 }
  Shards { bits, count: node_count.ceil_div(1 << bits) }
}

// Whether there are enough for the nodes, and none is empty.
pub spec fn Shards.cover(self, node_count: Int) -> Bool {
  (@count - 1) * @width() < node_count <= @count * @width()
}

// The number of nodes in each shard. The last may have fewer.
pub fn Shards.width(self) -> Size { 1 << @bits }

pub fn Shards.of(self, node: Node) -> Size { Int(node) >> @bits }
