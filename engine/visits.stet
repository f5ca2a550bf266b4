// Each node's distance and parent, packed into one number, its *cell*.
//
// The high bits are a rank, which counts down as the distance grows, and the low bits are a code,
// which counts down as the parent's number grows. So of two offers to a node the better is the
// greater, whatever order they come in. A cell of 0 is unreached, so that a search that stays in a
// corner of the graph never touches the rest of its memory.
//
// A search begins with cells of 32 bits, and widens them to 64 if it runs out of ranks.
import parallel
import ./node { Link, Node, NodeCount }

pub trait Cell {
  bits(self) -> u64
  from_bits(bits: u64) -> Self
}

pub u32 is Cell {
  inline fn bits(self) -> u64 { u64(self) }
  inline fn from_bits(bits: u64) -> u32 { u32(bits) }
}

pub u64 is Cell {
  inline fn bits(self) -> u64 { self }
  inline fn from_bits(bits: u64) -> u64 { bits }
}

pub type CellBits = Int where 0 <= it <= 32

// A code is how far the parent is below the node's *anchor*. That's the last node, or if all links
// are short, the last that could link to this one.
pub type Layout {
  // All ones if the anchor moves with the node, and otherwise 0.
  anchor_mask: Node,
  anchor_bias: Node,
  code_bits: CellBits,
  // The rank of a start. The lowest rank is 1.
  top_rank: u32,
}

// No link may join two nodes whose numbers differ by more than `max_span`.
pub fn Layout.narrow(node_count: NodeCount, max_span: Node, cell_bits: CellBits) -> Layout {
  last = Node(max(node_count - 1, 0))
  is_relative = 2 * Int(max_span) < last
  code_bits = (if is_relative { 2 * max_span } else { last }).bit_width()
  Layout {
    anchor_mask: if is_relative { 0xffff_ffff } else { 0 },
    anchor_bias: if is_relative { max_span } else { last },
    code_bits,
    top_rank: u32((1 << max(cell_bits - code_bits, 0)) - 1),
  }
}

pub fn Layout.holds(self, distance: Int) -> Bool { distance < @top_rank }

// The high bits of every cell at this distance.
pub inline fn Layout.stamp(self, distance: u32) -> u64 { u64(@top_rank - distance) << @code_bits }

// The cell that `link.to` has if `link.from` is its parent. A start is its own parent.
pub inline fn Layout.cell(self, stamp: u64, link: Link) -> u64 {
  stamp | u64(@anchor(link.to) - Int(link.from))
}

pub inline fn Layout.distance(self, cell: u64) -> u32? {
  if cell == 0 { none } else { @top_rank - u32(cell >> @code_bits) }
}

// The cell has to be a reached one.
pub inline fn Layout.parent(self, node: Node, cell: u64) -> Node {
  Node(@anchor(node) - Int(cell & ((u64(1) << @code_bits) - 1)))
}

inline fn Layout.anchor(self, node: Node) -> Int { Int(node & @anchor_mask) + Int(@anchor_bias) }

// Keeps the better of what a cell has and what it's offered. Returns whether it was unreached.
pub inline fn offer<C: Cell + Plain>(edit cell: C, offered: u64) -> Bool {
  before = cell.bits()
  cell = C.from_bits(max(before, offered))
  before == 0
}

pub data Visits<C> { layout: Layout, cells: List<C> }

pub fn unreached(node_count: NodeCount, layout: Layout) -> Visits<u32> {
  Visits { layout, cells: List.filled(node_count, u32(0)) }
}

// The same visits, with room for any distance.
pub fn widen(take narrow: Visits<u32>) -> Visits<u64> {
  layout = Layout { ..narrow.layout, top_rank: 0xffff_ffff }
  rise = layout.stamp(0) - narrow.layout.stamp(0)
  cells = parallel.map(narrow.cells, cell => if cell == 0 { u64(0) } else { u64(cell) + rise })
  Visits { layout, cells }
}
