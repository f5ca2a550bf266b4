// Each node's distance and parent, packed into one number, its *cell*.
//
// The high bits are a rank, which counts down as the distance grows, and the low bits are a code,
// which counts down as the parent's number grows. So of two offers to a node the better is the
// greater, whatever order they come in. A cell of 0 is unreached, so that a search that stays in a
// corner of the graph needn't touch the rest of its memory.
//
// A search begins with cells of 32 bits. If it runs out of ranks, it widens every one to 64.
import parallel
import ./node { Link, Node, NodeCount }
import ./stripes
import ./word { Word }

pub type CellBits = Int where 0 <= it <= 32

// A code is how far the parent is below the node's *anchor*. That's the last node, or if all links
// are short, the last that could link to this one. That may be past 2^32, so codes are worked
// out modulo 2^32.
pub type Layout {
  // All ones if the anchor moves with the node, and otherwise 0.
  anchor_mask: Node,
  anchor_bias: Node,
  code_bits: CellBits,
  // The rank of a start, which is all ones. The lowest rank is 1.
  pub readonly top_rank: u32,
}
  claim @anchor_mask == 0 or @anchor_mask == 0xffff_ffff
  claim @top_rank & (@top_rank +% 1) == 0

// The cell that `link.to` has if it's at this distance and `link.from` is its parent.
pub spec fn Layout.packed(self, distance: Int, link: Link) -> Int {
  opaque
  @rank_part(distance) + @code(link)
}

pub spec fn Layout.rank_part(self, distance: Int) -> Int { (@top_rank - distance) << @code_bits }

spec fn Layout.code(self, link: Link) -> Int {
  (if @anchor_mask == 0 { 0 } else { Int(link.to) }) + @anchor_bias - link.from
}

pub spec fn Layout.has_code(self, link: Link) -> Bool { 0 <= @code(link) < 1 << @code_bits }

// Whether a cell has room for this distance and parent.
pub spec fn Layout.fits(self, distance: Int, link: Link) -> Bool {
  0 <= distance < @top_rank and @has_code(link)
}

// No link may join two nodes whose numbers differ by more than `max_span`.
pub fn Layout.narrow(node_count: NodeCount, max_span: Node, cell_bits: CellBits) -> Layout {
  claim every link: Link {
    if link.is_inside(node_count) and link.span() <= max_span { result.has_code(link) }
  }

  last = Node(max(node_count - 1, 0))
  is_relative = 2 * Int(max_span) < last
  code_bits = (if is_relative { 2 * max_span } else { last }).bit_width()
  Layout {
    anchor_mask: if is_relative { 0xffff_ffff } else { 0 },
    anchor_bias: if is_relative { max_span } else { last },
    code_bits,
    top_rank: u32((1 << max(cell_bits - code_bits, 0)) - 1),
  }
}

// Whether the anchor moves with the node, because all links are short.
pub inline fn Layout.is_relative(self) -> Bool { @anchor_mask != 0 }

pub fn Layout.holds(self, distance: Int) -> Bool { distance < @top_rank }

// The high bits of every cell at this distance.
pub inline fn Layout.stamp<C: Word + Plain>(self, distance: u32) -> C {
  claim result.bits() == @rank_part(distance)

  C.from_bits(u64(@top_rank - distance) << @code_bits)
}

// The cell that `link.to` has if `link.from` is its parent. A start is its own parent.
pub inline fn Layout.cell<C: Word + Plain>(self, stamp: C, link: Link) -> C {
  claim every distance: u32 {
    if stamp.bits() == @rank_part(distance) and @has_code(link) {
      result.bits() == @packed(distance, link)
    }
  }

  code = (link.to & @anchor_mask) +% (@anchor_bias -% link.from)
  prove every distance: u32 {
    if stamp.bits() == @rank_part(distance) and @has_code(link) {
      stamp.bits() | u64(code) == @packed(distance, link)
    }
  } by {
    parts_add_up(stamp.bits(), @top_rank - distance, @code_bits, code)
  }

  stamp.with_bits(code)
}

// Whether the cell's rank fits in 32 bits.
pub spec fn Layout.can_read(self, cell: u64) -> Bool { cell >> @code_bits < 1 << 32 }

pub inline fn Layout.distance(self, cell: u64) -> u32? {
  // It's worked out even for an unreached cell, so that there needn't be a branch.
  distance = @top_rank ^ u32(cell >> @code_bits)
  if cell == 0 { none } else { distance }
}

// This is none for a start, and for a node that's unreached.
pub inline fn Layout.parent(self, node: Node, cell: u64) -> Node? {
  if @distance(cell) is none or @distance(cell) == 0 { return none }
  code = u32(cell & ((u64(1) << @code_bits) - 1))
  ((node & @anchor_mask) +% @anchor_bias) -% code
}

// Keeps the better of what a cell has and what it's offered. Returns whether it was unreached.
pub inline fn offer<C: Word + Plain>(edit cell: C, offered: C) -> Bool {
  claim cell.bits() == max((old cell).bits(), offered.bits())
  claim result == ((old cell).bits() == 0)

  before = cell
  cell = before.greater(offered)
  before.bits() == 0
}

// The cells of one search. There are a few more cells than nodes, so that they can be cut into
// equal stripes.
pub data Sheet<C> { layout: Layout, cells: List<C> }

pub fn unreached(node_count: NodeCount, layout: Layout) -> Sheet<u32> {
  Sheet { layout, cells: List.filled(stripes.padded_size(node_count), u32(0)) }
}

// Gives each of these nodes a start's cell, which no offer beats. So a push never finds them, and
// needs no test for them.
pub fn block<C: Word + Plain>(edit sheet: Sheet<C>, nodes: [Node]) {
  spec layout = old sheet.layout
  claim sheet.layout == layout, sheet.cells.size == old sheet.cells.size
  claim every at, cell in sheet.cells {
    if Node.of(at) is some(node) and nodes.has(node) {
      link = Link { from: node, to: node }
      if layout.has_code(link) { cell.bits() == layout.packed(0, link) }
    } else {
      cell.bits() == (old sheet.cells)[at].bits()
    }
  }

  stamp = sheet.layout.stamp<C>(0)
  for node in nodes {
    sheet.cells[node] = sheet.layout.cell(stamp, Link { from: node, to: node })
  }
}

// Leaves these nodes unreached.
pub fn clear<C: Word + Plain>(edit sheet: Sheet<C>, nodes: [Node]) {
  claim sheet.layout == old sheet.layout, sheet.cells.size == old sheet.cells.size
  claim every at, cell in sheet.cells {
    cell.bits()
      == if Node.of(at) is some(node) and nodes.has(node) {
        0
      } else {
        (old sheet.cells)[at].bits()
      }
  }

  for node in nodes { sheet.cells[node] = C.from_bits(0) }
}

// Leaves the nodes at this distance unreached.
pub fn clear_level<C: Word + Plain>(edit sheet: Sheet<C>, distance: u32) {
  claim sheet.layout == old sheet.layout, sheet.cells.size == old sheet.cells.size
  claim every at, cell in old sheet.cells {
    sheet.cells[at].bits()
      == if sheet.layout.distance(cell.bits()) == distance { 0 } else { cell.bits() }
  }

  layout = sheet.layout
  sheet.cells.parallel_chunks(1 << 16, (_, edit cells) => {
    for edit cell in cells {
      if layout.distance(cell.bits()) == distance { cell = C.from_bits(0) }
    }
  })
}

pub spec fn Layout.is_widened(self, narrow: Layout) -> Bool {
  self == Layout { ..narrow, top_rank: 0xffff_ffff }
}

// How much greater each cell is than in a narrower layout.
pub spec fn Layout.rise_over(self, narrow: Layout) -> Int { @rank_part(0) - narrow.rank_part(0) }

pub proof fn all_cells_rise_alike(narrow: Layout, wide: Layout, distance: Int, link: Link) {
  require wide.is_widened(narrow)
  claim wide.has_code(link) == narrow.has_code(link)
  claim wide.packed(distance, link) == narrow.packed(distance, link) + wide.rise_over(narrow)
}

pub spec fn is_widened(wide: Sheet<u64>, narrow: Sheet<u32>) -> Bool {
  rise = wide.layout.rise_over(narrow.layout)
  wide.layout.is_widened(narrow.layout)
    and rise >= 0
    and wide.cells.size == narrow.cells.size
    and every at, cell in narrow.cells {
      wide.cells[at] == if cell == 0 { 0 } else { cell + rise }
    }
}

// The same sheet, with room for any distance.
pub fn widen(take narrow: Sheet<u32>) -> Sheet<u64> {
  // Each cell is unreached if it was, and otherwise holds the distance and parent that it did.
  claim is_widened(result, narrow)
  claim every at, cell in narrow.cells {
    every distance: u32 {
      every link: Link {
        if narrow.layout.fits(distance, link) and cell == narrow.layout.packed(distance, link) {
          result.layout.fits(distance, link)
            and result.cells[at] == result.layout.packed(distance, link)
        }
      }
    }
  }

  layout = Layout { ..narrow.layout, top_rank: 0xffff_ffff }
  rise = layout.stamp<u64>(0) - narrow.layout.stamp<u64>(0)
  cells = parallel.map(narrow.cells, cell => if cell == 0 { u64(0) } else { u64(cell) + rise })
  Sheet { layout, cells }
}

pub proof fn a_cell_reads_back(layout: Layout, distance: u32, link: Link, cell: u64) {
  require layout.fits(distance, link), cell == layout.packed(distance, link)
  claim layout.can_read(cell), layout.distance(cell) == distance
  claim layout.parent(link.to, cell) == if distance == 0 { none } else { link.from }
}

// Any offer beats an unreached cell. Of two offers to a node, the nearer one is the greater, and
// then the one from the lower parent.
pub proof fn the_better_cell_is_greater(layout: Layout, near: Int, a: Link, far: Int, b: Link) {
  require layout.fits(near, a), layout.fits(far, b), a.to == b.to
  claim layout.packed(far, b) > 0
  claim (layout.packed(near, a) > layout.packed(far, b))
    == (near < far or (near == far and a.from < b.from))
}

// A short row's offers are worked out in one of these two ways.
pub proof fn a_cell_follows_its_link(layout: Layout, distance: Int, link: Link) {
  require layout.fits(distance, link), layout.has_code(Link { from: 0, to: 0 })

  spec no_step = layout.packed(distance, Link { from: 0, to: 0 })
  claim if layout.is_relative() {
    layout.packed(distance, link) == no_step + link.to - link.from
      and 0 <= no_step % (1 << 32) + link.to - link.from < 1 << 32
  } else {
    layout.packed(distance, link)
      == layout.packed(distance, Link { from: link.from, to: link.from })
  }
}

proof fn parts_add_up(high: u64, rank: Int, bits: CellBits, code: u32) {
  require 0 <= rank < 1 << 32, high == rank << bits, code < 1 << bits
  claim high | u64(code) == high + code by bits
}
