// What the cells hold while a step fills in one level. Nothing here is built.
import ./bitmap
import ./node { Link, Node }
import ./sheet { Layout }
import ./truth { Truth }
import ./word { Word }

pub spec data Level { truth: Truth, layout: Layout, depth: Int }

pub spec fn Level.next(self) -> Level { Level { ..self, depth: @depth + 1 } }

pub spec fn Level.has(self, node: Int) -> Bool { @truth.is_at(@depth, node) }

// Whether the cells have room for this level, and for any parent.
pub spec fn Level.is_ready(self) -> Bool {
  @truth.is_sound()
    and has_codes(@truth, @layout)
    and 0 <= @depth < @truth.size() < 1 << 32
    and @depth < @layout.top_rank
}

pub spec fn has_codes(truth: Truth, layout: Layout) -> Bool {
  opaque

  every link: Link {
    if link.from < truth.size() and (link.from == link.to or truth.row(link.from).has(link.to)) {
      layout.has_code(link)
    }
  }
}

// The cell that a node should end with, if a start leads to it. An avoided node has a start's.
pub spec fn best_cell(truth: Truth, layout: Layout, node: Int) -> Int {
  opaque

  if Node.of(node) is some(own) {
    layout.packed(max(truth.depth(node), 0), truth.last_hop(own))
  } else {
    0
  }
}

pub spec fn Level.best(self, node: Int) -> Int { best_cell(@truth, @layout, node) }

// Nearer nodes are finished, further ones are unreached, and this level's are on their way.
pub spec fn Level.admits(self, node: Int, cell: u64) -> Bool {
  if @truth.depth(node) < @depth {
    cell != 0 and cell == @best(node)
  } else if @truth.depth(node) == @depth {
    cell <= @best(node)
  } else {
    cell == 0
  }
}

// The cells begin at the node `first`, here and below.
pub spec fn Level.is_filling<C: Word + Plain>(self, cells: [C], first: Int) -> Bool {
  every node in first..first + cells.size { @admits(node, cells[node - first].bits()) }
}

pub spec fn Level.is_final(self, node: Int, cell: u64) -> Bool {
  if @truth.depth(node) <= @depth { cell != 0 and cell == @best(node) } else { cell == 0 }
}

pub spec fn Level.is_full<C: Word + Plain>(self, cells: [C], first: Int) -> Bool {
  every node in first..first + cells.size { @is_final(node, cells[node - first].bits()) }
}

pub spec fn has_cell<C: Word + Plain>(cells: [C], first: Int, node: Int) -> Bool {
  first <= node < first + cells.size and cells[node - first].bits() != 0
}

// Whether only the avoided nodes have their cells.
pub spec fn Level.is_blocked<C: Word + Plain>(self, cells: [C]) -> Bool {
  every node, cell in cells {
    cell.bits() == if @truth.depth(node) < 0 { @best(node) } else { 0 }
  }
}

// Whether `nodes` has each of this level's nodes that's been reached once, and no others.
pub spec fn Level.is_listed<C: Word + Plain>(self, cells: [C], first: Int, nodes: [Node]) -> Bool {
  every node: Node {
    nodes.count_of(node) == Int(@has(node) and has_cell(cells, first, node))
  }
}

// Whether a step to this level may offer this link. A short row is padded with links to its node.
pub spec fn Level.is_offer(self, link: Link) -> Bool {
  @depth > 0
    and @truth.is_at(@depth - 1, link.from)
    and (link.to == link.from or @truth.row(link.from).has(link.to))
}

// Whether a bitmap is empty, or has only nodes that are nearer than this level.
pub spec fn Level.may_skip(self, reached: [u64]) -> Bool {
  every node in 0..@truth.size() {
    if bitmap.holds(reached, node) { @truth.depth(node) < @depth }
  }
}

pub proof fn Level.best_fits(self, node: Node) {
  require @is_ready(), @truth.depth(node) <= @depth

  spec distance = max(@truth.depth(node), 0)
  claim node < @truth.size(), @layout.fits(distance, @truth.last_hop(node))
  claim @best(node) == @layout.packed(distance, @truth.last_hop(node)) > 0
}

pub proof fn Level.all_are_reached(self) {
  require @is_ready()
  claim every node in 0..@truth.size() {
    if @truth.depth(node) <= @depth { @best(node) > 0 }
  }
}

// No offer is better than the node's best cell, so the order of the offers doesn't matter.
pub proof fn Level.offer_is_sound(self, link: Link) {
  require @is_ready(), @is_offer(link)

  spec offered = @layout.packed(@depth, link)
  claim link.to < @truth.size(), @truth.depth(link.to) <= @depth, @layout.has_code(link)
  claim 0 < offered <= @best(link.to)
  claim if @has(link.to) and link.from == @truth.parent(link.to) { offered == @best(link.to) }

  if link.to != link.from { @truth.link_is_sound(link) }
  @best_fits(link.to)

  // The best cell is no further than the offer, and on a tie its parent is no higher.
  sheet.the_better_cell_is_greater(
    @layout,
    @depth,
    link,
    max(@truth.depth(link.to), 0),
    @truth.last_hop(link.to),
  )
}

// Each of a level's nodes is offered its best cell by its parent.
pub proof fn Level.parents_offer(self) {
  require @is_ready(), @depth > 0
  claim every node: Node {
    if @has(node) {
      @truth.is_at(@depth - 1, @truth.parent(node)) and @truth.row(@truth.parent(node)).has(node)
    }
  }
}

pub proof fn widening_keeps_the_best(truth: Truth, narrow: Layout, wide: Layout) {
  require wide.is_widened(narrow), has_codes(truth, narrow)
  claim has_codes(truth, wide)
  claim every node: Node {
    best_cell(truth, wide, node) == best_cell(truth, narrow, node) + wide.rise_over(narrow)
  } by {
    // Widening adds the same to every cell, so the best stays the best.
    sheet.all_cells_rise_alike(narrow, wide, max(truth.depth(node), 0), truth.last_hop(node))
  }
}

// Whether the cells hold the first levels, and nothing else but the avoided nodes.
pub spec fn is_finished<C: Word + Plain>(
  truth: Truth,
  layout: Layout,
  level_count: Int,
  cells: [C],
) -> Bool {
  cells.size >= truth.size() and every node in 0..truth.size() {
    if 0 <= truth.depth(node) < level_count {
      Node.of(node) is some(own)
        and layout.fits(truth.depth(node), truth.last_hop(own))
        and cells[node].bits() == layout.packed(truth.depth(node), truth.last_hop(own))
    } else {
      truth.depth(node) < 0 or cells[node].bits() == 0
    }
  }
}

pub proof fn Level.is_the_last<C: Word + Plain>(self, cells: [C]) {
  require @is_ready(), @is_full(cells, 0), cells.size >= @truth.size()
  claim is_finished(@truth, @layout, @depth + 1, cells)
}

// The cells still hold the earlier levels once this one's are cleared.
pub proof fn Level.is_left_out<C: Word + Plain>(self, cells: [C], cleared: [C]) {
  require @is_ready(), @is_full(cells, 0), cleared.size == cells.size >= @truth.size()
  require every at, cell in cells {
    cleared[at].bits() == if @layout.distance(cell.bits()) == u32(@depth) { 0 } else { cell.bits() }
  }

  claim is_finished(@truth, @layout, @depth, cleared)

  @is_the_last(cells)
  prove every node in 0..@truth.size() {
    if 0 <= @truth.depth(node) <= @depth {
      @layout.distance(cells[node].bits()) == u32(@truth.depth(node))
    }
  } by {
    if 0 <= @truth.depth(node) <= @depth {
      cell_tells_the_truth(@truth, @layout, @depth + 1, cells, Node(node), cells[node].bits())
    }
  }
}

// `cell` is the node's, once the avoided nodes' have been cleared.
pub proof fn cell_tells_the_truth<C: Word + Plain>(
  truth: Truth,
  layout: Layout,
  level_count: Int,
  cells: [C],
  node: Node,
  cell: u64,
) {
  require is_finished(truth, layout, level_count, cells), node < truth.size() < 1 << 32
  require cell == if truth.depth(node) < 0 { 0 } else { cells[node].bits() }
  claim layout.can_read(cell)
  claim truth.is_told_at(level_count, node, layout.distance(cell), layout.parent(node, cell))

  if 0 <= truth.depth(node) < level_count {
    sheet.a_cell_reads_back(layout, u32(truth.depth(node)), truth.last_hop(node), cell)
  }
}
