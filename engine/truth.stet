// The right answer to a search, for proofs to compare the search with. Nothing here is built.
import ./graph { Graph }
import ./node { Link, Node }
import ./rules

// A node's *depth* is its distance, or the number of nodes if no start leads to it. An avoided
// node's is -1, since the search treats it as reached before it begins. Starts and avoided nodes
// are their own parents. Hop limits, caps and targets change no depth, only where the search stops.
pub spec data Truth { rows: List<List<Node>>, depths: List<Int>, parents: List<Node> }

pub spec fn Truth.size(self) -> Int { @rows.size }

pub spec fn Truth.depth(self, node: Int) -> Int {
  if node < @size() { @depths.get(node) else @size() } else { @size() }
}

pub spec fn Truth.parent(self, node: Int) -> Node { @parents.get(node) else 0 }

pub spec fn Truth.row(self, node: Int) -> [Node] { @rows.get(node) else [] }

// The link from a node's parent.
pub spec fn Truth.last_hop(self, node: Node) -> Link { Link { from: @parent(node), to: node } }

pub spec fn Truth.is_sound(self) -> Bool {
  opaque

  @depths.size == @size() and @size() < 1 << 32 and every node in 0..@size() {
    @is_sound_at(Node(node)) and every to in @row(node) { @has_no_shortcut(Node(node), to) }
  }
}

pub spec fn Truth.is_sound_at(self, node: Node) -> Bool {
  depth = @depth(node)
  parent = @parent(node)
  -1 <= depth <= @size()
    and (if depth <= 0 { parent == node })
    and if 0 < depth < @size() { @row(parent).has(node) and @depth(parent) == depth - 1 }
}

pub spec fn Truth.has_no_shortcut(self, from: Node, to: Node) -> Bool {
  to < @size()
    and if @depth(from) >= 0 {
      @depth(to) <= @depth(from) + 1
        and if @depth(from) + 1 == @depth(to) < @size() { @parent(to) <= from }
    }
}

pub spec fn Truth.is_of(self, graph: Graph) -> Bool {
  @is_sound()
    and @size() == graph.node_count
    and every node in 0..graph.node_count { @row(node) == graph.successors(Node(node)) }
}

pub spec fn Truth.starts_at(self, starts: [Node]) -> Bool {
  every node in 0..@size() {
    (@depth(node) == 0) == (starts.has(Node(node)) and @depth(node) >= 0)
  }
}

pub spec fn Truth.avoids(self, avoided: [Node]) -> Bool {
  every node: Node { avoided.has(node) == (@depth(node) < 0) }
}

pub spec fn truth_of(graph: Graph, starts: [Node], avoided: [Node]) -> Truth {
  opaque

  nodes = range_list(0, graph.node_count)
  rows = nodes.map(node => graph.successors(Node(node)))
  depths = depths_up_to(rows, starts, avoided, graph.node_count)
  Truth { rows, depths, parents: nodes.map(node => lowest_parent(rows, depths, Node(node))) }
}

// Each node's distance, or `limit` if that's less.
spec fn depths_up_to(rows: [List<Node>], starts: [Node], avoided: [Node], limit: Int) -> [Int] {
  require rows.size < 1 << 32
  decreases limit
  claim result.size == rows.size

  if limit <= 0 {
    return range_list(0, rows.size).map(node => if avoided.has(Node(node)) { -1 } else { 0 })
  }

  known = depths_up_to(rows, starts, avoided, limit - 1)
  range_list(0, rows.size).map(node => {
    is_found = if limit == 1 {
      starts.has(Node(node))
    } else {
      is_led_to(rows, known, limit - 2, Node(node))
    }

    if known[node] < limit - 1 or is_found { known[node] } else { limit }
  })
}

spec fn is_led_to(rows: [List<Node>], depths: [Int], depth: Int, node: Node) -> Bool {
  any from, row in rows { depths.get(from) == depth and row.has(node) }
}

spec fn lowest_parent(rows: [List<Node>], depths: [Int], node: Node) -> Node {
  require node < rows.size, rows.size == depths.size, rows.size < 1 << 32

  if depths[node] <= 0 { return node }
  found = range_list(0, rows.size)
    .find_where(from => depths[from] == depths[node] - 1 and rows[from].has(node))
  Node(found else Int(node))
}

proof fn depths_are_sound(rows: [List<Node>], starts: [Node], avoided: [Node], limit: Int) {
  require rows.size < 1 << 32, limit >= 0

  spec depths = depths_up_to(rows, starts, avoided, limit)
  claim every node, depth in depths {
    -1 <= depth <= limit
      and (depth < 0) == avoided.has(Node(node))
      and (if limit > 0 { (depth == 0) == (starts.has(Node(node)) and depth >= 0) })
      and if 0 < depth < limit { is_led_to(rows, depths, depth - 1, Node(node)) }
  }

  claim every from, row in rows {
    every to in row {
      if to < rows.size and depths[from] >= 0 { depths[to] <= depths[from] + 1 }
    }
  }

  if limit > 0 { depths_are_sound(rows, starts, avoided, limit - 1) }
}

// Every search has a right answer.
pub proof fn truth_exists(graph: Graph, starts: [Node], avoided: [Node]) {
  require every node in avoided { node < graph.node_count }

  spec truth = truth_of(graph, starts, avoided)
  claim truth.is_of(graph), truth.starts_at(starts), truth.avoids(avoided)

  depths_are_sound(truth.rows, starts, avoided, graph.node_count)
  prove every node in 0..truth.size() {
    truth.parent(node) == lowest_parent(truth.rows, truth.depths, Node(node))
  }

  prove every node in 0..truth.size() { truth.is_sound_at(Node(node)) }
  prove every node in 0..truth.size() {
    every to in truth.row(node) { truth.has_no_shortcut(Node(node), to) }
  } by {
    graph.link_is_listed(Link { from: Node(node), to })
  }
}

pub proof fn Truth.node_is_sound(self, node: Node) {
  require @is_sound()
  claim @size() < 1 << 32
  claim if node < @size() { @is_sound_at(node) } else { @depth(node) == @size() }
}

pub proof fn Truth.link_is_sound(self, link: Link) {
  require @is_sound(), @row(link.from).has(link.to)
  claim link.from < @size() and @has_no_shortcut(link.from, link.to)
}

// A level is measured by its nodes, or by the links that leave them.
pub type Measure = nodes | links

pub spec fn Truth.weight(self, measure: Measure, node: Int) -> Int {
  claim result >= 0

  if measure is :nodes { 1 } else { @row(node).size }
}

// The measure of a level's nodes below `end`.
pub spec fn Truth.total_below(self, measure: Measure, level: Int, end: Int) -> Int {
  decreases end
  claim result >= 0

  if end <= 0 { return 0 }
  is_in = end <= @size() and @depth(end - 1) == level
  @total_below(measure, level, end - 1) + if is_in { @weight(measure, end - 1) } else { 0 }
}

pub spec fn Truth.total(self, measure: Measure, level: Int) -> Int {
  @total_below(measure, level, @size())
}

pub spec fn Truth.is_at(self, level: Int, node: Int) -> Bool {
  0 <= node < @size() and @depth(node) == level
}

pub proof fn Truth.total_rises(self, measure: Measure, level: Int, low: Int, high: Int) {
  require low <= high
  claim @total_below(measure, level, low) <= @total_below(measure, level, high)
  decreases high - low

  if low < high { @total_rises(measure, level, low, high - 1) }
}

pub proof fn Truth.node_is_counted(self, level: Int, node: Int) {
  require @is_at(level, node)
  claim @total(:nodes, level) > 0
}

pub proof fn Truth.total_skips(self, measure: Measure, level: Int, low: Int, high: Int) {
  require low <= high, every node in low..high { not @is_at(level, node) }
  claim @total_below(measure, level, low) == @total_below(measure, level, high)
  decreases high - low

  if low < high { @total_skips(measure, level, low, high - 1) }
}

// Whether `nodes` has each of a level's nodes from `low` up to `high` once, and no others.
pub spec fn Truth.is_listed(self, nodes: [Node], level: Int, low: Int, high: Int) -> Bool {
  every node: Node {
    nodes.count_of(node) == Int(low <= node < high and @is_at(level, node))
  }
}

pub spec fn Truth.weight_of(self, measure: Measure, nodes: [Node]) -> Int {
  claim if measure is :nodes { result == nodes.size }
  claim result == nodes.sum(node => @weight(measure, node))

  last = nodes.last() else return 0
  @weight_of(measure, nodes[..nodes.size - 1]) + @weight(measure, last)
}

spec fn Truth.weight_below(self, measure: Measure, nodes: [Node], end: Int) -> Int {
  claim result <= @weight_of(measure, nodes)
  claim if end <= 0 { result == 0 }
  claim if end >= 1 << 32 { result == @weight_of(measure, nodes) }

  last = nodes.last() else return 0
  @weight_below(measure, nodes[..nodes.size - 1], end)
    + if last < end { @weight(measure, last) } else { 0 }
}

proof fn Truth.weight_adds_a_node(self, measure: Measure, nodes: [Node], node: Node) {
  claim @weight_below(measure, nodes, node + 1)
    == @weight_below(measure, nodes, node) + nodes.count_of(node) * @weight(measure, node)

  if nodes.size > 0 { @weight_adds_a_node(measure, nodes[..nodes.size - 1], node) }
}

proof fn Truth.listed_below(
  self,
  measure: Measure,
  nodes: [Node],
  level: Int,
  low: Int,
  high: Int,
  end: Int,
) {
  require @is_listed(nodes, level, low, high), 0 <= low <= high, 0 <= end <= 1 << 32
  claim @weight_below(measure, nodes, end)
    == @total_below(measure, level, max(low, min(high, end))) - @total_below(measure, level, low)
  decreases end

  if end > 0 {
    @listed_below(measure, nodes, level, low, high, end - 1)
    @weight_adds_a_node(measure, nodes, Node(end - 1))
  }
}

pub proof fn Truth.list_has_the_total(
  self,
  measure: Measure,
  nodes: [Node],
  level: Int,
  low: Int,
  high: Int,
) {
  require @is_listed(nodes, level, low, high), 0 <= low <= high, @size() < 1 << 32
  claim @weight_of(measure, nodes)
    == @total_below(measure, level, high) - @total_below(measure, level, low)

  @listed_below(measure, nodes, level, low, high, 1 << 32)
}

// A list that has all of a level's nodes is no shorter than the level.
pub proof fn Truth.list_bounds_the_total(self, nodes: [Node], level: Int, end: Int) {
  require 0 <= end <= @size() < 1 << 32
  require every node: Node {
    if @is_at(level, node) { nodes.has(node) }
  }

  claim @total_below(:nodes, level, end) <= @weight_below(:nodes, nodes, end) <= nodes.size
  decreases end

  if end > 0 {
    @list_bounds_the_total(nodes, level, end - 1)
    @weight_adds_a_node(:nodes, nodes, Node(end - 1))
  }
}

// A list of some of a level's nodes, with no repeats, is no longer than the level.
pub proof fn Truth.total_bounds_the_list(self, nodes: [Node], level: Int, end: Int) {
  require 0 <= end <= 1 << 32
  require every node: Node { nodes.count_of(node) <= Int(@is_at(level, node)) }
  claim @weight_below(:nodes, nodes, end) <= @total_below(:nodes, level, min(end, @size()))
  decreases end

  if end > 0 {
    @total_bounds_the_list(nodes, level, end - 1)
    @weight_adds_a_node(:nodes, nodes, Node(end - 1))
  }
}

// The bound that lets a step skip counting its links.
pub proof fn Truth.links_are_bounded(self, graph: Graph, level: Int, end: Int) {
  require @is_of(graph), 0 <= end <= graph.node_count
  claim @total_below(:links, level, end) <= graph.link_bound(@total_below(:nodes, level, end), end)
  decreases end

  if end > 0 { @links_are_bounded(graph, level, end - 1) }
}

// How many nodes below `end` are at this depth or beyond.
pub spec fn Truth.count_from(self, depth: Int, end: Int) -> Int {
  decreases end
  claim result >= 0
  claim (result == 0) == every node in 0..end { @depth(node) < depth }

  if end <= 0 { 0 } else { @count_from(depth, end - 1) + Int(@depth(end - 1) >= depth) }
}

pub proof fn Truth.levels_use_up_the_nodes(self, depth: Int, end: Int) {
  require @is_sound(), 0 <= end <= @size()
  claim @count_from(-1, end) == end
  claim @count_from(depth, end) == @count_from(depth + 1, end) + @total_below(:nodes, depth, end)
  decreases end

  if end > 0 { @levels_use_up_the_nodes(depth, end - 1) }
}

// No start leads past an empty level.
pub proof fn Truth.nothing_lies_beyond(self, depth: Int, node: Node) {
  require @is_sound(), depth >= 0, @total(:nodes, depth) == 0
  claim @depth(node) < depth or @depth(node) == @size()
  decreases @depth(node)

  if depth < @depth(node) < @size() { @nothing_lies_beyond(depth, @parent(node)) }
}

// Whether these are the distances and parents of its first levels, as a caller sees them.
pub spec fn Truth.is_told(self, level_count: Int, distances: [u32?], parents: [Node?]) -> Bool {
  0 <= level_count <= @size()
    and distances.size == @size()
    and parents.size == @size()
    and every node in 0..@size() {
      @is_told_at(level_count, node, distances[node], parents[node])
    }
}

pub spec fn Truth.is_told_at(
  self,
  level_count: Int,
  node: Int,
  distance: u32?,
  parent: Node?,
) -> Bool {
  depth = @depth(node)
  (if 0 <= depth < level_count { rules.is_at(distance, depth) } else { distance is none })
    and if 0 < depth < level_count { parent == @parent(node) } else { parent is none }
}

pub spec fn Truth.has_any_at(self, level: Int, nodes: [Node]) -> Bool {
  any node in nodes { @is_at(level, node) }
}

// Whether it has just this many levels.
pub spec fn Truth.ends_at(self, level_count: Int) -> Bool {
  0 <= level_count <= @size() and every node in 0..@size() {
    @depth(node) < level_count or (@depth(node) == @size() and level_count < @size())
  }
}

pub proof fn Truth.ends_at_an_empty_level(self, depth: Int) {
  require @is_sound(),
    0 <= depth <= @size(),
    @count_from(depth, @size()) == 0 or (depth < @size() and @total(:nodes, depth) == 0)
  claim @ends_at(depth)

  if @total(:nodes, depth) == 0 {
    prove every node in 0..@size() { @depth(node) < depth or @depth(node) == @size() } by {
      @nothing_lies_beyond(depth, Node(node))
    }
  }
}

pub proof fn Truth.levels_are_shortest(
  self,
  graph: Graph,
  starts: [Node],
  avoided: [Node],
  level_count: Int,
  kept_steps: Int,
  distances: [u32?],
  parents: [Node?],
) {
  spec into = rules.predecessors_in(graph)

  require @is_of(graph),
    @starts_at(starts),
    @avoids(avoided),
    @is_told(level_count, distances, parents)
  require kept_steps == level_count - 1 or (kept_steps >= 0 and @ends_at(level_count))

  claim rules.are_shortest_within(into, starts, avoided, kept_steps, distances, parents)

  prove every node in 0..@size() {
    every from in into[node] { from < @size() and @has_no_shortcut(from, Node(node)) }
  } by {
    graph.link_is_listed(Link { from, to: Node(node) })
  }

  prove every node in 0..@size() {
    if 0 < @depth(node) < @size() { into[node].has(@parent(node)) }
  } by {
    graph.link_is_listed(@last_hop(Node(node)))
  }
}

pub proof fn Truth.next_is_counted(
  self,
  graph: Graph,
  starts: [Node],
  avoided: [Node],
  level_count: Int,
  distances: [u32?],
  parents: [Node?],
  end: Int,
) {
  spec into = rules.predecessors_in(graph)

  require @is_of(graph), @starts_at(starts), @avoids(avoided)
  require @is_told(level_count, distances, parents), level_count < @size(), 0 <= end <= @size()

  claim rules.count_next(into, starts, avoided, level_count, distances, end)
    == @total_below(:nodes, level_count, end)

  decreases end

  if end > 0 {
    @next_is_counted(graph, starts, avoided, level_count, distances, parents, end - 1)
    node = Node(end - 1)
    @node_is_sound(node)
    graph.link_is_listed(@last_hop(node))
    prove every from in into[node] { from < @size() and @has_no_shortcut(from, node) } by {
      graph.link_is_listed(Link { from, to: node })
    }
  }
}

pub proof fn Truth.totals_are_counts(
  self,
  graph: Graph,
  level_count: Int,
  distances: [u32?],
  parents: [Node?],
  depth: Int,
  end: Int,
) {
  require @is_of(graph),
    @is_told(level_count, distances, parents),
    0 <= depth < level_count,
    0 <= end <= @size()
  claim @total_below(:nodes, depth, end) == distances[..end].count(each => rules.is_at(each, depth))
  claim @total_below(:nodes, depth, end) + @total_below(:links, depth, end)
    == rules.work_below(graph, distances, depth, end)
  decreases end

  if end > 0 {
    @totals_are_counts(graph, level_count, distances, parents, depth, end - 1)
  }
}
