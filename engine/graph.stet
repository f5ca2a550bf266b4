// A network that can be followed both ways: outward along its links, and backward against them.
import parallel
import ./adjacency { Adjacency, RowKind, times_in_row }
import ./nearby { Nearby }
import ./node { Link, Node, NodeCount, max_node_count }

const survey_batch_size = 1 << 16

// A frontier's links needn't be counted while it would be small with this many for each node.
const short_row = 8

// Its nodes are numbered from 0. It never changes, so any number of searches can share it.
pub type Graph {
  pub readonly node_count: NodeCount,
  // The links that were given, repeats included. In an undirected graph, each counts once each way.
  pub readonly link_count: Size,
  // The most that the numbers at the two ends of a link differ by.
  internal readonly max_span: Node,
  incoming: Adjacency,
  // An undirected graph leaves these out, since they'd be the same as the incoming rows.
  outgoing: Adjacency?,
  // How many links leave a node after its first `short_row`, added up over all nodes.
  excess_link_count: Int,
  mean_row: Int,
  // The outgoing rows again, if the graph suits this form.
  internal readonly nearby: Nearby,
}
  claim @incoming.node_count() == @node_count,
    (@outgoing else @incoming).node_count() == @node_count
  claim @link_count == (@outgoing else @incoming).neighbors.size
  claim are_mirrored(@incoming, @outgoing else @incoming, @max_span)
  claim every node in 0..@node_count { @incoming.row(node).is_sorted() }
  claim @excess_link_count == (@outgoing else @incoming).excess(short_row, @node_count)
  claim @nearby.agrees_with(@outgoing else @incoming)

// Whether both sets of rows have the same links, none of which spans more than `max_span`.
spec fn are_mirrored(incoming: Adjacency, outgoing: Adjacency, max_span: Int) -> Bool {
  opaque

  every link: Link {
    has_entry(outgoing, link) == has_entry(incoming, link.reversed())
      and if has_entry(outgoing, link) { link.span() <= max_span }
  }
}

spec fn has_entry(rows: Adjacency, entry: Link) -> Bool {
  entry.from < rows.node_count() and rows.row(entry.from).has(entry.to)
}

pub type GraphError = bad_node_count(Int) | bad_link(index: Int, link: Link)

pub GraphError is Shown {
  fn text(self) -> LogLine {
    match self {
      :bad_node_count(count) => "a graph has 0 to {max_node_count} nodes, not {count}"
      :bad_link(index, link) =>
        "link {index}, from {link.from} to {link.to}, names a node that isn't in the graph"
    }
  }
}

// Builds a graph whose links each lead from `from` to `to`. They may come in any order.
pub fn Graph.directed(node_count: Int, links: [Link]) -> Graph fails GraphError {
  claim succeeds == is_network(node_count, links)
  claim if fails error { is_first_fault(error, node_count, links) }
  claim if succeeds {
    result.node_count == node_count and result.link_count == links.size
  }

  claim if succeeds {
    every link: Link { result.has_times(link, links.count_of(link)) }
  }

  build(node_count, links, is_directed: true)
}

// Builds a graph whose links each lead both ways. They may come in any order.
pub fn Graph.undirected(node_count: Int, links: [Link]) -> Graph fails GraphError {
  claim succeeds == is_network(node_count, links)
  claim if fails error { is_first_fault(error, node_count, links) }
  claim if succeeds {
    result.node_count == node_count and result.link_count == 2 * links.size
  }

  claim if succeeds {
    every link: Link {
      result.has_times(link, links.count_of(link) + links.count_of(link.reversed()))
    }
  }

  build(node_count, links, is_directed: false)
}

// Whether each end of a link lists the other just this many times.
pub spec fn Graph.has_times(self, link: Link, times: Int) -> Bool {
  (if link.from < @node_count { @successors(link.from).count_of(link.to) } else { 0 }) == times
    and (if link.to < @node_count { @predecessors(link.to).count_of(link.from) } else { 0 })
      == times
}

fn build(node_count: Int, links: [Link], is_directed: Bool) -> Graph fails GraphError {
  claim succeeds == is_network(node_count, links)
  claim if fails error { is_first_fault(error, node_count, links) }
  spec kind = if is_directed { RowKind.successors } else { RowKind.both }
  claim if succeeds {
    result.node_count == node_count and result.link_count == adjacency.entry_count(links.size, kind)
  }

  claim if succeeds {
    every link: Link { result.has_times(link, times_in_row(links, kind, link)) }
  }

  (count, max_span) = survey(node_count, links)
  incoming = if is_directed {
    Adjacency.new(count, links, :predecessors)
  } else {
    Adjacency.new(count, links, :both)
  }

  outgoing: Adjacency? = if is_directed { Adjacency.new(count, links, :successors) } else { none }
  prove every link: Link {
    if times_in_row(links, kind, link) > 0 { link.is_inside(count) and link.span() <= max_span }
  }

  prove every link: Link {
    (if link.from < count { (outgoing else incoming).row(link.from).count_of(link.to) } else { 0 })
      == times_in_row(links, kind, link)
  }

  prove every link: Link {
    (if link.to < count { incoming.row(link.to).count_of(link.from) } else { 0 })
      == times_in_row(links, kind, link)
  }

  prove are_mirrored(incoming, outgoing else incoming, max_span)
  link_count = incoming.neighbors.size
  excess_link_count = (outgoing else incoming).count_beyond(short_row)
  short_rows = Nearby.new(outgoing else incoming)
  mean_row = link_count.ceil_div(max(count, 1))
  Graph {
    node_count: count,
    link_count,
    max_span,
    incoming,
    outgoing,
    excess_link_count,
    mean_row,
    nearby: short_rows,
  }
}

// The nodes that link to this one, in ascending order, once for each link.
pub inline fn Graph.predecessors(self, node: Node) -> [Node] {
  require node < @node_count
  claim never panics
  claim result.is_sorted()

  @incoming.row(node)
}

// The nodes that this one links to, in no particular order, once for each link.
pub inline fn Graph.successors(self, node: Node) -> [Node] {
  require node < @node_count
  claim never panics

  @outgoing_rows().row(node)
}

// No set of `size` nodes has more links leaving it than this.
internal inline fn Graph.max_link_count(self, size: Int) -> Int {
  claim result == @link_bound(size, @node_count)

  short_row * size + @excess_link_count
}

// The same, for a set of the nodes below `end`.
internal spec fn Graph.link_bound(self, size: Int, end: Int) -> Int {
  short_row * size + @outgoing_rows().excess(short_row, end)
}

// A guess at how many links leave a set of `size` nodes.
internal inline fn Graph.usual_link_count(self, size: Int) -> Int { @mean_row * size }

internal inline fn Graph.incoming_rows(self) -> read Adjacency { @incoming }

internal inline fn Graph.outgoing_rows(self) -> read Adjacency {
  if @outgoing is some(rows) { rows } else { @incoming }
}

internal proof fn Graph.link_is_listed(self, link: Link) {
  spec is_outgoing = link.from < @node_count and @successors(link.from).has(link.to)
  claim is_outgoing == (link.to < @node_count and @predecessors(link.to).has(link.from))
  claim if is_outgoing { link.span() <= @max_span }
}

// Each link is in one row.
pub proof fn rows_add_up(graph: Graph) {
  claim links_from(graph, graph.node_count) == graph.link_count

  links_end_at_an_offset(graph, graph.node_count)
}

// How many links leave the nodes below `end`.
pub spec fn links_from(graph: Graph, end: Int) -> Int {
  require end <= graph.node_count
  decreases end

  if end <= 0 {
    0
  } else {
    links_from(graph, end - 1) + graph.successors(Node(end - 1)).size
  }
}

proof fn links_end_at_an_offset(graph: Graph, end: Int) {
  require 0 <= end <= graph.node_count
  claim links_from(graph, end) == graph.outgoing_rows().offset(end)
  decreases end

  if end > 0 { links_end_at_an_offset(graph, end - 1) }
}

// Checks the input, and returns the node count and the longest span of a link.
fn survey(node_count: Int, links: [Link]) -> (NodeCount, Node) fails GraphError {
  claim succeeds == is_network(node_count, links)
  claim if fails error { is_first_fault(error, node_count, links) }
  claim if succeeds {
    result.0 == node_count and every link in links { link.span() <= result.1 }
  }

  count = NodeCount.of(node_count) else fail :bad_node_count(node_count)
  batches = parallel.filled_by(links.size.ceil_div(survey_batch_size), batch => {
    extremes(links, batch * survey_batch_size, min((batch + 1) * survey_batch_size, links.size))
  })

  var max_span: Node = 0
  for batch, (highest, span) in batches {
    invariant every at in 0..min(batch * survey_batch_size, links.size) {
      links[at].is_inside(count) and links[at].span() <= max_span
    }

    if highest >= count and links.find_where(link => not link.is_inside(count)) is some(index) {
      fail :bad_link(index, links[index])
    }

    max_span = max(max_span, span)
  }

  (count, max_span)
}

// The highest node and the longest span, of the links from `low` up to `high`.
simd fn extremes(links: [Link], low: Size, high: Size) -> (Node, Node) {
  require high <= links.size
  claim every at in low..high { links[at].from <= result.0 and links[at].to <= result.0 }
  claim every at in low..high { links[at].span() <= result.1 }

  var highest: Node = 0, max_span: Node = 0
  for at in low..high {
    link = links[at]
    highest = max(highest, max(link.from, link.to))
    max_span = max(max_span, link.span())
  }

  (highest, max_span)
}

spec fn is_network(node_count: Int, links: [Link]) -> Bool {
  0 <= node_count < 1 << 32
    and every link in links { link.from < node_count and link.to < node_count }
}

spec fn is_first_fault(error: GraphError, node_count: Int, links: [Link]) -> Bool {
  match error {
    :bad_node_count(count) => count == node_count and not is_network(node_count, [])
    :bad_link(index, link) => 0 <= index < links.size
      and link == links[index]
      and is_network(node_count, links[..index])
      and not is_network(node_count, [link])
  }
}
