// A network that can be followed both ways: outward along its links, and backward against them.
import parallel
import ./adjacency { Adjacency }
import ./nearby { Steps }
import ./node { Link, Node, NodeCount, max_node_count }

const survey_batch_size = 1 << 16

const short_row = 8

// Its nodes are numbered from 0. It never changes, so any number of searches can share it.
pub type Graph {
  pub readonly node_count: NodeCount,
  // The links that were given, repeats included. In an undirected graph, each counts once each way.
  pub readonly link_count: Size,
  // The most that the numbers at the two ends of a link differ by.
  internal readonly max_span: Node,
  incoming: Adjacency,
  // An undirected graph leaves these out, since they'd be the same as the incoming rows.
  outgoing: Adjacency?,
  // How many links leave a node after its first `short_row`, added up over all nodes.
  excess_link_count: Int,
  mean_row: Int,
  // The outgoing rows again, in a form that suits some graphs. For the others it's empty.
  internal readonly steps: List<Steps>,
}
  tested claim is_sound(@node_count, @link_count, @incoming, @outgoing else @incoming)

pub type GraphError = bad_node_count(Int) | bad_link(index: Int, link: Link)

pub GraphError is Shown {
  fn text(self) -> LogLine {
    match self {
      :bad_node_count(count) => "a graph has 0 to {max_node_count} nodes, not {count}"
      :bad_link(index, link) =>
        "link {index}, from {link.from} to {link.to}, names a node that isn't in the graph"
    }
  }
}

// Builds a graph whose links each lead from `from` to `to`. They may come in any order.
pub fn Graph.directed(node_count: Int, links: [Link]) -> Graph fails GraphError {
  tested claim succeeds == is_network(node_count, links)

  build(node_count, links, is_directed: true)
}

// Builds a graph whose links each lead both ways. They may come in any order.
pub fn Graph.undirected(node_count: Int, links: [Link]) -> Graph fails GraphError {
  tested claim succeeds == is_network(node_count, links)

  build(node_count, links, is_directed: false)
}

fn build(node_count: Int, links: [Link], is_directed: Bool) -> Graph fails GraphError {
  (count, max_span) = survey(node_count, links)
  incoming = if is_directed {
    Adjacency.new(count, links, :predecessors)
  } else {
    Adjacency.new(count, links, :both)
  }

  outgoing: Adjacency? = if is_directed { Adjacency.new(count, links, :successors) } else { none }
  link_count = incoming.neighbors.size
  excess_link_count = (outgoing else incoming).count_beyond(short_row)
  steps = nearby.steps_of(outgoing else incoming)
  mean_row = link_count.ceil_div(max(count, 1))
  Graph {
    node_count: count,
    link_count,
    max_span,
    incoming,
    outgoing,
    excess_link_count,
    mean_row,
    steps,
  }
}

// The nodes that link to this one, in ascending order, once for each link.
pub inline fn Graph.predecessors(self, node: Node) -> [Node] {
  require node < @node_count

  @incoming.row(node)
}

// The nodes that this one links to, in no particular order, once for each link.
pub inline fn Graph.successors(self, node: Node) -> [Node] {
  require node < @node_count

  @outgoing_rows().row(node)
}

// No set of `size` nodes has more links leaving it than this.
internal inline fn Graph.max_link_count(self, size: Int) -> Int {
  short_row * size + @excess_link_count
}

// A guess at how many links leave a set of `size` nodes.
internal inline fn Graph.usual_link_count(self, size: Int) -> Int { @mean_row * size }

internal inline fn Graph.incoming_rows(self) -> read Adjacency { @incoming }

internal inline fn Graph.outgoing_rows(self) -> read Adjacency {
  if @outgoing is some(rows) { rows } else { @incoming }
}

// Checks the input, and returns the node count and the longest span of a link.
fn survey(node_count: Int, links: [Link]) -> (NodeCount, Node) fails GraphError {
  count = NodeCount.of(node_count) else fail :bad_node_count(node_count)
  var max_span: Node = 0
  for batch, (highest, span) in parallel.map(links.chunks(survey_batch_size).list(), extremes) {
    if highest >= count {
      for index in batch * survey_batch_size..links.size {
        if max(links[index].from, links[index].to) >= count { fail :bad_link(index, links[index]) }
      }
    }

    max_span = max(max_span, span)
  }

  (count, max_span)
}

// The highest node and the longest span.
simd fn extremes(links: [Link]) -> (Node, Node) {
  var highest: Node = 0, max_span: Node = 0
  for link in links {
    high = max(link.from, link.to)
    highest = max(highest, high)
    max_span = max(max_span, high - min(link.from, link.to))
  }

  (highest, max_span)
}

spec fn is_network(node_count: Int, links: [Link]) -> Bool {
  0 <= node_count < 1 << 32
    and every link in links { link.from < node_count and link.to < node_count }
}

// Both sets of rows have the same links, and the incoming ones are in order.
spec fn is_sound(
  node_count: Int,
  link_count: Int,
  incoming: Adjacency,
  outgoing: Adjacency,
) -> Bool {
  incoming.has_shape(node_count, link_count)
    and outgoing.has_shape(node_count, link_count)
    and every node in 0..node_count {
      incoming.row(node).is_sorted()
        and (every from in incoming.row(node) { outgoing.row(from).has(Node(node)) })
        and every to in outgoing.row(node) { incoming.row(to).has(Node(node)) }
    }
}
