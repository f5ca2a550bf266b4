// The rule for which way each step goes.

// A push follows the links that leave the frontier. A pull has each unreached node look backward
// for a predecessor in the frontier.
pub type Direction = push | pull

// A frontier is large once it's this fraction of the graph, counting both nodes and links.
const large_divisor = 20

// A pull may have to read the whole graph, so it's only chosen for a large frontier. Frontiers
// don't overlap, so few can be large, and a search takes linear time on a graph of any shape.
pub fn choose(
  graph_nodes: Size,
  graph_links: Size,
  frontier_nodes: Size,
  frontier_links: Size,
) -> Direction {
  // A pull never risks over 20 times the work of a push, and a push never does a 20th of the graph.
  claim match result {
    :pull => graph_nodes + graph_links <= 20 * (frontier_nodes + frontier_links)
    :push => 20 * (frontier_nodes + frontier_links) < graph_nodes + graph_links
  }

  if frontier_nodes + frontier_links >= large_size(graph_nodes, graph_links) {
    :pull
  } else {
    :push
  }
}

// The fewest nodes and links that make a frontier large.
pub inline fn large_size(graph_nodes: Size, graph_links: Size) -> Int {
  (graph_nodes + graph_links).ceil_div(large_divisor)
}

test choose {
  100, 900, 10, 39 => :push
  100, 900, 10, 40 => :pull
  100, 901, 10, 40 => :push
  100, 900, 1, 99  => :pull
}
