// Where a search has got to. Each step moves it on by one level.
import ./bitmap
import ./graph { Graph }
import ./node { Node }

// The nodes that were just reached, in no particular order, and how many links leave them.
pub data Frontier { nodes: List<Node> = [], link_count: Int = 0 }

pub fn Frontier.clear(edit self) {
  @nodes.clear()
  @link_count = 0
}

// No node may be in two of the parts.
pub fn Frontier.set_to_union(edit self, parts: [Frontier]) {
  @clear()
  @nodes.reserve(parts.sum(part => part.nodes.size))
  for part in parts {
    @nodes.extend(part.nodes)
    @link_count += part.link_count
  }
}

pub data State {
  // A bitmap of the frontier and all earlier levels. It's far smaller than the cells, so it stays
  // in the cache.
  reached: List<u64>,
  frontier: Frontier,
  // The frontier's distance.
  distance: u32,
}

pub fn State.new(graph: Graph, starts: [Node]) -> State {
  var reached = bitmap.new(graph.node_count), frontier = Frontier {}
  for start in starts {
    if bitmap.has(reached, start) { continue }
    bitmap.add(edit reached, start)
    frontier.nodes.push(start)
    frontier.link_count += graph.successors(start).size
  }

  State { reached, frontier, distance: 0 }
}
