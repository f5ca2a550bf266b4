// A parallel breadth-first search that switches between pushing outward and looking backward. It
// gives the same distances and parents on any number of threads.

pub module

import ./engine/answer as answers
import ./engine/bounds as bounding
import ./engine/direction
import ./engine/graph as graphs
import ./engine/local
import ./engine/node as nodes
import ./engine/rules
import ./engine/walk

pub type Node = nodes.Node
pub type NodeCount = nodes.NodeCount
pub type Link = nodes.Link
pub type Graph = graphs.Graph
pub type GraphError = graphs.GraphError
pub type Direction = direction.Direction
pub type Answer = answers.Answer
pub type Bounds = bounding.Bounds
pub type HopLimit = bounding.HopLimit
pub type NodeCap = bounding.NodeCap
pub type Ending = bounding.Ending

pub data BadStart { node: Node }

pub BadStart is Shown {
  fn text(self) -> LogLine { "the start {@node} isn't in the graph" }
}

// A node that isn't in the graph, and the list that it was in.
pub type SearchError = bad_start(Node) | bad_target(Node) | bad_avoided(Node)

pub SearchError is Shown {
  fn text(self) -> LogLine {
    match self {
      :bad_start(node) => "the start {node} isn't in the graph"
      :bad_target(node) => "the target {node} isn't in the graph"
      :bad_avoided(node) => "the avoided node {node} isn't in the graph"
    }
  }
}

// Finds how many hops each node is from the nearest start, and by what path.
//
// Each step chooses its own direction, unless `only` names one for them all. That never changes a
// distance or a parent, but `:pull` may then read the whole graph for every level.
pub fn search(graph: Graph, starts: [Node], only: Direction? = none) -> Answer fails BadStart {
  claim succeeds == every start in starts { start < graph.node_count }
  claim if fails error { starts.has(error.node) and error.node >= graph.node_count }

  // For importers: their guards can rely on the node count only while it's quick to prove alone.
  claim if succeeds { result.node_count() == graph.node_count }
  claim if succeeds {
    rules.are_shortest(rules.predecessors_in(graph), starts, result.distances(), result.parents())
  }

  claim if succeeds {
    rules.are_level_sizes(result.level_sizes, result.distances())
  }

  claim if succeeds {
    rules.are_directions(
      result.directions,
      result.level_sizes.size,
      graph,
      only,
      result.distances(),
    )
  }

  claim if succeeds {
    result.ending is :nothing_left and result.nearest_target is none
  }

  if first_outside(graph, starts) is some(node) { fail BadStart { node } }

  walk.search(graph, starts, Bounds {}, only, none)
}

// The same search, but only as far as the bounds allow. Unless it's forced to pull, a small one
// costs about what it reaches and is given, and not the size of the graph.
//
// It reaches at most `max_nodes` nodes, counting the starts. A level that doesn't fit is left out
// whole.
pub fn search_within(
  graph: Graph,
  starts: [Node],
  bounds: Bounds,
  only: Direction? = none,
  // For importers: as a field of Bounds, this would break a pattern that lists all the fields.
  max_nodes: NodeCap? = none,
) -> Answer fails SearchError {
  claim succeeds == are_inside(graph, starts + bounds.targets + bounds.avoided)
  claim if fails error { is_first_fault(error, graph, starts, bounds) }

  // For importers: their guards can rely on the node count only while it's quick to prove alone.
  claim if succeeds { result.node_count() == graph.node_count }
  claim if succeeds {
    rules.is_right_answer(
      result,
      result.distances(),
      result.parents(),
      graph,
      starts,
      bounds,
      only,
      max_nodes,
    )
  }

  if first_outside(graph, starts) is some(node) { fail :bad_start(node) }
  if first_outside(graph, bounds.targets) is some(node) { fail :bad_target(node) }
  if first_outside(graph, bounds.avoided) is some(node) { fail :bad_avoided(node) }

  local.search(graph, starts, bounds, only, max_nodes, local.usual_max_work(graph))
    else walk.search(graph, starts, bounds, only, max_nodes)
}

fn first_outside(graph: Graph, list: [Node]) -> Node? {
  list.first_where(node => node >= graph.node_count)
}

spec fn are_inside(graph: Graph, list: [Node]) -> Bool {
  every node in list { node < graph.node_count }
}

spec fn is_first_fault(error: SearchError, graph: Graph, starts: [Node], bounds: Bounds) -> Bool {
  match error {
    :bad_start(node) => is_first_outside(node, graph, starts)
    :bad_target(node) => are_inside(graph, starts) and is_first_outside(node, graph, bounds.targets)
    :bad_avoided(node) => are_inside(graph, starts)
      and are_inside(graph, bounds.targets)
      and is_first_outside(node, graph, bounds.avoided)
  }
}

spec fn is_first_outside(node: Node, graph: Graph, list: [Node]) -> Bool {
  node >= graph.node_count
    and any at, each in list { each == node and are_inside(graph, list[..at]) }
}
