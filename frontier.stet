// A parallel breadth-first search that switches between pushing outward and looking backward. It
// gives the same distances and parents on any number of threads.

pub module

import ./engine/answer as answers
import ./engine/graph as graphs
import ./engine/node as nodes
import ./engine/push { Pusher }
import ./engine/state { State }

pub type Node = nodes.Node
pub type NodeCount = nodes.NodeCount
pub type Link = nodes.Link
pub type Graph = graphs.Graph
pub type GraphError = graphs.GraphError
pub type Answer = answers.Answer

pub data BadStart { node: Node }

pub BadStart is Shown {
  fn text(self) -> LogLine { "the start {@node} isn't in the graph" }
}

// Finds how many hops each node is from the nearest start, and by what path.
pub fn search(graph: Graph, starts: [Node]) -> Answer fails BadStart {
  claim succeeds == every start in starts { start < graph.node_count }

  if starts.first_where(start => start >= graph.node_count) is some(node) { fail BadStart { node } }

  var state = State.new(graph, starts), pusher = Pusher.new()
  var level_sizes = List<Size>(), unreached_count = Int(graph.node_count)
  while not state.frontier.nodes.is_empty() {
    level_sizes.push(state.frontier.nodes.size)
    unreached_count -= state.frontier.nodes.size
    if unreached_count == 0 { break }
    pusher.step(graph, edit state)
  }

  answers.new(take state.visits, level_sizes)
}
