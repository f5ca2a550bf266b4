// The outward step, which follows every link that leaves the frontier.
import ./adjacency { Adjacency }
import ./answer { Visit }
import ./bitmap
import ./graph { Graph }
import ./node { Node }
import ./state { Frontier, State }

// Holds the step's buffers, so that a search of millions of levels doesn't allocate for each.
pub type Pusher { next: Frontier }

pub fn Pusher.new() -> Pusher { Pusher { next: Frontier {} } }

pub fn Pusher.step(edit self, graph: Graph, edit state: State) {
  outgoing = graph.outgoing_rows()
  state.level += 1
  @next.clear()
  for from in state.frontier.nodes {
    for to in outgoing.row(from) {
      if bitmap.has(state.reached, to) { continue }
      if offer_parent(edit state.visits[to], from, state.level) { @next.nodes.push(to) }
    }
  }

  settle(edit @next, outgoing, edit state.reached)
  swap(edit state.frontier, edit @next)
}

// Keeps the lowest parent that a new node is offered, so the order of the offers doesn't matter.
// Returns whether this offer was its first.
inline fn offer_parent(edit visit: Visit, parent: Node, level: u32) -> Bool {
  is_first = visit.level == 0
  visit = Visit { level, parent: if is_first { parent } else { min(visit.parent, parent) } }
  is_first
}

// Marks new nodes as reached, and counts their links. That has to wait until all the offers are in,
// since a node that's marked gets no more.
fn settle(edit found: Frontier, outgoing: Adjacency, edit reached: [u64]) {
  for node in found.nodes {
    bitmap.add(edit reached, node)
    found.link_count += outgoing.row(node).size
  }
}
