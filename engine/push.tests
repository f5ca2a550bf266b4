import random
import ./pull
import ./visits { Layout, unreached }

test "batches are cut inside long rows, and pass over empty ones" {
  long = List.filled(7, Node(0))
  cuts = cut_evenly([long[..0], long[..], long[..0], long[..2], long[..1]], 3)
  expect cuts.map(cut => (cut.index, cut.offset)) == [(1, 0), (1, 3), (1, 6), (4, 0), (4, 1)]
}

fn in_order(take state: State) -> State {
  state.frontier.nodes.sort()
  state
}

// Each level starts from a different kind of step's result, so this also tries mixed directions.
test "a push, a push in batches and a pull all reach the same state" (seed: u32) {
  var rng = random.new(seed)
  node_count = 1 + rng.below(700)

  // Low nodes get most of the links, so that batches are cut inside their rows.
  links = List.filled_by(rng.below(8 * node_count), _ => {
    limit = 1 + rng.below(node_count)
    Link { from: Node(rng.below(limit)), to: Node(rng.below(node_count)) }
  })

  graph = Graph.directed(node_count, links)
  var state = State.new(graph, [Node(node_count - 1), 0])
  var cells = unreached(node_count, Layout.narrow(node_count, graph.max_span, 32))
  var lone_pusher = Pusher.new(links.size + 1), batch_pusher = Pusher.new(1 + rng.below(4))
  while not state.frontier.nodes.is_empty() {
    var results = List.filled(3, state)
    var marks = List.filled(3, cells)
    lone_pusher.step(graph, edit marks[0], edit results[0])
    batch_pusher.step(graph, edit marks[1], edit results[1])
    pull.step(graph, edit marks[2], edit results[2], 1 + rng.below(4))
    expect in_order(results[0]) == in_order(results[1])
    expect in_order(results[0]) == in_order(results[2])
    expect marks[0] == marks[1] and marks[0] == marks[2]

    cells = marks.remove(0)
    state = results.remove(rng.below(3))
    expect state.frontier.link_count == links.count(link => state.frontier.nodes.has(link.from))
  }
}
