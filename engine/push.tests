import random
import ./sheet { unreached }
import ./truth { truth_of }

fn Pusher.sorted_nodes(self) -> List<Node> {
  (@nodes + @lanes.flat_map(lane => lane.nodes.flatten())).sorted()
}

test "a push, a push in lanes and a pull all reach the same state" (seed: u32) {
  var rng = random.new(seed)
  node_count = 1 + rng.below(700)

  // Low nodes get most of the links, so that the lanes are uneven.
  links = List.filled_by(rng.below(8 * node_count), _ => {
    limit = 1 + rng.below(node_count)
    Link { from: Node(rng.below(limit)), to: Node(rng.below(node_count)) }
  })

  graph = Graph.directed(node_count, links)
  blank = unreached(node_count, Layout.narrow(node_count, graph.max_span, 32))
  var state = copy blank
  starts = [Node(node_count - 1), 0]
  var starter = Pusher.new(graph, 1, proof_only(truth_of(graph, starts, [])))
  starter.begin(starts, edit state)
  var nodes = starter.sorted_nodes(), reached = List<u64>(), distance: u32 = 0
  var last_puller = Puller.new(starter.truth)
  while not nodes.is_empty() {
    var puller = Puller.new(starter.truth), pulled = copy state
    puller.resume(pulled.cells[..node_count])
    puller.step(graph, [], distance, edit pulled)
    next = puller.nodes_in(0, node_count, proof_only(distance + 1))
    expect puller.size == next.size
    link_count = puller.link_count(graph, Int.max_value(), proof_only(distance + 1))
    expect link_count == links.count(link => next.has(link.from))

    for min_shared_work in [1 << 30, 1 + rng.below(8)] {
      var pusher = Pusher.new(graph, min_shared_work, starter.truth), pushed = copy state
      if distance == 0 {
        pushed = copy blank
        pusher.begin(starts, edit pushed)
      } else {
        pusher.resume(graph, last_puller, proof_only(distance))
      }

      expect pusher.step(graph, distance, pusher.link_count(graph), reached, edit pushed)
        == nodes.size
      expect pusher.min_size <= next.size <= pusher.max_size
      pusher.deliver(graph, distance + 1, edit pushed)
      expect pushed == pulled and pusher.sorted_nodes() == next
      expect pusher.link_count(graph) == link_count
    }

    // The pushes get a bitmap from this level or an earlier one, or none.
    if rng.below(2) == 0 { reached = puller.reached }
    (state, nodes, last_puller) = (pulled, next, puller)
    distance += 1
  }
}
