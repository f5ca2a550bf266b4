// Why few steps pull: each pull's frontier has a 20th of the graph, and frontiers don't overlap.
import /engine/direction { Direction }
import /engine/graph { Graph, links_from, rows_add_up }
import /engine/node { Node }
import /engine/rules { is_within }

pub proof fn at_most_20_pull(graph: Graph, distances: [u32?], ways: [Direction]) {
  require distances.size == graph.node_count, rules.go_the_right_way(ways, graph, none, distances)
  require if ways.size > 0 { graph.node_count > 0 }
  claim ways.count_of(:pull) <= 20

  pulls_are_paid_for(graph, distances, ways)
  levels_share_the_work(graph, distances, ways.size, graph.node_count)
  rows_add_up(graph)
}

// Counts the nodes below `end` that are nearer than `hops`, and the links that leave them.
spec fn work_within(graph: Graph, distances: [u32?], hops: Int, end: Int) -> Int {
  require end <= graph.node_count, distances.size == graph.node_count
  decreases end
  claim result >= 0

  if end <= 0 { return 0 }
  work_within(graph, distances, hops, end - 1)
    + if is_within(distances[end - 1], hops - 1) {
      1 + graph.successors(Node(end - 1)).size
    } else {
      0
    }
}

proof fn levels_share_the_work(graph: Graph, distances: [u32?], hops: Int, end: Int) {
  require 0 <= end <= graph.node_count, distances.size == graph.node_count
  claim work_within(graph, distances, hops, end) <= end + links_from(graph, end)
  claim work_within(graph, distances, hops + 1, end)
    == work_within(graph, distances, hops, end) + rules.work_below(graph, distances, hops, end)
  decreases end

  if end > 0 { levels_share_the_work(graph, distances, hops, end - 1) }
}

proof fn pulls_are_paid_for(graph: Graph, distances: [u32?], ways: [Direction]) {
  require distances.size == graph.node_count
  require every hops, way in ways {
    way == rules.way_for(graph, rules.work_below(graph, distances, hops, graph.node_count))
  }

  claim ways.count_of(:pull) * (graph.node_count + graph.link_count)
    <= 20 * work_within(graph, distances, ways.size, graph.node_count)

  if ways.size > 0 {
    pulls_are_paid_for(graph, distances, ways[..ways.size - 1])
    levels_share_the_work(graph, distances, ways.size - 1, graph.node_count)
  }
}
