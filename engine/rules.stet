// All that makes an answer right: its distances and parents, its level sizes, its directions, its
// ending and its nearest target, in that order below. Nothing here is built.
//
// `search_within` is proved to meet `is_right_answer`, and `search` to meet `are_shortest`,
// `are_level_sizes` and `are_directions`. proved.stet shows that those mean what the spec says.
// These rules are kept apart from the code that they judge, however alike the two may look.
import ./answer { Answer }
import ./bounds { Bounds, Ending, NodeCap }
import ./direction { Direction }
import ./graph { Graph }
import ./node { Node }

// Whether all of a bounded search's answer is right. The distances and parents are its own.
pub spec fn is_right_answer(
  answer: Answer,
  distances: [u32?],
  parents: [Node?],
  graph: Graph,
  starts: [Node],
  bounds: Bounds,
  only: Direction?,
  max_nodes: NodeCap?,
) -> Bool {
  opaque

  into = predecessors_in(graph)
  sizes = answer.level_sizes
  listed_steps = answer.directions.size
  next_size = count_next(into, starts, bounds.avoided, sizes.size, distances, graph.node_count)
  are_shortest_within(into, starts, bounds.avoided, kept_step_count(answer), distances, parents)
    and are_level_sizes(sizes, distances)
    and go_the_right_way(answer.directions, graph, only, distances)
    and has_ended(answer.ending, sizes, next_size, listed_steps, bounds, max_nodes, distances)
    and is_nearest(answer.nearest_target, bounds.targets, distances)
}

// A step is *listed* if it's in `directions`, and *kept* if the answer has all the nodes that it
// found. Only a last step that found too much for the cap is listed and isn't kept.
pub spec fn kept_step_count(answer: Answer) -> Int {
  if answer.ending is :at_limit { answer.level_sizes.size - 1 } else { answer.directions.size }
}

// Every node's predecessors, which the terms below call `into`.
pub spec fn predecessors_in(graph: Graph) -> [List<Node>] {
  range_list(0, graph.node_count).map(node => graph.predecessors(Node(node)))
}

// Whether each node has the fewest hops from a start, and its lowest predecessor one level nearer.
// Item n of `into` lists the nodes that link to node n, in any order.
pub spec fn are_shortest(
  into: [List<Node>],
  starts: [Node],
  distances: [u32?],
  parents: [Node?],
) -> Bool {
  distances.size == into.size and parents.size == into.size and every node in 0..into.size {
    (every from in into[node] { from < into.size })
      and (distances[node] == 0) == starts.any(start => start == node)
      and has_no_shortcut(into[node], distances, distances[node])
      and has_lowest_parent(into[node], distances, distances[node], parents[node])
  }
}

// Like `are_shortest`, but for a search that avoids some nodes, and only follows the links that
// leave its first `kept_steps` levels. That's -1 if it had no room even for the starts.
pub spec fn are_shortest_within(
  into: [List<Node>],
  starts: [Node],
  avoided: [Node],
  kept_steps: Int,
  distances: [u32?],
  parents: [Node?],
) -> Bool {
  distances.size == into.size and parents.size == into.size and every node in 0..into.size {
    (every from in into[node] { from < into.size })
      and has_lowest_parent(into[node], distances, distances[node], parents[node])
      and if avoided.any(each => each == node) {
        distances[node] is none
      } else {
        (distances[node] == 0) == (kept_steps >= 0 and starts.any(start => start == node))
          and every from in into[node] {
            if distances[from] is some(near) and near < kept_steps {
              distances[node] is some(far) and far <= near + 1
            }
          }
      }
  }
}

spec fn has_no_shortcut(predecessors: [Node], distances: [u32?], distance: u32?) -> Bool {
  every from in predecessors {
    if distances[from] is some(near) { distance is some(far) and far <= near + 1 }
  }
}

spec fn has_lowest_parent(
  predecessors: [Node],
  distances: [u32?],
  distance: u32?,
  parent: Node?,
) -> Bool {
  if distance is some(far) and far > 0 {
    parent is some(chosen)
      and predecessors.has(chosen)
      and is_at(distances[chosen], far - 1)
      and every from in predecessors {
        if is_at(distances[from], far - 1) { chosen <= from }
      }
  } else {
    parent is none
  }
}

pub spec fn is_at(distance: u32?, hops: Int) -> Bool { distance is some(found) and found == hops }

pub spec fn is_within(distance: u32?, limit: Int) -> Bool {
  distance is some(hops) and hops <= limit
}

pub spec fn is_reached(distances: [u32?], node: Int) -> Bool {
  0 <= node < distances.size and distances[node] is not none
}

// Whether `path` begins at a start, and follows a link at every hop.
pub spec fn is_path(into: [List<Node>], starts: [Node], path: [Node]) -> Bool {
  path.size > 0
    and starts.has(path[0])
    and (every at in 0..path.size { path[at] < into.size })
    and every at in 1..path.size { into[path[at]].has(path[at - 1]) }
}

// Whether there's a size for each distance that some node has, which is how many nodes have it.
pub spec fn are_level_sizes(sizes: [Size], distances: [u32?]) -> Bool {
  (every hops, size in sizes {
    size > 0 and size == distances.count(each => is_at(each, hops))
  })
    and every distance in distances {
      if distance is some(hops) { hops < sizes.size }
    }
}

// Whether each level had a step, unless it reached the last node, and that went the right way.
pub spec fn are_directions(
  directions: [Direction],
  level_count: Int,
  graph: Graph,
  only: Direction?,
  distances: [u32?],
) -> Bool {
  is_all_reached = level_count > 0 and every distance in distances { distance is not none }
  directions.size == level_count - Int(is_all_reached)
    and go_the_right_way(directions, graph, only, distances)
}

pub spec fn go_the_right_way(
  directions: [Direction],
  graph: Graph,
  only: Direction?,
  distances: [u32?],
) -> Bool {
  every hops, way in directions {
    way == (only else way_for(graph, work_below(graph, distances, hops, graph.node_count)))
  }
}

// A step pulls if its frontier has a 20th of the graph's nodes and links.
pub spec fn way_for(graph: Graph, work: Int) -> Direction {
  if 20 * work >= graph.node_count + graph.link_count { :pull } else { :push }
}

// Counts the nodes below `end` that are at one distance, and the links that leave them.
pub spec fn work_below(graph: Graph, distances: [u32?], hops: Int, end: Int) -> Int {
  range_list(0, min(end, graph.node_count)).sum(node => {
    if node < distances.size and is_at(distances[node], hops) {
      1 + graph.successors(Node(node)).size
    } else {
      0
    }
  })
}

// Whether the search went on just as long as it should have, and says why it ended. The level
// after its last would have had `next_size` nodes.
pub spec fn has_ended(
  ending: Ending,
  level_sizes: [Size],
  next_size: Int,
  listed_steps: Int,
  bounds: Bounds,
  max_nodes: NodeCap?,
  distances: [u32?],
) -> Bool {
  level_count = level_sizes.size
  total = level_sizes.sum()
  last = level_count - 1
  has_target = any target in bounds.targets { is_reached(distances, target) }
  is_all_reached = every node, distance in distances {
    distance is not none or bounds.avoided.any(each => each == node)
  }

  reason = if level_count > 0 {
    reason_to_end(has_target, is_all_reached, bounds.max_hops == last or max_nodes == total)
  } else {
    none
  }

  is_next_too_large = max_nodes is some(cap) and total + next_size > cap
  last <= (bounds.max_hops else last)
    and total <= (max_nodes else total)
    and (every target in bounds.targets {
      if is_reached(distances, target) { is_at(distances[target], last) }
    })
    and ending == (reason else if is_next_too_large { :at_limit } else { :nothing_left })
    and listed_steps == level_count - Int(reason is not none)
}

// Why a search ends at a level, or none if it takes a step from there.
pub spec fn reason_to_end(has_target: Bool, is_all_reached: Bool, is_at_limit: Bool) -> Ending? {
  if has_target { return :found_target }
  if is_all_reached { return :nothing_left }
  if is_at_limit { :at_limit } else { none }
}

// Counts the nodes below `end` that would be in the level after the first `level_count`.
pub spec fn count_next(
  into: [List<Node>],
  starts: [Node],
  avoided: [Node],
  level_count: Int,
  distances: [u32?],
  end: Int,
) -> Int {
  decreases end
  claim result >= 0

  if end <= 0 { return 0 }
  count_next(into, starts, avoided, level_count, distances, end - 1)
    + Int(is_next(into, starts, avoided, level_count, distances, end - 1))
}

pub spec fn is_next(
  into: [List<Node>],
  starts: [Node],
  avoided: [Node],
  level_count: Int,
  distances: [u32?],
  node: Int,
) -> Bool {
  0 <= node < into.size
    and not is_reached(distances, node)
    and not avoided.any(each => each == node)
    and if level_count == 0 {
      starts.any(start => start == node)
    } else {
      any from in into[node] {
        from < distances.size and is_at(distances[from], level_count - 1)
      }
    }
}

// Whether it's the lowest target that was reached. `has_ended` says that they're all in one level.
pub spec fn is_nearest(nearest: Node?, targets: [Node], distances: [u32?]) -> Bool {
  (if nearest is some(chosen) { targets.has(chosen) and is_reached(distances, chosen) })
    and every target in targets {
      if is_reached(distances, target) { nearest is some(chosen) and chosen <= target }
    }
}
