// What follows for any answer that meets the condition in engine/rules.stet, as the search's do.
import ./engine/node { Node }
import ./engine/rules { is_at, is_path, is_right }

// A node that any path leads to has a distance, and it's no more than that path's hops.
pub proof fn no_path_is_shorter(
  into: [List<Node>],
  starts: [Node],
  distances: [u32?],
  parents: [Node?],
  path: [Node],
) {
  require is_right(into, starts, distances, parents), is_path(into, starts, path)
  claim distances[path[path.size - 1]] is some(hops) and hops <= path.size - 1

  if path.size > 1 {
    no_path_is_shorter(into, starts, distances, parents, path[..path.size - 1])
  }
}

// Going back from a node through as many parents as its distance gives a real path from a start.
pub proof fn parents_make_a_path(
  into: [List<Node>],
  starts: [Node],
  distances: [u32?],
  parents: [Node?],
  path: [Node],
) {
  require is_right(into, starts, distances, parents)
  require path.size > 0, path[path.size - 1] < into.size
  require is_at(distances[path[path.size - 1]], path.size - 1)
  require every at in 1..path.size { path[at] < into.size and parents[path[at]] == path[at - 1] }
  claim is_path(into, starts, path)

  if path.size > 1 {
    parents_make_a_path(into, starts, distances, parents, path[..path.size - 1])
  }
}

// So two searches that are both right can't differ, whatever their threads and directions.
pub proof fn only_one_answer_is_right(
  into: [List<Node>],
  starts: [Node],
  distances: [u32?],
  parents: [Node?],
  other_distances: [u32?],
  other_parents: [Node?],
) {
  require is_right(into, starts, distances, parents)
  require is_right(into, starts, other_distances, other_parents)
  claim distances == other_distances and parents == other_parents

  levels_agree(into, starts, distances, parents, other_distances, other_parents, 1 << 32)
}

proof fn levels_agree(
  into: [List<Node>],
  starts: [Node],
  distances: [u32?],
  parents: [Node?],
  other_distances: [u32?],
  other_parents: [Node?],
  limit: Int,
) {
  require is_right(into, starts, distances, parents)
  require is_right(into, starts, other_distances, other_parents)
  claim every node in 0..into.size {
    if is_within(distances[node], limit) or is_within(other_distances[node], limit) {
      distances[node] == other_distances[node]
    }
  }

  if limit > 0 {
    levels_agree(into, starts, distances, parents, other_distances, other_parents, limit - 1)
  }
}

spec fn is_within(distance: u32?, limit: Int) -> Bool { distance is some(hops) and hops <= limit }
