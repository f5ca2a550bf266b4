// What makes an answer right, as a condition on each node and its predecessors. The search is
// tested against it, and proved.stet shows that it means what the spec says.
import ./node { Node }

// Item n of `into` lists the nodes that link to node n, in any order.
pub spec fn is_right(
  into: [List<Node>],
  starts: [Node],
  distances: [u32?],
  parents: [Node?],
) -> Bool {
  distances.size == into.size and parents.size == into.size and every node in 0..into.size {
    (every from in into[node] { from < into.size })
      and (distances[node] == 0) == starts.any(start => start == node)
      and has_no_shortcut(into[node], distances, distances[node])
      and has_lowest_parent(into[node], distances, distances[node], parents[node])
  }
}

spec fn has_no_shortcut(predecessors: [Node], distances: [u32?], distance: u32?) -> Bool {
  every from in predecessors {
    if distances[from] is some(near) { distance is some(far) and far <= near + 1 }
  }
}

spec fn has_lowest_parent(
  predecessors: [Node],
  distances: [u32?],
  distance: u32?,
  parent: Node?,
) -> Bool {
  if distance is some(far) and far > 0 {
    parent is some(chosen)
      and predecessors.has(chosen)
      and is_at(distances[chosen], far - 1)
      and every from in predecessors {
        if is_at(distances[from], far - 1) { chosen <= from }
      }
  } else {
    parent is none
  }
}

pub spec fn is_at(distance: u32?, hops: Int) -> Bool { distance is some(found) and found == hops }

// Whether `path` begins at a start, and follows a link at every hop.
pub spec fn is_path(into: [List<Node>], starts: [Node], path: [Node]) -> Bool {
  path.size > 0
    and starts.has(path[0])
    and (every at in 0..path.size { path[at] < into.size })
    and every at in 1..path.size { into[path[at]].has(path[at - 1]) }
}
