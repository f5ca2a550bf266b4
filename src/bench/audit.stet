// Checks an answer against the links themselves, in one pass, so it suits graphs that are far too
// large for the plain version in the tests.
import frontier { Link, Node }

// Whether these are the right distances and parents, for a search from the one node `start`.
pub fn is_right(
  links: [Link],
  is_undirected: Bool,
  start: Node,
  distances: [u32?],
  parents: [Node?],
) -> Bool {
  var lowest = List<Node?>.filled(distances.size, none)
  for link in links {
    if not follow(link, distances, edit lowest) { return false }
    if is_undirected and not follow(link.reversed(), distances, edit lowest) { return false }
  }

  // Every node that was reached, apart from the start, has a predecessor one level nearer.
  for node, distance in distances {
    if node != start and distance is not none and lowest[node] is none { return false }
  }

  distances[start] == 0 and parents == lowest
}

// Returns false if the link is a shortcut, and otherwise notes it if it leads one level on.
fn follow(link: Link, distances: [u32?], edit lowest: [Node?]) -> Bool {
  near = Int(distances[link.from] else return true)
  far = Int(distances[link.to] else return false)
  if far == near + 1 {
    lowest[link.to] = min(link.from, lowest[link.to] else link.from)
  }

  far <= near + 1
}
