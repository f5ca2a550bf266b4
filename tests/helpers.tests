// The networks that several files of tests share.
import frontier { Graph, Link, Node }

pub fn links_of(pairs: [(Node, Node)]) -> List<Link> {
  pairs.map(((from, to)) => Link { from, to })
}

pub fn pairs_of(links: [Link]) -> List<(Node, Node)> { links.map(link => (link.from, link.to)) }

// Links each of these nodes but the last to the next.
pub fn chain(node_count: Size) -> List<Link> {
  List.filled_by(node_count - 1, at => Link { from: Node(at), to: Node(at + 1) })
}

pub fn town_links() -> List<Link> {
  links_of([(0, 1), (0, 2), (1, 3), (2, 3), (2, 4), (3, 5), (4, 5), (4, 6), (5, 7)])
}

// With 80 nodes, a step pulls when its frontier's nodes and links come to 5 or more. With 20,000,
// every step pushes, and a bounded search is small enough for the hash table.
pub fn town(node_count: Int = 80) -> Graph { Graph.directed(node_count, town_links()) }
