// The benchmark's bounded searches.
import frontier { Answer, Bounds, Graph, HopLimit, Node, NodeCap }
import random

const local_searches = 1000
const local_hops = 20
const local_avoided_count = 10

// Makes a thousand small searches, each of which avoids ten nodes and lists what it reached. A cap
// takes the place of their hop limit.
pub fn ask_local_questions(graph: Graph, max_nodes: NodeCap?) {
  max_hops: HopLimit? = if max_nodes is none { local_hops } else { none }
  var rng = random.new(3), reached_count = 0, digest: u32 = 0
  began = Clock.monotonic()
  for _ in 0..local_searches {
    start = Node(rng.below(graph.node_count))

    // Half of them are in the search's way, and the others are anywhere.
    avoided = List.filled_by(local_avoided_count, at => {
      if at % 2 == 0 { wander(graph, start, edit rng) } else { Node(rng.below(graph.node_count)) }
    })

    bounds = Bounds { max_hops, avoided: avoided.filter(node => node != start) }
    reached = frontier.search_within(graph, [start], bounds, none, max_nodes).reached()
    reached_count += reached.size
    digest = digest *% 31 +% digest_of(reached)
  }

  Log.line("searches {(Clock.monotonic() - began).ms()} ms")
  Console.print("{local_searches} searches reached {reached_count} nodes, digest {digest}")
}

fn wander(graph: Graph, start: Node, edit rng: random.Rng) -> Node {
  var node = start
  for _ in 0..3 * local_hops { node = rng.choice(graph.successors(node)) else break }

  node
}

pub fn digest_of(nodes: [Node]) -> u32 {
  var digest: u32 = 0
  for node in nodes { digest = digest *% 31 +% node }

  digest
}

// The targets are among the highest tenth of the nodes, and the avoided nodes are any but the
// first.
pub fn make_bounds(
  node_count: Size,
  max_hops: HopLimit?,
  target_count: Size,
  avoided_count: Size,
) -> Bounds {
  var rng = random.new(4)
  targets = List.filled_by(target_count, _ => Node(node_count - 1 - rng.below(node_count / 10 + 1)))
  avoided = List.filled_by(avoided_count, _ => Node(rng.below(node_count)))
  Bounds { max_hops, targets, avoided: avoided.filter(node => node != 0) }
}

// Whether `answer` is `full` cut off where the bounds say. `full` is the answer for the network
// without the avoided nodes.
pub fn is_cut_from(
  answer: Answer,
  full: Answer,
  bounds: Bounds,
  max_nodes: NodeCap? = none,
) -> Bool {
  var limit = bounds.max_hops else full.level_sizes.size, total = 0
  for hops, size in full.level_sizes {
    total += size
    if max_nodes is some(cap) and total > cap { limit = min(limit, hops - 1) }
  }

  nearest = bounds.targets
    .filter_map(target => full.distance(target).map(hops => (Int(hops), target)))
    .filter(((hops, _)) => hops <= limit)
    .min()
  last = min(nearest?.0 else limit, full.level_sizes.size - 1)
  for number in 0..full.node_count() {
    node = Node(number)
    is_kept = full.distance(node) is some(hops) and hops <= last
    if answer.distance(node) != (if is_kept { full.distance(node) } else { none }) { return false }
    if answer.parent(node) != (if is_kept { full.parent(node) } else { none }) { return false }
  }

  answer.level_sizes == full.level_sizes[..last + 1] and answer.nearest_target == nearest?.1
}
