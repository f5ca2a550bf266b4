import frontier { Answer, Bounds, Direction, Graph, Link, Node, NodeCap, search, search_within }
import parallel
import random
import ../engine/local
import ../engine/walk
import ./helpers { chain, links_of, pairs_of }
import ./plain

// Searches the links as a directed graph and as an undirected one. The cap is a plain number, which
// is tested as a caller would.
fn expect_plain_answers(
  node_count: Size,
  pairs: [(u32, u32)],
  starts: [Node],
  bounds: Bounds = Bounds {},
  room: Int? = none,
) {
  max_nodes = if room is some(count) { NodeCap.of(count) } else { none }
  links = links_of(pairs)
  both_ways = pairs.list() + pairs.map(((from, to)) => (to, from))
  expect_answer(
    Graph.directed(node_count, links),
    starts,
    bounds,
    max_nodes,
    plain.search(node_count, pairs, starts, bounds, room),
  )
  expect_answer(
    Graph.undirected(node_count, links),
    starts,
    bounds,
    max_nodes,
    plain.search(node_count, both_ways, starts, bounds, room),
  )
}

fn expect_answer(
  graph: Graph,
  starts: [Node],
  bounds: Bounds,
  max_nodes: NodeCap?,
  expected: plain.Expected,
) {
  // With these limits, a small graph meets what otherwise takes a very large one.
  cramped = walk.Limits { cell_bits: 8, min_shared_work: 1 }
  ways: [Direction?; 3] = [none, :push, :pull]
  for only in ways {
    if max_nodes is none and bounds == Bounds {} {
      expect_same(search(graph, starts, only), only, expected)
    }

    expect_same(search_within(graph, starts, bounds, only, max_nodes), only, expected)
    expect_same(walk.search(graph, starts, bounds, only, max_nodes, cramped), only, expected)

    // With no limit on its work, only a pull makes a local search give up.
    match local.search(graph, starts, bounds, only, max_nodes, 1 << 40) {
      some(answer) => expect_same(answer, only, expected)
      none => expect expected.directions.any(way => (only else way) is :pull)
    }
  }
}

fn expect_same(answer: Answer, only: Direction?, expected: plain.Expected) {
  expect answer.distances() == expected.distances
  expect answer.parents() == expected.parents
  expect answer.level_sizes == expected.level_sizes
  expect answer.directions == expected.directions.map(way => only else way)
  expect answer.ending == expected.ending and answer.nearest_target == expected.nearest_target
  expect answer.reached() == expected.reached()
  for node in 0..answer.node_count() {
    expect answer.path_to(Node(node)) == expected.path_to(u32(node))
  }
}

type SmallNode = u32 where it < 12

test "small graphs get the plain answer" (pairs: List<(SmallNode, SmallNode)>, start: SmallNode) {
  expect_plain_answers(12, widened_pairs(pairs), [start])
}

test "small graphs get the plain answer within bounds" (
  pairs: List<(SmallNode, SmallNode)>,
  starts: List<SmallNode>,
  max_hops: SmallNode?,
  targets: List<SmallNode>,
  avoided: List<SmallNode>,
) {
  bounds = Bounds {
    max_hops: max_hops.map(hops => Int(hops)),
    targets: widened(targets),
    avoided: widened(avoided),
  }

  expect_plain_answers(12, widened_pairs(pairs), widened(starts), bounds)
}

test "small graphs get the plain answer under a cap" (
  pairs: List<(SmallNode, SmallNode)>,
  starts: List<SmallNode>,
  seed: u32,
) {
  var rng = random.new(seed)
  for bounds in [Bounds {}, random_bounds(12, edit rng)] {
    expect_plain_answers(12, widened_pairs(pairs), widened(starts), bounds, rng.below(14))
  }
}

fn widened(nodes: [SmallNode]) -> List<Node> { nodes.map(node => Node(node)) }

fn widened_pairs(pairs: [(SmallNode, SmallNode)]) -> List<(Node, Node)> {
  pairs.map(((from, to)) => (Node(from), Node(to)))
}

fn random_pairs(count: Size, node_count: Size, edit rng: random.Rng) -> List<(Node, Node)> {
  List.filled_by(count, _ => (Node(rng.below(node_count)), Node(rng.below(node_count))))
}

fn random_nodes(count: Size, node_count: Size, edit rng: random.Rng) -> List<Node> {
  List.filled_by(count, _ => Node(rng.below(node_count)))
}

fn random_bounds(node_count: Size, edit rng: random.Rng) -> Bounds {
  Bounds {
    max_hops: if rng.below(2) == 0 { rng.below(12) } else { none },
    targets: random_nodes(rng.below(4), node_count, edit rng),
    avoided: random_nodes(rng.below(1 + rng.below(node_count + 1)), node_count, edit rng),
  }
}

// These sizes fall on each side of a bitmap's word, and the larger ones have several shards.
test "larger graphs get the plain answer" (seed: u32) {
  var rng = random.new(seed)
  for node_count in [1, 63, 64, 65, 128, 300] {
    pairs = random_pairs(rng.below(6 * node_count), node_count, edit rng)
    starts = random_nodes(rng.below(4), node_count, edit rng)
    expect_plain_answers(node_count, pairs, starts)
    expect_plain_answers(node_count, pairs, starts, random_bounds(node_count, edit rng))
  }
}

test "graphs whose links are all short get the plain answer" (seed: u32) {
  var rng = random.new(seed)
  node_count = 30 + rng.below(200)
  max_span = 1 + rng.below(12)
  pairs = List.filled_by(rng.below(4 * node_count), _ => {
    low = u32(rng.below(node_count - max_span))
    high = low + u32(rng.below(max_span + 1))
    if rng.below(3) == 0 { (high, low) } else { (low, high) }
  })

  starts = random_nodes(1 + rng.below(20), node_count, edit rng)
  expect_plain_answers(node_count, pairs, starts)
  expect_plain_answers(node_count, pairs, starts, random_bounds(node_count, edit rng))
}

// Half of these caps are within one of where a level ends.
test "larger graphs get the plain answer under a cap" (seed: u32) {
  var rng = random.new(seed)
  for node_count in [1, 65, 300] {
    pairs = random_pairs(rng.below(6 * node_count), node_count, edit rng)
    starts = random_nodes(1 + rng.below(3), node_count, edit rng)
    bounds = if rng.below(2) == 0 { Bounds {} } else { random_bounds(node_count, edit rng) }
    sizes = plain.search(node_count, pairs, starts, bounds).level_sizes
    edge = sizes.first_items(rng.below(sizes.size + 1)).sum(size => Int(size))
    for cap in [max(edge - 1 + rng.below(3), 0), rng.below(node_count + 1)] {
      expect_plain_answers(node_count, pairs, starts, bounds, cap)
    }
  }
}

test "a chain is cut at its cap, before or after its cells are widened" {
  expect_plain_answers(80, pairs_of(chain(80)), [0, 40], room: each(0..=81))
}

fn random_links(seed: u32) -> List<Link> {
  var rng = random.new(seed)
  links_of(random_pairs(400, 200, edit rng))
}

test "the order of the links and starts changes nothing, not even a direction" (seed: u32) {
  links = random_links(seed)
  answer = search(Graph.directed(200, links), [1, 2, 3])
  reordered = search(Graph.directed(200, links.reversed()), [3, 1, 2, 1])
  expect reordered.distances() == answer.distances() and reordered.parents() == answer.parents()
  expect reordered.directions == answer.directions
}

test "a frontier gets the same direction, however the search came to it" (seed: u32) {
  graph = Graph.undirected(200, random_links(seed))
  answer = search(graph, [0])
  all_nodes = List.filled_by(200, node => Node(node))
  for hops, way in answer.directions {
    level = all_nodes.filter(node => answer.distance(node) == u32(hops))
    expect search(graph, level).directions[0] == way
  }
}

test "searches can share a graph in a parallel loop" (seed: u32) {
  links = random_links(seed)
  graph = Graph.directed(200, links)
  answers = parallel.filled_by(4, start => search(graph, [Node(start)]))
  pairs = pairs_of(links)
  for start, answer in answers {
    expect answer.parents() == plain.search(200, pairs, [u32(start)]).parents
  }
}

test "searches that share a graph in a parallel loop each keep their own bounds" (seed: u32) {
  var rng = random.new(seed)
  links = random_links(seed)
  graph = Graph.directed(200, links)
  all_bounds = List.filled_by(4, _ => random_bounds(200, edit rng))
  answers = parallel.map(all_bounds, bounds => search_within(graph, [0, 1], bounds))
  pairs = pairs_of(links)
  for at, answer in answers {
    expect_same(answer, none, plain.search(200, pairs, [0, 1], all_bounds[at]))
  }
}

// Most of these nodes have no links, so that the others' search is small, or only just too large.
test "a search in a corner of a graph gets the plain answer, however small it is" (seed: u32) {
  var rng = random.new(seed)
  pairs = random_pairs(rng.below(40), 16, edit rng)
  expect_plain_answers(1500, pairs, [0, 1], random_bounds(16, edit rng))
  expect_plain_answers(1500, pairs, [0, 1], random_bounds(16, edit rng), rng.below(17))
}
