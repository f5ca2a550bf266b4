// What follows from the rule for distances and parents, for full and bounded searches alike.
import /engine/answer { Answer }
import /engine/bounds { Bounds }
import /engine/graph { Graph }
import /engine/node { Node }
import /engine/rules { is_at, is_path, is_within }

// The network that a search was given, and the distances and parents that it found.
pub spec data Outcome {
  into: List<List<Node>>,
  starts: List<Node>,
  avoided: List<Node>,
  kept_steps: Int,
  distances: List<u32?>,
  parents: List<Node?>,
}

// A full search is a bounded one that avoids nothing, and keeps more steps than any distance has.
pub spec fn Outcome.full(
  into: [List<Node>],
  starts: [Node],
  distances: [u32?],
  parents: [Node?],
) -> Outcome {
  Outcome { into, starts, avoided: [], kept_steps: 1 << 32, distances, parents }
}

// The distances and parents are the answer's own.
pub spec fn Outcome.bounded(
  answer: Answer,
  distances: [u32?],
  parents: [Node?],
  graph: Graph,
  starts: [Node],
  bounds: Bounds,
) -> Outcome {
  Outcome {
    into: rules.predecessors_in(graph),
    starts,
    avoided: bounds.avoided,
    kept_steps: rules.kept_step_count(answer),
    distances,
    parents,
  }
}

pub spec fn Outcome.is_shortest(self) -> Bool {
  rules.are_shortest_within(@into, @starts, @avoided, @kept_steps, @distances, @parents)
}

// Whether each node of `path` but the first has the one before it as its parent.
spec fn Outcome.follows_parents(self, path: [Node]) -> Bool {
  every at in 1..path.size {
    path[at] < @parents.size and @parents[path[at]] == path[at - 1]
  }
}

// Going back from a node through as many parents as its distance gives a real path from a start.
pub proof fn Outcome.parents_make_a_path(self, path: [Node]) {
  require @is_shortest(), path.size > 0, path[path.size - 1] < @into.size
  require is_at(@distances[path[path.size - 1]], path.size - 1), @follows_parents(path)
  claim is_path(@into, @starts, path), every node in path { not @avoided.has(node) }

  if path.size > 1 { @parents_make_a_path(path[..path.size - 1]) }
}

// A path that has no avoided node bounds its end's distance, unless it runs into the last level.
pub proof fn Outcome.no_path_is_shorter(self, path: [Node]) {
  require @is_shortest(), is_path(@into, @starts, path)
  require every node in path { not @avoided.has(node) }
  claim is_within(@distances[path[path.size - 1]], path.size - 1)
    or @kept_steps < 0
    or (@kept_steps < path.size - 1
      and any distance in @distances { distance is some(hops) and hops >= @kept_steps })

  if path.size > 1 { @no_path_is_shorter(path[..path.size - 1]) }
}

spec fn Outcome.is_open(self, node: Int) -> Bool { not @avoided.any(each => each == node) }

spec fn Outcome.has_open_start(self, node: Int) -> Bool {
  @is_open(node) and @starts.any(start => start == node)
}

spec fn Outcome.has_open_link(self, from: Node, to: Int) -> Bool {
  0 <= to < @into.size and @into[to].has(from) and @is_open(from) and @is_open(to)
}

// Whether both have the same starts and links, once their avoided nodes are left out.
pub spec fn Outcome.has_same_network(self, other: Outcome) -> Bool {
  @into.size == other.into.size and every node in 0..@into.size {
    @has_open_start(node) == other.has_open_start(node) and every from: Node {
      @has_open_link(from, node) == other.has_open_link(from, node)
    }
  }
}

// Whether it followed every link that could have led to a new node within `limit` hops.
spec fn Outcome.is_whole_within(self, limit: Int) -> Bool {
  limit <= @kept_steps or (@kept_steps >= 0 and @has_nothing_left())
}

spec fn Outcome.has_nothing_left(self) -> Bool {
  (every distance in @distances { distance is none or is_within(distance, @kept_steps - 1) })
    or every node, distance in @distances { is_within(distance, @kept_steps) or not @is_open(node) }
}

pub spec fn Outcome.has_same_distances(self, other: Outcome, limit: Int) -> Bool {
  @distances.size == other.distances.size and every node in 0..@distances.size {
    if is_within(@distances[node], limit) or is_within(other.distances[node], limit) {
      @distances[node] == other.distances[node]
    }
  }
}

// Two searches of one network agree, as far as both went.
pub proof fn Outcome.levels_agree(self, other: Outcome, limit: Int) {
  require @is_shortest(), other.is_shortest(), @has_same_network(other)
  require @is_whole_within(limit), other.is_whole_within(limit)
  claim @has_same_distances(other, limit)
  claim every node in 0..@into.size {
    if is_within(@distances[node], limit) { @parents[node] == other.parents[node] }
  }

  decreases limit

  if limit > 0 { @levels_agree(other, limit - 1) }
}

pub proof fn Outcome.sizes_agree(self, other: Outcome, sizes: [Size], other_sizes: [Size]) {
  require @has_same_distances(other, sizes.size - 1)
  require rules.are_level_sizes(sizes, @distances),
    rules.are_level_sizes(other_sizes, other.distances)
  claim sizes.is_prefix_of(other_sizes)
}

// Going back from one node through the same parents gives the same path.
pub proof fn Outcome.paths_agree(self, other: Outcome, path: [Node], other_path: [Node]) {
  require @parents.size == other.parents.size
  require every node, parent in @parents { parent is none or parent == other.parents[node] }
  require path.size == other_path.size, path.last() == other_path.last()
  require @follows_parents(path), other.follows_parents(other_path)
  claim path == other_path

  if path.size > 1 {
    @paths_agree(other, path[..path.size - 1], other_path[..path.size - 1])
  }
}
