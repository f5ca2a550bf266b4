// Why an answer fits its cap, and why a cap leaves out only what doesn't fit.
import /engine/answer { Answer }
import /engine/bounds { Bounds, NodeCap }
import /engine/node { Node }
import /engine/rules { is_at, is_within }
import ./outcome { Outcome }

pub proof fn sizes_add_up_to_the_list(sizes: [Size], distances: [u32?], nodes: [Node]) {
  require rules.are_level_sizes(sizes, distances), distances.size < 1 << 32
  require every node: Node {
    nodes.count_of(node) == Int(rules.is_reached(distances, node))
  }

  claim sizes.sum() == nodes.size

  sizes_add_up(sizes, distances, sizes.size)
  list_counts_the_reached(distances, nodes, distances.size)
  prove every node in nodes { node < distances.size }
}

proof fn sizes_add_up(sizes: [Size], distances: [u32?], count: Int) {
  require rules.are_level_sizes(sizes, distances), 0 <= count <= sizes.size
  claim sizes[..count].sum() == distances.count(each => is_within(each, count - 1))
  decreases count

  if count > 0 { sizes_add_up(sizes, distances, count - 1) }
}

proof fn list_counts_the_reached(distances: [u32?], nodes: [Node], end: Int) {
  require 0 <= end <= distances.size < 1 << 32
  require every node: Node {
    nodes.count_of(node) == Int(rules.is_reached(distances, node))
  }

  claim nodes.count(node => node < end) == distances[..end].count(each => each is not none)
  decreases end

  if end > 0 { list_counts_the_reached(distances, nodes, end - 1) }
}

// How many nodes below `end` would have been in the level after the answer's last.
spec fn next_size(answer: Answer, found: Outcome, end: Int) -> Int {
  level_count = answer.level_sizes.size
  rules.count_next(found.into, found.starts, found.avoided, level_count, found.distances, end)
}

// Whether `found` is this answer's outcome, and has the right levels and ending under this cap.
spec fn ends_rightly(answer: Answer, found: Outcome, bounds: Bounds, max_nodes: NodeCap?) -> Bool {
  found.is_shortest()
    and found.avoided == bounds.avoided
    and found.kept_steps == rules.kept_step_count(answer)
    and rules.are_level_sizes(answer.level_sizes, found.distances)
    and rules.has_ended(
      answer.ending,
      answer.level_sizes,
      next_size(answer, found, found.into.size),
      answer.directions.size,
      bounds,
      max_nodes,
      found.distances,
    )
}

spec fn are_asked_alike(near: Outcome, far: Outcome) -> Bool {
  near.into == far.into and near.starts == far.starts and near.avoided == far.avoided
}

pub proof fn cap_only_cuts(
  capped: Answer,
  near: Outcome,
  free: Answer,
  far: Outcome,
  bounds: Bounds,
  cap: NodeCap,
) {
  spec count = capped.level_sizes.size

  require ends_rightly(capped, near, bounds, cap), ends_rightly(free, far, bounds, none)
  require are_asked_alike(near, far)

  claim capped.level_sizes.is_prefix_of(free.level_sizes)
  claim if count < free.level_sizes.size {
    capped.ending is :at_limit and capped.level_sizes.sum() + free.level_sizes[count] > cap
  }

  claim if cap > free.level_sizes.sum() {
    near == far
      and capped.level_sizes == free.level_sizes
      and capped.directions.size == free.directions.size
      and capped.ending == free.ending
  }

  if free.level_sizes.size < count {
    only_a_cap_stops_sooner(free, far, none, capped, near, cap, bounds)
  }

  near.levels_agree(far, count - 1)
  near.sizes_agree(far, capped.level_sizes, free.level_sizes)
  if count < free.level_sizes.size {
    only_a_cap_stops_sooner(capped, near, cap, free, far, none, bounds)
  }
}

proof fn only_a_cap_stops_sooner(
  short: Answer,
  near: Outcome,
  short_cap: NodeCap?,
  long: Answer,
  far: Outcome,
  long_cap: NodeCap?,
  bounds: Bounds,
) {
  spec count = short.level_sizes.size

  require ends_rightly(short, near, bounds, short_cap), ends_rightly(long, far, bounds, long_cap)
  require are_asked_alike(near, far), count < long.level_sizes.size

  claim short.ending is :at_limit
    and short_cap is some(cap)
    and short.level_sizes.sum() + long.level_sizes[count] > cap

  near.levels_agree(far, count - 1)
  next_is_a_level(short, near, far, near.into.size)

  // So `short` had somewhere to go, and any other reason to end there would have ended `long` too.
  prove next_size(short, near, near.into.size) == long.level_sizes[count] > 0
}

// The nodes that would have come after `near`'s levels are the next level of `far`.
proof fn next_is_a_level(short: Answer, near: Outcome, far: Outcome, end: Int) {
  spec count = short.level_sizes.size

  require are_asked_alike(near, far), far.is_shortest(), count <= far.kept_steps
  require near.has_same_distances(far, count - 1), 0 <= end <= far.into.size
  require rules.are_level_sizes(short.level_sizes, near.distances)

  claim next_size(short, near, end) == far.distances[..end].count(each => is_at(each, count))

  decreases end

  if end > 0 { next_is_a_level(short, near, far, end - 1) }
}
