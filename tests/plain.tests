// The plain version of the search, written from the spec's words. It uses none of the package's
// code, and looks at every link for every level.
import frontier { Bounds, Direction, Ending }

pub data Expected {
  distances: List<u32?>,
  parents: List<u32?>,
  level_sizes: List<Size>,
  directions: List<Direction>,
  ending: Ending,
  nearest_target: u32?,
}

pub fn Expected.path_to(self, node: u32) -> List<u32>? {
  if @distances[node] is none { return none }
  var path: List<u32> = [node]
  while @parents[path[0]] is some(parent) { path.insert(0, parent) }
  path
}

pub fn Expected.reached(self) -> List<u32> {
  var nodes = List<u32>()
  for hops in 0..@level_sizes.size {
    for node, distance in @distances {
      if distance == u32(hops) { nodes.push(u32(node)) }
    }
  }

  nodes
}

pub fn search(
  node_count: Size,
  links: [(u32, u32)],
  starts: [u32],
  bounds: Bounds = Bounds {},
  max_nodes: Int? = none,
) -> Expected {
  var distances = List<u32?>.filled(node_count, none), level_sizes = List<Size>()
  var directions = List<Direction>(), ending = Ending.nothing_left, nearest_target: u32? = none
  open_links =
    links.filter(((from, to)) => not bounds.avoided.has(from) and not bounds.avoided.has(to))
  for start in starts {
    if not bounds.avoided.has(start) { distances[start] = 0 }
  }

  loop {
    hops = u32(level_sizes.size)
    size = distances.count(distance => distance == hops)
    if size == 0 { break }
    reached_count = distances.count(distance => distance is not none)
    if max_nodes is some(cap) and reached_count > cap {
      distances = distances.map(distance => if distance == hops { none } else { distance })
      ending = :at_limit
      break
    }

    level_sizes.push(size)
    nearest_target = bounds.targets.filter(target => distances[target] == hops).min()
    if nearest_target is not none {
      ending = :found_target
      break
    }

    if distances.count(distance => distance is none) == Set.of(bounds.avoided).size { break }
    if bounds.max_hops == Int(hops) or max_nodes == reached_count {
      ending = :at_limit
      break
    }

    work = size + links.count(((from, _)) => distances[from] == hops)
    directions.push(if 20 * work >= node_count + links.size { :pull } else { :push })
    for (from, to) in open_links {
      if distances[from] == hops and distances[to] is none { distances[to] = hops + 1 }
    }
  }

  var parents = List<u32?>.filled(node_count, none)
  for (from, to) in open_links {
    if distances[from] is some(hops) and distances[to] == hops + 1 {
      parents[to] = min(from, parents[to] else from)
    }
  }

  Expected { distances, parents, level_sizes, directions, ending, nearest_target }
}
