// The backward step, in which each unreached node looks for a predecessor in a bitmap.
//
// The frontier needs no bitmap of its own. If an unreached node has a predecessor that's been
// reached, that one is in the frontier, or the node would have been reached already. Predecessors
// are in ascending order, so the first that's found is the parent, and the rest are skipped.
import parallel
import ./answer { Visit }
import ./bitmap
import ./graph { Graph }
import ./node { Node, Shards }
import ./state { Frontier, State }

// Many more than there are cores, so that threads stay busy when some shards are slower.
const max_shards = 1024

pub fn step(graph: Graph, edit state: State) {
  state.level += 1
  level = state.level
  shards = Shards.new(graph.node_count, max_shards)
  width = shards.width()
  words = width / 64

  // Threads read the bitmap as it was, so that none mistakes a new node for one of the frontier's.
  reached_before = copy state.reached
  edit visits = state.visits[..]
  edit reached = state.reached[..]
  var found = List.filled(shards.count, Frontier {})
  parallel.each_index(shards.count, shard => {
    edit own_visits = visits.chunk_up_to(shard, width)
    edit own_reached = reached.chunk_up_to(shard, words)
    found[shard] =
      pull_shard(graph, reached_before, level, shard * width, edit own_visits, edit own_reached)
  })

  state.frontier.set_to_union(found)
}

// `visits` and `reached` are the shard's own parts, which begin at the node `first`.
fn pull_shard(
  graph: Graph,
  reached_before: [u64],
  level: u32,
  first: Size,
  edit visits: [Visit],
  edit reached: [u64],
) -> Frontier {
  var found = Frontier {}
  bitmap.each_missing(reached_before[first / 64..], visits.size, at => {
    node = Node(first + at)
    parent =
      graph.predecessors(node).first_where(from => bitmap.has(reached_before, from)) else return
    visits[at] = Visit { level, parent }
    bitmap.add(edit reached, at)
    found.nodes.push(node)
    found.link_count += graph.successors(node).size
  })

  found
}
