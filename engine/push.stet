// The outward step, which follows every link that leaves the frontier.
//
// Threads can't all write to one table, so a wide step has two phases. First each batch of the
// frontier's links sorts those that lead somewhere new into an outbox, by the shard they lead to.
// Then each shard collects its links from every outbox.
import parallel
import ./adjacency { Adjacency }
import ./bitmap
import ./graph { Graph }
import ./node { Link, Node, Shards }
import ./state { Frontier, State }
import ./visits { Cell, Visits, offer }

const max_batches = 64
const max_shards = 64

// Fewer links than this aren't worth handing to another thread.
const default_min_batch_size = 2048

// How many items ahead a loop starts to fetch what it will need.
const prefetch_distance = 16

type Outbox { by_shard: List<List<Link>> }

// A place among the frontier's links: `offset` links into the row of its node number `index`.
type Cut { index: Int, offset: Int }

// Holds the step's buffers, so that a search of millions of levels doesn't allocate for each.
pub type Pusher {
  min_batch_size: Size where it > 0,
  next: Frontier = Frontier {},
  outboxes: List<Outbox> = [],
  found_by_shard: List<Frontier> = [],
}

pub fn Pusher.new(min_batch_size: Size = default_min_batch_size) -> Pusher {
  require min_batch_size > 0

  Pusher { min_batch_size }
}

pub fn Pusher.step<C: Cell + Plain>(
  edit self,
  graph: Graph,
  edit visits: Visits<C>,
  edit state: State,
) {
  state.distance += 1
  batch_count = min(state.frontier.link_count / @min_batch_size, max_batches)
  if batch_count < 2 {
    @step_alone(graph.outgoing_rows(), edit visits, edit state)
  } else {
    @step_in_batches(graph, batch_count, edit visits, edit state)
  }
}

fn Pusher.step_alone<C: Cell + Plain>(
  edit self,
  outgoing: Adjacency,
  edit visits: Visits<C>,
  edit state: State,
) {
  stamp = visits.layout.stamp(state.distance)
  @next.clear()
  for index, from in state.frontier.nodes {
    if state.frontier.nodes.get(index + prefetch_distance) is some(later) {
      outgoing.row(later).prefetch(0)
    }

    for to in outgoing.row(from) {
      if bitmap.has(state.reached, to) { continue }
      if offer(edit visits.cells[to], visits.layout.cell(stamp, Link { from, to })) {
        @next.nodes.push(to)
      }
    }
  }

  settle(edit @next, outgoing, 0, edit state.reached)
  swap(edit state.frontier, edit @next)
}

fn Pusher.step_in_batches<C: Cell + Plain>(
  edit self,
  graph: Graph,
  batch_count: Size,
  edit visits: Visits<C>,
  edit state: State,
) {
  outgoing = graph.outgoing_rows()
  shards = Shards.new(graph.node_count, max_shards)
  rows = parallel.map(state.frontier.nodes, node => outgoing.row(node))
  cuts = cut_evenly(rows, state.frontier.link_count.ceil_div(batch_count))

  @outboxes.grow_to(cuts.size - 1, Outbox { by_shard: List.filled(shards.count, List<Link>()) })
  edit outboxes = @outboxes[..cuts.size - 1]
  outboxes.parallel_each((batch, edit outbox) => {
    outbox.fill(state, rows, cuts[batch], cuts[batch + 1], shards)
  })

  @found_by_shard.grow_to(shards.count, Frontier {})
  deliver(outboxes, outgoing, shards, edit @found_by_shard, edit visits, edit state)
  state.frontier.set_to_union(@found_by_shard)
}

// Returns the bounds of batches of `batch_size` links. They may fall inside a row, so that one node
// with millions of links is shared among the threads.
fn cut_evenly(rows: [[Node]], batch_size: Int) -> List<Cut> {
  require batch_size > 0, rows.size > 0

  var cuts = List<Cut>(), offset = 0
  for index, row in rows {
    while offset < row.size {
      cuts.push(Cut { index, offset })
      offset += batch_size
    }

    offset -= row.size
  }

  cuts.push(Cut { index: rows.size - 1, offset: rows[rows.size - 1].size })
  cuts
}

fn Outbox.fill(edit self, state: State, rows: [[Node]], start: Cut, end: Cut, shards: Shards) {
  for edit links in @by_shard { links.clear() }
  for index in start.index..=end.index {
    if rows.get(index + prefetch_distance) is some(later) { later.prefetch(0) }
    from = state.frontier.nodes[index]
    low = if index == start.index { start.offset } else { 0 }
    high = if index == end.index { end.offset } else { rows[index].size }
    for to in rows[index][low..high] {
      if not bitmap.has(state.reached, to) { @by_shard[shards.of(to)].push(Link { from, to }) }
    }
  }
}

fn deliver<C: Cell + Plain>(
  outboxes: [Outbox],
  outgoing: Adjacency,
  shards: Shards,
  edit found_by_shard: [Frontier],
  edit visits: Visits<C>,
  edit state: State,
) {
  layout = visits.layout
  stamp = layout.stamp(state.distance)
  width = shards.width()
  words = width / 64
  edit cells = visits.cells[..]
  edit reached = state.reached[..]
  parallel.each_index(shards.count, shard => {
    first = shard * width
    edit own_cells = cells.chunk_up_to(shard, width)

    // It's moved out while it grows, since its neighbors in the list share its cache line.
    var found = replace(edit found_by_shard[shard], Frontier {})
    found.clear()
    for outbox in outboxes {
      links = outbox.by_shard[shard]
      for index, link in links {
        if links.get(index + prefetch_distance) is some(later) {
          own_cells.prefetch(Int(later.to) - first)
        }

        edit cell = own_cells[Int(link.to) - first]
        if offer(edit cell, layout.cell(stamp, link)) { found.nodes.push(link.to) }
      }
    }

    settle(edit found, outgoing, first, edit reached.chunk_up_to(shard, words))
    found_by_shard[shard] = found
  })
}

// Marks new nodes as reached, and counts their links. That has to wait until all the offers are in,
// since a node that's marked gets no more. `reached` begins at the node `first`.
fn settle(edit found: Frontier, outgoing: Adjacency, first: Size, edit reached: [u64]) {
  for node in found.nodes {
    bitmap.add(edit reached, Int(node) - first)
    found.link_count += outgoing.row(node).size
  }
}
