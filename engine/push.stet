// The outward step, which follows every link that leaves the frontier.
//
// The nodes are split into parts, and a thread writes only to its own part's cells. A link into
// another part is sent there as *mail*, which that part opens at the start of the next step. So a
// level takes one parallel loop, and where links are short, a core keeps the same piece of the
// frontier in its cache from one level to the next.
import parallel
import ./bitmap
import ./graph { Graph }
import ./node { Link, Node }
import ./split { PartCount, Split }
import ./visits { Cell, Layout, Visits, offer }

pub const max_parts = 64

// How many nodes and links a step needs before it's worth sharing among threads.
pub const default_min_shared_work = 4096

// A new split takes about as long as this many steps.
const steps_per_split = 4

// How many items ahead a loop starts to fetch what it will need.
const prefetch_distance = 16

// What one part found. `mail` is empty, or has a list for each part.
type Found { nodes: List<Node> = [], mail: List<List<Link>> = [], mail_count: Int = 0 }

// Holds the frontier, which is the nodes that were found and any new ones that the mail leads to.
pub type Pusher {
  min_shared_work: Size where it > 0,
  split: Split,
  parts: List<Found>,
  // The frontier has at least `min_size` nodes, and at most `max_size`.
  pub readonly min_size: Int,
  pub readonly max_size: Int,
  // How much work the lighter parts could have done while they waited, since the last split.
  idle: Int = 0,
  // Kept so that a search of millions of tiny levels doesn't allocate for each.
  spare: Found = Found {},
}

// The starts are mail from themselves, so that one that's given twice counts once.
pub fn Pusher.new(graph: Graph, starts: [Node], min_shared_work: Size) -> Pusher {
  require min_shared_work > 0

  mail = starts.map(start => Link { from: start, to: start })
  Pusher {
    min_shared_work,
    split: Split.whole(graph.node_count),
    parts: [Found { mail: [mail], mail_count: starts.size }],
    min_size: 0,
    max_size: starts.size,
  }
}

// Takes over a frontier, given a way to list its nodes between two bounds.
pub inline fn Pusher.resume(edit self, graph: Graph, nodes_in: pure fn(Int, Int) -> List<Node>) {
  split = Split.even(graph.node_count, max_parts)
  @set_parts(parallel.filled_by(max_parts, part => Found {
    nodes: nodes_in(split.bounds[part], split.bounds[part + 1]),
  }))

  @split = split
  @idle = 0
}

// Opens the mail now, after which the frontier's size is known.
pub fn Pusher.deliver<C: Cell + Plain>(edit self, distance: u32, edit visits: Visits<C>) {
  if @min_size == @max_size { return }
  layout = visits.layout
  parts = parallel.map_parts(edit visits.cells, @split.bounds, (part, edit cells) => {
    var nodes = copy @parts[part].nodes
    @open_mail(part, layout, distance, edit cells, edit nodes)
    Found { nodes }
  })

  @set_parts(parts)
}

// How many links leave the frontier. The mail has to have been delivered.
pub fn Pusher.link_count(self, graph: Graph) -> Int {
  outgoing = graph.outgoing_rows()
  parallel.map(@parts, found => found.nodes.sum(node => Int(outgoing.row(node).size))).sum()
}

// Moves on from the frontier at `distance`, and returns what its size was. About `link_count` links
// leave it. `reached` is empty, or is a bitmap of some of the nodes that have been reached.
pub inline fn Pusher.step<C: Cell + Plain>(
  edit self,
  graph: Graph,
  distance: u32,
  link_count: Int,
  reached: [u64],
  edit visits: Visits<C>,
) -> Int {
  work = @max_size + link_count
  if @parts.size > 1 or work >= @min_shared_work {
    return @step_in_parts(graph, distance, work, reached, edit visits)
  }

  size = @min_size
  @spare.nodes.clear()
  hop = Hop { layout: visits.layout, stamp: visits.layout.stamp(distance + 1), first: 0 }
  hop.follow_rows(graph, @split, reached, @parts[0].nodes, edit visits.cells, edit @spare)
  swap(edit @parts[0].nodes, edit @spare.nodes)
  @min_size = @parts[0].nodes.size
  @max_size = @min_size
  size
}

fn Pusher.step_in_parts<C: Cell + Plain>(
  edit self,
  graph: Graph,
  distance: u32,
  work: Int,
  reached: [u64],
  edit visits: Visits<C>,
) -> Int {
  // A split is kept until the work has halved, so that it doesn't change back and forth.
  wanted = @part_count_for(work)
  if wanted > @parts.size
      or @part_count_for(2 * work) < @parts.size
      or @idle > steps_per_split * @min_size {
    @deliver(distance, edit visits)
    @split_again(graph, wanted)
  }

  layout = visits.layout
  results = parallel.map_parts(edit visits.cells, @split.bounds, (part, edit cells) => {
    nodes = @parts[part].nodes
    var late_nodes = List<Node>(), found = Found {}
    @open_mail(part, layout, distance, edit cells, edit late_nodes)

    hop = Hop { layout, stamp: layout.stamp(distance + 1), first: @split.bounds[part] }
    found.nodes.reserve(nodes.size + nodes.size / 4)
    hop.follow_rows(graph, @split, reached, nodes, edit cells, edit found)
    hop.follow_rows(graph, @split, reached, late_nodes, edit cells, edit found)
    (nodes.size + late_nodes.size, found)
  })

  var parts = List<Found>(), size = 0, largest = 0
  for (part_size, found) in take results {
    parts.push(found)
    size += part_size
    largest = max(largest, part_size)
  }

  @idle += largest * parts.size - size
  @set_parts(parts)
  size
}

fn Pusher.part_count_for(self, work: Int) -> PartCount {
  shares = work / @min_shared_work
  if shares < 1 { 1 } else if shares < 32 { 4 } else if shares < 512 { 16 } else { max_parts }
}

// The mail has to have been delivered.
fn Pusher.split_again(edit self, graph: Graph, part_count: PartCount) {
  nodes = @parts.flat_map(found => found.nodes)
  @split = Split.around(graph.node_count, part_count, nodes)
  @parts = List.filled(part_count, Found {})
  for node in nodes { @parts[@split.owner(node)].nodes.push(node) }
  @idle = 0
}

fn Pusher.set_parts(edit self, take parts: List<Found>) {
  @min_size = parts.sum(found => Int(found.nodes.size))
  @max_size = @min_size + parts.sum(found => found.mail_count)
  @parts = parts
}

// Offers one part's mail to its cells, and adds the nodes that are new.
fn Pusher.open_mail<C: Cell + Plain>(
  self,
  part: Int,
  layout: Layout,
  distance: u32,
  edit cells: [C],
  edit nodes: List<Node>,
) {
  first = @split.bounds[part]
  stamp = layout.stamp(distance)
  for sender in @parts {
    links = sender.mail.get(part) else continue
    for link in links.first_items(prefetch_distance) { cells.prefetch(Int(link.to) - first) }
    for index, link in links {
      if links.get(index + prefetch_distance) is some(later) {
        cells.prefetch(Int(later.to) - first)
      }

      if offer(edit cells[Int(link.to) - first], layout.cell(stamp, link)) { nodes.push(link.to) }
    }
  }
}

// What one part needs to make its offers. Its cells begin at the node `first`.
type Hop { layout: Layout, stamp: u64, first: Int }

inline fn Hop.follow_rows<C: Cell + Plain>(
  self,
  graph: Graph,
  split: Split,
  reached: [u64],
  nodes: [Node],
  edit cells: [C],
  edit found: Found,
) {
  outgoing = graph.outgoing_rows()
  for index, from in nodes {
    if nodes.get(index + 2 * prefetch_distance) is some(later) { outgoing.offsets.prefetch(later) }
    if nodes.get(index + prefetch_distance) is some(later) {
      outgoing.row(later).prefetch(0)
      cells.prefetch(Int(later) - @first)
    }

    for to in outgoing.row(from) {
      if not reached.is_empty() and bitmap.has(reached, to) { continue }
      link = Link { from, to }
      if edit cells.get(Int(to) - @first) is some(cell) {
        if offer(edit cell, @layout.cell(@stamp, link)) { found.nodes.push(to) }
      } else {
        found.post(split, link)
      }
    }
  }
}

inline fn Found.post(edit self, split: Split, link: Link) {
  if @mail.is_empty() { @mail.grow_to(split.part_count(), []) }
  @mail[split.owner(link.to)].push(link)
  @mail_count += 1
}
