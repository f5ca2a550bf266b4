// The search itself, which takes one step for each level.
import ./answer { Answer }
import ./direction { Direction }
import ./graph { Graph }
import ./node { Node }
import ./pull { Puller }
import ./push { Pusher }
import ./truth { Truth, truth_of }
import ./visits { CellBits, Layout, Visits }
import ./word { Word, Words }

// These change no answer. Tests lower them.
pub data Limits {
  cell_bits: CellBits = 32,
  min_shared_work: Size where it > 0 = push.default_min_shared_work,
}

type Walk {
  only: Direction?,
  pusher: Pusher,
  puller: Puller,
  // Which of those two has the frontier.
  last_way: Direction = :push,
  // This includes the frontier.
  unreached_count: Int,
  level_sizes: List<Size> = [],
  directions: List<Direction> = [],
}

// Every start has to be in the graph.
pub fn search(
  graph: Graph,
  starts: [Node],
  only: Direction?,
  limits: Limits = Limits {},
) -> Answer {
  pusher = Pusher.new(graph, limits.min_shared_work, proof_only(truth_of(graph, starts)))
  var walk = Walk {
    only,
    pusher,
    puller: Puller.new(pusher.truth),
    unreached_count: graph.node_count,
  }

  layout = Layout.narrow(graph.node_count, graph.max_span, limits.cell_bits)
  var narrow = visits.unreached(graph.node_count, layout)
  if walk.run(graph, starts, edit narrow) {
    narrow.cells.truncate(graph.node_count)
    return walk.finish(layout, :narrow(take narrow.cells))
  }

  var wide = visits.widen(narrow)
  if not walk.run(graph, starts, edit wide) { panic("wide cells hold any distance") }
  wide.cells.truncate(graph.node_count)
  walk.finish(wide.layout, :wide(take wide.cells))
}

fn Walk.finish(take self, layout: Layout, take cells: Words) -> Answer {
  answer.new(layout, cells, take @level_sizes, take @directions)
}

// Returns false if it had to pause, because the cells can't hold the next distance.
fn Walk.run<C: Word + Plain>(
  edit self,
  graph: Graph,
  starts: [Node],
  edit found: Visits<C>,
) -> Bool {
  while @unreached_count > 0 {
    distance = u32(@level_sizes.size)
    if not found.layout.holds(min(Int(distance) + 1, graph.node_count - 1)) { return false }
    if distance == 0 { @pusher.begin(starts, edit found) }

    if @is_sure_to_push(graph) {
      link_count = graph.usual_link_count(@pusher.max_size)
      @directions.push(:push)
      @add_level(@pusher.step(graph, distance, link_count, @puller.reached, edit found))
    } else if not @measure_and_step(graph, distance, edit found) {
      break
    }
  }

  true
}

// Whether the next step is a modest push, whatever the frontier's exact size. Most are, and they
// needn't wait for the mail or count their links.
inline fn Walk.is_sure_to_push(self, graph: Graph) -> Bool {
  most = @pusher.max_size
  @last_way is :push
    and @pusher.min_size > 0
    and most < @unreached_count
    and graph.usual_link_count(most) <= graph.node_count
    and @way_for(graph, most, graph.max_link_count(most)) is :push
}

// Returns false if there was no step to take.
fn Walk.measure_and_step<C: Word + Plain>(
  edit self,
  graph: Graph,
  distance: u32,
  edit found: Visits<C>,
) -> Bool {
  depth: ProofOnly<Int> = proof_only(distance)
  if @last_way is :push { @pusher.deliver(graph, distance, edit found) }
  size = if @last_way is :push { @pusher.min_size } else { @puller.size }
  if size == 0 { return false }
  @add_level(size)
  if @unreached_count == 0 { return false }

  // More links can only turn a push into a pull, so counting can stop once they have.
  link_count = match @last_way {
    :push => @pusher.link_count(graph)
    :pull => @puller.link_count(graph, @links_to_pull(graph, size), depth)
  }

  way = @way_for(graph, size, link_count)
  match way {
    :push => {
      if @last_way is :pull {
        @pusher.resume(graph, depth, (low, high) => @puller.nodes_in(low, high, depth))
      } else if link_count > graph.node_count {
        // A fresh bitmap saves more mail than it costs.
        @puller.resume(found.cells[..graph.node_count])
      }

      _ = @pusher.step(graph, distance, link_count, @puller.reached, edit found)
    }
    :pull => {
      if @last_way is :push { @puller.resume(found.cells[..graph.node_count]) }
      @puller.step(graph, distance, edit found)
    }
  }

  @directions.push(way)
  @last_way = way
  true
}

inline fn Walk.way_for(self, graph: Graph, size: Int, link_count: Int) -> Direction uses nothing {
  @only else direction.choose(graph.node_count, graph.link_count, size, link_count)
}

// How many links have to leave a frontier of this size for its step to be a pull.
fn Walk.links_to_pull(self, graph: Graph, size: Int) -> Int {
  match @only {
    none => direction.large_size(graph.node_count, graph.link_count) - size
    some(:pull) => 0
    some(:push) => Int.max_value()
  }
}

inline fn Walk.add_level(edit self, size: Int) {
  @level_sizes.push(size)
  @unreached_count -= size
}
