// The search itself, which takes one step for each level.
import ./answer { Answer }
import ./direction { Direction }
import ./graph { Graph }
import ./node { Link, Node }
import ./pull
import ./push { Pusher }
import ./state { State }
import ./visits { Cell, CellBits, Layout, Visits }

// These change no answer. Tests lower them.
pub data Limits { cell_bits: CellBits = 32 }

type Walk {
  state: State,
  pusher: Pusher,
  unreached_count: Int,
  level_sizes: List<Size> = [],
  directions: List<Direction> = [],
}

// Every start has to be in the graph.
pub fn search(
  graph: Graph,
  starts: [Node],
  only: Direction?,
  limits: Limits = Limits {},
) -> Answer {
  var walk = Walk {
    state: State.new(graph, starts),
    pusher: Pusher.new(),
    unreached_count: graph.node_count,
  }

  layout = Layout.narrow(graph.node_count, graph.max_span, limits.cell_bits)
  var narrow = visits.unreached(graph.node_count, layout)
  if walk.run(graph, only, edit narrow) {
    return answer.new(
      layout,
      :narrow(take narrow.cells),
      take walk.level_sizes,
      take walk.directions,
    )
  }

  var wide = visits.widen(narrow)
  if not walk.run(graph, only, edit wide) { panic("wide cells hold any distance") }
  answer.new(wide.layout, :wide(take wide.cells), take walk.level_sizes, take walk.directions)
}

// Returns false if it had to pause, because the cells can't hold the next distance.
fn Walk.run<C: Cell + Plain>(
  edit self,
  graph: Graph,
  only: Direction?,
  edit found: Visits<C>,
) -> Bool {
  while not @state.frontier.nodes.is_empty() {
    if not found.layout.holds(min(@state.distance + 1, graph.node_count - 1)) { return false }
    if @state.distance == 0 {
      stamp = found.layout.stamp(0)
      for start in @state.frontier.nodes {
        found.cells[start] = C.from_bits(found.layout.cell(stamp, Link { from: start, to: start }))
      }
    }

    frontier = @state.frontier
    @level_sizes.push(frontier.nodes.size)
    @unreached_count -= frontier.nodes.size
    if @unreached_count == 0 { break }

    way = only else direction.choose(
      graph.node_count, graph.link_count, frontier.nodes.size, frontier.link_count,
    )
    @directions.push(way)
    match way {
      :push => @pusher.step(graph, edit found, edit @state)
      :pull => pull.step(graph, edit found, edit @state)
    }
  }

  true
}
