import cli
import frontier { Answer, Bounds, Direction, Graph, HopLimit, Link, Node, NodeCap }
import ./audit
import ./bounded
import ./load
import ./networks { Shape }

// Times a search of a made-up network, and checks every distance and parent. The times go to
// standard error, and the rest of the output is the same on any number of threads.
data Bench {
  shape: Shape = :social,
  links: LinkCount = 100_000_000,  // about how many links to make
  undirected: Bool,                // follow each link both ways
  only: Direction?,                // take every step in this direction
  load: load.Reading?,             // search 16 times, and read the distances in this way
  local: Bool,                     // make a thousand searches of 20 hops, or up to the cap
  max_hops: HopLimit?,             // go no farther than this
  max_nodes: NodeCap?,             // reach no more nodes than this
  targets: Size = 0,               // how many targets to stop at
  avoided: Size = 0,               // how many nodes to avoid
}

// A chain has one more node than it has links, and their count has to fit in 32 bits.
type LinkCount = Int where 0 <= it < 0xffff_ffff

Bench is cli.Cli {
  shape as "--shape",
  only as "--only",
  load as "--load",
  max_hops as "--max-hops",
  max_nodes as "--max-nodes"
}

const start: Node = 0
const levels_shown = 12

fn main() -> u8 {
  bench = cli.read<Bench>("bench") catch e { return cli.report(e) }
  network = networks.make(bench.shape, bench.links)
  Console.print("{network.node_count} nodes, {network.links.size} links")

  began = Clock.monotonic()
  graph = bench.build(network.node_count, network.links)
  built = Clock.monotonic()
  if bench.load is some(reading) {
    Log.line("build {(built - began).ms()} ms")
    load.run(graph, reading)
    return 0
  }

  if bench.local {
    bounded.ask_local_questions(graph, bench.max_nodes)
    return 0
  }

  bounds = bounded.make_bounds(graph.node_count, bench.max_hops, bench.targets, bench.avoided)
  if bench.max_nodes is not none or bounds != Bounds {} {
    return report(bench.search_within(graph, network.links, bounds))
  }

  answer = frontier.search(graph, [start], bench.only)
  Log.line("build {(built - began).ms()} ms, search {(Clock.monotonic() - built).ms()} ms")
  print_levels(answer)

  report(
    audit.is_right(network.links, bench.undirected, start, answer.distances(), answer.parents())
  )
}

fn Bench.build(self, node_count: Size, links: [Link]) -> Graph {
  if @undirected { Graph.undirected(node_count, links) } else { Graph.directed(node_count, links) }
}

// Returns whether the answer is right.
fn Bench.search_within(self, graph: Graph, links: [Link], bounds: Bounds) -> Bool {
  began = Clock.monotonic()
  answer = frontier.search_within(graph, [start], bounds, @only, @max_nodes)
  searched = Clock.monotonic()
  reached = answer.reached()
  Log.line("search {(searched - began).ms()} ms, listing {(Clock.monotonic() - searched).ms()} ms")
  print_levels(answer)
  Console.print("{answer.ending}, list digest {bounded.digest_of(reached)}")

  var is_open = List.filled(graph.node_count, true)
  for node in bounds.avoided { is_open[node] = false }

  rest = @build(graph.node_count, links.filter(link => is_open[link.from] and is_open[link.to]))
  bounded.is_cut_from(answer, frontier.search(rest, [start]), bounds, @max_nodes)
}

fn report(is_right: Bool) -> u8 {
  Console.print(if is_right { "every distance and parent is right" } else { "THE ANSWER IS WRONG" })
  if is_right { 0 } else { 1 }
}

fn print_levels(answer: Answer) {
  pulls = answer.directions.count(way => way == :pull)
  Console.print(
    "reached {answer.level_sizes.sum(size => Int(size))} in {answer.level_sizes.size} levels, with {pulls} pulls"
  )
  Console.print("first levels: {answer.level_sizes.first_items(levels_shown)}")
  Console.print("first steps: {answer.directions.first_items(levels_shown)}")
}
