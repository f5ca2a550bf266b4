import cli
import frontier { Answer, Direction, Graph, Node }
import ./audit
import ./load
import ./networks { Shape }

// Times a search of a made-up network, and checks every distance and parent. The times go to
// standard error, and the rest of the output is the same on any number of threads.
data Bench {
  shape: Shape = :social,
  links: LinkCount = 100_000_000,  // about how many links to make
  undirected: Bool,                // follow each link both ways
  only: Direction?,                // take every step in this direction
  load: load.Reading?,             // search 16 times, and read the distances in this way
}

// A chain has one more node than it has links, and their count has to fit in 32 bits.
type LinkCount = Int where 0 <= it < 0xffff_ffff

Bench is cli.Cli { shape as "--shape", only as "--only", load as "--load" }

const start: Node = 0
const levels_shown = 12

fn main() -> u8 {
  bench = cli.read<Bench>("bench") catch e { return cli.report(e) }
  network = networks.make(bench.shape, bench.links)
  Console.print("{network.node_count} nodes, {network.links.size} links")

  began = Clock.monotonic()
  graph = if bench.undirected {
    Graph.undirected(network.node_count, network.links)
  } else {
    Graph.directed(network.node_count, network.links)
  }

  built = Clock.monotonic()
  if bench.load is some(reading) {
    Log.line("build {(built - began).ms()} ms")
    load.run(graph, reading)
    return 0
  }

  answer = frontier.search(graph, [start], bench.only)
  Log.line("build {(built - began).ms()} ms, search {(Clock.monotonic() - built).ms()} ms")
  print_levels(answer)

  is_right =
    audit.is_right(network.links, bench.undirected, start, answer.distances(), answer.parents())
  Console.print(if is_right { "every distance and parent is right" } else { "THE ANSWER IS WRONG" })
  if is_right { 0 } else { 1 }
}

fn print_levels(answer: Answer) {
  pulls = answer.directions.count(way => way == :pull)
  Console.print(
    "reached {answer.level_sizes.sum(size => Int(size))} in {answer.level_sizes.size} levels, with {pulls} pulls"
  )
  Console.print("first levels: {answer.level_sizes.first_items(levels_shown)}")
  Console.print("first steps: {answer.directions.first_items(levels_shown)}")
}
