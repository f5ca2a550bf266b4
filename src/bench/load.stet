// What a caller does with one graph: it searches 16 times, and after each search it reads every
// distance, the level sizes and a thousand paths. It prints a digest of all that it read, so that
// two builds can be compared.
import frontier { Answer, Graph, Node }
import random

// Whether the caller asks for a list of all the distances, or for one at a time.
pub type Reading = list | each

const lone_searches = 12
const wide_searches = 4
const wide_start_count = 1000
const path_count = 1000

pub fn run(graph: Graph, reading: Reading) {
  var rng = random.new(2), searching = 0s, reading_distances = 0s, reading_paths = 0s
  for round in 0..lone_searches + wide_searches {
    // The lone starts are well connected and ordinary in turn.
    starts = if round < lone_searches {
      List.filled(
        1,
        busiest(graph, random_nodes(graph, if round % 2 == 0 { 1000 } else { 8 }, edit rng)),
      )
    } else {
      random_nodes(graph, wide_start_count, edit rng)
    }

    began = Clock.monotonic()
    answer = frontier.search(graph, starts)
    searched = Clock.monotonic()
    distances = sum_distances(answer, reading)
    summed = Clock.monotonic()
    paths = digest_paths(answer, random_nodes(graph, path_count, edit rng))
    searching += searched - began
    reading_distances += summed - searched
    reading_paths += Clock.monotonic() - summed

    sizes = answer.level_sizes
    pulls = answer.directions.count(way => way == :pull)
    Console.print(
      "{sizes.sum(size => Int(size))} nodes, {sizes.size} levels, {pulls} pulls, {distances} hops, paths {paths}"
    )
  }

  Log.line(
    "searches {searching.ms()} ms, distances {reading_distances.ms()} ms, paths {reading_paths.ms()} ms"
  )
}

fn random_nodes(graph: Graph, count: Size, edit rng: random.Rng) -> List<Node> {
  List.filled_by(count, _ => Node(rng.below(graph.node_count)))
}

fn busiest(graph: Graph, nodes: [Node]) -> Node {
  nodes.max_by(node => graph.successors(node).size) else panic("there are some to choose from")
}

fn sum_distances(answer: Answer, reading: Reading) -> Int {
  var sum = 0
  match reading {
    :list => {
      for distance in answer.distances() { sum += Int(distance else 0) }
    }
    :each => {
      for node in 0..answer.node_count() { sum += Int(answer.distance(Node(node)) else 0) }
    }
  }

  sum
}

fn digest_paths(answer: Answer, ends: [Node]) -> u32 {
  var digest: u32 = 0
  for end in ends {
    path = answer.path_to(end) else continue
    for node in path { digest = digest *% 31 +% node }
  }

  digest
}
