// A program that uses the package. It finds how many flights each airport is from two hubs.
import frontier { Graph, Link }

const airports: List<Text> = ["Oslo", "Lisbon", "Paris", "Cairo", "Nairobi", "Recife", "Hobart"]

fn main() {
  flights = [
    Link { from: 0, to: 2 },
    Link { from: 1, to: 2 },
    Link { from: 2, to: 3 },
    Link { from: 3, to: 4 },
    Link { from: 5, to: 1 },
  ]

  // Build the graph once, and search it as often as you like.
  graph = Graph.undirected(airports.size, flights)
  answer = frontier.search(graph, [0, 1])

  for node, name in airports {
    match answer.path_to(frontier.Node(node)) {
      some(path) => Console.print("{path.size - 1}: {path.map(stop => airports[stop]).join(" > ")}")
      none => Console.print("no route to {name}")
    }
  }

  Console.print("airports at each distance: {answer.level_sizes}")
}
