import ./node { Link }

fn rows_of(node_count: Int, links: [Link]) -> Adjacency {
  Adjacency.new(node_count, links, :successors)
}

fn link(from: Int, to: Int) -> Link { Link { from: Node(from), to: Node(to) } }

test "a row fits if it has up to four links, and none leads too far" {
  links = [
    link(0, 32767),
    link(1, 32769),
    link(32767, 0),
    link(32768, 0),
    link(5, 9),
    link(5, 4),
    link(5, 5),
    link(5, 9),
    link(6, 1),
    link(6, 2),
    link(6, 3),
    link(6, 4),
    link(6, 5),
  ]

  rows = rows_of(32770, links)
  expect steps_at(rows, 0) == [32767, 0, 0, 0] and steps_at(rows, 32767) == [-32767, 0, 0, 0]
  expect steps_at(rows, 5) == [4, -1, 0, 4] and steps_at(rows, 7) == [0, 0, 0, 0]
  for node in [0, 5, 7, 32767] { expect fits(steps_at(rows, node)) }
  for node in [1, 6, 32768] { expect not fits(steps_at(rows, node)) }
}

test "only a graph of short rows gets steps" {
  ring = List.filled_by(200, at => link(at / 2, (at / 2 + 1 + at % 2) % 100))
  expect steps_of(rows_of(100, ring)).size == 100
  expect steps_of(rows_of(100, List.filled_by(200, at => link(0, at / 2)))).is_empty()
  expect steps_of(rows_of(1000, ring)).is_empty()
  expect steps_of(rows_of(0, [])).is_empty()
}
