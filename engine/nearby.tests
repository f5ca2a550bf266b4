import ./node { Link }

fn rows_of(node_count: Int, links: [Link]) -> Adjacency {
  Adjacency.new(node_count, links, :successors)
}

fn link(from: Int, to: Int) -> Link { Link { from: Node(from), to: Node(to) } }

test "a row fits if it has up to four links, and none leads too far" {
  links = [
    link(0, 32767),
    link(1, 32769),
    link(32767, 0),
    link(32768, 0),
    link(5, 9),
    link(5, 4),
    link(5, 5),
    link(5, 9),
    link(6, 1),
    link(6, 2),
    link(6, 3),
    link(6, 4),
    link(6, 5),
  ]

  rows = rows_of(32770, links)
  expect steps_at(rows, 0) == [32767, 0, 0, 0] and steps_at(rows, 32767) == [-32767, 0, 0, 0]
  expect steps_at(rows, 5) == [4, -1, 0, 4] and steps_at(rows, 7) == [0, 0, 0, 0]
  for node in [0, 5, 7, 32767] { expect fits(steps_at(rows, node)) }
  for node in [1, 6, 32768] { expect not fits(steps_at(rows, node)) }
}

// Each node links to the next, and to one that's `jump(node)` further on.
fn ring(node_count: Int, jump: fn(Int) -> Int) -> List<Link> {
  List.filled_by(2 * node_count, at => {
    node = at / 2
    link(node, (node + if at % 2 == 0 { 1 } else { jump(node) }) % node_count)
  })
}

test "only a graph of short rows gets steps" {
  expect Nearby.new(rows_of(100, ring(100, _ => 2))).entries is not :absent
  expect Nearby.new(rows_of(100, List.filled_by(200, at => link(0, at / 2)))).entries is :absent
  expect Nearby.new(rows_of(1000, ring(100, _ => 2))).entries is :absent
  expect Nearby.new(rows_of(0, [])).entries is :absent
}

test "nodes share their steps unless there are too many patterns" {
  jump_count = each(1, 50, 300)
  rows = rows_of(1000, ring(1000, node => if node < 600 { node % jump_count } else { 0 }))
  nearby = Nearby.new(rows)
  tested claim nearby.agrees_with(rows)
  expect (nearby.entries is :shared(_)) == (jump_count < 300)
  if nearby.entries is :shared(entries) {
    expect entries.all(entry => fits(entry.steps_in(nearby.patterns)))
  }
}

test "a pattern that the sample missed doesn't fit" {
  rows = rows_of(40_000, ring(40_000, node => if node == 1 { 7 } else { 2 }))
  nearby = Nearby.new(rows)
  :shared(entries) = nearby.entries else panic("nearly every node has the same steps")
  expect not fits(entries[1].steps_in(nearby.patterns))
  expect entries[2].steps_in(nearby.patterns) == [1, 2, 0, 0]
}
