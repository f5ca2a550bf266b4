// Made-up networks, each of which is hard for a different part of the search.
import frontier { Link, Node }
import random

pub type Shape =
  | social      // a few nodes have most of the links
  | references  // 4 links for each node, and some nodes are linked to far more than others
  | road        // a grid that lacks a quarter of its links, with thousands of narrow levels
  | jumbled     // that road map, with its numbers shuffled within each run of 256
  | random      // 16 links for each node, between any two
  | sparse      // 2 links for each node, between any two
  | grid        // a whole grid, whose links come in order
  | star        // one node has all the links
  | chain       // every node is a level
  | tangle      // that chain, with its numbers shuffled
  | layers      // many narrow levels, whose nodes each link to all of the next level's
  | pulses      // levels of one node and of thousands, in turn
  | island      // a chain, beside a larger crowd of nodes that it never leads to

pub data Network { node_count: Size, links: List<Link> }

const batch_size = 1 << 16
const run_size = 256

// Wide enough that a level is shared among threads.
const pulse_width = 3000

// Makes a network of about `size` links, which is the same on every run.
pub fn make(shape: Shape, size: Size) -> Network {
  match shape {
    :social => {
      bits = (size / 32).bit_width()
      generate(1 << bits, size, (_, edit rng) => skewed_link(bits, edit rng))
    }
    :references => references(size)
    :road => road(size, node => node)
    :jumbled => road(size, node => shuffle_in_run(node))
    :random => uniform(size / 16 + 1, size)
    :sparse => uniform(size / 2 + 1, size)
    :grid => {
      side = (size / 2).isqrt() + 1
      generate(side * side, 2 * side * (side - 1), (at, edit _rng) => grid_link(side, at))
    }
    :star => generate(size + 1, size, (at, edit _rng) => link(0, size - at))
    :tangle =>
      generate(size + 1, size, (at, edit _) => link(tangled(at, size), tangled(at + 1, size)))
    :chain => generate(size + 1, size, (at, edit _rng) => link(at, at + 1))
    :layers => layers(size)
    :pulses => pulses(size)
    :island => island(size)
  }
}

fn generate(
  node_count: Size,
  size: Size,
  link_at: pure fn(Int, edit random.Rng) -> Link,
) -> Network {
  var links = List.filled(size, link(0, 0))
  links.parallel_chunks(batch_size, (first, edit batch) => {
    var rng = random.stream(1, first)
    for at in 0..batch.size { batch[at] = link_at(first + at, edit rng) }
  })

  Network { node_count, links }
}

fn uniform(node_count: Size, size: Size) -> Network {
  generate(node_count, size, (_, edit rng) => link(rng.below(node_count), rng.below(node_count)))
}

fn references(size: Size) -> Network {
  node_count = size / 4 + 1
  generate(node_count, size, (_, edit rng) => {
    rank = (rng.float().powi(3) * F64(node_count)).to_int_clamped(0, node_count - 1)
    link(rng.below(node_count), shuffle(rank, node_count))
  })
}

// Takes the first three quarters of a grid's links, once they're shuffled.
fn road(size: Size, number_of: pure fn(Int) -> Int) -> Network {
  side = (2 * size / 3).isqrt() + 1
  grid_size = 2 * side * (side - 1)
  generate((side * side).round_up(run_size), 3 * grid_size / 4, (at, edit rng) => {
    Link { from, to } = grid_link(side, shuffle(at, grid_size))
    street = link(number_of(from), number_of(to))
    if rng.below(2) == 0 { street } else { street.reversed() }
  })
}

// The depth grows faster than the width, and the numbers are shuffled so that most links are
// mailed.
fn layers(size: Size) -> Network {
  width = (4 * size).isqrt().isqrt() + 1
  depth = size / (width * width)
  last = (depth + 1) * width - 1
  generate(last + 1, depth * width * width, (at, edit _rng) => {
    from = at / width
    link(tangled(from, last), tangled((from / width + 1) * width + at % width, last))
  })
}

// Each hub links to the nodes that follow it, and they all link to the next hub.
fn pulses(size: Size) -> Network {
  count = size / (2 * pulse_width)
  generate(count * (pulse_width + 1) + 1, count * 2 * pulse_width, (at, edit _rng) => {
    hub = at / (2 * pulse_width) * (pulse_width + 1)
    middle = hub + 1 + at / 2 % pulse_width
    if at % 2 == 0 { link(hub, middle) } else { link(middle, hub + pulse_width + 1) }
  })
}

fn island(size: Size) -> Network {
  length = size / 8
  crowd = size / 4 + 1
  generate(length + 1 + crowd, size, (at, edit rng) => {
    if at < length {
      link(at, at + 1)
    } else {
      link(length + 1 + rng.below(crowd), length + 1 + rng.below(crowd))
    }
  })
}

// Node 0 stays at the head.
fn tangled(node: Int, last: Int) -> Int {
  if node == 0 { 0 } else { 1 + shuffle(node - 1, last) }
}

// Each run is shuffled in its own way.
fn shuffle_in_run(node: Int) -> Int {
  run = node / run_size
  run * run_size
    + shuffle((shuffle(node % run_size, run_size) + scramble(run, 24)) % run_size, run_size)
}

// Where `at` goes in a fixed shuffle of 0..count. A number that lands outside is moved again.
fn shuffle(at: Int, count: Int) -> Int {
  bits = (count - 1).bit_width()
  var place = at
  loop {
    place = scramble(scramble(scramble(place + 1, bits), bits), bits)
    if place < count { return place }
  }
}

// Picks a link by R-MAT, with Graph500's odds for each quarter of the matrix: 57, 19, 19 and 5.
fn skewed_link(bits: Int, edit rng: random.Rng) -> Link {
  var from = 0, to = 0
  for _ in 0..bits {
    roll = rng.below(100)
    from = 2 * from + Int(roll >= 76)
    to = 2 * to + Int(roll >= 57) - Int(roll >= 76) + Int(roll >= 95)
  }

  link(scramble(from, bits), scramble(to, bits))
}

// Renumbers the nodes, since R-MAT's busiest have the lowest numbers, which would flatter a pull.
fn scramble(node: Int, bits: Int) -> Int {
  mixed = (node *% 0x9e37_79b1) & ((1 << bits) - 1)
  mixed ^ (mixed >> (bits / 2 + 1))
}

// Even links lead right, and odd ones lead down.
fn grid_link(side: Int, at: Int) -> Link {
  line = at / 2 / (side - 1)
  step = at / 2 % (side - 1)
  if at % 2 == 0 {
    link(line * side + step, line * side + step + 1)
  } else {
    link(step * side + line, (step + 1) * side + line)
  }
}

fn link(from: Int, to: Int) -> Link { Link { from: Node(from), to: Node(to) } }
