// Made-up networks, each of which is hard for a different part of the search.
import frontier { Link, Node }
import random

pub type Shape =
  | social  // a few nodes have most of the links
  | random  // 16 links for each node, between any two
  | sparse  // 2 links for each node, between any two
  | grid    // thousands of narrow levels, as on a road map
  | star    // one node has all the links
  | chain   // every node is a level

pub data Network { node_count: Size, links: List<Link> }

const batch_size = 1 << 16

// Makes a network of about `size` links, which is the same on every run.
pub fn make(shape: Shape, size: Size) -> Network {
  match shape {
    :social => {
      bits = (size / 32).bit_width()
      generate(1 << bits, size, (_, edit rng) => skewed_link(bits, edit rng))
    }
    :random => uniform(size / 16 + 1, size)
    :sparse => uniform(size / 2 + 1, size)
    :grid => {
      side = (size / 2).isqrt() + 1
      generate(side * side, 2 * side * (side - 1), (at, edit _rng) => grid_link(side, at))
    }
    :star => generate(size + 1, size, (at, edit _rng) => link(0, size - at))
    :chain => generate(size + 1, size, (at, edit _rng) => link(at, at + 1))
  }
}

fn generate(
  node_count: Size,
  size: Size,
  link_at: pure fn(Int, edit random.Rng) -> Link,
) -> Network {
  var links = List.filled(size, link(0, 0))
  links.parallel_chunks(batch_size, (first, edit batch) => {
    var rng = random.stream(1, first)
    for at in 0..batch.size { batch[at] = link_at(first + at, edit rng) }
  })

  Network { node_count, links }
}

fn uniform(node_count: Size, size: Size) -> Network {
  generate(node_count, size, (_, edit rng) => link(rng.below(node_count), rng.below(node_count)))
}

// Picks a link by R-MAT, with Graph500's odds for each quarter of the matrix: 57, 19, 19 and 5.
fn skewed_link(bits: Int, edit rng: random.Rng) -> Link {
  var from = 0, to = 0
  for _ in 0..bits {
    roll = rng.below(100)
    from = 2 * from + Int(roll >= 76)
    to = 2 * to + Int(roll >= 57) - Int(roll >= 76) + Int(roll >= 95)
  }

  link(scramble(from, bits), scramble(to, bits))
}

// Renumbers the nodes, since R-MAT's busiest have the lowest numbers, which would flatter a pull.
fn scramble(node: Int, bits: Int) -> Int {
  mixed = (node *% 0x9e37_79b1) & ((1 << bits) - 1)
  mixed ^ (mixed >> (bits / 2 + 1))
}

// Even links lead right, and odd ones lead down.
fn grid_link(side: Int, at: Int) -> Link {
  line = at / 2 / (side - 1)
  step = at / 2 % (side - 1)
  if at % 2 == 0 {
    link(line * side + step, line * side + step + 1)
  } else {
    link(step * side + line, (step + 1) * side + line)
  }
}

fn link(from: Int, to: Int) -> Link { Link { from: Node(from), to: Node(to) } }
