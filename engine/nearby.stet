// A second copy of the rows, for a graph such as a road map, where most nodes have a few links and
// they lead to nearby numbers.
//
// A push reads one of these in a single load, where an ordinary row takes two that wait for each
// other. They all have the same length too, so there's no branch to guess wrong.
import ./adjacency { Adjacency }
import ./node { Node }

pub const width = 4

// How far each link leads from the node's own number. The rest are 0, and lead nowhere new.
pub type Steps = [i16; width]

// Takes the place of a row that's too long, or that leads too far.
const no_fit: Steps = [-0x8000, 0, 0, 0]

const sample_size = 1 << 14
const chunk_size = 1 << 16

// A hash table of the steps that nodes have in common. Its empty slots hold `no_fit`.
pub type Patterns = [Steps; 256]

// If the sample has no more patterns than this, few nodes are likely to have one that it missed.
const max_patterns = 128

// What's kept for each node. Where the numbering is regular, nodes share a few patterns.
pub type Entries = absent | own(List<Own>) | shared(List<Shared>)

pub data Own { steps: Steps }

pub data Shared { slot: u8 }

pub trait Entry { steps_in(self, patterns: Patterns) -> Steps }

pub Own is Entry {
  inline fn steps_in(self, _patterns: Patterns) -> Steps { @steps }
}

pub Shared is Entry {
  inline fn steps_in(self, patterns: Patterns) -> Steps { patterns[@slot] }
}

pub type Nearby { pub readonly entries: Entries, pub readonly patterns: Patterns }

pub inline fn fits(steps: Steps) -> Bool { steps[0] != no_fit[0] }

// The entries are absent unless a sample shows that they'd hold half of the links, and more than
// one for each node.
pub fn Nearby.new(rows: Adjacency) -> Nearby {
  claim result.agrees_with(rows)

  node_count = rows.node_count()
  stride = (node_count / sample_size) | 1
  var patterns = [no_fit; 256], pattern_count = 0, held = 0
  for node in 0..node_count by stride {
    steps = steps_at(rows, node)
    if not fits(steps) { continue }
    held += stride * rows.row_size(node)
    slot = slot_of(patterns, steps)
    if not fits(patterns[slot]) and pattern_count <= max_patterns {
      patterns[slot] = steps
      pattern_count += 1
    }
  }

  entries: Entries = if held <= node_count or 2 * held <= rows.neighbors.size {
    :absent
  } else if pattern_count > max_patterns {
    :own(own_entries(rows))
  } else {
    :shared(shared_entries(rows, patterns))
  }

  Nearby { entries, patterns }
}

// Any row that's kept is the node's own.
pub spec fn Nearby.agrees_with(self, rows: Adjacency) -> Bool {
  match @entries {
    :absent => true
    :own(entries) => entries.size == rows.node_count()
      and every node, entry in entries { stands_for(entry.steps, rows.row(node), node) }
    :shared(entries) => entries.size == rows.node_count()
      and every node, entry in entries { stands_for(@patterns[entry.slot], rows.row(node), node) }
  }
}

// If the steps fit, they lead along the node's links in turn, and then back to the node.
pub spec fn stands_for(steps: Steps, row: [Node], node: Int) -> Bool {
  if fits(steps) {
    row.size <= width and every k in 0..width {
      node + steps[k] == if k < row.size { Int(row[k]) } else { node }
    }
  }
}

fn own_entries(rows: Adjacency) -> List<Own> {
  claim result.size == rows.node_count()
  claim every node, entry in result { stands_for(entry.steps, rows.row(node), node) }

  var entries = List.filled(rows.node_count(), Own { steps: [0; width] })
  entries.parallel_chunks(
    chunk_size,
    (first, edit chunk) => fill(rows, first, edit chunk, steps => Own { steps }),
  )
  entries
}

fn shared_entries(rows: Adjacency, patterns: Patterns) -> List<Shared> {
  claim result.size == rows.node_count()
  claim every node, entry in result { stands_for(patterns[entry.slot], rows.row(node), node) }

  var entries = List.filled(rows.node_count(), Shared { slot: 0 })
  entries.parallel_chunks(chunk_size, (first, edit chunk) => {
    fill(rows, first, edit chunk, steps => Shared { slot: slot_of(patterns, steps) })
  })

  entries
}

simd fn fill<E: Plain>(rows: Adjacency, first: Size, edit entries: [E], entry_for: fn(Steps) -> E) {
  for at, edit entry in entries { entry = entry_for(steps_at(rows, first + at)) }
}

// The slot that has these steps, or else an empty one.
inline fn slot_of(patterns: Patterns, steps: Steps) -> u8 {
  claim patterns[result] == steps or not fits(patterns[result])

  var slot = u8((packed(steps) *% 0x9e37_79b9_7f4a_7c15) >> 56)
  while packed(patterns[slot]) != packed(steps) and fits(patterns[slot]) { slot = slot +% 1 }
  slot
}

inline fn packed(steps: Steps) -> u64 {
  var bits: u64 = 0
  for k in 0..width { bits |= u64(u16.wrap(steps[k])) << (16 * k) }
  bits
}

inline fn steps_at(rows: Adjacency, number: Size) -> Steps {
  claim number < rows.node_count() and stands_for(result, rows.row(number), number)

  node = Node(number)
  size = rows.row_size(number)
  if size > width { return no_fit }

  // Reading past a short row, and dropping the surplus, takes no branch.
  var ends = [node; width]
  if rows.neighbors.slice(rows.offset(number), rows.offset(number) + width) is some(run) {
    for k in 0..width { ends[k] = run[k] }
  } else {
    ends[..size].copy_from(rows.row(number))
  }

  steps_to(node, ends, size)
}

inline fn steps_to(node: Node, ends: [Node; width], size: Int) -> Steps {
  claim if fits(result) {
    every k in 0..width {
      node + result[k] == if k < size { ends[k] } else { node }
    }
  }

  var steps: Steps = [0; width], spans: u32 = 0
  for k in 0..width {
    invariant if spans <= 0x7fff {
      every done in 0..k {
        node + steps[done] == if done < size { ends[done] } else { node }
      }
    }

    end = node ^ ((ends[k] ^ node) * u32(k < size))
    prove end == if k < size { ends[k] } else { node }
    spans |= max(end, node) - min(end, node)
    steps[k] = i16.wrap(end -% node)
  }

  if spans > 0x7fff { no_fit } else { steps }
}
