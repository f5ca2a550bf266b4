// A second copy of the rows, for a graph such as a road map, where most nodes have a few links and
// they lead to nearby numbers.
//
// A push reads one of these in a single load, where an ordinary row takes two that wait for each
// other. They all have the same length too, so there's no branch to guess wrong.
import ./adjacency { Adjacency }
import ./node { Node }

pub const width = 4

// How far each link leads from the node's own number. The rest are 0, and lead nowhere new.
pub type Steps = [i16; width]

// Takes the place of a row that's too long, or that leads too far.
const no_fit: Steps = [-0x8000, 0, 0, 0]

const sample_size = 1024

pub inline fn fits(steps: Steps) -> Bool { steps[0] != no_fit[0] }

// Returns each node's steps, or an empty list if they wouldn't be worth their memory.
pub fn steps_of(rows: Adjacency) -> List<Steps> {
  if not is_worthwhile(rows) { return [] }
  var all = List<Steps>.filled(rows.node_count(), [0; width])
  all.parallel_chunks(1 << 16, (first, edit own) => fill(rows, first, edit own))
  all
}

simd fn fill(rows: Adjacency, first: Size, edit own: [Steps]) {
  for at, edit steps in own { steps = steps_at(rows, first + at) }
}

// Judges by a sample whether they'd hold half of the links, and more than one for each node.
fn is_worthwhile(rows: Adjacency) -> Bool {
  node_count = rows.node_count()
  stride = (node_count / sample_size) | 1
  var held = 0
  for node in 0..node_count by stride {
    if fits(steps_at(rows, node)) { held += stride * rows.row(node).size }
  }

  held > node_count and 2 * held > rows.neighbors.size
}

pub inline fn steps_at(rows: Adjacency, number: Size) -> Steps {
  node = Node(number)
  size = rows.row_size(number)
  if size > width { return no_fit }

  // Reading past a short row, and dropping the surplus, takes no branch.
  var ends = [node; width]
  if rows.neighbors.slice(rows.offset(number), rows.offset(number) + width) is some(run) {
    for k in 0..width { ends[k] = run[k] }
  } else {
    ends[..size].copy_from(rows.row(number))
  }

  var steps: Steps = [0; width], spans: u32 = 0
  for k in 0..width {
    end = node ^ ((ends[k] ^ node) * u32(k < size))
    spans |= max(end, node) - min(end, node)
    steps[k] = i16.wrap(end -% node)
  }

  if spans > 0x7fff { no_fit } else { steps }
}
