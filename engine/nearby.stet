// A second copy of the rows, for a graph such as a road map, where most nodes have a few links and
// they lead to nearby numbers.
//
// A push reads one of these in a single load, where an ordinary row takes two that wait for each
// other. They all have the same length too, so there's no branch to guess wrong.
import parallel
import ./adjacency { Adjacency }

pub const width = 4

// How far each link leads from the node's own number. The rest are 0, and lead nowhere new.
pub type Steps = [i16; width]

// Takes the place of a row that's too long, or that leads too far.
const no_fit: Steps = [-0x8000, 0, 0, 0]

const sample_size = 1024

pub inline fn fits(steps: Steps) -> Bool { steps[0] != no_fit[0] }

// Returns each node's steps, or an empty list if they wouldn't be worth their memory.
pub fn steps_of(rows: Adjacency) -> List<Steps> {
  if not is_worthwhile(rows) { return [] }
  parallel.filled_by(rows.node_count(), node => steps_at(rows, node))
}

// Judges by a sample whether they'd hold half of the links, and more than one for each node.
fn is_worthwhile(rows: Adjacency) -> Bool {
  node_count = rows.node_count()
  stride = (node_count / sample_size) | 1
  var held = 0
  for node in 0..node_count by stride {
    if fits(steps_at(rows, node)) { held += stride * rows.row(node).size }
  }

  held > node_count and 2 * held > rows.neighbors.size
}

inline fn steps_at(rows: Adjacency, node: Size) -> Steps {
  row = rows.row(node)
  if row.size > width { return no_fit }
  var steps: Steps = [0; width]
  for at, to in row {
    step = Int(to) - node
    if step.abs() > 0x7fff { return no_fit }
    steps[at] = i16(step)
  }

  steps
}
