// Fetches the cells that a path is likely to come to.
//
// Each hop has to wait for the last one's cell, and a hop that leaves its cache line usually waits
// for memory. But a long path across a map tends to keep its heading, so its next few such *leaps*
// will cover about the same ground as its last few.
import ./node { Node }
import ./word { Words }

const cells_per_line = 16

// The far guess is early enough to hide the whole wait, and the near one is more often right.
const far_leaps = 8
const near_leaps = 4

// Where the latest leaps ended, in a ring.
pub data Lookahead { ring: [Node; 16] = [0; 16], leap_count: Int = 0 }

pub inline fn Lookahead.note_hop(edit self, from: Node, to: Node, cells: Words) {
  @ring[@leap_count & 15] = to
  cells.prefetch(@guess(to, far_leaps) - cells_per_line / 2)
  cells.prefetch(@guess(to, far_leaps) + cells_per_line / 2)
  cells.prefetch(@guess(to, near_leaps))
  @leap_count += Int((Int(to) - Int(from)).abs() >= cells_per_line)
}

inline fn Lookahead.guess(self, node: Node, leaps: Int) -> Int {
  2 * Int(node) - Int(@ring[(@leap_count - leaps) & 15])
}
