// Divides the nodes into a few runs, each of which has about as much of the frontier as the others.
import ./node { Node, NodeCount, Shards }

// A run is made of whole shards, so this is how finely the nodes can be divided.
const max_shards = 2048

pub type PartCount = Int where 1 <= it <= 256

// Part p has the nodes from bounds[p] up to bounds[p + 1].
pub type Split { pub readonly bounds: List<Int>, shards: Shards, owners: List<u8> }

pub fn Split.whole(node_count: NodeCount) -> Split {
  Split { bounds: [0, node_count], shards: Shards.new(node_count, 1), owners: [0] }
}

// Gives each part about the same number of nodes.
pub fn Split.even(node_count: NodeCount, part_count: PartCount) -> Split {
  shards = Shards.new(node_count, max_shards)
  by_weight(node_count, part_count, shards, List.filled(shards.count, 1))
}

// Gives each part about the same number of the nodes in `sample`.
pub fn Split.around(node_count: NodeCount, part_count: PartCount, sample: [Node]) -> Split {
  shards = Shards.new(node_count, max_shards)
  var weights = List.filled(shards.count, 0)
  for node in sample { weights[shards.of(node)] += 1 }
  by_weight(node_count, part_count, shards, weights)
}

pub fn Split.part_count(self) -> Int { @bounds.size - 1 }

pub inline fn Split.owner(self, node: Node) -> Size { Int(@owners[@shards.of(node)]) }

// Each shard goes to the part that the middle of its weight falls in.
fn by_weight(
  node_count: NodeCount,
  part_count: PartCount,
  shards: Shards,
  weights: [Int],
) -> Split {
  total = weights.sum()
  var bounds: List<Int> = [0], owners = List<u8>(), before = 0
  for shard, weight in weights {
    while bounds.size < part_count
        and (2 * before + weight) * part_count > 2 * total * bounds.size {
      bounds.push(shard * shards.width())
    }

    owners.push(u8(bounds.size - 1))
    before += weight
  }

  bounds.grow_to(part_count + 1, node_count)
  Split { bounds, shards, owners }
}
