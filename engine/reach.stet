// Each node's distance and parent, in either of the forms that a search leaves them in.
import ./node { Node, NodeCount, is_rising }
import ./sheet { Layout }
import ./truth { Truth }
import ./word { Words }

// A start is its own parent.
pub data Visit { distance: u32, parent: Node }

pub type Reach =
  | dense(layout: Layout, cells: Words)                      // a cell for every node
  | sparse(node_count: NodeCount, visits: Map<Node, Visit>)  // just the nodes that were reached

pub inline fn Reach.node_count(self) -> Size {
  match self {
    :dense(_, cells) => cells.count()
    :sparse(node_count, _) => node_count
  }
}

pub inline fn Reach.distance(self, node: Node) -> u32? {
  match self {
    :dense(layout, cells) => layout.distance(cells.at(node))
    :sparse(_, visits) => visits.get(node)?.distance
  }
}

pub inline fn Reach.parent(self, node: Node) -> Node? {
  match self {
    :dense(layout, cells) => layout.parent(node, cells.at(node))
    :sparse(_, visits) => if visits.get(node) is some(visit) and visit.distance > 0 {
      visit.parent
    } else {
      none
    }
  }
}

// The nodes that were reached, in ascending order.
internal fn Reach.nodes(self) -> List<Node> {
  proved require @is_readable()
  claim is_rising(result)
  claim every node: Node {
    result.has(node) == (node < @node_count() and @distance(node) is not none)
  }

  match self {
    :dense(_, cells) => {
      var nodes = List<Node>()
      for node in 0..cells.count() {
        invariant is_rising(nodes), every each in nodes { each < node }

        if cells.at(node) != 0 { nodes.push(Node(node)) }
      }

      nodes
    }
    :sparse(_, visits) => visits.keys().sorted()
  }
}

pub spec fn Reach.is_readable(self) -> Bool {
  match self {
    :dense(layout, cells) => cells.count() < 1 << 32
      and every node in 0..cells.count() { layout.can_read(cells.at(node)) }
    :sparse(node_count, visits) => every node, _ in visits { node < node_count }
  }
}

// Whether each parent is a node, and is one level nearer.
pub spec fn Reach.leads_back(self) -> Bool {
  require @is_readable()

  every node in 0..@node_count() {
    if @distance(Node(node)) is some(hops) and hops > 0 {
      @parent(Node(node)) is some(parent)
        and parent < @node_count()
        and @distance(parent) == hops - 1
    }
  }
}

// Whether it has the right answer's first levels, and no other nodes.
pub spec fn Reach.tells(self, truth: Truth, level_count: Int) -> Bool {
  @is_readable() and @node_count() == truth.size() and every node in 0..truth.size() {
    truth.is_told_at(level_count, node, @distance(Node(node)), @parent(Node(node)))
  }
}

pub proof fn Reach.truth_leads_back(self, truth: Truth, level_count: Int) {
  require truth.is_sound(), level_count <= truth.size(), @tells(truth, level_count)
  claim @leads_back()
}
