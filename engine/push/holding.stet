// What it means for the lanes and the mail to hold a level, and what follows. Nothing here is
// built.
part of push

pub spec fn Pusher.level(self, layout: Layout, depth: Int) -> Level {
  Level { truth: @truth, layout, depth }
}

pub spec fn Pusher.is_new(self) -> Bool {
  @nodes.is_empty() and @lanes.is_empty() and @mail.is_empty()
}

// Whether its frontier is the level at this depth, and the cells have been filled as far as that.
pub spec fn Pusher.holds<C: Word + Plain>(self, sheet: Sheet<C>, depth: Int) -> Bool {
  level = @level(sheet.layout, depth)
  @is_in_order()
    and level.is_ready()
    and sheet.cells.size >= @truth.size()
    and is_on_its_way(level, @mail, sheet.cells, 0)
    and if @lanes.is_empty() {
      level.is_listed(sheet.cells, 0, @nodes)
    } else {
      are_offers(@mail, @stripes, level)
        and are_listed(level, @stripes, sheet.cells, @lanes, turn(@lanes.size, 0))
    }
}

spec fn Pusher.is_in_order(self) -> Bool {
  @min_size == @listed().size
    and @max_size == @min_size + posted_in(@mail, @mail.size).size
    and if @lanes.is_empty() { @max_size == @min_size } else { @nodes.is_empty() and @has_lanes() }
}

spec fn Pusher.has_lanes(self) -> Bool {
  are_lanes(@lanes, @stripes)
    and @mail.size == @lanes.size
    and @stripes.start(0, rounds) >= @truth.size()
    and every outbox in @mail { outbox.stripes == @stripes }
}

// Whether it has lanes that list the whole of a level, and no mail.
pub spec fn Pusher.has_dealt(self, depth: Int) -> Bool {
  @is_in_order()
    and not @lanes.is_empty()
    and @min_size == @max_size
    and every number, lane in @lanes {
      every round, nodes in lane.nodes {
        every node: Node {
          nodes.count_of(node)
            == Int(@stripes.turn_of(node) == turn(number, round) and @truth.is_at(depth, node))
        }
      }
    }
}

pub spec fn Pusher.may_step<C: Word + Plain>(
  self,
  graph: Graph,
  distance: Int,
  reached: [u64],
  sheet: Sheet<C>,
) -> Bool {
  next = @level(sheet.layout, distance + 1)
  @holds(sheet, distance) and @truth.is_of(graph) and next.is_ready() and next.may_skip(reached)
}

// The nodes of the frontier that aren't only in the mail.
pub spec fn Pusher.listed(self) -> [Node] { @nodes + nodes_of(@lanes, @lanes.size) }

// The nodes of the first `count` lanes.
spec fn nodes_of(lanes: [Lane], count: Int) -> [Node] {
  decreases count

  if count <= 0 or count > lanes.size {
    []
  } else {
    nodes_of(lanes, count - 1) + lanes[count - 1].listed()
  }
}

// The links in the first `count` outboxes.
spec fn posted_in(mail: [Outbox], count: Int) -> [Link] {
  decreases count

  if count <= 0 or count > mail.size {
    []
  } else {
    posted_in(mail, count - 1) + mail[count - 1].posted
  }
}

spec fn is_mailed(mail: [Outbox], link: Link) -> Bool {
  any outbox in mail { outbox.posted.has(link) }
}

spec fn are_offers(mail: [Outbox], stripes: Stripes, level: Level) -> Bool {
  every outbox in mail {
    outbox.stripes == stripes and every link in outbox.posted { level.is_offer(link) }
  }
}

// Whether each node of the level has its best cell, or will once the mail is opened.
spec fn is_on_its_way<C: Word + Plain>(
  level: Level,
  mail: [Outbox],
  cells: [C],
  first: Int,
) -> Bool {
  level.is_filling(cells, first) and every node: Node {
    if level.has(node) and first <= node < first + cells.size {
      cells[node - first].bits() == level.best(node) or is_mailed(mail, level.truth.last_hop(node))
    }
  }
}

// Whether the lists before this turn have their stripes' nodes of the level that have been reached.
spec fn are_listed<C: Word + Plain>(
  level: Level,
  stripes: Stripes,
  cells: [C],
  lanes: [Lane],
  now: Int,
) -> Bool {
  every number, lane in lanes {
    every round, nodes in lane.nodes {
      if turn(number, round) < now {
        every node: Node {
          nodes.count_of(node) == Int(
            stripes.turn_of(node) == turn(number, round)
              and level.has(node)
              and has_cell(cells, 0, node)
          )
        }
      }
    }
  }
}

proof fn mail_adds_up(mail: [Outbox], count: Int) {
  require 0 <= count <= mail.size
  claim posted_in(mail, count).size == mail[..count].sum(outbox => outbox.count)
  claim every at in 0..count {
    every link in mail[at].posted { posted_in(mail, count).has(link) }
  }

  claim (posted_in(mail, count).size == 0) == every at in 0..count { mail[at].count == 0 }

  if count > 0 { mail_adds_up(mail, count - 1) }
}

proof fn lanes_add_up(lanes: [Lane], count: Int) {
  require 0 <= count <= lanes.size,
    every lane in lanes { lane.node_count == size_of(lane.nodes, rounds) }
  claim nodes_of(lanes, count).size == lanes[..count].sum(lane => lane.node_count)

  if count > 0 { lanes_add_up(lanes, count - 1) }
}

proof fn lanes_have_any(lanes: [Lane], count: Int, wanted: [u64]) {
  require 0 <= count <= lanes.size, every lane in lanes { lane.nodes.size == rounds }
  claim (any node in nodes_of(lanes, count) { bitmap.holds(wanted, node) })
    == any number in 0..count {
      any nodes in lanes[number].nodes {
        any node in nodes { bitmap.holds(wanted, node) }
      }
    }

  if count > 0 { lanes_have_any(lanes, count - 1, wanted) }
}

// `wanted` is how many times the node is in the list for its turn. It's in no other.
proof fn only_its_turn_lists(lanes: [Lane], count: Int, node: Node, own_turn: Int, wanted: Bool) {
  require 0 <= count <= lanes.size, every lane in lanes { lane.nodes.size == rounds }
  require every number, lane in lanes {
    every round, nodes in lane.nodes {
      nodes.count_of(node) == Int(own_turn == turn(number, round) and wanted)
    }
  }

  claim nodes_of(lanes, count).count_of(node) == Int(0 <= own_turn < turn(count, 0) and wanted)

  if count > 0 {
    only_its_turn_lists(lanes, count - 1, node, own_turn, wanted)
  }
}

proof fn Pusher.lists_what_was_reached<C: Word + Plain>(self, sheet: Sheet<C>, depth: Int) {
  spec level = @level(sheet.layout, depth)

  require @holds(sheet, depth)

  claim level.is_listed(sheet.cells, 0, @listed())

  @stripes.all_have_turns()
  if not @lanes.is_empty() {
    prove every node: Node {
      @listed().count_of(node) == Int(level.has(node) and has_cell(sheet.cells, 0, node))
    } by {
      only_its_turn_lists(
        @lanes,
        @lanes.size,
        node,
        @stripes.turn_of(node),
        level.has(node) and has_cell(sheet.cells, 0, node),
      )
    }
  }
}

pub proof fn Pusher.sizes_bound_the_level<C: Word + Plain>(self, sheet: Sheet<C>, depth: Int) {
  require @holds(sheet, depth)
  claim @truth.total(:nodes, depth) <= @max_size
  claim if @min_size > 0 { @truth.total(:nodes, depth) > 0 }

  @lists_what_was_reached(sheet, depth)
  @level(sheet.layout, depth).all_are_reached()
  mail_adds_up(@mail, @mail.size)
  ends = posted_in(@mail, @mail.size).map(link => link.to)
  prove every node: Node {
    if @truth.is_at(depth, node) { @listed().has(node) or ends.has(node) }
  }

  @truth.list_bounds_the_total(@listed() + ends, depth, @truth.size())
  if @min_size > 0 {
    prove @listed().count_of(@listed()[0]) > 0
    @truth.node_is_counted(depth, @listed()[0])
  }
}

// With no mail, the level is whole.
pub proof fn Pusher.has_it_all<C: Word + Plain>(self, sheet: Sheet<C>, depth: Int) {
  require @holds(sheet, depth), @min_size == @max_size
  claim @level(sheet.layout, depth).is_full(sheet.cells, 0)
  claim @truth.is_listed(@listed(), depth, 0, @truth.size())
  claim @min_size == @truth.total(:nodes, depth)
  claim @truth.weight_of(:links, @listed()) == @truth.total(:links, depth)

  @lists_what_was_reached(sheet, depth)
  @level(sheet.layout, depth).all_are_reached()
  mail_adds_up(@mail, @mail.size)
  @truth.list_has_the_total(:nodes, @listed(), depth, 0, @truth.size())
  @truth.list_has_the_total(:links, @listed(), depth, 0, @truth.size())
}

pub proof fn Pusher.holds_what_it_dealt<C: Word + Plain>(self, sheet: Sheet<C>, depth: Int) {
  spec level = @level(sheet.layout, depth)

  require @has_dealt(depth),
    level.is_ready(),
    level.is_full(sheet.cells, 0),
    sheet.cells.size >= @truth.size()

  claim @holds(sheet, depth)

  mail_adds_up(@mail, @mail.size)
}

pub proof fn Pusher.holds_once_widened(self, narrow: Sheet<u32>, wide: Sheet<u64>, depth: Int) {
  require @holds(narrow, depth), sheet.is_widened(wide, narrow)
  claim @holds(wide, depth)

  level.widening_keeps_the_best(@truth, narrow.layout, wide.layout)
  @level(narrow.layout, depth).all_are_reached()
}
