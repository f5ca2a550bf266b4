// One thread's share of the frontier, and what it does with one of its stripes in a pass.
part of push

type Lane {
  // Its piece of the frontier, by round.
  nodes: List<List<Node>>,
  outbox: Outbox,
  // How many nodes it left in the last step, and how many it has now.
  left_count: Int = 0,
  node_count: Int = 0,
  spare: List<Node> = [],
  // Keeps two lanes from writing to one cache line.
  padding: [Int; 16] = [0; 16],
}

spec fn are_lanes(lanes: [Lane], stripes: Stripes) -> Bool {
  lanes.size == stripes.lane_count
    and every lane in lanes { lane.nodes.size == rounds and lane.outbox.stripes == stripes }
}

spec fn Lane.listed(self) -> [Node] {
  require rounds == 4
  claim result.size == size_of(@nodes, rounds)

  if @nodes.size == rounds { @nodes[0] + @nodes[1] + @nodes[2] + @nodes[3] } else { [] }
}

// How many nodes the lists of the first `done` rounds have.
spec fn size_of(lists: [List<Node>], done: Int) -> Int {
  require rounds == 4

  if lists.size != rounds { return 0 }
  (if done > 0 { lists[0].size } else { 0 })
    + (if done > 1 { lists[1].size } else { 0 })
    + (if done > 2 { lists[2].size } else { 0 })
    + (if done > 3 { lists[3].size } else { 0 })
}

fn Lane.link_count(self, graph: Graph, truth: ProofOnly<Truth>) -> Int {
  require rounds == 4
  proved require truth.is_of(graph), @nodes.size == rounds
  claim result == truth.weight_of(:links, @listed())

  counts = @nodes.map(nodes => count_links(graph, nodes, truth))
  counts[0] + counts[1] + counts[2] + counts[3]
}

fn Lane.deliver<C: Word + Plain>(edit self, pass: Pass, number: Int, round: Int, edit cells: [C]) {
  proved require pass.is_ready()
  claim if pass.is_waiting(old self, number, round, old cells) {
    @is_later(old self, round, 0, @nodes[round].size)
      and @is_delivered(old self, pass, number, round, cells)
  }

  @open_mail(pass, number, round, edit cells)
  @node_count += @nodes[round].size
}

fn Lane.step<C: Word + Plain>(
  edit self,
  pass: Pass,
  reached: [u64],
  number: Int,
  round: Int,
  edit cells: [C],
) {
  spec start = pass.stripes.start(number, round)
  spec next = pass.level().next()
  spec kept = (old self).mail_kept(round)
  spec is_due = pass.is_waiting(old self, number, round, old cells)
  proved require pass.is_ready(), pass.may_step(reached)
  claim @nodes.size == old @nodes.size
  claim if is_due {
    @is_later(
      old self,
      round,
      pass.share(number, round + 1) - pass.share(number, round),
      @nodes[round].size,
    )
  }

  claim if is_due {
    next.is_filling(cells, start) and next.is_listed(cells, start, @nodes[round])
  }

  claim if is_due {
    every link in kept { @outbox.posted.has(link) }
  }

  claim if is_due {
    every link in @outbox.posted { kept.has(link) or next.is_offer(link) }
  }

  claim if is_due {
    every node: Node {
      if next.has(node) and start <= pass.truth.parent(node) < start + cells.size {
        if start <= node < start + cells.size {
          cells[node - start].bits() == next.best(node)
        } else {
          @outbox.posted.has(pass.truth.last_hop(node))
        }
      }
    }
  }

  @open_mail(pass, number, round, edit cells)
  proof next.parents_offer()
  proof if is_due {
    prove next.is_filling(cells, start)
    pass.truth.list_has_the_total(:nodes, @nodes[round], pass.distance, start, start + cells.size)
  }

  if @nodes[round].is_empty() { return }

  first = pass.stripes.first(pass.stripes.number(number, round))
  onward = Hop {
    layout: pass.layout,
    stamp: pass.layout.stamp<C>(pass.distance + 1),
    first,
    level: proof_only(next),
    is_due: proof_only(is_due),
  }

  size = min(cells.size, pass.graph.node_count - first)
  @spare.clear()
  onward.follow(pass.graph, reached, @nodes[round], edit cells[..size], edit @spare, edit @outbox)

  prove if is_due { next.is_listed(cells, start, @spare) }
  @left_count += @nodes[round].size
  @node_count += @spare.size
  swap(edit @nodes[round], edit @spare)
}

// Begins each round of a pass.
fn Lane.open_mail<C: Word + Plain>(
  edit self,
  pass: Pass,
  number: Int,
  round: Int,
  edit cells: [C],
) {
  spec first = pass.stripes.start(number, round)
  spec level = pass.level()
  spec is_due = pass.is_waiting(old self, number, round, old cells)
  proved require pass.is_ready()
  claim @is_later(old self, round, 0, 0)
  claim if is_due { @is_delivered(old self, pass, number, round, cells) }

  if round == 0 {
    // Other cores wrote the mail, and it's quicker to wait for all of it at once.
    for later in 0..rounds {
      for outbox in pass.mail {
        outbox.mail_for(pass.stripes.number(number, later)).prefetch(0)
      }
    }

    @outbox.clear()
    @left_count = 0
    @node_count = 0
  }

  stripe = pass.stripes.number(number, round)
  prove every node: Node {
    if is_due and first <= node < first + cells.size { pass.stripes.of(node) == stripe }
  }

  for sender, outbox in pass.mail {
    invariant @is_later(old self, round, 0, 0), @outbox.posted == (old self).mail_kept(round)
    invariant if is_due {
      level.is_filling(cells, first) and level.is_listed(cells, first, @nodes[round])
    }

    invariant every node: Node {
      if is_due and level.has(node) and first <= node < first + cells.size {
        cells[node - first].bits() == level.best(node) or any later in sender..pass.mail.size {
          pass.mail[later].posted.has(level.truth.last_hop(node))
        }
      }
    }

    mail = outbox.mail_for(stripe)
    if mail.is_empty() { continue }
    prove level.is_offer(mail[0])
    proof pass.truth.node_is_sound(mail[0].from)
    inward = Hop {
      layout: pass.layout,
      stamp: pass.layout.stamp<C>(pass.distance),
      first: pass.stripes.first(stripe),
      level: proof_only(level),
      is_due: proof_only(is_due),
    }

    inward.open(mail, edit cells, edit @nodes[round])
  }

  proof level.all_are_reached()
}

// Whether only this round's list has changed, and the counts and the mail, which round 0 clears.
spec fn Lane.is_later(self, before: Lane, round: Int, left: Int, found: Int) -> Bool {
  @nodes.size == before.nodes.size
    and (every other, nodes in @nodes { other == round or nodes == before.nodes[other] })
    and @outbox.stripes == before.outbox.stripes
    and @left_count == (if round == 0 { 0 } else { before.left_count }) + left
    and @node_count == (if round == 0 { 0 } else { before.node_count }) + found
}

spec fn Lane.mail_kept(self, round: Int) -> [Link] {
  if round == 0 { [] } else { @outbox.posted }
}

spec fn Lane.is_delivered<C: Word + Plain>(
  self,
  before: Lane,
  pass: Pass,
  number: Int,
  round: Int,
  cells: [C],
) -> Bool {
  first = pass.stripes.start(number, round)
  @outbox.posted == before.mail_kept(round)
    and pass.level().is_full(cells, first)
    and pass.level().is_listed(cells, first, @nodes.get(round) else [])
}
