// One parallel loop over the lanes, which opens the mail and may then take a step.
part of push

// What all the lanes of one parallel loop read. `distance` is the frontier's.
type Pass {
  graph: read Graph,
  stripes: Stripes,
  mail: [Outbox],
  layout: Layout,
  distance: u32,
  truth: ProofOnly<Truth>,
}

fn Pass.deliver<C: Word + Plain>(self, edit cells: [C], edit lanes: [Lane]) {
  spec level = @level()
  proved require @may_begin(cells, lanes)
  claim are_lanes(lanes, @stripes), level.is_full(cells, 0)
  claim are_listed(level, @stripes, cells, lanes, turn(lanes.size, 0))
  claim every lane in lanes {
    lane.outbox.count == 0 and lane.node_count == size_of(lane.nodes, rounds)
  }

  @stripes.deal(edit cells, edit lanes, (number, round, edit own, edit lane) => {
    spec now = turn(number, round)

    invariant @are_untouched(old cells, cells, old lanes, lanes, now)
    invariant are_listed(level, @stripes, cells, lanes, now)
    invariant every node in 0..cells.size {
      if @stripes.turn_of(node) < now { level.is_final(node, cells[node].bits()) }
    }

    invariant every other, each in lanes {
      done = rounds_done(other, now)
      if done > 0 {
        each.outbox.count == 0 and each.node_count == size_of(each.nodes, done)
      }
    }

    proof @stripes.turn_has_its_stripe(number, round)
    prove lane.nodes[round] == (old lanes)[number].nodes[round]
    proof @stripe_is_waiting(old cells, old lanes, lane, number, round, own)
    lane.deliver(self, number, round, edit own)
  })

  proof @stripes.all_have_turns()
}

fn Pass.step<C: Word + Plain>(self, reached: [u64], edit cells: [C], edit lanes: [Lane]) {
  spec next = @level().next()
  proved require @may_begin(cells, lanes), @may_step(reached)
  claim are_lanes(lanes, @stripes), cells.size == @stripes.start(0, rounds)
  claim next.is_filling(cells, 0), are_listed(next, @stripes, cells, lanes, turn(lanes.size, 0))
  claim @has_offered(cells, lanes, turn(lanes.size, 0)), @has_counted(lanes, turn(lanes.size, 0))

  @stripes.deal(edit cells, edit lanes, (number, round, edit own, edit lane) => {
    spec now = turn(number, round)

    invariant @are_untouched(old cells, cells, old lanes, lanes, now)
    invariant are_listed(next, @stripes, cells, lanes, now)
    invariant every node in 0..cells.size {
      if @stripes.turn_of(node) < now { next.admits(node, cells[node].bits()) }
    }

    invariant @has_offered(cells, lanes, now)
    invariant @has_counted(lanes, now)

    proof @stripes.turn_has_its_stripe(number, round)
    proof @stripe_is_waiting(old cells, old lanes, lane, number, round, own)
    lane.step(self, reached, number, round, edit own)
  })
}

spec fn Pass.level(self) -> Level { Level { truth: @truth, layout: @layout, depth: @distance } }

spec fn Pass.is_ready(self) -> Bool {
  @level().is_ready() and are_offers(@mail, @stripes, @level())
}

spec fn Pass.may_begin<C: Word + Plain>(self, cells: [C], lanes: [Lane]) -> Bool {
  @is_ready()
    and are_lanes(lanes, @stripes)
    and is_on_its_way(@level(), @mail, cells, 0)
    and are_listed(@level(), @stripes, cells, lanes, turn(lanes.size, 0))
}

spec fn Pass.may_step(self, reached: [u64]) -> Bool {
  @truth.is_of(@graph) and @level().next().is_ready() and @level().next().may_skip(reached)
}

// Whether a lane's stripe for this round is as a pass expects to find it.
spec fn Pass.is_waiting<C: Word + Plain>(
  self,
  lane: Lane,
  number: Int,
  round: Int,
  cells: [C],
) -> Bool {
  first = @stripes.start(number, round)
  0 <= number < @stripes.lane_count
    and 0 <= round < lane.nodes.size
    and cells.size == @stripes.width
    and is_on_its_way(@level(), @mail, cells, first)
    and @level().is_listed(cells, first, lane.nodes[round])
}

// Whether the cells and lists are as they were, from this turn on.
spec fn Pass.are_untouched<C: Word + Plain>(
  self,
  cells_before: [C],
  cells: [C],
  lanes_before: [Lane],
  lanes: [Lane],
  now: Int,
) -> Bool {
  cells.size == cells_before.size
    and are_lanes(lanes, @stripes)
    and (every node in 0..cells.size {
      if @stripes.turn_of(node) >= now { cells[node].bits() == cells_before[node].bits() }
    })
    and are_lanes(lanes_before, @stripes)
    and every number, lane in lanes {
      every round, nodes in lane.nodes {
        if turn(number, round) >= now { nodes == lanes_before[number].nodes[round] }
      }
    }
}

// Whether the stripes before this turn have made their offers to the next level.
spec fn Pass.has_offered<C: Word + Plain>(self, cells: [C], lanes: [Lane], now: Int) -> Bool {
  next = @level().next()
  every node: Node {
    sender = @stripes.turn_of(@truth.parent(node))
    if next.has(node) and 0 <= sender < now {
      if @stripes.turn_of(node) == sender {
        node < cells.size and cells[node].bits() == next.best(node)
      } else {
        sender / rounds < lanes.size
          and lanes[sender / rounds].outbox.posted.has(@truth.last_hop(node))
      }
    }
  }
}

// Whether the lanes' counts are right up to this turn, and their mail has only offers.
spec fn Pass.has_counted(self, lanes: [Lane], now: Int) -> Bool {
  every number, lane in lanes {
    done = rounds_done(number, now)
    if done > 0 {
      lane.node_count == size_of(lane.nodes, done)
        and lane.left_count == @share(number, done)
        and every link in lane.outbox.posted { @level().next().is_offer(link) }
    }
  }
}

// How many of the frontier's nodes are in a lane's first `done` stripes.
spec fn Pass.share(self, number: Int, done: Int) -> Int {
  decreases done

  if done <= 0 { return 0 }
  first = @stripes.start(number, done - 1)
  @share(number, done - 1)
    + @truth.total_below(:nodes, @distance, first + @stripes.width)
    - @truth.total_below(:nodes, @distance, first)
}

// How many rounds a lane has had before this turn.
spec fn rounds_done(number: Int, now: Int) -> Int { max(0, min(now - turn(number, 0), rounds)) }

proof fn Pass.stripe_is_waiting<C: Word + Plain>(
  self,
  cells: [C],
  lanes: [Lane],
  lane: Lane,
  number: Int,
  round: Int,
  own: [C],
) {
  spec first = @stripes.start(number, round)

  require @may_begin(cells, lanes), 0 <= number < lanes.size, 0 <= round < rounds
  require lane.nodes.size == rounds, lane.nodes[round] == lanes[number].nodes[round]
  require own.size == @stripes.width, 0 <= first, first + own.size <= cells.size
  require every node in first..first + own.size { own[node - first].bits() == cells[node].bits() }

  claim @is_waiting(lane, number, round, own)

  @stripes.turn_has_its_stripe(number, round)
}

proof fn Pass.shares_add_up(self, lanes: [Lane], count: Int) {
  require rounds == 4
  require 0 <= count <= lanes.size,
    every number, lane in lanes { lane.left_count == @share(number, rounds) }
  claim lanes[..count].sum(lane => lane.left_count)
    == @run(0, count) + @run(1, count) + @run(2, count) + @run(3, count)

  if count > 0 { @shares_add_up(lanes, count - 1) }
}

// How many of the frontier's nodes the first `count` lanes have in one round.
spec fn Pass.run(self, round: Int, count: Int) -> Int {
  @truth.total_below(:nodes, @distance, @stripes.start(count, round))
    - @truth.total_below(:nodes, @distance, @stripes.start(0, round))
}
