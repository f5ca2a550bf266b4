// Cuts the nodes into equal stripes, and deals them out to a few *lanes* in turn, like cards.
//
// A lane is one pass of a parallel loop, which gets the same core each time as long as the passes
// take about as long. A narrow frontier crosses a run of stripes, so each lane has its share of it.
// `parallel.parts` could follow the frontier more exactly, but it moves the parts between cores.
import parallel
import ./node { Node, NodeCount }

// How many stripes a lane has. This isn't a setting: `deal_rounds` has to name each round, and some
// sums in push/ spell them out too, for the prover. Each of those has `require rounds == 4`.
pub const rounds = 4

pub const max_lanes = 16

pub type LaneCount = Int where 1 <= it <= max_lanes

pub type Stripes { pub readonly lane_count: LaneCount, pub readonly width: u32 where it > 0 }

// How long a list of the nodes has to be, for any power of two of lanes to share it equally.
pub fn padded_size(node_count: NodeCount) -> Size {
  max(node_count, 1).round_up(rounds * max_lanes)
}

// Whether this many lanes can share a list of the padded size equally. If they can't, their stripes
// may stop short of the last node.
pub spec fn shares_equally(lane_count: LaneCount) -> Bool { max_lanes % lane_count == 0 }

pub fn Stripes.new(node_count: NodeCount, lane_count: LaneCount) -> Stripes {
  claim result.lane_count == lane_count
  claim if shares_equally(lane_count) { result.start(0, rounds) >= node_count }

  Stripes { lane_count, width: u32(padded_size(node_count) / (rounds * lane_count)) }
}

pub fn Stripes.count(self) -> Size { rounds * @lane_count }

pub inline fn Stripes.of(self, node: Node) -> Size { Int(node / @width) }

pub inline fn Stripes.number(self, lane: Int, round: Int) -> Int { round * @lane_count + lane }

// Where a stripe begins, which may be past the last node.
pub inline fn Stripes.first(self, stripe: Int) -> Int { stripe * Int(@width) }

// Each lane takes its rounds in order, so a loop that took the lanes in order would come to a node
// on this turn.
pub spec fn Stripes.turn_of(self, node: Int) -> Int {
  opaque

  stripe = node / @width
  if node < 0 or stripe >= @count() { -1 } else { turn(stripe % @lane_count, stripe / @lane_count) }
}

pub spec fn turn(lane: Int, round: Int) -> Int { rounds * lane + round }

// Where the stripe begins that a lane takes in this round.
pub spec fn Stripes.start(self, lane: Int, round: Int) -> Int {
  (round * @lane_count + lane) * @width
}

pub proof fn Stripes.turn_has_its_stripe(self, lane: Int, round: Int) {
  require 0 <= lane < @lane_count, 0 <= round < rounds
  claim 0 <= @start(lane, round) and @start(lane, round) + @width <= @start(0, rounds)
  claim every node: Int {
    (@turn_of(node) == turn(lane, round))
      == (@start(lane, round) <= node < @start(lane, round) + @width)
  } by {
    prove (node >= 0 and node / @width == round * @lane_count + lane)
      == (@start(lane, round) <= node < @start(lane, round) + @width)
  }
}

pub proof fn Stripes.turn_of_its_stripe(self, node: Node) {
  claim if @of(node) < @count() {
    @turn_of(node) == turn(@of(node) % @lane_count, @of(node) / @lane_count)
  }
}

pub proof fn Stripes.all_have_turns(self) {
  claim every node in 0..@start(0, rounds) { 0 <= @turn_of(node) < turn(@lane_count, 0) }
}

// Calls `visit(lane, round, edit stripe, edit state)` for each stripe of `items`, which has the
// padded size. Each lane has one of `states`, and takes its rounds in order.
pub inline fn Stripes.deal<T: Plain, S: Owned>(
  self,
  edit items: [T],
  edit states: [S],
  visit: pure fn(Int, Int, edit [T], edit S),
) {
  require states.size == @lane_count, items.size == @first(@count())

  n = @first(@lane_count)
  deal_rounds(
    edit items[..n],
    edit items[n..2 * n],
    edit items[2 * n..3 * n],
    edit items[3 * n..],
    @width,
    edit states,
    visit,
  )
}

// A pass may edit only one chunk of each list that it names, so each round has a name.
inline fn deal_rounds<T: Plain, S: Owned>(
  edit round0: [T],
  edit round1: [T],
  edit round2: [T],
  edit round3: [T],
  width: Int,
  edit states: [S],
  visit: pure fn(Int, Int, edit [T], edit S),
) {
  require rounds == 4

  parallel.each_index(states.size, lane => {
    edit state = states[lane]
    visit(lane, 0, edit round0.chunk(lane, width), edit state)
    visit(lane, 1, edit round1.chunk(lane, width), edit state)
    visit(lane, 2, edit round2.chunk(lane, width), edit state)
    visit(lane, 3, edit round3.chunk(lane, width), edit state)
  })
}
