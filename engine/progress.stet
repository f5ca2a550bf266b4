// The levels that a search has counted, and the rule for when it ends.
import ./bounds { Bounds, Ending }
import ./direction { Direction }

pub data Progress {
  // How many nodes are in none of the levels so far, and aren't avoided.
  unreached_count: Int,
  level_sizes: List<Size> = [],
  directions: List<Direction> = [],
  // A search whose last step finds nothing leaves this as it is.
  ending: Ending = :nothing_left,
}

pub inline fn Progress.add_level(edit self, size: Int) {
  @level_sizes.push(size)
  @unreached_count -= size
}

// Decides whether the search ends at the level that was just added, and if so notes why.
pub inline fn Progress.ends_here(edit self, bounds: Bounds, has_target: Bool) -> Bool {
  @ending = if has_target {
    :found_target
  } else if @unreached_count == 0 {
    :nothing_left
  } else if bounds.max_hops == @level_sizes.size - 1 {
    :at_limit
  } else {
    return false
  }

  true
}
