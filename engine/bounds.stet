// How far a caller lets one search go, and why it ended.

pub type HopLimit = Int where it >= 0

pub data Bounds {
  // No node farther than this is reached.
  max_hops: HopLimit? = none,
}

pub type Ending = nothing_left | at_limit
