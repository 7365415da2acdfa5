// Gives out a heat's lanes from the center of the pool outward.

pub type LaneCount = Int where it >= 1, "must be at least 1"

// Twice the distance from the lane to the pool's center line, so that it's a whole number.
pub spec fn off_center(lane: Int, lane_count: Int) -> Int { (2 * lane - (lane_count + 1)).abs() }

// Returns the lane for a heat's swimmer, where `seed` is 0 for its fastest, 1 for the next, and so
// on. In eight lanes, the order is 4 5 3 6 2 7 1 8.
pub fn lane_for(seed: Int, lane_count: LaneCount) -> Int {
  require 0 <= seed < lane_count

  claim 1 <= result <= lane_count

  center = lane_count.ceil_div(2)
  if seed % 2 == 0 { center - seed / 2 } else { center + seed / 2 + 1 }
}

pub proof fn faster_is_nearer_the_center(faster: Int, slower: Int, lane_count: LaneCount) {
  require 0 <= faster < slower < lane_count

  claim lane_for(faster, lane_count) != lane_for(slower, lane_count)
  claim off_center(lane_for(faster, lane_count), lane_count)
    <= off_center(lane_for(slower, lane_count), lane_count)
}

// Each lane that's nearer the center than a swimmer's has gone to an earlier seed.
pub proof fn no_better_lane_is_skipped(seed: Int, lane: Int, lane_count: LaneCount) {
  require 0 <= seed < lane_count
  require off_center(lane, lane_count) < off_center(lane_for(seed, lane_count), lane_count)

  claim 0 <= seed_for(lane, lane_count) < seed
    and lane_for(seed_for(lane, lane_count), lane_count) == lane
}

// The seed that gets this lane.
pub spec fn seed_for(lane: Int, lane_count: Int) -> Int {
  center = lane_count.ceil_div(2)
  if lane <= center { 2 * (center - lane) } else { 2 * (lane - center) - 1 }
}
