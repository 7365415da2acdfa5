// The settings that an event is seeded by, from the command's options or the events file.
import ./lanes { LaneCount }

pub type HeatCount = Int where it >= 0, "can't be negative"
pub type HeatSize = Int where it >= 1, "must be at least 1"
pub type Limit = Int where it >= 1
pub type Order = slowest_first | fastest_first

// What the organizer chose.
pub data Rules {
  lanes: LaneCount,
  circle_heats: HeatCount,
  min_heat: HeatSize,
  order: Order = :slowest_first,
  limit: Limit? = none,  // the most swimmers who get lanes
}
