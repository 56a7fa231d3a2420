// What the planner can afford, and what they promise to riders.
import json { Json }

// Ordering the stops exactly takes time that doubles with each one.
pub const most_stops = 12

pub type StopCount = Int where 1 <= it <= most_stops
pub type Minutes = Int where 1 <= it <= 1_440
pub type WaitSeconds = Int where 0 <= it <= 3_600

// How many riders have to need each stop. A stop that's there for only one would show the planner
// where that rider lives.
pub type RidersPerStop = Int where 2 <= it <= 10_000

pub data Terms is Json {
  max_stops: StopCount,
  max_route_minutes: Minutes,
  seconds_per_stop: WaitSeconds = 0,
  min_riders_per_stop: RidersPerStop = 3,
}
