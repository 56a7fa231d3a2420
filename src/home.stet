// What a rider tells the service in confidence.
import ./street_map { Corner }

pub type WalkLimit = Int where 0 <= it <= 7_200

// This has no Json line, so a handler can't send one by accident.
pub data Home { corner: Corner, max_walk_seconds: WalkLimit, avoid_stairs: Bool }

// A home at closing. All that's known of whose it is, is whether it's the plan's own planner's.
pub data Rider { home: Home, is_planner: Bool }
