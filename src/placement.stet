// Turns a plan's homes into a route and its totals.
import server/store
import ./choosing { choose_route, Problem }
import ./driving { Drives }
import ./home { Rider }
import ./ordering { allowed_route_can_run, can_run }
import ./street_map { Corner, StreetMap }
import ./terms { Terms }
import ./walking { can_be_served, Footpaths }

// All that the planner learns from the homes. It has no count for each stop and no total of the
// walks, since with few riders either could describe one person.
//
// Other modules can't build or change one, so every outcome comes from `place_stops`.
pub type Outcome {
  pub readonly stops: List<Corner>,
  pub readonly route_seconds: Int,
  pub readonly riders: Size,
  pub readonly served: Size,
} where served <= riders

pub Outcome is store.Row

pub fn Outcome.fits(self, map: StreetMap, terms: Terms) -> Bool {
  @stops.size <= terms.max_stops
    and @route_seconds <= terms.max_route_minutes * 60
    and @stops.all(stop => stop < map.corners.size)
}

// The route keeps the terms on this map, each stop is needed by the minimum of these riders, and
// the totals are theirs.
pub spec fn Outcome.is_right_for(self, map: StreetMap, terms: Terms, riders: [Rider]) -> Bool {
  @stops.size <= terms.max_stops
    and @route_seconds <= terms.max_route_minutes * 60
    and can_run(map, terms, @stops, @route_seconds)
    and @riders == riders.size
    and @served == riders.count(rider => can_be_served(map, @stops, rider.home))
    and every stop in @stops {
      map.possible_stops.has(stop)
        and would_lose_ride(map, @stops, stop, riders) >= terms.min_riders_per_stop
    }
}

// How many riders, not counting the planner, would lose their ride if `stop` were taken off the
// route.
spec fn would_lose_ride(map: StreetMap, stops: [Corner], stop: Corner, riders: [Rider]) -> Int {
  riders.count(rider => {
    not rider.is_planner
      and can_be_served(map, stops, rider.home)
      and not can_be_served(map, stops.filter(other => other != stop), rider.home)
  })
}

pub fn place_stops(map: StreetMap, terms: Terms, riders: [Rider]) -> Outcome {
  claim result.is_right_for(map, terms, riders)

  (footpaths, homes) = (Footpaths.of(map), riders.map(rider => rider.home))
  reach = map.possible_stops.map(corner => footpaths.toward([corner]).riders_in_reach(homes))
  planner = riders.find_where(rider => rider.is_planner)
  problem = Problem { drives: Drives.of(map), terms, reach, planner }
  route = choose_route(problem)
  stops = route.stops.map(stop => map.possible_stops[stop])
  proof allowed_route_can_run(map, problem.drives, terms, route, stops)

  if stops.any(stop => count_needing(footpaths, stops, stop, riders) < terms.min_riders_per_stop) {
    panic("the search chose a stop that too few riders need")
  }

  // The search's own count isn't used. A rider counts only once their walk has been checked.
  directions = footpaths.toward(stops)
  served = riders.count(rider => directions.walk_to_stop(rider.home) is not none)
  Outcome { stops, route_seconds: route.seconds, riders: riders.size, served }
}

// This goes back to the map, so a slip in the search can't give a rider away.
fn count_needing(footpaths: Footpaths, stops: [Corner], stop: Corner, riders: [Rider]) -> Int {
  claim result == would_lose_ride(footpaths.map, stops, stop, riders)

  others = stops.filter(other => other != stop)
  (to_any, to_others) = (footpaths.toward(stops), footpaths.toward(others))
  riders.count(rider => {
    not rider.is_planner
      and to_any.is_in_reach(rider.home)
      and not to_others.is_in_reach(rider.home)
  })
}
