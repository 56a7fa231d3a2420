// Turns a plan's homes into a route and its totals.
import ./choosing { choose_route, Problem }
import ./driving { Drives }
import ./home { Home }
import ./ordering { allowed_route_can_run, can_run }
import ./street_map { Corner, StreetMap }
import ./terms { Terms }
import ./walking { can_be_served, Footpaths }

// All that the planner learns from the homes. It has no count for each stop and no total of the
// walks, since with few riders either could describe one person.
pub data Outcome { stops: List<Corner>, route_seconds: Int, riders: Size, served: Size }
  where served <= riders

pub fn Outcome.fits(self, map: StreetMap, terms: Terms) -> Bool {
  @stops.size <= terms.max_stops
    and @route_seconds <= terms.max_route_minutes * 60
    and @stops.all(stop => stop < map.corners.size)
}

pub fn place_stops(map: StreetMap, terms: Terms, homes: [Home]) -> Outcome {
  claim result.stops.size <= terms.max_stops
  claim result.route_seconds <= terms.max_route_minutes * 60
  claim can_run(map, terms, result.stops, result.route_seconds)
  claim result.riders == homes.size
  claim result.served == homes.count(home => can_be_served(map, result.stops, home))
  claim every stop in result.stops {
    map.possible_stops.has(stop)
      and homes.count(home => can_be_served(map, [stop], home)) >= terms.min_riders_per_stop
  }

  footpaths = Footpaths.of(map)
  reach = map.possible_stops.map(corner => footpaths.toward([corner]).riders_in_reach(homes))
  problem = Problem { drives: Drives.of(map), terms, reach }
  route = choose_route(problem)
  stops = route.stops.map(stop => map.possible_stops[stop])
  proof allowed_route_can_run(map, problem.drives, terms, route, stops)

  // The search's own count isn't used. A rider counts only once their walk has been checked.
  directions = footpaths.toward(stops)
  served = homes.count(home => directions.walk_to_stop(home) is not none)
  Outcome { stops, route_seconds: route.seconds, riders: homes.size, served }
}
