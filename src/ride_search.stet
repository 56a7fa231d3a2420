// Searching the map for a rider's stop, ahead of a change that depends on it.
//
// Other writers shouldn't have to wait for a search. So a handler searches before its change, and
// inside the change it asks again, passing what it found as `earlier`. The map is then searched
// again only if something has changed in the meantime.
import ./home { Home }
import ./state { Plan }
import ./street_map { Corner, StreetMap }
import ./walking { can_be_served, quickest_walk }

// All that a ride depends on.
data RideInputs { map: Frozen<StreetMap>, stops: List<Corner>, home: Home }

// Where a served rider gets on. `stop` is a position in the route.
pub data Boarding { stop: Size, walk_seconds: Size }

// What a search found for these inputs. `boarding` is none if the rider isn't served.
pub type RideSearch { inputs: RideInputs, pub readonly boarding: Boarding? }
  claim (@boarding is not none) == can_be_served(@inputs.map, @inputs.stops, @inputs.home)

// Fails unless the plan is closed.
pub fn search_ride(plan: Plan, home: Home, earlier: RideSearch? = none) -> RideSearch {
  claim if plan.stage is :closed(outcome) {
    succeeds and (result.boarding is not none) == can_be_served(plan.map, outcome.stops, home)
  } else {
    fails
  }

  inputs = RideInputs { map: plan.map, stops: plan.outcome().stops, home }
  if earlier is some(search) and search.inputs == inputs { return search }

  boarding = quickest_walk(inputs.map, inputs.stops, home).map(walk => Boarding {
    stop: inputs.stops.find(walk.stop()) else panic("a walk ends at one of the stops"),
    walk_seconds: walk.seconds,
  })

  RideSearch { inputs, boarding }
}
