// The routes for a rider's own home and ride.
import error
import json { Json }
import server/http { Request, Response, SignedIn }
import server/private_rows { Private }
import server/saved_state { Tx }
import server/verbs { Verbs }
import ./access
import ./home { Home, Rider, WalkLimit }
import ./placement { Outcome, place_stops }
import ./state { database, HomeKey, passes_seats_on, Plan, State }
import ./street_map { CornerName, StreetMap, Corner }
import ./terms { Terms }
import ./walking { can_be_served, Footpaths, serves, Walk }

// No path names a rider, so there's no way to ask about anyone but yourself.
pub fn add_routes(edit router: http.Router<Text>) {
  router.read("GET /plans/:id/home", show_home)
  router.read("GET /plans/:id/ride", show_ride)
  router.with(passes_seats_on, group => {
    group.write("PUT /plans/:id/home", give_home)
    group.write("DELETE /plans/:id/home", withdraw_home)
  })
}

// `avoid_stairs` has no default, since a wrong guess could send someone up a flight of stairs.
pub data NamedHome is Json { corner: CornerName, max_walk_seconds: WalkLimit, avoid_stairs: Bool }

fn NamedHome.on(self, map: StreetMap) -> Home? {
  NamedHome { max_walk_seconds, avoid_stairs, .. } = self
  Home { corner: try map.corners.find(@corner), max_walk_seconds, avoid_stairs }
}

fn give_home(caller: SignedIn<Text>, request: Request, id: Str, given: NamedHome) -> Response {
  earlier = database.read(request, state => reach_if_booked(state, caller, id, given))
  database.write(request, caller, (state, tx) => save_home(edit state, tx, id, given, earlier))
}

// Only a rider with a booking to lose needs the map to be searched. Refusing is left to the change.
pub fn reach_if_booked(state: State, caller: SignedIn<Text>, id: Str, given: NamedHome) -> Reach? {
  if not state.seating.has_booking((id, caller.id)) { return none }
  plan = access.plan(state, id)
  Reach.of(RideInputs(plan, try given.on(plan.map)))
}

pub fn save_home(
  edit state: State,
  tx: Tx,
  id: Str,
  given: NamedHome,
  earlier: Reach?,
) -> Response {
  // A home on the map is accepted unless the plan is closing, and is saved as it was given.
  claim if state.plans.row(id) is some(plan)
      and plan.stage is not :closing
      and plan.map.corners.has(given.corner) {
    succeeds
      and access.home_of(state, id, tx.user_id) is some(home)
      and plan.map.corners.get(home.corner) == given.corner
      and home.max_walk_seconds == given.max_walk_seconds
      and home.avoid_stairs == given.avoid_stairs
  } else {
    fails and identical(state, old state)
  }

  // A rider who is served keeps their seat and their place, and so does everyone else.
  claim if access.is_served(state, id, tx.user_id)
      or not (old state).seating.has_booking((id, tx.user_id)) {
    identical(state.seating, old state.seating)
  }

  plan = access.plan(state, id)
  plan.check_takes_homes()
  home = given.on(plan.map)
    else fail error.bad_request("that corner isn't on the map", code: "unknown_corner")

  key: HomeKey = (id, tx.user_id)
  state.homes.put(key, Private(tx.user_id, home))
  if plan.stage is :closed(_)
      and state.seating.has_booking(key)
      and not is_served(RideInputs(plan, home), earlier) {
    state.seating.cancel(key)
  }

  http.empty(204)
}

fn show_home(caller: SignedIn<Text>, id: Str) -> NamedHome {
  home_view(database.state(), caller, id)
}

pub fn home_view(state: State, caller: SignedIn<Text>, id: Str) -> NamedHome {
  Home { corner, max_walk_seconds, avoid_stairs } = access.own_home(state, caller, id)
  NamedHome { corner: access.plan(state, id).map.corners[corner], max_walk_seconds, avoid_stairs }
}

fn withdraw_home(caller: SignedIn<Text>, request: Request, id: Str) -> Response {
  database.write(request, caller, (state, tx) => remove_home(edit state, tx, id))
}

pub fn remove_home(edit state: State, tx: Tx, id: Str) -> Response {
  claim succeeds == (old state).homes.has((id, tx.user_id))
  claim not state.homes.has((id, tx.user_id))

  state.remove_home(access.own_key(state, tx.user_id, id))
  http.empty(204)
}

// All that a ride depends on. Other writers shouldn't have to wait for a search of the map, so a
// handler searches before its change, and the change checks that these are still the same.
pub data RideInputs { map: Frozen<StreetMap>, stops: List<Corner>, home: Home }

pub fn RideInputs.new(plan: Plan, home: Home) -> RideInputs {
  RideInputs { map: plan.map, stops: plan.outcome().stops, home }
}

pub spec fn RideInputs.have_ride(self) -> Bool { can_be_served(@map, @stops, @home) }

// What a search of the map found for these inputs.
pub type Reach { inputs: RideInputs, is_served: Bool }
  claim @is_served == @inputs.have_ride()

fn Reach.of(take inputs: RideInputs) -> Reach {
  Reach { is_served: ride(inputs.map, inputs.stops, inputs.home).served, inputs }
}

// Searches the map only if `earlier` doesn't say, as when the rider has booked in the meantime.
fn is_served(inputs: RideInputs, earlier: Reach?) -> Bool {
  claim result == inputs.have_ride()

  if earlier is some(reach) and reach.inputs == inputs { return reach.is_served }
  Reach.of(inputs).is_served
}

// `corners` runs from the rider's home to their stop.
pub data WalkView { seconds: Int, corners: List<Text> }
pub data Ride is Json { served: Bool, stop: Text? = none, walk: WalkView? = none }

fn show_ride(caller: SignedIn<Text>, request: Request, id: Str) -> Ride {
  database.read(request, state => ride_view(state, caller, id))
}

// Walks aren't stored. Each is worked out again in the way that it was for the plan's totals.
pub fn ride_view(state: State, caller: SignedIn<Text>, id: Str) -> Ride {
  claim if state.plans.row(id) is some(plan)
      and plan.stage is :closed(outcome)
      and access.home_of(state, id, caller.id) is some(home) {
    succeeds and result == ride(plan.map, outcome.stops, home)
  } else {
    fails
  }

  (plan, home) = (access.plan(state, id), access.own_home(state, caller, id))
  ride(plan.map, plan.outcome().stops, home)
}

fn ride(map: StreetMap, stops: [Corner], home: Home) -> Ride {
  claim result.served == can_be_served(map, stops, home)
  claim if result.served {
    any walk: Walk {
      serves(map, stops, home, walk) and result.describes(map, walk)
    }
  } else {
    result.stop is none and result.walk is none
  }

  footpaths = Footpaths.of(map)
  walk = footpaths.toward(stops).walk_to_stop(home) else return Ride { served: false }
  Ride {
    served: true,
    stop: map.corners[walk.stop()],
    walk: WalkView {
      seconds: walk.seconds,
      corners: walk.corners.map(corner => map.corners[corner]),
    },
  }
}

spec fn Ride.describes(self, map: StreetMap, walk: Walk) -> Bool {
  @walk is some(shown)
    and shown.seconds == walk.seconds
    and shown.corners.size == walk.corners.size
    and (every i, corner in walk.corners { map.corners.get(corner) == shown.corners[i] })
    and @stop == shown.corners.last()
}

// The planner's total is the number of riders who are told that they're served.
pub proof fn total_is_those_told(map: StreetMap, terms: Terms, riders: [Rider], outcome: Outcome) {
  require outcome == place_stops(map, terms, riders)
  require every rider in riders { ride(map, outcome.stops, rider.home) returns _ }
  claim outcome.served == riders.count(rider => ride(map, outcome.stops, rider.home).served)
}
