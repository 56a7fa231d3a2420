// The routes for a rider's own home and ride.
import error
import json { Json }
import server/http { Request, Response, SignedIn }
import server/private_rows { Private }
import server/saved_state { Tx }
import server/verbs { Verbs }
import ./access
import ./home { Home, Rider, WalkLimit }
import ./placement { Outcome, place_stops }
import ./ride_search { RideSearch, search_ride }
import ./state { database, HomeKey, passes_seats_on, State }
import ./street_map { CornerName, StreetMap, Corner }
import ./terms { Terms }
import ./walking { can_be_served, quickest_walk, serves, Walk }

// No path names a rider, so there's no way to ask about anyone but yourself.
pub fn add_routes(edit router: http.Router<Text>) {
  router.read("GET /plans/:id/home", show_home)
  router.read("GET /plans/:id/ride", show_ride)
  router.with(passes_seats_on, group => {
    group.write("PUT /plans/:id/home", give_home)
    group.write("DELETE /plans/:id/home", withdraw_home)
  })
}

// `avoid_stairs` has no default, since a wrong guess could send someone up a flight of stairs.
pub data NamedHome is Json { corner: CornerName, max_walk_seconds: WalkLimit, avoid_stairs: Bool }

fn NamedHome.on(self, map: StreetMap) -> Home? {
  NamedHome { max_walk_seconds, avoid_stairs, .. } = self
  Home { corner: try map.corners.find(@corner), max_walk_seconds, avoid_stairs }
}

fn give_home(caller: SignedIn<Text>, request: Request, id: Str, given: NamedHome) -> Response {
  earlier = database.read(request, state => search_if_booked(state, caller, id, given))
  database.write(request, caller, (state, tx) => save_home(edit state, tx, id, given, earlier))
}

// Only a rider with a booking to lose needs the map to be searched. Refusing is left to the change.
pub fn search_if_booked(
  state: State,
  caller: SignedIn<Text>,
  id: Str,
  given: NamedHome,
) -> RideSearch? {
  if not state.seating.has_booking((id, caller.id)) { return none }
  plan = access.plan(state, id)
  search_ride(plan, try given.on(plan.map))
}

pub fn save_home(
  edit state: State,
  tx: Tx,
  id: Str,
  given: NamedHome,
  earlier: RideSearch?,
) -> Response {
  // A home on the map is accepted unless the plan is closing, and is saved as it was given.
  claim if state.plans.row(id) is some(plan)
      and plan.stage is not :closing
      and plan.map.corners.has(given.corner) {
    succeeds
      and access.home_of(state, id, tx.user_id) is some(home)
      and plan.map.corners.get(home.corner) == given.corner
      and home.max_walk_seconds == given.max_walk_seconds
      and home.avoid_stairs == given.avoid_stairs
  } else {
    fails and identical(state, old state)
  }

  // A rider who is served keeps their seat and their place, and so does everyone else.
  claim if access.is_served(state, id, tx.user_id)
      or not (old state).seating.has_booking((id, tx.user_id)) {
    identical(state.seating, old state.seating)
  }

  plan = access.plan(state, id)
  plan.check_takes_homes()
  home = given.on(plan.map)
    else fail error.bad_request("that corner isn't on the map", code: "unknown_corner")

  key: HomeKey = (id, tx.user_id)
  state.homes.put(key, Private(tx.user_id, home))
  if plan.stage is :closed(_)
      and state.seating.has_booking(key)
      and search_ride(plan, home, earlier).boarding is none {
    state.seating.cancel(key)
  }

  http.empty(204)
}

fn show_home(caller: SignedIn<Text>, id: Str) -> NamedHome {
  home_view(database.state(), caller, id)
}

pub fn home_view(state: State, caller: SignedIn<Text>, id: Str) -> NamedHome {
  Home { corner, max_walk_seconds, avoid_stairs } = access.own_home(state, caller, id)
  NamedHome { corner: access.plan(state, id).map.corners[corner], max_walk_seconds, avoid_stairs }
}

fn withdraw_home(caller: SignedIn<Text>, request: Request, id: Str) -> Response {
  database.write(request, caller, (state, tx) => remove_home(edit state, tx, id))
}

pub fn remove_home(edit state: State, tx: Tx, id: Str) -> Response {
  claim succeeds == (old state).homes.has((id, tx.user_id))
  claim not state.homes.has((id, tx.user_id))

  state.remove_home(access.own_key(state, tx.user_id, id))
  http.empty(204)
}

// `corners` runs from the rider's home to their stop.
pub data WalkView { seconds: Int, corners: List<Text> }
pub data Ride is Json { served: Bool, stop: Text? = none, walk: WalkView? = none }

fn show_ride(caller: SignedIn<Text>, request: Request, id: Str) -> Ride {
  database.read(request, state => ride_view(state, caller, id))
}

// Walks aren't stored. Each is worked out again in the way that it was for the plan's totals.
pub fn ride_view(state: State, caller: SignedIn<Text>, id: Str) -> Ride {
  claim if state.plans.row(id) is some(plan)
      and plan.stage is :closed(outcome)
      and access.home_of(state, id, caller.id) is some(home) {
    succeeds and result == ride(plan.map, outcome.stops, home)
  } else {
    fails
  }

  (plan, home) = (access.plan(state, id), access.own_home(state, caller, id))
  ride(plan.map, plan.outcome().stops, home)
}

fn ride(map: StreetMap, stops: [Corner], home: Home) -> Ride {
  claim result.served == can_be_served(map, stops, home)
  claim if result.served {
    any walk: Walk {
      serves(map, stops, home, walk) and result.describes(map, walk)
    }
  } else {
    result.stop is none and result.walk is none
  }

  walk = quickest_walk(map, stops, home) else return Ride { served: false }
  Ride {
    served: true,
    stop: map.corners[walk.stop()],
    walk: WalkView {
      seconds: walk.seconds,
      corners: walk.corners.map(corner => map.corners[corner]),
    },
  }
}

spec fn Ride.describes(self, map: StreetMap, walk: Walk) -> Bool {
  @walk is some(shown)
    and shown.seconds == walk.seconds
    and shown.corners.size == walk.corners.size
    and (every i, corner in walk.corners { map.corners.get(corner) == shown.corners[i] })
    and @stop == shown.corners.last()
}

// The planner's total is the number of riders who are told that they're served.
pub proof fn total_is_those_told(map: StreetMap, terms: Terms, riders: [Rider], outcome: Outcome) {
  require outcome == place_stops(map, terms, riders)
  require every rider in riders { ride(map, outcome.stops, rider.home) returns _ }
  claim outcome.served == riders.count(rider => ride(map, outcome.stops, rider.home).served)
}
