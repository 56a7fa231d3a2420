// The routes for a plan's timetable.
import error
import json { Json }
import server/http { Request, Response, SignedIn }
import server/saved_state { Tx }
import server/verbs { Verbs }
import ./access
import ./seating { SeatsTaken }
import ./state { database, passes_seats_on, State }
import ./timetable { ClockTime, lead_seconds, Timetable, Trip, Trips }

pub fn add_routes(edit router: http.Router<Text>) {
  router.with(passes_seats_on, group => group.write("PUT /plans/:id/timetable", set_timetable))
  router.read("GET /plans/:id/timetable", show_timetable)
}

// `drop` names the trips that may lose their seats and lines.
pub data NewTimetable is Json { trips: Trips, drop: List<Text> = [] }
  where trips.all(trip => not drop.has(trip.name)), "can't have a name in both trips and drop"

fn set_timetable(caller: SignedIn<Text>, request: Request, id: Str, new: NewTimetable) -> Response {
  database.write(request, caller, (state, tx) => save_timetable(edit state, tx, id, new))
}

pub fn save_timetable(edit state: State, tx: Tx, id: Str, new: NewTimetable) -> Response {
  plan = access.own_plan(state, tx, id)
  stops = plan.outcome().stops
  if stops.is_empty() {
    fail error.conflict("the plan closed with no stops", code: "no_route")
  }

  leads = lead_seconds(plan.map, plan.terms, stops)
  state.seating.set_timetable(id, Timetable { trips: new.trips, leads }, new.drop) catch taken {
    return seats_taken(taken)
  }

  http.json_of(200, timetable_view(state, id))
}

data Refusal is Json { error: Text, message: Text }

fn seats_taken(taken: SeatsTaken) -> Response {
  match taken {
    :too_few_seats =>
      fail error.conflict("a trip would have fewer seats than are booked", code: "seats_taken")

    // A failure's message is logged, and trips' names mustn't be. So this is a reply of our own.
    :not_dropped(trips) => {
      names = trips.join(" and ")
      message = "riders are booked on {names}, which must be in either trips or drop"
      http.json(409, json.encode(Refusal { error: "seats_taken", message }))
    }
  }
}

pub data PickupView { stop: Text, pickup: ClockTime }

pub data TripView {
  name: Text,
  arrive: ClockTime,
  seats: Int,
  booked: Int,
  waiting: Int,
  stops: List<PickupView>,
}

pub data TimetableView is Json { trips: List<TripView> }

fn show_timetable(_: SignedIn<Text>, id: Str) -> TimetableView {
  timetable_view(database.state(), id)
}

pub fn timetable_view(state: State, id: Str) -> TimetableView {
  plan = access.plan(state, id)
  timetable = state.seating.timetables.get(id) else return TimetableView { trips: [] }
  route = plan.outcome().stops
  trips = timetable.trips.map(trip => {
    stops = List.filled_by(route.size, i => {
      PickupView { stop: plan.map.corners[route[i]], pickup: timetable.pickup(trip, i) }
    })

    Trip { name, arrive, seats } = trip
    (booked, waiting) = (state.seating.booked(id, name), state.seating.waiting(id, name))
    TripView { name, arrive, seats, booked, waiting, stops }
  })

  TimetableView { trips }
}
