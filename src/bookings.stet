// The routes for a rider's own seat and wait.
import error
import json { Json }
import server/http { Request, Response, SignedIn }
import server/saved_state { Tx }
import server/verbs { Verbs }
import ./access
import ./answers { answer }
import ./ride_search { RideSearch, search_ride }
import ./seating { Place, Seating }
import ./state { database, passes_seats_on, State }
import ./timetable { ClockTime }

// No path names a rider, so there's no way to ask about anyone but yourself.
pub fn add_routes(edit router: http.Router<Text>) {
  router.read("GET /plans/:id/booking", show_booking)
  router.with(passes_seats_on, group => {
    group.write("PUT /plans/:id/booking", book)
    group.write("DELETE /plans/:id/booking", cancel)
  })
}

// Fails unless the caller is served from the home that they now have in the plan.
pub fn search_to_book(
  state: State,
  caller: SignedIn<Text>,
  id: Str,
  earlier: RideSearch? = none,
) -> RideSearch {
  claim succeeds == access.is_served(state, id, caller.id)
  claim if succeeds { result.boarding is not none }

  search = search_ride(access.plan(state, id), access.own_home(state, caller, id), earlier)
  if search.boarding is none {
    fail error.conflict("no stop is within your walk", code: "not_served")
  }

  search
}

data WantedTrip is Json { trip: Text }

fn book(caller: SignedIn<Text>, request: Request, id: Str, wanted: WantedTrip) -> Response {
  earlier = database.read(request, state => answer(() => search_to_book(state, caller, id)))
  database.write(request, caller, (state, tx) => {
    if caller.id != tx.user_id { panic("riders book only for themselves") }
    search = search_to_book(state, caller, id, earlier.or_refuse())
    save_booking(edit state, tx, id, wanted.trip)
    http.json_of(200, booked_view(state, caller, id, search))
  })
}

// It isn't given the search, so nothing of the rider's stop or walk can be saved.
pub fn save_booking(edit state: State, tx: Tx, id: Str, trip: Str) {
  claim before Seating.book(_, key, _) { key == (id, tx.user_id) }

  state.seating.book(access.own_key(state, tx.user_id, id), trip)
}

fn cancel(caller: SignedIn<Text>, request: Request, id: Str) -> Response {
  database.write(request, caller, (state, tx) => remove_booking(edit state, tx, id))
}

pub fn remove_booking(edit state: State, tx: Tx, id: Str) -> Response {
  state.seating.cancel(access.own_key(state, tx.user_id, id))
  http.empty(204)
}

pub data SeatView { trip: Text, stop: Text, pickup: ClockTime, leave_home: ClockTime }
pub data BookingView is Json { seat: SeatView? = none, waiting: Place? = none }

fn show_booking(caller: SignedIn<Text>, request: Request, id: Str) -> BookingView {
  database.read(request, state => booking_view(state, caller, id))
}

pub fn booking_view(state: State, caller: SignedIn<Text>, id: Str) -> BookingView {
  booking = access.own_booking(state, caller, id)
  if booking.seat is none { return BookingView { waiting: booking.waiting } }
  booked_view(state, caller, id, search_to_book(state, caller, id))
}

pub fn booked_view(
  state: State,
  caller: SignedIn<Text>,
  id: Str,
  search: RideSearch,
) -> BookingView {
  booking = access.own_booking(state, caller, id)
  name = booking.seat else return BookingView { waiting: booking.waiting }

  plan = access.plan(state, id)
  timetable = state.seating.timetables.get(id) else panic("a seat has a timetable")
  trip = timetable.trip(name) else panic("a seat is on one of the timetable's trips")
  boarding = search.boarding else panic("a rider with a seat is served")
  pickup = timetable.pickup(trip, boarding.stop)
  seat = SeatView {
    trip: name,
    stop: plan.map.corners[plan.outcome().stops[boarding.stop]],
    pickup,
    leave_home: pickup.less(boarding.walk_seconds),
  }

  BookingView { seat, waiting: booking.waiting }
}
