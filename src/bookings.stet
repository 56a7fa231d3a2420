// The routes for a rider's own seat and wait.
import error
import json { Json }
import server/http { Request, Response, SignedIn }
import server/saved_state { Tx }
import server/verbs { Verbs }
import ./access
import ./answers { answer }
import ./riders { ride_view, RideInputs }
import ./seating { Place, Seating }
import ./state { database, passes_seats_on, State }
import ./timetable { ClockTime }

// No path names a rider, so there's no way to ask about anyone but yourself.
pub fn add_routes(edit router: http.Router<Text>) {
  router.read("GET /plans/:id/booking", show_booking)
  router.with(passes_seats_on, group => {
    group.write("PUT /plans/:id/booking", book)
    group.write("DELETE /plans/:id/booking", cancel)
  })
}

// Where a served rider gets on. `stop` is a position in the route. Only `boarding_of` makes one.
pub type Boarding { plan_id: Text, rider: Text, inputs: RideInputs, stop: Size, walk_seconds: Size }
  claim @inputs.have_ride()

pub fn boarding_of(state: State, caller: SignedIn<Text>, id: Str) -> Boarding {
  claim succeeds == access.is_served(state, id, caller.id)
  claim if succeeds { result.plan_id == id and result.rider == caller.id }

  ride = ride_view(state, caller, id)
  (some(name), some(walk)) = (ride.stop, ride.walk)
    else fail error.conflict("no stop is within your walk", code: "not_served")

  plan = access.plan(state, id)
  stop = plan.outcome().stops.find_where(corner => plan.map.corners[corner] == name)
    else panic("a ride's stop is on the route")

  inputs = RideInputs(plan, access.own_home(state, caller, id))
  Boarding { plan_id: id, rider: caller.id, inputs, stop, walk_seconds: walk.seconds }
}

// Searches the map again only if the rider has changed their home since `earlier` was worked out.
pub fn boarding_now(state: State, caller: SignedIn<Text>, earlier: Boarding) -> Boarding {
  require earlier.rider == caller.id
  claim succeeds == access.is_served(state, earlier.plan_id, caller.id)
  claim if succeeds {
    result.plan_id == earlier.plan_id and result.rider == caller.id
  }

  id = earlier.plan_id
  inputs = RideInputs(access.plan(state, id), access.own_home(state, caller, id))
  if inputs == earlier.inputs { earlier } else { boarding_of(state, caller, id) }
}

data WantedTrip is Json { trip: Text }

fn book(caller: SignedIn<Text>, request: Request, id: Str, wanted: WantedTrip) -> Response {
  earlier = database.read(request, state => answer(() => boarding_of(state, caller, id)))
  database.write(request, caller, (state, tx) => {
    boarding = boarding_now(state, caller, earlier.or_refuse())
    save_booking(edit state, tx, boarding, wanted.trip)
    http.json_of(200, booked_view(state, caller, boarding))
  })
}

pub fn save_booking(edit state: State, tx: Tx, boarding: Boarding, trip: Str) {
  // All that's saved of the boarding is whose it is.
  claim before Seating.book(_, key, _) { key == (boarding.plan_id, boarding.rider) }

  if boarding.rider != tx.user_id { panic("riders book only for themselves") }
  state.seating.book(access.own_key(state, tx.user_id, boarding.plan_id), trip)
}

fn cancel(caller: SignedIn<Text>, request: Request, id: Str) -> Response {
  database.write(request, caller, (state, tx) => remove_booking(edit state, tx, id))
}

pub fn remove_booking(edit state: State, tx: Tx, id: Str) -> Response {
  state.seating.cancel(access.own_key(state, tx.user_id, id))
  http.empty(204)
}

pub data SeatView { trip: Text, stop: Text, pickup: ClockTime, leave_home: ClockTime }
pub data BookingView is Json { seat: SeatView? = none, waiting: Place? = none }

fn show_booking(caller: SignedIn<Text>, request: Request, id: Str) -> BookingView {
  database.read(request, state => booking_view(state, caller, id))
}

pub fn booking_view(state: State, caller: SignedIn<Text>, id: Str) -> BookingView {
  booking = access.own_booking(state, caller, id)
  if booking.seat is none { return BookingView { waiting: booking.waiting } }
  booked_view(state, caller, boarding_of(state, caller, id))
}

pub fn booked_view(state: State, caller: SignedIn<Text>, boarding: Boarding) -> BookingView {
  booking = access.own_booking(state, caller, boarding.plan_id)
  name = booking.seat else return BookingView { waiting: booking.waiting }

  plan = access.plan(state, boarding.plan_id)
  timetable = state.seating.timetables.get(boarding.plan_id) else panic("a seat has a timetable")
  trip = timetable.trip(name) else panic("a seat is on one of the timetable's trips")
  pickup = timetable.pickup(trip, boarding.stop)
  seat = SeatView {
    trip: name,
    stop: plan.map.corners[plan.outcome().stops[boarding.stop]],
    pickup,
    leave_home: pickup.less(boarding.walk_seconds),
  }

  BookingView { seat, waiting: booking.waiting }
}
