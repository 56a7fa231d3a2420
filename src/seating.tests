import random
import ./timetable { ClockTime }

// ## A plain model of one plan's bookings
// It follows the ticket's words, and calls none of the real code.

data ModelTrip { name: Text, seats: Int, seated: List<Text> = [], line: List<Text> = [] }
data Model { trips: List<ModelTrip> = [] }

fn Model.give_up_seat(edit self, rider: Str) {
  for edit trip in @trips { trip.seated.retain(other => other != rider) }
}

fn Model.give_up_wait(edit self, rider: Str) {
  for edit trip in @trips { trip.line.retain(other => other != rider) }
}

fn Model.take_seat(edit self, rider: Str, at: Size) {
  @give_up_seat(rider)
  @give_up_wait(rider)
  @trips[at].seated.push(rider)
}

fn Model.pass_on_seats(edit self) {
  while @trips.find_where(trip => trip.seated.size < trip.seats and trip.line.size > 0)
      is some(at) {
    @take_seat(@trips[at].line[0], at)
  }
}

// Each of these returns the code of its refusal, if there is one.
fn Model.book(edit self, rider: Str, name: Str) -> Text? {
  at = @trips.find_where(trip => trip.name == name) else return "unknown_trip"
  if @trips[at].line.has(rider) { return none }
  if @trips[at].seated.has(rider) {
    @give_up_wait(rider)
  } else if @trips[at].seated.size < @trips[at].seats {
    @take_seat(rider, at)
  } else {
    @give_up_wait(rider)
    @trips[at].line.push(rider)
  }

  none
}

fn Model.set_trips(edit self, trips: [Trip]) -> Text? {
  next = trips.map(trip => match @trips.first_where(kept => kept.name == trip.name) {
    some(kept) => ModelTrip { ..kept, seats: trip.seats }
    none => ModelTrip { name: trip.name, seats: trip.seats }
  })

  if next.any(trip => trip.seats < trip.seated.size) { return "seats_taken" }
  @trips = next
  none
}

fn Model.booking(self, rider: Str) -> Booking {
  waiting =
    @trips.filter_map(trip => Place { trip: trip.name, place: try trip.line.find(rider) + 1 })
  Booking {
    seat: @trips.first_where(trip => trip.seated.has(rider))?.name,
    waiting: waiting.first(),
  }
}

// ## Tests

fn trip_of(name: Str, seats: Int) -> Trip { Trip { name, arrive: ClockTime { minute: 0 }, seats } }

fn refusal_code(change: fn() fails error.Error) -> Text? {
  change() catch e { return "{e.code}" }
  none
}

// Some names and ids begin with others, so that a range of keys which is too wide would show.
const plan_ids: List<Text> = ["p", "pp"]
const trip_names: List<Text> = ["a", "a\u{0}", "ab", "A"]

test "seats and lines agree with a plain model" (seed: u64) {
  var rng = random.new(seed), seating = Seating.new(), models = [Model {}, Model {}]
  riders = List.filled_by(10, i => "r{i}")
  for _ in 0..150 {
    (at, rider, name) = (rng.below(2), riders[rng.below(10)], trip_names[rng.below(4)])
    plan_id = plan_ids[at]
    edit model = models[at]
    match rng.below(50) {
      0 => {
        seating.remove_plan(plan_id)
        model.trips = []
      }
      1..=7 => {
        var trips = trip_names.map(kept => trip_of(kept, 1 + rng.below(3)))
        rng.shuffle(edit trips)
        trips.truncate(2 + rng.below(4))
        expect refusal_code(() => seating.set_timetable(plan_id, Timetable { trips, leads: [] }))
          == model.set_trips(trips)
      }
      8..=12 => {
        seating.cancel((plan_id, rider))
        model.give_up_seat(rider)
        model.give_up_wait(rider)
      }
      else =>
        expect refusal_code(() => seating.book((plan_id, rider), name)) == model.book(rider, name)
    }

    model.pass_on_seats()
    for i, id in plan_ids { expect_same(seating, id, models[i], riders) }
  }
}

fn expect_same(seating: Seating, plan_id: Str, model: Model, riders: [Text]) {
  for rider in riders {
    expect seating.booking((plan_id, rider)) == model.booking(rider)
  }

  for trip in model.trips {
    expect seating.booked(plan_id, trip.name) == trip.seated.size
    expect seating.waiting(plan_id, trip.name) == trip.line.size
  }
}

test "riders never trade seats, but one free seat moves them all" {
  var seating = Seating.new()
  seating.set_timetable("p", Timetable { trips: [trip_of("x", 2), trip_of("y", 1)], leads: [] })
  for (rider, trip) in [("ann", "x"), ("bo", "y"), ("cy", "x"), ("ann", "y"), ("bo", "x")] {
    seating.book(("p", rider), trip)
  }

  expect seating.booking(("p", "ann"))
    == Booking { seat: "x", waiting: Place { trip: "y", place: 1 } }
  expect seating.booking(("p", "bo"))
    == Booking { seat: "y", waiting: Place { trip: "x", place: 1 } }

  seating.cancel(("p", "cy"))
  expect seating.booking(("p", "ann")) == Booking { seat: "y", waiting: none }
  expect seating.booking(("p", "bo")) == Booking { seat: "x", waiting: none }
}
