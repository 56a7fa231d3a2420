import random
import ./timetable { ClockTime }

// ## A plain model of one plan's bookings
// It follows "Trips and seats" in README.md, and calls none of the real code.

data ModelTrip { name: Text, seats: Int, seated: List<Text> = [], line: List<Text> = [] }
data Model { trips: List<ModelTrip> = [] }

fn Model.give_up_seat(edit self, rider: Str) {
  for edit trip in @trips { trip.seated.retain(other => other != rider) }
}

fn Model.give_up_wait(edit self, rider: Str) {
  for edit trip in @trips { trip.line.retain(other => other != rider) }
}

fn Model.take_seat(edit self, rider: Str, at: Size) {
  @give_up_seat(rider)
  @give_up_wait(rider)
  @trips[at].seated.push(rider)
}

fn Model.pass_on_seats(edit self) {
  while @trips.find_where(trip => trip.seated.size < trip.seats and trip.line.size > 0)
      is some(at) {
    @take_seat(@trips[at].line[0], at)
  }
}

// Each of these returns the code of its refusal, if there is one.
fn Model.book(edit self, rider: Str, name: Str) -> Text? {
  at = @trips.find_where(trip => trip.name == name) else return "unknown_trip"
  if @trips[at].line.has(rider) { return none }
  if @trips[at].seated.has(rider) {
    @give_up_wait(rider)
  } else if @trips[at].seated.size < @trips[at].seats {
    @take_seat(rider, at)
  } else {
    @give_up_wait(rider)
    @trips[at].line.push(rider)
  }

  none
}

fn Model.set_trips(edit self, trips: [Trip], drop: [Text]) -> Text? {
  for current in @trips {
    is_left_out = trips.all(trip => trip.name != current.name)
    if is_left_out and current.seated.size > 0 and not drop.has(current.name) {
      return "seats_taken"
    }
  }

  next = trips.map(trip => match @trips.first_where(kept => kept.name == trip.name) {
    some(kept) => ModelTrip { ..kept, seats: trip.seats }
    none => ModelTrip { name: trip.name, seats: trip.seats }
  })

  if next.any(trip => trip.seats < trip.seated.size) { return "seats_taken" }
  @trips = next
  none
}

fn Model.booking(self, rider: Str) -> Booking {
  waiting =
    @trips.filter_map(trip => Place { trip: trip.name, place: try trip.line.find(rider) + 1 })
  Booking {
    seat: @trips.first_where(trip => trip.seated.has(rider))?.name,
    waiting: waiting.first(),
  }
}

// ## Tests

fn trip_of(name: Str, seats: Int) -> Trip { Trip { name, arrive: ClockTime { minute: 0 }, seats } }

fn refusal_code(change: fn() fails error.Error | SeatsTaken) -> Text? {
  change() catch e {
    return match e {
      error.Error(refusal) => "{refusal.code}"
      SeatsTaken(_) => "seats_taken"
    }
  }

  none
}

// Some names and ids begin with others, so that a range of keys which is too wide would show.
const plan_ids: List<Text> = ["p", "pp"]
const trip_names: List<Text> = ["a", "a\u{0}", "ab", "A"]

test "seats and lines agree with a plain model" (seed: u64) {
  var rng = random.new(seed), seating = Seating.new(), models = [Model {}, Model {}]
  riders = List.filled_by(10, i => "r{i}")
  for _ in 0..150 {
    (at, rider, name) = (rng.below(2), riders[rng.below(10)], trip_names[rng.below(4)])
    plan_id = plan_ids[at]
    before = copy seating
    edit model = models[at]
    match rng.below(50) {
      0 => {
        seating.remove_plan(plan_id)
        model.trips = []
      }
      1..=7 => {
        var trips = trip_names.map(kept => trip_of(kept, 1 + rng.below(3)))
        rng.shuffle(edit trips)
        trips.truncate(2 + rng.below(4))
        drop =
          trip_names.filter(other => trips.all(kept => kept.name != other) and rng.below(3) > 0)
        timetable = Timetable { trips, leads: [] }
        expect refusal_code(() => seating.set_timetable(plan_id, timetable, drop))
          == model.set_trips(trips, drop)
      }
      8..=12 => {
        seating.cancel((plan_id, rider))
        model.give_up_seat(rider)
        model.give_up_wait(rider)
      }
      else =>
        expect refusal_code(() => seating.book((plan_id, rider), name)) == model.book(rider, name)
    }

    expect broken_rules(before, seating, rider).is_empty()
    model.pass_on_seats()
    for i, id in plan_ids { expect_same(seating, id, models[i], riders) }
  }
}

fn expect_same(seating: Seating, plan_id: Str, model: Model, riders: [Text]) {
  for rider in riders {
    expect seating.booking((plan_id, rider)) == model.booking(rider)
  }

  for trip in model.trips {
    expect seating.booked(plan_id, trip.name) == trip.seated.size
    expect seating.waiting(plan_id, trip.name) == trip.line.size
  }
}

test "riders never trade seats, but one free seat moves them all" {
  var seating = Seating.new()
  seating.set_timetable("p", Timetable { trips: [trip_of("x", 2), trip_of("y", 1)], leads: [] })
  for (rider, trip) in [("ann", "x"), ("bo", "y"), ("cy", "x"), ("ann", "y"), ("bo", "x")] {
    seating.book(("p", rider), trip)
  }

  expect seating.booking(("p", "ann"))
    == Booking { seat: "x", waiting: Place { trip: "y", place: 1 } }
  expect seating.booking(("p", "bo"))
    == Booking { seat: "y", waiting: Place { trip: "x", place: 1 } }

  seating.cancel(("p", "cy"))
  expect seating.booking(("p", "ann")) == Booking { seat: "y", waiting: none }
  expect seating.booking(("p", "bo")) == Booking { seat: "x", waiting: none }
}

// ## Breaking the rules on purpose

type Rule = overbooked | needless_wait | passed | meddled

fn broken_rules(before: Seating, after: Seating, user_id: Str) -> List<Rule> {
  Rule.all.filter(rule => not match rule {
    :overbooked => after.overbooks_no_trip(before)
    :needless_wait => after.has_lines_only_for_full_trips(before)
    :passed => after.lets_nobody_pass(before)
    :meddled => after.respects_others(before, user_id)
  })
}

// Ann has the only seat on x, and Bo and then Cy wait for it. Di and Ed have two of y's three.
fn broken_by(user_id: Str, make_edit: fn(edit Seating)) -> List<Rule> {
  var before = Seating.new()
  before.set_timetable("p", Timetable { trips: [trip_of("x", 1), trip_of("y", 3)], leads: [] })
  for (rider, trip) in [("ann", "x"), ("bo", "x"), ("cy", "x"), ("di", "y"), ("ed", "y")] {
    before.book(("p", rider), trip)
  }

  var after = copy before
  make_edit(edit after)
  broken_rules(before, after, user_id)
}

fn Seating.force_seat(edit self, rider: Str, trip: Str) {
  @seats.put(("p", rider), trip)
  @waits.remove(("p", rider))
}

fn Seating.force_wait(edit self, rider: Str, trip: Str, ticket: Int) {
  @waits.put(("p", rider), Wait { trip, ticket })
}

fn Seating.force_trips(edit self, trips: [(Text, Int)]) {
  timetable = Timetable { trips: trips.map(((name, seats)) => trip_of(name, seats)), leads: [] }
  @timetables.put("p", timetable)
}

test "no trip seats more than it has seats" {
  expect broken_by("bo", it => it.force_seat("bo", "x")) == [:overbooked]
  expect broken_by("flo", it => it.force_seat("flo", "z")) == [:overbooked]
  expect broken_by("pat", it => it.force_trips([("x", 1), ("y", 1)])) == [:overbooked]
  expect broken_by("pat", it => it.force_trips([("x", 1)])) == [:overbooked]
}

test "riders wait only for a full trip" {
  expect broken_by("ann", it => it.seats.remove(("p", "ann"))) == [:needless_wait]
  expect broken_by("ann", it => it.force_seat("ann", "y")) == [:needless_wait]
  expect broken_by("flo", it => it.force_wait("flo", each("y", "z"), 0)) == [:needless_wait]
  expect broken_by("pat", it => it.force_trips([("x", 2), ("y", 3)])) == [:needless_wait]
}

test "nobody passes another in a line" {
  for rider in ["bo", "cy", "flo"] {
    broken = broken_by(rider, it => {
      it.force_trips([("x", 2), ("y", 3)])
      it.force_seat(rider, "x")
    })

    expect broken == if rider == "bo" { [] } else { [:passed] }
  }

  expect broken_by("flo", it => it.force_wait("flo", "x", 2)).is_empty()
  expect broken_by("flo", it => it.force_wait("flo", "x", each(-1, 1))) == [:passed]
  expect broken_by("cy", it => it.force_wait("cy", "x", -1)) == [:passed]
}

test "only its rider can make or give up a booking" {
  for rider in ["bo", "di"] {
    expect broken_by("pat", it => it.cancel(("p", rider))) == [:meddled]
  }

  for (rider, trip) in [("flo", "x"), ("flo", "y"), ("cy", "y"), ("di", "x")] {
    expect broken_by("pat", it => it.book(("p", rider), trip)) == [:meddled]
  }
}
