// Each plan's timetable, and who holds or waits for a seat on its trips. Nothing here can see a
// home.
part seating_proofs, seating_rules

import error
import server/store
import ./state { HomeKey }
import ./timetable { Timetable, Trip }

// A plan's id, and the name of one of its trips.
type TripKey = (Text, Text)

data SeatIndexes { trip: store.Index<TripKey> }

SeatIndexes is store.Indexes<HomeKey, Text> {
  fn add_keys(edit self, key: HomeKey, trip: Text) { @trip.add((key.0, trip)) }
}

// A line is in the order of its tickets, which have gaps where riders have left it.
data Wait { trip: Text, ticket: Int }

data WaitIndexes { trip: store.Index<TripKey>, line: store.Index<(Text, Text, Int)> }

WaitIndexes is store.Indexes<HomeKey, Wait> {
  fn add_keys(edit self, key: HomeKey, wait: Wait) {
    @trip.add((key.0, wait.trip))
    @line.add((key.0, wait.trip, wait.ticket))
  }
}

pub type Seating {
  // These are kept under their plans' ids.
  pub readonly timetables: store.Table<Text, Timetable> = store.Table(),

  // A rider has at most one of each, under their home's key. A seat is the name of its trip. They
  // aren't `Private` rows, since one rider's change has to pass a seat on to another. Instead, no
  // other module can read them.
  seats: store.Table<HomeKey, Text, store.InMemory, SeatIndexes> = store.Table(),
  waits: store.Table<HomeKey, Wait, store.InMemory, WaitIndexes> = store.Table(),
}

pub Seating is store.Tables { may edit }

pub fn Seating.new() -> Seating { Seating {} }

// ## Reading

pub fn Seating.booked(self, plan_id: Str, trip: Str) -> Int {
  claim result == min(@held((plan_id, trip)), 1 << 50)

  @seats.count_by(it => it.trip, (plan_id, trip))
}

pub fn Seating.waiting(self, plan_id: Str, trip: Str) -> Int {
  @waits.count_by(it => it.trip, (plan_id, trip))
}

// The first in a line is in place 1.
pub data Place { trip: Text, place: Int }
pub data Booking { seat: Text?, waiting: Place? }

pub fn Seating.booking(self, key: HomeKey) -> Booking {
  waiting = @waits.get(key).map(wait => {
    line = @waits.all_by(it => it.line).under((key.0, wait.trip))
    Place { trip: wait.trip, place: line.through((key.0, wait.trip, wait.ticket)).count() }
  })

  Booking { seat: @seats.get(key), waiting }
}

// How many seats the trip has, which is 0 if it isn't in the timetable.
fn Seating.capacity(self, plan_id: Str, trip: Str) -> Int {
  claim if @timetables.row(plan_id) is some(timetable)
      and timetable.trips.any(listed => listed.name == trip) {
    timetable.trips.any(listed => listed.name == trip and listed.seats == result)
  } else {
    result == 0
  }

  @timetables.read(plan_id, timetable => timetable.trip(trip)?.seats else 0) else 0
}

fn Seating.first_in_line(self, plan_id: Str, trip: Str) -> HomeKey? {
  claim if result is some(first) { first.0 == plan_id and @waits.row(first)?.trip == trip }
  claim every key: HomeKey {
    if key.0 == plan_id and @waits.row(key) is some(wait) and wait.trip == trip {
      result is some(first) and @waits.row(first) is some(its) and its.ticket <= wait.ticket
    }
  }

  @waits.all_by(it => it.line).under((plan_id, trip)).limit(1).keys().first()
}

fn Seating.next_ticket(self, plan_id: Str, trip: Str) -> Int {
  claim every key: HomeKey {
    if key.0 == plan_id and @waits.row(key) is some(wait) and wait.trip == trip {
      wait.ticket < result
    }
  }

  line = @waits.all_by(it => it.line).under((plan_id, trip))
  last = line.reversed().limit(1).keys().first() else return 0
  wait = @waits.get(last) else panic("the key was just listed")
  wait.ticket + 1
}

// ## Changing

pub fn Seating.book(edit self, key: HomeKey, trip: Str) {
  claim if (old self).is_valid() { @is_valid() }
  claim @keeps_lines_of(old self)
  claim succeeds == ((old self).capacity(key.0, trip) > 0)
  claim if succeeds {
    @is_on(key, (key.0, trip)) or @is_in_line(key, (key.0, trip))
  }

  claim every other: HomeKey {
    if other != key { @has_booking(other) == (old self).has_booking(other) }
  }

  if @capacity(key.0, trip) == 0 {
    fail error.bad_request("the timetable has no such trip", code: "unknown_trip")
  }

  if @seats.get(key) == trip {
    @waits.remove(key)
  } else if @waits.get(key)?.trip != trip {
    // A trip with a free seat has an empty line, so the rider is then seated at once.
    @waits.put(key, Wait { trip, ticket: @next_ticket(key.0, trip) })
    @fill_seats(key.0, [trip])
  }
}

pub fn Seating.cancel(edit self, key: HomeKey) {
  claim if (old self).is_valid() { @is_valid() }
  claim @keeps_lines_of(old self)
  claim every other: HomeKey {
    @has_booking(other) == (other != key and (old self).has_booking(other))
  }

  @waits.remove(key)
  vacated = @seats.get(key) else return
  spec before = self
  @seats.remove(key)
  proof @one_seat_moved(before, key)
  prove if before.is_valid() { @is_valid_but_for(key.0, [vacated]) }
  @fill_seats(key.0, [vacated])
}

// Why a timetable is refused. `not_dropped` has the booked trips that it leaves out and that `drop`
// doesn't name.
pub type SeatsTaken = not_dropped(trips: List<Text>) | too_few_seats

pub fn Seating.set_timetable(
  edit self,
  plan_id: Str,
  take timetable: Timetable,
  drop: [Text] = [],
) {
  claim if (old self).is_valid() { @is_valid() and @keeps_bookings_of(old self, plan_id, drop) }
  claim if fails { identical(self, old self) }
  claim @keeps_lines_of(old self)
  claim every key: HomeKey {
    if @has_booking(key) { (old self).has_booking(key) }
  }

  // A trip with no booked riders has no line either.
  left_out = @trip_names(plan_id).filter(trip => timetable.trip(trip) is none)
  unmeant = left_out.filter(trip => @booked(plan_id, trip) > 0 and not drop.has(trip))
  if not unmeant.is_empty() { fail SeatsTaken.not_dropped(unmeant) }

  if timetable.trips.any(trip => trip.seats < @booked(plan_id, trip.name)) {
    fail SeatsTaken.too_few_seats
  }

  for done, trip in left_out {
    invariant identical(@timetables, old @timetables),
      @has_emptied(old self, plan_id, left_out[..done])

    @empty_trip(plan_id, trip)
  }

  @timetables.put(plan_id, timetable)
  prove every trip: TripKey {
    @held(trip)
      == if trip.0 == plan_id and left_out.has(trip.1) { 0 } else { (old self).held(trip) }
  } by {
    @count_follows_seats(old self, trip)
  }

  prove if (old self).is_valid() {
    every trip: TripKey { @held(trip) <= @capacity(trip.0, trip.1) }
  }

  prove if (old self).is_valid() { @is_valid_but_for(plan_id, @trip_names(plan_id)) }
  @fill_seats(plan_id, @trip_names(plan_id))
}

fn Seating.trip_names(self, plan_id: Str) -> List<Text> {
  claim every trip: Text { result.has(trip) == (@capacity(plan_id, trip) > 0) }

  timetable = @timetables.get(plan_id) else return []
  timetable.trips.map(trip => trip.name)
}

fn Seating.empty_trip(edit self, plan_id: Str, trip: Str) {
  claim identical(@timetables, old @timetables), @has_emptied(old self, plan_id, [trip])

  seated = @seats.all_with_key(it => it.trip, (plan_id, trip)).keys()
  prove every key: HomeKey { seated.has(key) == @is_on(key, (plan_id, trip)) }
  line = @waits.all_with_key(it => it.trip, (plan_id, trip)).keys()
  for done, key in seated {
    invariant every at: HomeKey {
      identical(@seats.row(at), if seated[..done].has(at) { none } else { (old @seats).row(at) })
    }

    @seats.remove(key)
  }

  for done, key in line {
    invariant every at: HomeKey {
      identical(@waits.row(at), if line[..done].has(at) { none } else { (old @waits).row(at) })
    }

    @waits.remove(key)
  }
}

// Gives these trips' free seats to their lines, and passes on the seats that this frees. It's the
// only way to get a seat.
fn Seating.fill_seats(edit self, plan_id: Str, take trips: List<Text>) {
  claim if (old self).is_valid_but_for(plan_id, old trips) { @is_valid() }
  claim @keeps_lines_of(old self), @has_only_moved_up(old self)

  while trips.pop() is some(trip) {
    invariant if (old self).is_valid_but_for(plan_id, old trips) {
      @is_valid_but_for(plan_id, trips)
    }

    invariant @keeps_lines_of(old self), @has_only_moved_up(old self)

    if @booked(plan_id, trip) >= @capacity(plan_id, trip) { continue }
    key = @first_in_line(plan_id, trip) else continue
    if @seats.get(key) is some(vacated) { trips.push(vacated) }
    spec before = self
    @seats.put(key, trip)
    @waits.remove(key)
    proof @one_seat_moved(before, key)
    trips.push(trip)  // It may have more free seats.
  }
}

pub fn Seating.remove_plan(edit self, plan_id: Str) {
  claim if (old self).is_valid() { @is_valid() }
  claim @keeps_lines_of(old self)
  claim @has_lost_plan(old self, plan_id)

  @timetables.remove(plan_id)
  _ = @seats.remove_range(:under(plan_id))
  _ = @waits.remove_range(:under(plan_id))
  prove every trip: TripKey {
    @held(trip) == if trip.0 == plan_id { 0 } else { (old self).held(trip) }
  } by {
    @count_follows_seats(old self, trip)
  }
}
