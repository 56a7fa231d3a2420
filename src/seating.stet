// Each plan's timetable, and who holds or waits for a seat on its trips. Nothing here can see a
// home.
part seating_rules

import error
import server/store
import ./state { HomeKey }
import ./timetable { Timetable, Trip }

// A plan's id, and the name of one of its trips.
type TripKey = (Text, Text)

data SeatIndexes { trip: store.Index<TripKey> }

SeatIndexes is store.Indexes<HomeKey, Text> {
  fn add_keys(edit self, key: HomeKey, trip: Text) { @trip.add((key.0, trip)) }
}

// A line is in the order of its tickets, which have gaps where riders have left it.
data Wait { trip: Text, ticket: Int }

data WaitIndexes { trip: store.Index<TripKey>, line: store.Index<(Text, Text, Int)> }

WaitIndexes is store.Indexes<HomeKey, Wait> {
  fn add_keys(edit self, key: HomeKey, wait: Wait) {
    @trip.add((key.0, wait.trip))
    @line.add((key.0, wait.trip, wait.ticket))
  }
}

pub type Seating {
  // These are kept under their plans' ids.
  pub readonly timetables: store.Table<Text, Timetable> = store.Table(),

  // A rider has at most one of each, under their home's key. A seat is the name of its trip. They
  // aren't `Private` rows, since one rider's change has to pass a seat on to another. Instead, no
  // other module can read them.
  seats: store.Table<HomeKey, Text, store.InMemory, SeatIndexes> = store.Table(),
  waits: store.Table<HomeKey, Wait, store.InMemory, WaitIndexes> = store.Table(),
}

pub Seating is store.Tables { may edit }

pub fn Seating.new() -> Seating { Seating {} }

// ## Reading

pub fn Seating.booked(self, plan_id: Str, trip: Str) -> Int {
  @seats.count_by(it => it.trip, (plan_id, trip))
}

pub fn Seating.waiting(self, plan_id: Str, trip: Str) -> Int {
  @waits.count_by(it => it.trip, (plan_id, trip))
}

// The first in a line is in place 1.
pub data Place { trip: Text, place: Int }
pub data Booking { seat: Text?, waiting: Place? }

pub fn Seating.booking(self, key: HomeKey) -> Booking {
  waiting = @waits.get(key).map(wait => {
    line = @waits.all_by(it => it.line).under((key.0, wait.trip))
    Place { trip: wait.trip, place: line.through((key.0, wait.trip, wait.ticket)).count() }
  })

  Booking { seat: @seats.get(key), waiting }
}

// A trip that isn't in the timetable has none.
fn Seating.capacity(self, plan_id: Str, trip: Str) -> Int {
  @timetables.read(plan_id, timetable => timetable.trip(trip)?.seats else 0) else 0
}

fn Seating.first_in_line(self, plan_id: Str, trip: Str) -> HomeKey? {
  @waits.all_by(it => it.line).under((plan_id, trip)).limit(1).keys().first()
}

fn Seating.next_ticket(self, plan_id: Str, trip: Str) -> Int {
  last = @waits.all_by(it => it.line).under((plan_id, trip)).reversed().limit(1).values().first()
  if last is some(wait) { wait.ticket + 1 } else { 0 }
}

// ## Changing

pub fn Seating.book(edit self, key: HomeKey, trip: Str) {
  if @capacity(key.0, trip) == 0 {
    fail error.bad_request("the timetable has no such trip", code: "unknown_trip")
  }

  if @seats.get(key) == trip {
    @waits.remove(key)
  } else if @waits.get(key)?.trip != trip {
    // A trip with a free seat has an empty line, so the rider is then seated at once.
    @waits.put(key, Wait { trip, ticket: @next_ticket(key.0, trip) })
    @fill_seats(key.0, [trip])
  }
}

pub fn Seating.cancel(edit self, key: HomeKey) {
  @waits.remove(key)
  vacated = @seats.get(key) else return
  @seats.remove(key)
  @fill_seats(key.0, [vacated])
}

pub fn Seating.set_timetable(edit self, plan_id: Str, take timetable: Timetable) {
  if timetable.trips.any(trip => trip.seats < @booked(plan_id, trip.name)) {
    fail error.conflict("a trip would have fewer seats than are booked", code: "seats_taken")
  }

  for trip in @trip_names(plan_id) {
    if timetable.trip(trip) is none { @empty_trip(plan_id, trip) }
  }

  @timetables.put(plan_id, timetable)
  @fill_seats(plan_id, @trip_names(plan_id))
}

fn Seating.trip_names(self, plan_id: Str) -> List<Text> {
  timetable = @timetables.get(plan_id) else return []
  timetable.trips.map(trip => trip.name)
}

fn Seating.empty_trip(edit self, plan_id: Str, trip: Str) {
  for key in @seats.all_with_key(it => it.trip, (plan_id, trip)).keys() { @seats.remove(key) }
  for key in @waits.all_with_key(it => it.trip, (plan_id, trip)).keys() { @waits.remove(key) }
}

// Gives these trips' free seats to their lines, and passes on the seats that this frees. It's the
// only way to get a seat.
fn Seating.fill_seats(edit self, plan_id: Str, take trips: List<Text>) {
  while trips.pop() is some(trip) {
    if @booked(plan_id, trip) >= @capacity(plan_id, trip) { continue }
    key = @first_in_line(plan_id, trip) else continue
    if @seats.get(key) is some(vacated) { trips.push(vacated) }
    @seats.put(key, trip)
    @waits.remove(key)
    trips.push(trip)  // It may have more free seats.
  }
}

pub fn Seating.remove_plan(edit self, plan_id: Str) {
  @timetables.remove(plan_id)
  _ = @seats.remove_range(:under(plan_id))
  _ = @waits.remove_range(:under(plan_id))
}
