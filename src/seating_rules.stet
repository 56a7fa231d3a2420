// What `State.rules` asks of every change to the seating. Each looks only at the rows that changed.
part of seating

pub fn Seating.has_booking(self, key: HomeKey) -> Bool { @seats.has(key) or @waits.has(key) }

// Tests the key of each seat or wait that's new or changed.
pub fn Seating.all_new_bookings(self, before: Seating, rule: fn(HomeKey) -> Bool) -> Bool {
  @seats.all_changes(before.seats, (key, _, seat) => seat is none or rule(key))
    and @waits.all_changes(before.waits, (key, _, wait) => wait is none or rule(key))
}

// The trips whose seats, line or timetable changed.
fn Seating.changed_trips(self, before: Seating) -> Set<TripKey> {
  var changed = Set<TripKey>()
  _ = @seats.all_changes(before.seats, ((plan_id, _), was, now) => {
    if was is some(trip) { changed.add((plan_id, trip)) }
    if now is some(trip) { changed.add((plan_id, trip)) }
    true
  })

  _ = @waits.all_changes(before.waits, ((plan_id, _), _, now) => {
    if now is some(wait) { changed.add((plan_id, wait.trip)) }
    true
  })

  _ = @timetables.all_changes(before.timetables, (plan_id, _, _) => {
    for trip in before.trip_names(plan_id) + @trip_names(plan_id) { changed.add((plan_id, trip)) }
    true
  })

  changed
}

pub fn Seating.overbooks_no_trip(self, before: Seating) -> Bool {
  @changed_trips(before)
    .all(((plan_id, trip)) => @booked(plan_id, trip) <= @capacity(plan_id, trip))
}

pub fn Seating.has_lines_only_for_full_trips(self, before: Seating) -> Bool {
  @changed_trips(before).all(((plan_id, trip)) => {
    @waiting(plan_id, trip) == 0 or 0 < @capacity(plan_id, trip) <= @booked(plan_id, trip)
  })
}

// A rider joins a line at its back, and is seated only after everyone who was ahead of them.
pub fn Seating.lets_nobody_pass(self, before: Seating) -> Bool {
  joins_at_back = @waits.all_changes(before.waits, (key, _, now) => {
    now is not some(wait) or wait.ticket >= before.next_ticket(key.0, wait.trip)
  })

  joins_at_back and @seats.all_changes(before.seats, (key, _, now) => {
    trip = now else return true
    still_waiting = @waits.get(@first_in_line(key.0, trip) else return true)
    (some(was), some(first)) = (before.waits.get(key), still_waiting) else return false
    was.trip == trip and was.ticket < first.ticket
  })
}

// Someone else's change can give me the seat that I wait for, or take my trip off the timetable.
pub fn Seating.respects_others(self, before: Seating, user_id: Str) -> Bool {
  seats_are_kept = @seats.all_changes(before.seats, (key, was, now) => {
    key.1 == user_id or match (was, now) {
      (some(trip), none) => @capacity(key.0, trip) == 0
      _ => before.waits.get(key)?.trip == now
    }
  })

  seats_are_kept and @waits.all_changes(before.waits, (key, was, now) => {
    key.1 == user_id or match (was, now) {
      (some(wait), none) => @seats.get(key) == wait.trip or @capacity(key.0, wait.trip) == 0
      _ => false
    }
  })
}
