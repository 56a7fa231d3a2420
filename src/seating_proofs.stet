// What every change to the seating is proved to keep true.
part of seating

// No trip seats more than it has seats, and no seat is empty while someone waits for it.
pub spec fn Seating.is_valid(self) -> Bool { @is_valid_but_for("", []) }

// The same, except that these trips of one plan may have free seats to give to their lines.
spec fn Seating.is_valid_but_for(self, plan_id: Str, unfilled: [Text]) -> Bool {
  (every trip: TripKey { @held(trip) <= @capacity(trip.0, trip.1) }) and every key: HomeKey {
    if @waits.row(key) is some(wait) {
      @held((key.0, wait.trip)) >= @capacity(key.0, wait.trip)
        or (key.0 == plan_id and unfilled.has(wait.trip))
    }
  }
}

// If I still wait for a trip, I have the same ticket, and whoever is ahead of me already was.
spec fn Seating.keeps_lines_of(self, before: Seating) -> Bool {
  every me: HomeKey {
    if @waits.row(me) is some(wait) and before.is_in_line(me, (me.0, wait.trip)) {
      before.waits.row(me) == wait and every other: HomeKey {
        if other.0 == me.0 and @is_ahead(other, wait) { before.is_ahead(other, wait) }
      }
    }
  }
}

// The rider has a seat on the wait's trip, or is no further back in its line.
spec fn Seating.is_ahead(self, rider: HomeKey, wait: Wait) -> Bool {
  @seats.row(rider) == wait.trip
    or (@waits.row(rider) is some(its) and its.trip == wait.trip and its.ticket <= wait.ticket)
}

// Nobody has lost a seat or a wait, except on these trips of one plan, or by being given the seat
// that they waited for.
spec fn Seating.keeps_bookings_of(self, before: Seating, plan_id: Str, except: [Text]) -> Bool {
  every key: HomeKey {
    (before.waits.row(key) is some(wanted) and @seats.row(key) == wanted.trip)
      or ((if before.seats.row(key) is some(trip) {
        @seats.row(key) == trip or (key.0 == plan_id and except.has(trip))
      })
        and if before.waits.row(key) is some(wait) {
          @waits.row(key) == wait or (key.0 == plan_id and except.has(wait.trip))
        })
  }
}

// Each rider is as they were, or has been given the seat that they waited for.
spec fn Seating.has_only_moved_up(self, before: Seating) -> Bool {
  every key: HomeKey {
    (@seats.row(key) == before.seats.row(key) and @waits.row(key) == before.waits.row(key))
      or (before.waits.row(key) is some(wait)
        and @seats.row(key) == wait.trip
        and @waits.row(key) is none)
  }
}

// ## Counting a trip's seats

spec fn Seating.seats_on(self, trip: TripKey) -> SpecMap<HomeKey, Text> {
  @seats.contents().filter((key, seat) => key.0 == trip.0 and seat == trip.1)
}

spec fn Seating.held(self, trip: TripKey) -> Int { @seats_on(trip).size() }

spec fn Seating.is_on(self, key: HomeKey, trip: TripKey) -> Bool {
  key.0 == trip.0 and @seats.row(key) == trip.1
}

spec fn Seating.is_in_line(self, key: HomeKey, trip: TripKey) -> Bool {
  key.0 == trip.0 and @waits.row(key) is some(wait) and wait.trip == trip.1
}

// Every trip's count has changed by just this rider's coming or going.
spec fn Seating.has_moved_seat(self, before: Seating, key: HomeKey) -> Bool {
  every trip: TripKey {
    @held(trip) - (if @is_on(key, trip) { 1 } else { 0 })
      == before.held(trip) - (if before.is_on(key, trip) { 1 } else { 0 })
  }
}

proof fn Seating.count_follows_seats(self, before: Seating, trip: TripKey) {
  claim if every key: HomeKey { not @is_on(key, trip) } { @held(trip) == 0 }
  claim if every key: HomeKey { @is_on(key, trip) == before.is_on(key, trip) } {
    @held(trip) == before.held(trip)
  }

  if @held(trip) > 0 { prove @is_on(@seats_on(trip).keys()[0], trip) }
  if every key: HomeKey { @is_on(key, trip) == before.is_on(key, trip) } {
    same_size(@seats_on(trip), before.seats_on(trip))
  }
}

proof fn same_size(a: SpecMap<HomeKey, Text>, b: SpecMap<HomeKey, Text>) {
  require every key: HomeKey { a.has(key) == b.has(key) }
  claim a.size() == b.size()
  decreases a.size()

  if a.size() > 0 {
    spec key = a.keys()[0]
    same_size(a.without(key), b.without(key))
  }
}

proof fn Seating.one_seat_moved(self, before: Seating, key: HomeKey) {
  require @seats.differs_only_at(before.seats, key)
  claim @has_moved_seat(before, key)

  prove every trip: TripKey {
    @held(trip) - (if @is_on(key, trip) { 1 } else { 0 })
      == before.held(trip) - (if before.is_on(key, trip) { 1 } else { 0 })
  } by {
    same_size(@seats_on(trip).without(key), before.seats_on(trip).without(key))
  }
}

// ## Which rows a change touches

// These trips have lost their seats and lines, and no other seat or wait has changed.
spec fn Seating.has_emptied(self, before: Seating, plan_id: Str, trips: [Text]) -> Bool {
  (every key: HomeKey {
    identical(
      @seats.row(key),
      if key.0 == plan_id and before.seats.row(key) is some(trip) and trips.has(trip) {
        none
      } else {
        before.seats.row(key)
      },
    )
  })
    and every key: HomeKey {
      identical(
        @waits.row(key),
        if key.0 == plan_id and before.waits.row(key) is some(wait) and trips.has(wait.trip) {
          none
        } else {
          before.waits.row(key)
        },
      )
    }
}

pub spec fn Seating.has_same_rows(self, other: Seating) -> Bool {
  (every id: Text { identical(@timetables.row(id), other.timetables.row(id)) })
    and every key: HomeKey {
      identical(@seats.row(key), other.seats.row(key))
        and identical(@waits.row(key), other.waits.row(key))
    }
}

// The plan's timetable, seats and waits are gone, and nothing else has changed.
pub spec fn Seating.has_lost_plan(self, before: Seating, plan_id: Str) -> Bool {
  @timetables.row(plan_id) is none
    and @timetables.differs_only_at(before.timetables, plan_id)
    and every key: HomeKey {
      identical(@seats.row(key), if key.0 == plan_id { none } else { before.seats.row(key) })
        and identical(@waits.row(key), if key.0 == plan_id { none } else { before.waits.row(key) })
    }
}
