// Puts stops in the order that gets the shuttle to the workplace soonest.
import ./driving { can_drive, Drives, Stop }
import ./street_map { Corner, StreetMap }
import ./terms { most_stops, Terms }

// `seconds` runs from arriving at the first stop to arriving at the workplace.
pub data Route { stops: List<Stop>, seconds: Int }

// Returns none if no order of these stops is within the terms.
pub fn quickest_route(drives: Drives, terms: Terms, stops: [Stop]) -> Route? {
  claim if result is some(route) { is_allowed(drives, terms, route) }
  claim if result is some(route) {
    every stop in route.stops { stops.has(stop) }
  }

  if stops.size > terms.max_stops { return none }
  order = try quickest_order(drives, stops)
  seconds = try with_waits(terms, order.size, try driving_seconds(drives, order))
  Route { stops: order, seconds }
}

// A route's whole time, or none if that's more than the terms allow.
fn with_waits(terms: Terms, stop_count: Size, driving: Int) -> Int? {
  seconds = driving + stop_count * terms.seconds_per_stop
  if seconds <= terms.max_route_minutes * 60 { seconds } else { none }
}

fn driving_seconds(drives: Drives, order: [Stop]) -> Int? {
  claim if result is some(seconds) { takes(drives, order, seconds) }

  var total = 0
  for i, stop in order {
    is_last = i == order.size - 1
    total += try if is_last {
      drives.to_workplace[stop]
    } else {
      drives.between[stop][order[i + 1]]
    }
  }

  total
}

// Longer than any drive, and small enough that three of them can be added up.
const too_long = 1 << 60

// The drive to a position in `stops`. The one past the last is the workplace.
fn drive_to(drives: Drives, from: Stop, stops: [Stop], to: Size) -> Int {
  drive = if to == stops.size { drives.to_workplace[from] } else { drives.between[from][stops[to]] }
  drive else too_long
}

// The drive from a position in `stops`. The one past the last is the route's start, which may be
// anywhere.
fn drive_from(drives: Drives, stops: [Stop], from: Size, to: Stop) -> Int {
  if from == stops.size { 0 } else { drives.between[stops[from]][to] else too_long }
}

// ## Tables of times
// With n stops, each row of a table has a time for each of the positions 0 to n.

type Times { width: Size, cells: List<Int> }

// Every time starts as `too_long`.
fn Times.new(rows: Size, n: Size) -> Times {
  Times { width: n + 1, cells: List.filled(rows * (n + 1), too_long) }
}

fn Times.at(self, row: Int, position: Size) -> edit Int { @cells[row * @width + position] }

// ## The quickest order

// This is Held and Karp's method, for the places 0 to n - 1 and an end, which is n. A set of places
// is a number with a bit for each. The result's `at(set, first)` is the least time from `first`,
// through the rest of `set`, to the end. The empty set's `first` is the end itself.
fn least_times(n: Size, leg: fn(Size, Size) -> Int) -> Times {
  require n <= most_stops

  var legs = Times(rows: n, n)
  for from in 0..n {
    for to in 0..=n { legs.at(from, to) = leg(from, to) }
  }

  var least = Times(rows: 1 << n, n)
  least.at(0, n) = 0
  for set in 1..1 << n {
    for first in firsts_of(set, n) {
      rest = set - (1 << first)
      var time = too_long
      for next in firsts_of(rest, n) {
        time = min(time, legs.at(first, next) + least.at(rest, next))
      }

      least.at(set, first) = time
    }
  }

  least
}

// The places from which a drive through a set can start. A search spends most of its time in loops
// over these, so they go straight from one bit to the next.
type Firsts { bits: u64 }

fn firsts_of(set: Int, n: Size) -> Firsts {
  Firsts { bits: u64(if set == 0 { 1 << n } else { set }) }
}

Firsts is Iterator {
  fn next(edit self) -> Size? {
    if @bits == 0 { return none }
    place = @bits.trailing_zeros()
    @bits &= @bits - 1
    place
  }
}

fn times_to_work(drives: Drives, stops: [Stop]) -> Times {
  least_times(stops.size, (from, to) => drive_to(drives, stops[from], stops, to))
}

// Returns none if the shuttle can't drive through these stops in any order.
fn quickest_order(drives: Drives, stops: [Stop]) -> List<Stop>? {
  claim if result is some(order) { order.size == stops.size }
  claim if result is some(order) {
    every stop in order { stops.has(stop) }
  }

  // Go through the table from the whole set down, taking the best next stop each time.
  (n, least) = (stops.size, times_to_work(drives, stops))
  var order = List<Stop>(), left = (1 << n) - 1, previous = n
  for _ in 0..n {
    times = List.filled_by(n, next => {
      drive_from(drives, stops, previous, stops[next]) + least.at(left, next)
    })

    next = times.find_min_by(time => time) else panic("there's at least one stop")
    if times[next] >= too_long { return none }
    order.push(stops[next])
    left -= 1 << next
    previous = next
  }

  order
}

// ## One more stop
// Ordering twelve stops takes over 100,000 steps, and a search has thousands of swaps to time.
// This does that work once for the stops that they share, and then each takes about 150.

// `around.at(before, after)` is the least drive through all n `stops`, without the leg from
// the position `before` to `after`. That's the gap into which another stop could go.
pub type Gaps { drives: read Drives, terms: Terms, stops: [Stop], around: Times }

pub fn Gaps.of(drives: Drives, terms: Terms, stops: [Stop]) -> Gaps {
  require stops.size < terms.max_stops

  n = stops.size
  from_start = least_times(n, (to, from) => drive_from(drives, stops, from, stops[to]))
  to_work = times_to_work(drives, stops)
  var around = Times(rows: n + 1, n)
  for earlier in 0..1 << n {
    later = (1 << n) - 1 - earlier
    for before in firsts_of(earlier, n) {
      so_far = from_start.at(earlier, before)
      for after in firsts_of(later, n) {
        edit least = around.at(before, after)
        least = min(least, so_far + to_work.at(later, after))
      }
    }
  }

  Gaps { drives, terms, stops, around }
}

// The seconds of the quickest route through the stops, or none if it isn't within the terms.
pub fn Gaps.seconds(self) -> Int? {
  n = @stops.size

  // Leaving out the leg from the start, which is position n, leaves out nothing.
  var least = too_long
  for first in 0..=n { least = min(least, @around.at(n, first)) }
  with_waits(@terms, n, least)
}

// The same with one more stop.
pub fn Gaps.seconds_with(self, added: Stop) -> Int? {
  n = @stops.size
  onward = List.filled_by(n + 1, after => drive_to(@drives, added, @stops, after))
  var least = too_long
  for before in 0..=n {
    inward = drive_from(@drives, @stops, before, added)
    for after, drive in onward {
      least = min(least, @around.at(before, after) + inward + drive)
    }
  }

  with_waits(@terms, n + 1, least)
}

// ## What the planner allows

pub spec fn is_allowed(drives: Drives, terms: Terms, route: Route) -> Bool {
  route.stops.size <= terms.max_stops
    and route.seconds <= terms.max_route_minutes * 60
    and takes(drives, route.stops, route.seconds - route.stops.size * terms.seconds_per_stop)
}

// On the map, the shuttle can wait at each of these corners in turn, and then reach the workplace,
// in just this time.
pub spec fn can_run(map: StreetMap, terms: Terms, stops: [Corner], seconds: Int) -> Bool {
  any legs: List<Int> {
    legs.size == stops.size
      and seconds == legs.sum() + stops.size * terms.seconds_per_stop
      and every i, stop in stops {
        can_drive(map, stop, stops.get(i + 1) else map.workplace, legs[i])
      }
  }
}

pub proof fn allowed_route_can_run(
  map: StreetMap,
  drives: Drives,
  terms: Terms,
  route: Route,
  corners: [Corner],
) {
  require drives.are_on(map), is_allowed(drives, terms, route), corners.size == route.stops.size
  require every i, stop in route.stops { map.possible_stops.get(stop) == corners[i] }
  claim can_run(map, terms, corners, route.seconds)

  legs = range_list(0, corners.size).map(i => leg_after(drives, route.stops, i) else 0)
  prove route.seconds == legs.sum() + corners.size * terms.seconds_per_stop
}

// Every leg can be driven, and together they take this long.
spec fn takes(drives: Drives, order: [Stop], seconds: Int) -> Bool {
  (every i in 0..order.size { leg_after(drives, order, i) is not none })
    and seconds == range_list(0, order.size).sum(i => leg_after(drives, order, i) else 0)
}

spec fn leg_after(drives: Drives, order: [Stop], i: Int) -> Int? {
  from = try order.get(i)
  to = order.get(i + 1) else return try drives.to_workplace.get(from)
  try (try drives.between.get(from)).get(to)
}
