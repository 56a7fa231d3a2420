// Puts stops in the order that gets the shuttle to the workplace soonest.
import ./driving { can_drive, Drives, Stop }
import ./street_map { Corner, StreetMap }
import ./terms { most_stops, Terms }

// `seconds` runs from arriving at the first stop to arriving at the workplace.
pub data Route { stops: List<Stop>, seconds: Int }

// Returns none if no order of these stops is within the terms, and takes at most `max_seconds`.
pub fn quickest_route(
  drives: Drives,
  terms: Terms,
  stops: [Stop],
  max_seconds: Int? = none,
) -> Route? {
  claim if result is some(route) { is_allowed(drives, terms, route) }
  claim if result is some(route) {
    every stop in route.stops { stops.has(stop) }
  }

  if stops.size > terms.max_stops { return none }
  waiting = stops.size * terms.seconds_per_stop
  limit = min(terms.max_route_minutes * 60, max_seconds else too_long)
  order = try quickest_order(drives, stops, max_seconds: limit - waiting)
  seconds = waiting + try driving_seconds(drives, order)
  if seconds <= limit { Route { stops: order, seconds } } else { none }
}

fn driving_seconds(drives: Drives, order: [Stop]) -> Int? {
  claim if result is some(seconds) { takes(drives, order, seconds) }

  var total = 0
  for i, stop in order {
    is_last = i == order.size - 1
    total += try if is_last {
      drives.to_workplace[stop]
    } else {
      drives.between[stop][order[i + 1]]
    }
  }

  total
}

// Longer than any drive, and small enough to add to itself.
const too_long = 1 << 60

// This is Held and Karp's method. A set of stops is a number with a bit for each position in
// `stops`. Partial routes that are already over `max_seconds` aren't extended.
fn quickest_order(drives: Drives, stops: [Stop], max_seconds: Int) -> List<Stop>? {
  require stops.size <= most_stops
  claim if result is some(order) { order.size == stops.size }
  claim if result is some(order) {
    every stop in order { stops.has(stop) }
  }

  n = stops.size
  legs = List.filled_by(n * n, i => drives.between[stops[i % n]][stops[i / n]] else too_long)

  // `least[set * n + first]` is the least time from `first`, through the rest of `set`, to work.
  var least = List.filled(n << n, too_long)
  for i, stop in stops {
    least[(1 << i) * n + i] = drives.to_workplace[stop] else too_long
  }

  for set in 1..1 << n {
    for first in 0..n {
      rest = least[set * n + first]
      if rest > max_seconds { continue }
      for earlier in 0..n {
        if (set & (1 << earlier)) != 0 { continue }
        at = (set | (1 << earlier)) * n + earlier
        least[at] = min(least[at], legs[first * n + earlier] + rest)
      }
    }
  }

  // Go through the table from the whole set down, taking the best next stop each time.
  var order = List<Stop>(), left = (1 << n) - 1, previous: Size? = none
  for _ in 0..n {
    times = List.filled_by(n, next => {
      least[left * n + next] + if previous is some(from) { legs[next * n + from] } else { 0 }
    })

    next = times.find_min_by(time => time) else panic("there's at least one stop")
    if times[next] > max_seconds { return none }
    order.push(stops[next])
    left -= 1 << next
    previous = next
  }

  order
}

// ## What the planner allows

pub spec fn is_allowed(drives: Drives, terms: Terms, route: Route) -> Bool {
  route.stops.size <= terms.max_stops
    and route.seconds <= terms.max_route_minutes * 60
    and takes(drives, route.stops, route.seconds - route.stops.size * terms.seconds_per_stop)
}

// On the map, the shuttle can wait at each of these corners in turn, and then reach the workplace,
// in just this time.
pub spec fn can_run(map: StreetMap, terms: Terms, stops: [Corner], seconds: Int) -> Bool {
  any legs: List<Int> {
    legs.size == stops.size
      and seconds == legs.sum() + stops.size * terms.seconds_per_stop
      and every i, stop in stops {
        can_drive(map, stop, stops.get(i + 1) else map.workplace, legs[i])
      }
  }
}

pub proof fn allowed_route_can_run(
  map: StreetMap,
  drives: Drives,
  terms: Terms,
  route: Route,
  corners: [Corner],
) {
  require drives.are_on(map), is_allowed(drives, terms, route), corners.size == route.stops.size
  require every i, stop in route.stops { map.possible_stops.get(stop) == corners[i] }
  claim can_run(map, terms, corners, route.seconds)

  legs = range_list(0, corners.size).map(i => leg_after(drives, route.stops, i) else 0)
  prove route.seconds == legs.sum() + corners.size * terms.seconds_per_stop
}

// Every leg can be driven, and together they take this long.
spec fn takes(drives: Drives, order: [Stop], seconds: Int) -> Bool {
  (every i in 0..order.size { leg_after(drives, order, i) is not none })
    and seconds == range_list(0, order.size).sum(i => leg_after(drives, order, i) else 0)
}

spec fn leg_after(drives: Drives, order: [Stop], i: Int) -> Int? {
  from = try order.get(i)
  to = order.get(i + 1) else return try drives.to_workplace.get(from)
  try (try drives.between.get(from)).get(to)
}
