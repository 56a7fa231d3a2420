// A slow, plain version of the rules, for tests to compare with. It calls none of the real code.
import ./home { Home }
import ./street_map { Corner, StreetMap }
import ./terms { Terms }

data Step { from: Corner, to: Corner, seconds: Int }

// Tries every step again and again, until none finds a quicker way.
fn least_seconds(steps: [Step], from: Corner, to: Corner) -> Int? {
  var best = Map.of_pairs([(from, 0)]), has_improved = true
  while has_improved {
    has_improved = false
    for step in steps {
      seconds = (best.get(step.from) else continue) + step.seconds
      if best.get(step.to) is some(known) and known <= seconds { continue }
      best[step.to] = seconds
      has_improved = true
    }
  }

  best.get(to)
}

// The rider's quickest walk to any of the stops, or none if they aren't served.
pub fn walk_seconds(map: StreetMap, stops: [Corner], home: Home) -> Int? {
  var steps = List<Step>()
  for street in map.streets {
    if street.walk_seconds is some(seconds) and not (home.avoid_stairs and street.stairs) {
      steps.push(Step { from: street.from, to: street.to, seconds })
      steps.push(Step { from: street.to, to: street.from, seconds })
    }
  }

  walks = stops.filter_map(stop => least_seconds(steps, home.corner, stop))
  walks.filter(seconds => seconds <= home.max_walk_seconds).min()
}

pub fn drive_seconds(map: StreetMap, from: Corner, to: Corner) -> Int? {
  var steps = List<Step>()
  for street in map.streets {
    seconds = street.drive_seconds else continue
    steps.push(Step { from: street.from, to: street.to, seconds })
    if not street.one_way {
      steps.push(Step { from: street.to, to: street.from, seconds })
    }
  }

  least_seconds(steps, from, to)
}

// How long the shuttle takes to wait at each stop in this order, and then reach the workplace.
pub fn route_seconds(map: StreetMap, terms: Terms, stops: [Corner]) -> Int? {
  var total = 0
  for i, stop in stops {
    next = stops.get(i + 1) else map.workplace
    total += terms.seconds_per_stop + try drive_seconds(map, stop, next)
  }

  total
}

fn every_order(stops: [Corner]) -> List<List<Corner>> {
  if stops.is_empty() { return [[]] }
  stops.flat_map(last => every_order(stops.filter(stop => stop != last)).map(rest => rest + [last]))
}

// The time of the quickest order of these stops, or none if the terms allow no order.
pub fn least_allowed_seconds(map: StreetMap, terms: Terms, stops: [Corner]) -> Int? {
  if stops.size > terms.max_stops { return none }
  times = every_order(stops).filter_map(order => route_seconds(map, terms, order))
  times.filter(seconds => seconds <= terms.max_route_minutes * 60).min()
}

pub fn served(map: StreetMap, stops: [Corner], homes: [Home]) -> Int {
  homes.count(home => walk_seconds(map, stops, home) is not none)
}
