import random
import ./home { Home, WalkLimit }
import ./model
import ./samples { corner_count, random_homes, random_map, random_terms, town }
import ./street_map { CornerName, Street }
import ./terms { Minutes, StopCount }

data Case { map: StreetMap, terms: Terms, riders: List<Rider> }

fn random_case(seed: u64) -> Case {
  var rng = random.new(seed)
  (map, terms) = (random_map(edit rng), random_terms(edit rng))
  var riders = random_homes(edit rng).map(home => Rider { home, is_planner: false })

  // The planner usually rides too, and often walks further than anyone.
  if rng.below(4) > 0 {
    home = Home {
      corner: rng.below(corner_count),
      max_walk_seconds: rng.below(30),
      avoid_stairs: false,
    }

    riders.insert(rng.below(riders.size + 1), Rider { home, is_planner: true })
  }

  Case { map, terms, riders }
}

fn Case.served(self, stops: [Corner]) -> Int {
  model.served(@map, stops, @riders.map(rider => rider.home))
}

fn Case.outcome(self) -> Outcome { place_stops(@map, @terms, @riders) }

// Take any one stop off, and at least the minimum of riders besides the planner lose their ride.
fn Case.keeps_minimum(self, stops: [Corner]) -> Bool {
  homes = @riders.filter(rider => not rider.is_planner).map(rider => rider.home)
  served = model.served(@map, stops, homes)
  for i in 0..stops.size {
    lost = served - model.served(@map, stops[..i] + stops[i + 1..], homes)
    if lost < @terms.min_riders_per_stop { return false }
  }

  true
}

test "a plan with no riders has no stops" {
  expect place_stops(town(), Terms { max_stops: 2, max_route_minutes: 10 }, [])
    == Outcome { stops: [], route_seconds: 0, riders: 0, served: 0 }
}

test "an outcome fits only if it keeps the terms and stays on the map" {
  terms = Terms { max_stops: 2, max_route_minutes: 10 }
  outcome = Outcome { stops: [0, 7], route_seconds: 600, riders: 0, served: 0 }
  expect outcome.fits(town(), terms)
  expect not Outcome { ..outcome, route_seconds: 601 }.fits(town(), terms)
  expect not Outcome { ..outcome, stops: [0, 1, 2] }.fits(town(), terms)
  expect not Outcome { ..outcome, stops: [0, 8] }.fits(town(), terms)
}

test "the route keeps the terms, and its totals are true" (seed: u64) {
  case = random_case(seed)
  Outcome { stops, route_seconds, riders, served } = case.outcome()
  expect riders == case.riders.size and served == case.served(stops)
  expect model.route_seconds(case.map, case.terms, stops) == route_seconds
  expect model.least_allowed_seconds(case.map, case.terms, stops) == route_seconds
  expect Set.of(stops).size == stops.size
  expect stops.all(stop => case.map.possible_stops.has(stop))
}

test "without any one stop, the minimum of riders besides the planner lose their ride" (seed: u64) {
  case = random_case(seed)
  expect case.keeps_minimum(case.outcome().stops)
}

test "no added or swapped stop would serve more riders, and every stop is needed" (seed: u64) {
  case = random_case(seed)
  Outcome { stops, served, .. } = case.outcome()
  with_one_dropped = stops.map(dropped => stops.filter(stop => stop != dropped))
  expect with_one_dropped.all(kept => case.served(kept) < served)

  others = case.map.possible_stops.filter(stop => not stops.has(stop))
  for kept in with_one_dropped + [stops] {
    for added in others {
      if case.served(kept + [added]) <= served or not case.keeps_minimum(kept + [added]) {
        continue
      }

      expect model.least_allowed_seconds(case.map, case.terms, kept + [added]) is none
    }
  }
}

test "no swap that serves as many riders would make the route quicker" (seed: u64) {
  case = random_case(seed)
  Outcome { stops, route_seconds, served, .. } = case.outcome()
  for added in case.map.possible_stops {
    if stops.has(added) { continue }
    for dropped in stops {
      swapped = stops.filter(stop => stop != dropped) + [added]
      if case.served(swapped) < served or not case.keeps_minimum(swapped) { continue }
      if model.least_allowed_seconds(case.map, case.terms, swapped) is some(seconds) {
        expect seconds >= route_seconds
      }
    }
  }
}

// Homes are kept in the order of their riders' ids, which is the order in which they signed up.
test "the outcome doesn't depend on which rider has which home" (seed: u64) {
  case = random_case(seed)
  expect Case { ..case, riders: case.riders.reversed() }.outcome() == case.outcome()
}

// ## Two stops in place of one

// In each village, west, mid and east are in a line, and only mid has a road to work. Mid serves
// six riders. West and east serve five each, but beside mid only two would need either.
fn villages(count: Size, max_stops: StopCount, max_route_minutes: Minutes) -> Case {
  var corners: List<CornerName> = ["work"], streets = List<Street>(), riders = List<Rider>()
  for _ in 0..count {
    (west, mid, east) = (corners.size, corners.size + 1, corners.size + 2)
    for name in ["west", "mid", "east"] { corners.push("{name} {mid}") }
    streets.push(Street { from: mid, to: 0, drive_seconds: 120 })
    for end in [west, east] {
      streets.push(Street { from: end, to: mid, walk_seconds: 300, drive_seconds: 30 })
      riders.append(List.filled(3, home_at(end, 300)) + List.filled(2, home_at(end, 100)))
    }
  }

  possible_stops = List.filled_by(3 * count, stop => Corner(stop + 1))
  Case {
    map: StreetMap { corners, streets, possible_stops, workplace: 0 },
    terms: Terms { max_stops, max_route_minutes },
    riders,
  }
}

// How many wests, mids and easts the route has, its seconds, and how many it serves.
fn Case.summary(self) -> (List<Int>, Int, Int) {
  Outcome { stops, route_seconds, served, .. } = @outcome()
  kinds = ["west", "mid", "east"].map(
    kind => Int(stops.count(stop => @map.corners[stop].starts_with(kind)))
  )
  (kinds, route_seconds, served)
}

test "each village gets its west and east in place of its mid, as far as the terms allow" {
  expect villages(6, max_stops: 12, max_route_minutes: 60).summary() == ([6, 0, 6], 2_010, 60)
  expect villages(2, max_stops: 12, max_route_minutes: 60).summary() == ([2, 0, 2], 570, 20)
  expect villages(2, max_stops: 3, max_route_minutes: 60).summary() == ([1, 1, 1], 450, 16)
  expect villages(2, max_stops: 12, max_route_minutes: 9).summary() == ([1, 1, 1], 450, 16)
}

// ## No stop for one rider

// Corners a, b, c, d and the workplace are in a line, and a to d are the possible stops.
fn line_map() -> StreetMap {
  StreetMap {
    corners: ["a", "b", "c", "d", "work"],
    streets: List.filled_by(4, from => {
      Street { from, to: from + 1, walk_seconds: 400, drive_seconds: 100 }
    }),
    possible_stops: [0, 1, 2, 3],
    workplace: 4,
  }
}

fn home_at(corner: Corner, max_walk_seconds: WalkLimit) -> Rider {
  Rider { home: Home { corner, max_walk_seconds, avoid_stairs: false }, is_planner: false }
}

test "a stop isn't one rider's corner just because others who walk further can reach it" {
  (b, d) = (1, 3)
  terms = Terms { max_stops: 2, max_route_minutes: 10 }
  others = List.filled(2, home_at(d, 1_200)) + List.filled(3, home_at(d, 0))
  expect place_stops(line_map(), terms, [home_at(b, 300)] + others).stops == [d]
}

test "with a minimum of two, the planner's own home draws out no short walker's corner" {
  terms = Terms { max_stops: 2, max_route_minutes: 10, min_riders_per_stop: 2 }
  planner = Rider { ..home_at(3, 7_200), is_planner: true }
  expect place_stops(line_map(), terms, [planner, home_at(each(0..4), 300)]).stops.is_empty()
  expect place_stops(line_map(), terms, [planner, home_at(0, 300), home_at(2, 300)]).stops
    .is_empty()
}

// This is the example in README.md of what a route can still reveal.
test "one rider can tip the choice between two stops that enough riders need" {
  (b, d) = (1, 3)
  terms = Terms { max_stops: 2, max_route_minutes: 10 }
  others = [home_at(d, 1_200), home_at(d, 1_200)]
  expect place_stops(line_map(), terms, [home_at(b, 300)] + others)
    == Outcome { stops: [b], route_seconds: 300, riders: 3, served: 3 }
  expect place_stops(line_map(), terms, [home_at(b, 1_200)] + others).stops == [d]
}
