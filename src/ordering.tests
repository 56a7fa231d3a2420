import random
import ./model
import ./samples { random_map, random_terms, town }

const oak: Stop = 0
const elm: Stop = 1

fn route_in_town(terms: Terms) -> Route? { quickest_route(Drives.of(town()), terms, [elm, oak]) }

test "a route may take exactly the allowed time, and waits count toward it" {
  terms = Terms { max_stops: 2, max_route_minutes: 5, seconds_per_stop: 30 }
  expect route_in_town(terms) == Route { stops: [oak, elm], seconds: 300 }
  expect route_in_town(Terms { ..terms, seconds_per_stop: 31 }) is none
  expect route_in_town(Terms { ..terms, max_stops: 1 }) is none
}

test "the most stops are put in order along a line" {
  drives = Drives {
    between: List.filled_by(
      most_stops,
      from => List.filled_by(most_stops, to => some((from - to).abs())),
    ),
    to_workplace: List.filled_by(most_stops, from => some(most_stops - from)),
  }

  shuffled = List.filled_by(most_stops, i => Stop(i * 5 % most_stops))
  expect quickest_route(drives, Terms { max_stops: most_stops, max_route_minutes: 1 }, shuffled)
    == Route { stops: shuffled.sorted(), seconds: most_stops }
}

// In a random map, each possible stop has the same number as its corner.
test "a route is as quick as the best of all orders" (seed: u64) {
  var rng = random.new(seed)
  (map, terms) = (random_map(edit rng), Terms { ..random_terms(edit rng), max_stops: 5 })
  stops = map.possible_stops.filter(_ => rng.below(2) == 0)
  found = quickest_route(Drives.of(map), terms, stops)
  expect found?.seconds == model.least_allowed_seconds(map, terms, stops)
  if found is some(route) {
    expect route.stops.sorted() == stops
    expect model.route_seconds(map, terms, route.stops) == route.seconds
  }
}

test "some stops' gaps give the time of the best of all orders, with any one more" (seed: u64) {
  var rng = random.new(seed)
  (map, terms) = (random_map(edit rng), Terms { ..random_terms(edit rng), max_stops: 5 })
  var stops = copy map.possible_stops
  rng.shuffle(edit stops)
  (drives, count) = (Drives.of(map), rng.below(5))
  kept = stops[..count]
  gaps = Gaps.of(drives, terms, kept)
  expect gaps.seconds() == model.least_allowed_seconds(map, terms, kept)
  for added in stops[count..] {
    expect gaps.seconds_with(added) == model.least_allowed_seconds(map, terms, kept + [added])
  }
}

test "gaps agree with ordering, up to the most stops" (seed: u64) {
  var rng = random.new(seed)
  drives = Drives {
    between: List.filled_by(most_stops, _ => List.filled_by(most_stops, _ => rng.below(100))),
    to_workplace: List.filled_by(most_stops, _ => rng.below(100)),
  }

  terms = Terms { max_stops: most_stops, max_route_minutes: 3, seconds_per_stop: 1 }
  kept = List.filled_by(rng.below(most_stops), i => Stop(i + 1))
  expect Gaps.of(drives, terms, kept).seconds_with(0)
    == quickest_route(drives, terms, kept + [0])?.seconds
}
