import random

// Each stop lies on one straight road, at some minutes east or west of the workplace, and has the
// riders who can reach it.
fn along_a_road(terms: Terms, stops: [(Int, List<Size>)]) -> Route {
  drives = Drives {
    between: stops.map(from => stops.map(to => some((from.0 - to.0).abs() * 60))),
    to_workplace: stops.map(from => some(from.0.abs() * 60)),
  }

  choose_route(Problem { drives, terms, reach: stops.map(stop => BitSet.of(stop.1)) })
}

const two_stops = Terms { max_stops: 2, max_route_minutes: 10 }

test "the most popular stop is swapped out if two others serve more" {
  route = along_a_road(two_stops, [(1, [0, 1, 2]), (2, [1, 2, 3, 4]), (3, [3, 4, 5])])
  expect route == Route { stops: [2, 0], seconds: 180 }
}

test "a popular stop that takes all of the minutes doesn't shut out a better pair" {
  route = along_a_road(two_stops, [(-10, [0, 1, 2, 3]), (4, [4, 5, 6]), (5, [7, 8, 9])])
  expect route.stops == [2, 1]
}

test "a stop that's too far away isn't used, however popular" {
  expect along_a_road(two_stops, [(11, [0, 1, 2, 3, 4]), (10, [5, 6, 7])]).stops == [1]
}

test "of two stops that serve the same riders, only the quicker is used" {
  expect along_a_road(two_stops, [(5, [0, 1, 2]), (4, [0, 1, 2])]).stops == [1]
}

test "no stop is placed for too few riders" {
  expect along_a_road(two_stops, [(1, [0, 1]), (2, [2]), (3, [])])
    == Route { stops: [], seconds: 0 }
}

test "a stop isn't added if too few would then need one that's already chosen" {
  expect along_a_road(two_stops, [(1, [0, 1, 2, 3]), (2, [2, 3, 4, 5, 6])]).stops == [1]
}

// ## Ties
// Random maps seldom have two routes that serve as many riders. These problems have many stops and
// few riders, so most swaps tie, and drives that differ by as little as a second.

const stop_count = 12

fn problem_with_ties(seed: u64) -> Problem {
  var rng = random.new(seed)
  drives = Drives {
    between: List.filled_by(stop_count, _ => List.filled_by(stop_count, _ => 10 + rng.below(20))),
    to_workplace: List.filled_by(stop_count, _ => 10 + rng.below(20)),
  }

  terms = Terms {
    max_stops: 1 + rng.below(4),
    max_route_minutes: 1,
    seconds_per_stop: rng.below(3),
    min_riders_per_stop: 2,
  }

  reach = List.filled_by(stop_count, _ => BitSet.of(List.filled_by(3, _ => Size(rng.below(9)))))
  Problem { drives, terms, reach, planner: if rng.below(2) == 0 { none } else { rng.below(9) } }
}

fn Problem.count_served(self, stops: [Stop]) -> Int {
  Set.of(stops.flat_map(stop => @reach[stop].list())).size
}

fn Problem.count_needing(self, stop: Stop, stops: [Stop]) -> Int {
  @reach[stop].list().count(rider => {
    @planner != rider and stops.count(other => @reach[other].has(rider)) == 1
  })
}

// The least time from `first`, through all of `rest` in some order, to the workplace.
fn Problem.least_drive(self, first: Stop, rest: [Stop]) -> Int? {
  if rest.is_empty() { return @drives.to_workplace[first] }
  rest
    .filter_map(next => {
      (try @drives.between[first][next]) + try @least_drive(next, rest.filter(stop => stop != next))
    })
    .min()
}

// What NOTES.md says comes first: more riders, then fewer stops, then fewer seconds. Lower is
// better, and it's none if the terms don't allow these stops.
fn Problem.standing(self, stops: [Stop]) -> (Int, Int, Int)? {
  if stops.is_empty() { return (0, 0, 0) }
  if stops.size > @terms.max_stops { return none }
  if stops.any(stop => @count_needing(stop, stops) < @terms.min_riders_per_stop) { return none }

  drives = stops.filter_map(first => @least_drive(first, stops.filter(stop => stop != first)))
  seconds = (try drives.min()) + stops.size * @terms.seconds_per_stop
  if seconds > @terms.max_route_minutes * 60 { return none }
  (-@count_served(stops), stops.size, seconds)
}

fn expect_no_better_single_change(problem: Problem, route: Route) {
  Route { stops, seconds } = route
  chosen = problem.standing(stops) else panic("the route isn't allowed")
  expect chosen.2 == seconds

  for kept in stops.map(dropped => stops.filter(stop => stop != dropped)) + [stops] {
    if problem.standing(kept) is some(other) { expect chosen <= other }
    for added in 0..problem.reach.size {
      if kept.has(added) { continue }
      if problem.standing(kept + [added]) is some(other) { expect chosen <= other }
    }
  }
}

test "no added, dropped or swapped stop gives a better route, even by a second" (seed: u64) {
  problem = problem_with_ties(seed)
  expect_no_better_single_change(problem, choose_route(problem))
}

// No single swap leads from one pair to the other, so only comparing the search's runs can tell.
test "of two separate routes that serve as many, the quicker is used, whichever is found first" {
  (first, second) = each((1, 5), (5, 1))
  route = along_a_road(two_stops, [
    (first, [0, 1, 2]),
    (first + 1, [3, 4, 5]),
    (second, [0, 1, 3]),
    (second + 1, [2, 4, 5]),
  ])

  expect route == Route { stops: if first < second { [1, 0] } else { [3, 2] }, seconds: 120 }
}

test "of two separate routes that serve as many, the one with fewer stops is used" {
  route = along_a_road(Terms { max_stops: 3, max_route_minutes: 10, min_riders_per_stop: 2 }, [
    (1, [0, 1, 2, 3]),
    (1, [0, 4, 5]),
    (1, [1, 6, 7]),
    (-8, [0, 2, 4, 6]),
    (-10, [1, 3, 5, 7]),
  ])

  expect route == Route { stops: [4, 3], seconds: 600 }
}

// ## Two stops in place of one

// A village's stops are along a street. Each shares some riders with the next, and has too few of
// its own, so a chosen stop tends to shut out those on either side.
fn problem_with_overlaps(seed: u64) -> Problem {
  var rng = random.new(seed), reach = List<BitSet>(), places = List<(Int, Int)>()
  minimum = 2 + rng.below(3)
  for village in 0..2 + rng.below(3) {
    (x, y) = (rng.below(60) - 30, rng.below(60) - 30)
    var first = village * 50, shared_before = 0
    count = 3 + rng.below(2)
    for stop in 0..count {
      shared_after = if stop == count - 1 { 0 } else { minimum + rng.below(2) }
      own = if stop == 1 { rng.below(2) } else { 1 + rng.below(minimum - 1) }
      reach.push(
        BitSet.of(List.filled_by(shared_before + own + shared_after, i => Size(first + i)))
      )
      places.push((x + rng.below(20), y + rng.below(20)))
      first += shared_before + own
      shared_before = shared_after
    }
  }

  drives = Drives {
    between: places.map(from => places.map(to => some(quickest_on_a_hill(from, to)))),
    to_workplace: places.map(from => some(quickest_on_a_hill(from, (0, 0)))),
  }

  terms = Terms {
    max_stops: 3 + rng.below(4),
    max_route_minutes: 2 + rng.below(4),
    seconds_per_stop: rng.below(10),
    min_riders_per_stop: minimum,
  }

  Problem { drives, terms, reach, planner: if rng.below(2) == 0 { none } else { rng.below(9) } }
}

// Driving north takes twice as long, so a drive and its return differ.
fn quickest_on_a_hill(from: (Int, Int), to: (Int, Int)) -> Int {
  (to.0 - from.0).abs() + (to.1 - from.1).abs() + max(to.1 - from.1, 0)
}

test "no two stops in place of one serve more riders, and no single change is better" (seed: u64) {
  problem = problem_with_overlaps(seed)
  route = choose_route(problem)
  expect_no_better_single_change(problem, route)

  served = problem.count_served(route.stops)
  others =
    List.filled_by(problem.reach.size, stop => Stop(stop)).filter(stop => not route.stops.has(stop))
  for dropped in route.stops {
    for i, first in others {
      for second in others[..i] {
        changed = route.stops.filter(stop => stop != dropped) + [first, second]
        if problem.count_served(changed) > served { expect problem.standing(changed) is none }
      }
    }
  }
}

// ## Places that are far apart

test "five stops in one far village don't shut out twelve near ones" {
  village = List.filled(5, (-29, List.filled_by(10, rider => Size(rider))))
  near = List.filled_by(12, stop => (stop + 1, List.filled_by(9, i => Size(10 + stop * 9 + i))))
  route = along_a_road(Terms { max_stops: 12, max_route_minutes: 30 }, village + near)
  expect route.stops.sorted() == List.filled_by(12, stop => Stop(5 + stop))
}

// A town's stops either share all of its riders, or each have their own.
fn random_town(edit rng: random.Rng, first_rider: Size) -> List<List<Size>> {
  size = 1 + rng.below(8)
  if rng.below(2) == 0 {
    return List.filled(size, List.filled_by(3 + rng.below(20), i => Size(first_rider + i)))
  }

  List.filled_by(size, stop => {
    List.filled_by(3 + rng.below(10), i => Size(first_rider + stop * 12 + i))
  })
}

// Each town has its own road to work, and no route has time for two. So the best of all routes is
// plain to see: it's the most popular stops of one town.
test "the best town is served, however many others have more popular stops" (seed: u64) {
  var rng = random.new(seed)
  terms = Terms { max_stops: 1 + rng.below(12), max_route_minutes: 30 }
  towns = List.filled_by(2 + rng.below(12), town => random_town(edit rng, town * 100))
  to_work = towns.map(_ => 60 * (11 + rng.below(19)))
  town_of =
    List.filled_by(towns.size, town => List.filled(towns[town].size, town)).flat_map(it => it)
  drives = Drives {
    between: town_of.map(from => {
      town_of.map(to => some(if from == to { 5 } else { to_work[from] + to_work[to] }))
    }),
    to_workplace: town_of.map(town => some(to_work[town])),
  }

  most = towns.map(stops => {
    popular = stops.sorted_by(riders => -riders.size)
    Set.of(popular.first_items(terms.max_stops).flat_map(riders => riders)).size
  })

  problem = Problem {
    drives,
    terms,
    reach: towns.flat_map(stops => stops.map(riders => BitSet.of(riders))),
  }

  expect problem.riders_of(choose_route(problem).stops).count() == most.max()
}

// Each far stop has time for one near stop, and then for no other.
test "far stops that each fit beside a near one don't shut out the rest" {
  far = List.filled(8, (-20, List.filled_by(10, rider => Size(rider))))
  near = List.filled_by(6, stop => (5, List.filled_by(9, i => Size(10 + stop * 9 + i))))
  terms = Terms { max_stops: 6, max_route_minutes: 32, seconds_per_stop: 60 }
  expect along_a_road(terms, far + near).stops.sorted() == [8, 9, 10, 11, 12, 13]
}
