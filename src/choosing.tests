// Each stop lies on one straight road, at some minutes east or west of the workplace, and has the
// riders who can reach it.
fn along_a_road(terms: Terms, stops: [(Int, List<Size>)]) -> Route {
  drives = Drives {
    between: stops.map(from => stops.map(to => some((from.0 - to.0).abs() * 60))),
    to_workplace: stops.map(from => some(from.0.abs() * 60)),
  }

  choose_route(Problem { drives, terms, reach: stops.map(stop => BitSet.of(stop.1)) })
}

const two_stops = Terms { max_stops: 2, max_route_minutes: 10 }

test "the most popular stop is swapped out if two others serve more" {
  route = along_a_road(two_stops, [(1, [0, 1, 2]), (2, [1, 2, 3, 4]), (3, [3, 4, 5])])
  expect route == Route { stops: [2, 0], seconds: 180 }
}

test "a popular stop that takes all of the minutes doesn't shut out a better pair" {
  route = along_a_road(two_stops, [(-10, [0, 1, 2, 3]), (4, [4, 5, 6]), (5, [7, 8, 9])])
  expect route.stops == [2, 1]
}

test "a stop that's too far away isn't used, however popular" {
  expect along_a_road(two_stops, [(11, [0, 1, 2, 3, 4]), (10, [5, 6, 7])]).stops == [1]
}

test "of two stops that serve the same riders, only the quicker is used" {
  expect along_a_road(two_stops, [(5, [0, 1, 2]), (4, [0, 1, 2])]).stops == [1]
}

test "no stop is placed for too few riders" {
  expect along_a_road(two_stops, [(1, [0, 1]), (2, [2]), (3, [])])
    == Route { stops: [], seconds: 0 }
}
