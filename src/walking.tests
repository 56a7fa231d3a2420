import random
import ./model
import ./samples { in_town, random_homes, random_map, town }

// The corners of a rider's walk in the sample town, to oak or elm.
fn way_from(name: Str, max_walk_seconds: Int, avoid_stairs: Bool) -> Text? {
  map = town()
  footpaths = Footpaths.of(map)
  stops = [in_town("oak"), in_town("elm")]
  home = Home { corner: in_town(name), max_walk_seconds, avoid_stairs }
  walk = try footpaths.toward(stops).walk_to_stop(home)
  walk.corners.map(corner => map.corners[corner]).join(" ")
}

test "a rider who avoids stairs takes the ramp, or isn't served" {
  expect way_from("hill", 400, avoid_stairs: false) == "hill oak"
  expect way_from("hill", 400, avoid_stairs: true) == "hill ramp oak"
  expect way_from("hill", 399, avoid_stairs: true) is none
}

test "a rider who lives at a stop is served with no walk at all" {
  expect way_from("elm", 0, avoid_stairs: true) == "elm"
}

test "nobody is sent along a road that can't be walked" {
  expect way_from("quay", 7_200, avoid_stairs: false) is none
}

test "a rider gets the quickest walk whenever there's one within their limit" (seed: u64) {
  var rng = random.new(seed)
  (map, homes) = (random_map(edit rng), random_homes(edit rng))
  stops = map.possible_stops.filter(_ => rng.below(3) == 0)
  footpaths = Footpaths.of(map)
  directions = footpaths.toward(stops)
  in_reach = directions.riders_in_reach(homes)
  for rider, home in homes {
    expected = model.walk_seconds(map, stops, home)
    expect directions.walk_to_stop(home)?.seconds == expected
    expect in_reach.has(rider) == (expected is not none)
  }
}
