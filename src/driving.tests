import random
import ./model
import ./samples { random_map }

test "drives are the quickest that one-way streets allow" (seed: u64) {
  var rng = random.new(seed)
  map = random_map(edit rng)
  drives = Drives.of(map)
  for i, from in map.possible_stops {
    expect drives.between[i] == map.possible_stops.map(to => model.drive_seconds(map, from, to))
    expect drives.to_workplace[i] == model.drive_seconds(map, from, map.workplace)
  }

  expect first_stranded_stop(map) == drives.to_workplace.find_where(drive => drive is none)
}
