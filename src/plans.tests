import random
import ./model
import ./samples { corner_count, random_map }

// A stop is of use only if the shuttle takes its riders somewhere else, and that's to work.
test "a new map is taken exactly if each possible stop is a real ride from work" (seed: u64) {
  var rng = random.new(seed), map = random_map(edit rng)
  map.streets.retain(street => street.walk_seconds is not none or street.drive_seconds is not none)
  map.possible_stops = List.filled_by(1 + rng.below(3), _ => rng.below(corner_count))

  is_useful = Set.of(map.possible_stops).size == map.possible_stops.size
    and map.possible_stops.all(stop => {
      model.drive_seconds(map, stop, map.workplace) is some(seconds) and seconds > 0
    })

  if is_useful {
    expect checked_map(map.named()).named() == map.named()
  } else {
    expect checked_map(map.named()) fails error.Error { status: 400, code: "bad_map", .. }
  }
}
