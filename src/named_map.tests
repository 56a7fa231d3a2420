import random
import ./model
import ./samples { corner_count, random_map, town, town_json }

const named_town = json.decode<NamedMap>(town_json)

fn reason_against(named: NamedMap) -> Text? {
  _ = named.checked() catch refusal { return "{refusal.reason}" }
  none
}

test "numbering a map's corners loses nothing" {
  expect town().corners == ["oak", "elm", "work", "pier", "hill", "ramp", "mews", "quay"]
  expect NamedMap.of(town()) == named_town
}

test "the workplace and the possible stops have to be corners, and no stop is listed twice" {
  expect reason_against(NamedMap { ..named_town, workplace: "mars" })
    == "the workplace isn't the end of any street"
  expect reason_against(NamedMap { ..named_town, possible_stops: ["oak", "elm", "mars"] })
    == "possible_stops[2] isn't the end of any street"
  expect reason_against(NamedMap { ..named_town, possible_stops: ["oak", "elm", "oak"] })
    == "possible_stops[2] is listed twice"
}

test "a street needs a time, of at least a second" {
  street_end = each(`}`, `,"walk_seconds":0}`, `,"walk_seconds":-50}`)
  text = town_json.replace(`,"walk_seconds":50}`, street_end)
  expect json.decode<NamedMap>(text) fails json.Error { .. }
}

// A stop is of use only if the shuttle takes its riders somewhere else, and that's to work.
test "a new map is taken exactly if each possible stop is a real ride from work" (seed: u64) {
  var rng = random.new(seed), map = random_map(edit rng)
  map.streets.retain(street => street.walk_seconds is not none or street.drive_seconds is not none)
  map.possible_stops = List.filled_by(1 + rng.below(3), _ => rng.below(corner_count))

  is_useful = Set.of(map.possible_stops).size == map.possible_stops.size
    and map.possible_stops.all(stop => {
      model.drive_seconds(map, stop, map.workplace) is some(seconds) and seconds > 0
    })

  named = NamedMap.of(map)
  if is_useful {
    expect NamedMap.of(named.checked()) == named
  } else {
    expect named.checked() fails error.Error { status: 400, code: "bad_map", .. }
  }
}
