import ./samples { town, town_json }

fn read_map(text: Str) -> StreetMap { json.decode<NamedMap>(text).numbered() }

test "numbering a map's corners loses nothing" {
  expect town().corners == ["oak", "elm", "work", "pier", "hill", "ramp", "mews", "quay"]
  expect town().named() == json.decode<NamedMap>(town_json)
}

test "the workplace and the possible stops have to be corners, and no stop is listed twice" {
  expect read_map(
    town_json.replace(`"workplace":"work"`, `"workplace":"mars"`)
  ) fails MapError.unknown_workplace
  expect read_map(town_json.replace(`"pier"]`, `"mars"]`)) fails MapError.unknown_stop(2)
  expect read_map(town_json.replace(`"pier"]`, `"oak"]`)) fails MapError.repeated_stop(2)
}

test "a street needs a time, of at least a second" {
  street_end = each(`}`, `,"walk_seconds":0}`, `,"walk_seconds":-50}`)
  expect read_map(town_json.replace(`,"walk_seconds":50}`, street_end)) fails json.Error { .. }
}
