// The plans that scenes are played on. A scene that needs another changes a field of one of these.
import json { Json }
import ../samples { town_json }

// ## A plan as a client writes it
// These aren't the server's types, so they can hold what it refuses. A none is left out of the
// JSON.

pub data SentTerms is Json {
  max_stops: Int,
  max_route_minutes: Int,
  seconds_per_stop: Int? = none,
  min_riders_per_stop: Int? = none,
}

pub data SentStreet is Json {
  from: Text,
  to: Text,
  walk_seconds: Int? = none,
  drive_seconds: Int? = none,
  stairs: Bool? = none,
  one_way: Bool? = none,
}

pub data SentMap is Json { workplace: Text, possible_stops: List<Text>, streets: List<SentStreet> }
pub data SentPlan is Json { name: Text = "Shuttle", terms: SentTerms, map: SentMap }

pub fn SentMap.with_stops(self, possible_stops: List<Text>) -> SentMap {
  SentMap { ..self, possible_stops }
}

pub fn SentMap.with_street_changed(
  take self,
  from: Str,
  to: Str,
  change: fn(edit SentStreet),
) -> SentMap {
  at = @streets.find_where(street => street.from == from and street.to == to)
    else panic("no such street")

  change(edit @streets[at])
  self
}

// ## The town
// samples.tests has a drawing of it.

pub const town_map = json.decode<SentMap>(town_json)

pub const town_plan = SentPlan {
  terms: SentTerms { max_stops: 2, max_route_minutes: 10 },
  map: town_map,
}

// ## The line
//
//     a === b === c === d === work
//                       |
//                       e

pub const line_map = SentMap {
  workplace: "work",
  possible_stops: ["a", "b", "c", "d"],
  streets: [
    SentStreet { from: "a", to: "b", walk_seconds: 400, drive_seconds: 100 },
    SentStreet { from: "b", to: "c", walk_seconds: 400, drive_seconds: 100 },
    SentStreet { from: "c", to: "d", walk_seconds: 400, drive_seconds: 100 },
    SentStreet { from: "d", to: "work", walk_seconds: 400, drive_seconds: 100 },
    SentStreet { from: "e", to: "d", walk_seconds: 30 },
  ],
}

pub const line_terms = SentTerms {
  max_stops: 2,
  max_route_minutes: 60,
  seconds_per_stop: 30,
  min_riders_per_stop: 2,
}

pub const line_plan = SentPlan { terms: line_terms, map: line_map }
