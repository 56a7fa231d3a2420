// Maps that several files' tests share.
import json
import random
import ./home { Home }
import ./named_map { NamedMap }
import ./street_map { Corner, CornerName, Street, StreetMap }
import ./terms { Terms }

// The thick streets are roads, with their driving times. The others are paths, with their walking
// times. All are in seconds.
//
//     hill --60, stairs-- oak ==120== elm ==120== work ==300== pier
//       \                 /            |                        |
//       200-- ramp --200-             100                      50
//                                      |                        |
//                                     mews                     quay
pub const town_json = `{"workplace":"work","possible_stops":["oak","elm","pier"],"streets":[`
  + `{"from":"oak","to":"elm","walk_seconds":600,"drive_seconds":120},`
  + `{"from":"elm","to":"work","walk_seconds":600,"drive_seconds":120},`
  + `{"from":"work","to":"pier","drive_seconds":300},`
  + `{"from":"hill","to":"oak","walk_seconds":60,"stairs":true},`
  + `{"from":"hill","to":"ramp","walk_seconds":200},`
  + `{"from":"ramp","to":"oak","walk_seconds":200},`
  + `{"from":"mews","to":"elm","walk_seconds":100},`
  + `{"from":"quay","to":"pier","walk_seconds":50}]}`

pub fn town() -> StreetMap { json.decode<NamedMap>(town_json).checked() }

pub fn in_town(name: Str) -> Corner { town().corners.find(name) else panic("no such corner") }

// ## Random maps
// These are small and crowded, with short times, so that ties, loops, parallel streets and corners
// that are cut off are all common.

pub const corner_count = 10

// Corner 0 is the workplace, and corners 0 to 6 are the possible stops. A new plan can't list its
// workplace as a stop, but an older one may, and still has to close and give rides.
pub fn random_map(edit rng: random.Rng) -> StreetMap {
  streets = List.filled_by(8 + rng.below(20), _ => Street {
    from: rng.below(corner_count),
    to: rng.below(corner_count),
    walk_seconds: if rng.below(4) == 0 { none } else { 1 + rng.below(9) },
    drive_seconds: if rng.below(4) == 0 { none } else { 10 + 10 * rng.below(6) },
    stairs: rng.below(3) == 0,
    one_way: rng.below(3) == 0,
  })

  corners = List.filled_by(corner_count, corner => CornerName("c{corner}"))
  StreetMap { corners, streets, possible_stops: [0, 1, 2, 3, 4, 5, 6], workplace: 0 }
}

pub fn random_homes(edit rng: random.Rng) -> List<Home> {
  List.filled_by(rng.below(40), _ => Home {
    corner: rng.below(corner_count),
    max_walk_seconds: rng.below(10),
    avoid_stairs: rng.below(3) == 0,
  })
}

pub fn random_terms(edit rng: random.Rng) -> Terms {
  Terms {
    max_stops: 1 + rng.below(4),
    max_route_minutes: 1 + rng.below(4),
    seconds_per_stop: 10 * rng.below(3),
    min_riders_per_stop: 2 + rng.below(3),
  }
}
