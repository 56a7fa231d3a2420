// Maps that several files' tests share.
import json
import ./street_map { NamedMap, StreetMap }

// The thick streets are roads, with their driving times. The others are paths, with their walking
// times. All are in seconds.
//
//     hill --60, stairs-- oak ==120== elm ==120== work ==300== pier
//       \                 /            |                        |
//       200-- ramp --200-             100                      50
//                                      |                        |
//                                     mews                     quay
pub const town_json = `{"workplace":"work","possible_stops":["oak","elm","pier"],"streets":[`
  + `{"from":"oak","to":"elm","walk_seconds":600,"drive_seconds":120},`
  + `{"from":"elm","to":"work","walk_seconds":600,"drive_seconds":120},`
  + `{"from":"work","to":"pier","drive_seconds":300},`
  + `{"from":"hill","to":"oak","walk_seconds":60,"stairs":true},`
  + `{"from":"hill","to":"ramp","walk_seconds":200},`
  + `{"from":"ramp","to":"oak","walk_seconds":200},`
  + `{"from":"mews","to":"elm","walk_seconds":100},`
  + `{"from":"quay","to":"pier","walk_seconds":50}]}`

pub fn town() -> StreetMap { json.decode<NamedMap>(town_json).numbered() }
