// The plans that scenes are played on.
import ../samples { town_json }

pub const town =
  `{"name":"Shuttle","terms":{"max_stops":2,"max_route_minutes":10},"map":` + town_json + "}"

// Corners a, b, c, d and the workplace are in a line, and a footpath joins e to d.
pub const line_plan = `{"name":"Shuttle","terms":{"max_stops":2,"max_route_minutes":60,`
  + `"seconds_per_stop":30,"min_riders_per_stop":2},`
  + `"map":{"workplace":"work","possible_stops":["a","b","c","d"],"streets":[`
  + `{"from":"a","to":"b","walk_seconds":400,"drive_seconds":100},`
  + `{"from":"b","to":"c","walk_seconds":400,"drive_seconds":100},`
  + `{"from":"c","to":"d","walk_seconds":400,"drive_seconds":100},`
  + `{"from":"d","to":"work","walk_seconds":400,"drive_seconds":100},`
  + `{"from":"e","to":"d","walk_seconds":30}]}}`
