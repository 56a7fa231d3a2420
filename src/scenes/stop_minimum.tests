// Every stop is needed by the plan's minimum of riders, so that none is there for just one.
import json
import server/scenarios { TestClient }
import ../street_map { CornerName, NamedMap, NamedStreet }
import ../terms { Terms }
import ./steps { close, create_plan, give_home, log_in, route_and_totals, sign_up, with_server }

// Corners a, b, c, d and the workplace are in a line.
const line_map = `{"workplace":"work","possible_stops":["a","b","c","d"],"streets":[`
  + `{"from":"a","to":"b","walk_seconds":400,"drive_seconds":30},`
  + `{"from":"b","to":"c","walk_seconds":400,"drive_seconds":30},`
  + `{"from":"c","to":"d","walk_seconds":400,"drive_seconds":30},`
  + `{"from":"d","to":"work","walk_seconds":400,"drive_seconds":30}]}`

// Each home is a corner and a limit, and is given by a new rider.
fn plan_on(
  planner: TestClient,
  map: Str,
  max_stops: Int,
  minimum: Int,
  homes: [(Text, Int)],
) -> Text {
  terms = json.encode(Terms { max_stops, max_route_minutes: 60, min_riders_per_stop: minimum })
  id = planner.post("/plans", `{"name":"Shuttle","terms":` + terms + `,"map":` + map + "}")
    .text_at("id")
  for i, (corner, limit) in homes {
    expect give_home(sign_up("rider{i}"), id, corner, limit).status() == 204
  }

  id
}

test "riders who can walk to another stop don't make up a stop's minimum" with scenarios {
  with_server(() => {
    pat = sign_up("pat")
    id = plan_on(pat, line_map, max_stops: 2, minimum: 3, [
      ("b", 300),
      ("c", 400),
      ("c", 400),
      ("d", 0),
      ("d", 0),
      ("d", 0),
    ])
    expect route_and_totals(close(pat, id)) == (`{"stops":["d"],"seconds":30}`, 5, 6)
    expect log_in("rider0").get("/plans/{id}/ride").json_at("") == `{"served":false}`
  })
}

test "a stop that just the minimum of riders need is placed" with scenarios {
  with_server(() => {
    pat = sign_up("pat")
    id = plan_on(pat, line_map, max_stops: 2, minimum: 3, [
      ("b", 300),
      ("b", 300),
      ("b", 300),
      ("c", 400),
      ("c", 400),
      ("d", 0),
      ("d", 0),
      ("d", 0),
    ])
    expect route_and_totals(close(pat, id)) == (`{"stops":["b","d"],"seconds":90}`, 8, 8)
  })
}

test "the planner's own home doesn't make up a stop's minimum" with scenarios {
  with_server(() => {
    pat = sign_up("pat")
    id = plan_on(pat, line_map, max_stops: 2, minimum: 2, [("b", 300)])
    expect give_home(pat, id, "d", 7_200).status() == 204
    expect route_and_totals(close(pat, id)) == (`{"stops":[],"seconds":0}`, 0, 2)
  })
}

test "the planner rides from a stop that enough others need, and is in the totals" with scenarios {
  with_server(() => {
    pat = sign_up("pat")
    id = plan_on(pat, line_map, max_stops: 2, minimum: 2, [("b", 300), ("b", 300)])
    expect give_home(pat, id, "d", 7_200).status() == 204
    expect route_and_totals(close(pat, id)) == (`{"stops":["b"],"seconds":90}`, 3, 3)
    expect pat.get("/plans/{id}/ride").json_at("")
      == `{"served":true,"stop":"b","walk":{"seconds":800,"corners":["d","c","b"]}}`
  })
}

test "a planner counts toward the minimum in someone else's plan" with scenarios {
  with_server(() => {
    (pat, ann) = (sign_up("pat"), sign_up("ann"))
    _ = create_plan(ann)
    id = plan_on(pat, line_map, max_stops: 2, minimum: 2, [("b", 300)])
    expect give_home(ann, id, "d", 7_200).status() == 204
    expect route_and_totals(close(pat, id)) == (`{"stops":["b"],"seconds":90}`, 2, 2)
  })
}

test "a planner who can walk to every stop isn't shown twelve riders' corners" with scenarios {
  with_server(() => {
    corners = List.filled_by(12, i => CornerName("corner {i}"))
    streets =
      corners.map(from => NamedStreet { from, to: "work", walk_seconds: 7_000, drive_seconds: 30 })
    map = json.encode(NamedMap { workplace: "work", possible_stops: corners, streets })

    pat = sign_up("pat")
    id = plan_on(pat, map, max_stops: 12, minimum: 2, corners.map(corner => ("{corner}", 300)))
    expect give_home(pat, id, "work", 7_200).status() == 204
    expect route_and_totals(close(pat, id)) == (`{"stops":[],"seconds":0}`, 0, 13)
  })
}
