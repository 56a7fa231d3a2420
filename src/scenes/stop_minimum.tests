// Every stop is needed by the plan's minimum of riders, so that none is there for just one.
import server/scenarios
import ./sample_plans { SentMap, SentPlan, SentStreet, SentTerms, line_map, line_terms }
import ./steps {
  add_riders, close, create_plan, give_home, log_in, route_and_totals, sign_up, with_server,
}

// There are no waits, so a route's time is just its drives.
fn line_with_minimum(minimum: Int) -> SentPlan {
  terms = SentTerms { ..line_terms, seconds_per_stop: 0, min_riders_per_stop: minimum }
  SentPlan { terms, map: line_map }
}

test "riders who can walk to another stop don't make up a stop's minimum" with scenarios {
  with_server(() => {
    pat = sign_up("pat")
    id = create_plan(pat, line_with_minimum(3))
    add_riders(id, [("b", 300), ("c", 400), ("c", 400), ("d", 0), ("d", 0), ("d", 0)])
    expect route_and_totals(close(pat, id)) == (`{"stops":["d"],"seconds":100}`, 5, 6)
    expect log_in("rider0").get("/plans/{id}/ride").json_at("") == `{"served":false}`
  })
}

test "a stop that just the minimum of riders need is placed" with scenarios {
  with_server(() => {
    pat = sign_up("pat")
    id = create_plan(pat, line_with_minimum(3))
    add_riders(id, [
      ("b", 300),
      ("b", 300),
      ("b", 300),
      ("c", 400),
      ("c", 400),
      ("d", 0),
      ("d", 0),
      ("d", 0),
    ])
    expect route_and_totals(close(pat, id)) == (`{"stops":["b","d"],"seconds":300}`, 8, 8)
  })
}

test "the planner's own home doesn't make up a stop's minimum" with scenarios {
  with_server(() => {
    pat = sign_up("pat")
    id = create_plan(pat, line_with_minimum(2))
    add_riders(id, [("b", 300)])
    expect give_home(pat, id, "d", 7_200).status() == 204
    expect route_and_totals(close(pat, id)) == (`{"stops":[],"seconds":0}`, 0, 2)
  })
}

test "the planner rides from a stop that enough others need, and is in the totals" with scenarios {
  with_server(() => {
    pat = sign_up("pat")
    id = create_plan(pat, line_with_minimum(2))
    add_riders(id, [("b", 300), ("b", 300)])
    expect give_home(pat, id, "d", 7_200).status() == 204
    expect route_and_totals(close(pat, id)) == (`{"stops":["b"],"seconds":300}`, 3, 3)
    expect pat.get("/plans/{id}/ride").json_at("")
      == `{"served":true,"stop":"b","walk":{"seconds":800,"corners":["d","c","b"]}}`
  })
}

test "a planner counts toward the minimum in someone else's plan" with scenarios {
  with_server(() => {
    (pat, ann) = (sign_up("pat"), sign_up("ann"))
    _ = create_plan(ann)
    id = create_plan(pat, line_with_minimum(2))
    add_riders(id, [("b", 300)])
    expect give_home(ann, id, "d", 7_200).status() == 204
    expect route_and_totals(close(pat, id)) == (`{"stops":["b"],"seconds":300}`, 2, 2)
  })
}

test "a planner who can walk to every stop isn't shown twelve riders' corners" with scenarios {
  with_server(() => {
    corners = List.filled_by(12, i => "corner {i}")
    streets =
      corners.map(from => SentStreet { from, to: "work", walk_seconds: 7_000, drive_seconds: 30 })
    map = SentMap { workplace: "work", possible_stops: corners, streets }
    terms = SentTerms { max_stops: 12, max_route_minutes: 60, min_riders_per_stop: 2 }

    pat = sign_up("pat")
    id = create_plan(pat, SentPlan { terms, map })
    add_riders(id, corners.map(corner => (corner, 300)))
    expect give_home(pat, id, "work", 7_200).status() == 204
    expect route_and_totals(close(pat, id)) == (`{"stops":[],"seconds":0}`, 0, 13)
  })
}
