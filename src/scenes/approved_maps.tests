// Creating plans on a server that has APPROVED_MAPS set.
import json
import server/scenarios { as_user, run_command, start, write_file }
import ../main
import ../samples { town_json }
import ./commute { Commute, open_commute }
import ./sample_plans {
  SentMap, SentPlan, SentStreet, SentTerms, line_map, line_plan, line_terms, town_map, town_plan,
}
import ./steps {
  close, create_plan, first_code, give_home, join, post_plan, refusal_of, route_and_totals, sign_up,
  with_key, with_server, with_two_codes,
}

// Writes the file, and starts the server again with it.
fn approve(maps: List<SentMap>) {
  write_file("maps.json", json.pretty(json.encode(maps)))
  start(["APPROVED_MAPS=maps.json"])
}

fn plan_for(map: SentMap) -> SentPlan { SentPlan { terms: line_terms, map } }

// Each stop can be reached from just two corners, so a route of them would name riders' corners.
test "a planner can't make up a map that has a stop for each pair of corners" with scenarios {
  with_two_codes(() => {
    var possible_stops = List<Text>(), streets = List<SentStreet>()
    for second in 0..32 {
      for first in 0..second {
        stop = "c{first}+c{second}"
        possible_stops.push(stop)
        streets.push(SentStreet { from: stop, to: "work", drive_seconds: 30 })
        for corner in [first, second] {
          streets.push(SentStreet { from: stop, to: "c{corner}", walk_seconds: 300 })
        }
      }
    }

    approve([line_map])
    pat = as_user("pat").with_login(join("pat", first_code))
    made_up = SentMap { workplace: "work", possible_stops, streets }
    expect refusal_of(post_plan(pat, plan_for(made_up))) == (403, "map_not_approved")
  })
}

test "a plan is made on an approved map, however that's written" with scenarios {
  with_server(() => {
    approve([town_map, line_map])
    pat = sign_up("pat")
    id = create_plan(pat, line_plan)

    // This test is about spelling, so it alone edits a map's text.
    line = json.encode(line_map)
    spellings = [
      town_json,
      pat.get("/plans/{id}/map").body,
      line.replace(
        `"walk_seconds":30}`,
        `"one_way":false, "walk_seconds":30,"drive_seconds":null}`,
      ),
      line.replace(`"workplace":"work",`, "").replace("]}", `],"workplace":"w\u006frk"}`),
    ]
    for map in spellings {
      expect map != line
      body = json.object().put("name", "Shuttle").put("terms", line_terms).raw("map", map)
      expect pat.post("/plans", body.finish()).status() == 201
    }
  })
}

test "a map that differs at all from an approved one is refused, after any 400" with scenarios {
  with_server(() => {
    approve([town_map, line_map])
    pat = sign_up("pat")
    _ = create_plan(pat, line_plan)
    listed = pat.get("/plans").body

    (roads, footpath) = (line_map.streets[..4], line_map.streets[4..])
    others = [
      line_map.with_stops(["a", "b", "d"]),
      line_map.with_stops(["a", "b", "d", "c"]),
      line_map.with_street_changed("a", "b", street => street.walk_seconds = 399),
      line_map.with_street_changed("e", "d", street => street.from = "E"),
      line_map.with_street_changed("e", "d", street => street.stairs = true),
      line_map.with_street_changed("e", "d", street => street.one_way = true),
      line_map.with_street_changed("e", "d", street => swap(edit street.from, edit street.to)),
      SentMap { ..line_map, streets: roads + footpath + footpath },
      SentMap { ..line_map, streets: footpath + roads },
    ]
    for map in others {
      expect refusal_of(post_plan(pat, plan_for(map))) == (403, "map_not_approved")
    }

    invalid = [
      line_map.with_stops(["a", "b", "c", "c", "d"]),
      line_map.with_stops(["a", "b", "c", "d", "work"]),
      line_map.with_stops(["a", "b", "c", "d", "e"]),
    ]
    for map in invalid {
      expect refusal_of(post_plan(pat, plan_for(map))) == (400, "bad_map")
    }

    expect post_plan(pat, SentPlan { ..plan_for(others[0]), name: "" }).status() == 400
    expect pat.get("/plans").body == listed
  })
}

test "an approved map takes any terms, up to the planner's quota" with scenarios {
  with_server(() => {
    approve([line_map])
    pat = sign_up("pat")
    ids = List.filled_by(20, i => {
      terms = SentTerms { ..line_terms, max_route_minutes: 1 + i }
      create_plan(pat, SentPlan { terms, map: line_map })
    })

    refusal = post_plan(pat, line_plan)
    expect refusal.status() == 409 and refusal.text_at("message") == "you have too many plans"
    without_c = plan_for(line_map.with_stops(["a", "b", "d"]))
    expect refusal_of(post_plan(pat, without_c)) == (403, "map_not_approved")

    expect pat.delete("/plans/{ids[0]}").status() == 204
    expect post_plan(pat, line_plan).status() == 201
  })
}

test "an empty list of maps stops new plans, and leaves older ones alone" with scenarios {
  with_server(() => {
    Commute { id, pat, .. } = open_commute()
    created = post_plan(with_key(pat, "first"), town_plan)
    approve([])
    for plan in [town_plan, line_plan] {
      expect refusal_of(post_plan(pat, plan)) == (403, "map_not_approved")
    }

    repeat = post_plan(with_key(pat, "first"), town_plan)
    expect repeat.status() == 201 and repeat.body == created.body
    expect give_home(sign_up("fay"), id, "b").status() == 204
    expect route_and_totals(close(pat, id)) == (`{"stops":["b","d"],"seconds":360}`, 5, 6)

    // The file is read only at the start.
    write_file("maps.json", "[{town_json}]")
    expect post_plan(pat, town_plan).status() == 403
    start([])
    expect post_plan(pat, town_plan).status() == 201
  })
}

fn town_with_third_stop(stop: Str) -> Text {
  json.encode(town_map.with_stops(["oak", "elm", stop]))
}

test "the server says why it won't start without a list of valid maps" with scenarios {
  scenarios.run(main.main, autostart: false, settings: ["APPROVED_MAPS=maps.json"], () => {
    missing = run_command("")
    expect missing.exit_code == 2 and missing.stderr.contains("can't be read")

    files: List<(Text, Text)> = [
      ("", "isn't a list of maps"),
      ("\{}", "isn't a list of maps"),
      ("null", "isn't a list of maps"),
      (town_json, "isn't a list of maps"),
      ("[{town_json.replace("stairs", "steps")}]", "isn't a list of maps"),  // an unknown field
      ("[{town_json},{town_with_third_stop("oak")}]", "[1] isn't valid"),
      ("[{town_with_third_stop("work")}]", "is the workplace"),
      ("[{town_with_third_stop("hill")}]", "no road leads"),
    ]
    for (text, reason) in files {
      write_file("maps.json", text)
      ended = run_command("")
      expect ended.exit_code == 2
      expect ended.stderr.contains("APPROVED_MAPS") and ended.stderr.contains(reason)
    }
  })
}
