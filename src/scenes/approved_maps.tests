// Creating plans on a server that has APPROVED_MAPS set.
import json
import server/scenarios { Reply, TestClient, as_user, run_command, start, write_file }
import ../main
import ../samples { town_json }
import ../street_map { CornerName, NamedMap, NamedStreet }
import ./commute { Commute, open_commute }
import ./sample_plans { line_plan, town }
import ./steps {
  close, first_code, give_home, join, refusal_of, route_and_totals, sign_up, with_key, with_server,
  with_two_codes,
}

fn map_in(plan_body: Str) -> Text { json.parse(plan_body).at("map").json() }

// Writes the file, and starts the server again with it.
fn approve(maps: [Text]) {
  write_file("maps.json", "[{maps.join(",")}]")
  start(["APPROVED_MAPS=maps.json"])
}

fn post_plan(planner: TestClient, map: Str) -> Reply {
  planner.post("/plans", line_plan.replace(map_in(line_plan), map))
}

// Each stop can be reached from just two corners, so a route of them would name riders' corners.
test "a planner can't make up a map that has a stop for each pair of corners" with scenarios {
  with_two_codes(() => {
    var possible_stops = List<CornerName>(), streets = List<NamedStreet>()
    for second in 0..32 {
      for first in 0..second {
        stop = CornerName("c{first}+c{second}")
        possible_stops.push(stop)
        streets.push(NamedStreet { from: stop, to: "work", drive_seconds: 30 })
        for corner in [first, second] {
          streets.push(NamedStreet { from: stop, to: "c{corner}", walk_seconds: 300 })
        }
      }
    }

    approve([map_in(line_plan)])
    pat = as_user("pat").with_login(join("pat", first_code))
    made_up = json.encode(NamedMap { workplace: "work", possible_stops, streets })
    expect refusal_of(post_plan(pat, made_up)) == (403, "map_not_approved")
  })
}

test "a plan is made on an approved map, however that's written, and on no other" with scenarios {
  with_server(() => {
    line = map_in(line_plan)
    approve([town_json, json.pretty(line)])
    pat = sign_up("pat")
    id = post_plan(pat, line).text_at("id")
    same = [
      town_json,
      pat.get("/plans/{id}/map").body,
      line.replace(
        `"walk_seconds":30}`,
        `"one_way":false, "walk_seconds":30,"drive_seconds":null}`,
      ),
      line.replace(`"workplace":"work",`, "").replace("]}", `],"workplace":"w\u006frk"}`),
    ]
    for map in same { expect post_plan(pat, map).status() == 201 }

    (footpath, listed) = (`{"from":"e","to":"d","walk_seconds":30}`, pat.get("/plans").body)
    others = [
      line.replace(`"to":"b","walk_seconds":400`, `"to":"b","walk_seconds":399`),
      line.replace(`"c","d"]`, `"d"]`),
      line.replace(`"c","d"]`, `"d","c"]`),
      line.replace(`"e"`, `"E"`),
      line.replace(`"walk_seconds":30}`, `"walk_seconds":30,"stairs":true}`),
      line.replace(`"walk_seconds":30}`, `"walk_seconds":30,"one_way":true}`),
      line.replace(footpath, `{"from":"d","to":"e","walk_seconds":30}`),
      line.replace(footpath, "{footpath},{footpath}"),
      line.replace(",{footpath}", "").replace(`"streets":[`, "\"streets\":[{footpath},"),
    ]
    for map in others {
      expect refusal_of(post_plan(pat, map)) == (403, "map_not_approved")
    }

    for stops in [`"c","c","d"]`, `"c","d","work"]`, `"c","d","e"]`] {
      expect refusal_of(post_plan(pat, line.replace(`"c","d"]`, stops))) == (400, "bad_map")
    }

    expect pat.post("/plans", town.replace("Shuttle", "").replace("120", "121")).status() == 400
    expect pat.get("/plans").body == listed
  })
}

test "an empty list of maps stops new plans, and leaves older ones alone" with scenarios {
  with_server(() => {
    Commute { id, pat, .. } = open_commute()
    created = with_key(pat, "first").post("/plans", town)
    approve([])
    for body in [town, line_plan] {
      expect refusal_of(pat.post("/plans", body)) == (403, "map_not_approved")
    }

    repeat = with_key(pat, "first").post("/plans", town)
    expect repeat.status() == 201 and repeat.body == created.body
    expect give_home(sign_up("fay"), id, "b").status() == 204
    expect route_and_totals(close(pat, id)) == (`{"stops":["b","d"],"seconds":360}`, 5, 6)

    // The file is read only at the start.
    write_file("maps.json", "[{town_json}]")
    expect pat.post("/plans", town).status() == 403
    start([])
    expect pat.post("/plans", town).status() == 201
  })
}

test "the server says why it won't start without a list of valid maps" with scenarios {
  scenarios.run(main.main, autostart: false, settings: ["APPROVED_MAPS=maps.json"], () => {
    missing = run_command("")
    expect missing.exit_code == 2 and missing.stderr.contains("can't be read")

    files: List<(Text, Text)> = [
      ("", "isn't a list of maps"),
      ("\{}", "isn't a list of maps"),
      ("null", "isn't a list of maps"),
      (town_json, "isn't a list of maps"),
      ("[{town_json.replace("stairs", "steps")}]", "isn't a list of maps"),
      ("[{town_json},{town_json.replace(`"pier"]`, `"oak"]`)}]", "[1] isn't valid"),
      ("[{town_json.replace(`"pier"]`, `"work"]`)}]", "is the workplace"),
      ("[{town_json.replace(`"pier"]`, `"hill"]`)}]", "no road leads"),
    ]
    for (text, reason) in files {
      write_file("maps.json", text)
      ended = run_command("")
      expect ended.exit_code == 2
      expect ended.stderr.contains("APPROVED_MAPS") and ended.stderr.contains(reason)
    }
  })
}
