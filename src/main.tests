// These tests run the real server on a simulated network, disk and clock.
import json
import tasks
import server/access_test { Customer }
import server/request_search
import server/scenarios {
  Call, Reply, StoredRow, TestClient, anonymous, as_user, becomes_true, checkpoint,
  count_files_containing, day, kill, run_command, set_disk_fault, start, stored_rows, wait,
  write_file,
}
import ./samples { town_json }
import ./street_map { CornerName, NamedMap, NamedStreet }
import ./scenes/commute { Commute, closed_commute, early_from_a, one_seat_each, open_commute }
import ./scenes/sample_plans { line_plan, town }
import ./scenes/steps {
  SentTrip, book, close, closed_plan, counts, create_plan, first_code, give_home, join, log_in,
  refusal_of, route_and_totals, second_code, set_trips, sign_up, third_code, with_key, with_server,
  with_two_codes,
}

// ## Plans

test "a plan is saved once for each idempotency key, and survives a crash" with scenarios {
  with_server(() => {
    pat = sign_up("pat")
    for _ in 0..2 {
      expect pat.with_header("idempotency-key", "k").post("/plans", town).status() == 201
    }

    kill()
    start([])
    expect pat.get("/plans").int_at("plans.size") == 1
  })
}

// ## Repeats

fn expect_first_reply(ann: TestClient, id: Str) {
  reply = book(with_key(ann, "first"), id, "early")
  expect reply.status() == 200 and reply.json_at("") == early_from_a
}

fn expect_refused_afresh(ann: TestClient, id: Str, status: Int, code: Str) {
  for client in [ann, with_key(ann, "new")] {
    expect refusal_of(book(client, id, "early")) == (status, code)
  }
}

test "a booking's repeat gets the first reply, whatever has become of the home or the plan"
    with scenarios {
  with_server(() => {
    Commute { id, pat, ann, .. } = closed_commute()
    expect set_trips(pat, id, one_seat_each).status() == 200
    expect_first_reply(ann, id)

    expect ann.delete("/plans/{id}/home").status() == 204
    expect_first_reply(ann, id)
    expect_refused_afresh(ann, id, 404, "not_found")
    expect refusal_of(book(with_key(ann, "first"), id, "late")) == (409, "key_reused")
    expect counts(pat, id) == [(0, 0), (0, 0)]

    expect give_home(ann, id, "a", 399).status() == 204
    for is_restarted in [false, true] {
      if is_restarted {
        kill()
        start([])
      }

      expect_first_reply(ann, id)
      expect_refused_afresh(ann, id, 409, "not_served")
      expect counts(pat, id) == [(0, 0), (0, 0)]
    }

    expect pat.delete(each("/plans/{id}", "/me")).status() == 204
    wait(23h + 59m)
    expect_first_reply(ann, id)
    expect_refused_afresh(ann, id, 404, "not_found")

    wait(2m)
    expect book(with_key(ann, "first"), id, "early").status() == 404
  })
}

// The plan goes at once, so after that only the kept reply has the trip's name.
test "the reply that's kept for repeats is out of the data folder within two days" with scenarios {
  with_server(() => {
    Commute { id, pat, ann, .. } = closed_commute()
    expect set_trips(pat, id, [("the dawn run", "08:00", 1)]).status() == 200
    wait(each(0h, 3h, 7h))
    expect book(with_key(ann, "first"), id, "the dawn run").status() == 200
    expect pat.delete("/plans/{id}").status() == 204

    wait(23h)
    expect count_files_containing("the dawn run") > 0
    wait(25h)
    expect count_files_containing("the dawn run") == 0
  })
}

// Every route that writes under /plans.
type Write = create | close | delete | timetable | home(is_served: Bool) | withdraw | book | cancel

type Writes = List<Write> where it.size <= 8

fn Commute.request(self, write: Write, key: Str) -> Call {
  (pat, ann, plan) = (with_key(@pat, key), with_key(@ann, key), "/plans/{@id}")
  match write {
    :create => pat.new_request("POST", "/plans", line_plan)
    :close => pat.new_request("POST", "{plan}/close", "")
    :delete => pat.new_request("DELETE", plan, "")
    :timetable => {
      trips = [SentTrip { name: "early", arrive: "08:00", seats: 1 }]
      pat.new_request("PUT", "{plan}/timetable", json.object().put("trips", trips).finish())
    }
    :home(is_served) => {
      home = json.object().put("corner", "a").put("avoid_stairs", false)
      limit = if is_served { 400 } else { 399 }
      ann.new_request("PUT", "{plan}/home", home.put("max_walk_seconds", limit).finish())
    }
    :withdraw => ann.new_request("DELETE", "{plan}/home", "")
    :book => ann.new_request("PUT", "{plan}/booking", `{"trip":"early"}`)
    :cancel => ann.new_request("DELETE", "{plan}/booking", "")
  }
}

fn plan_rows() -> List<StoredRow> {
  tables = ["plans", "homes", "seating.timetables", "seating.seats", "seating.waits"]
  tables.flat_map(name => stored_rows(name))
}

test "any write's repeat gets the first reply and changes nothing, whatever came between" (
  writes: Writes,
) with scenarios {
  with_server(() => {
    commute = open_commute()
    opening: List<Write> = [:create, :close, :timetable, :book]
    var accepted = List<(Call, Reply)>()
    for i, write in opening + writes {
      request = commute.request(write, "key{i}")
      reply = request.send()
      if i < opening.size { expect reply.status() < 300 }
      if reply.status() < 300 { accepted.push((request, reply)) }
      if reply.status() == 202 { _ = closed_plan(commute.pat, commute.id) }

      rows = plan_rows()
      for (earlier, first) in accepted {
        repeat = earlier.send()
        expect repeat.status() == first.status() and repeat.body == first.body
      }

      expect plan_rows() == rows
    }
  })
}

// ## Accounts

test "leaving deletes a rider's homes, and a planner's plans with the homes in them"
    with scenarios {
  with_server(() => {
    (pat, ann, bo) = (sign_up("pat"), sign_up("ann"), sign_up("bo"))
    id = create_plan(pat)
    for rider in [ann, bo] { expect give_home(rider, id, "hill").status() == 204 }

    expect ann.delete("/me").status() == 204
    expect becomes_true(1m, () => stored_rows("homes").size == 1)
    expect pat.delete("/me").status() == 204
    expect becomes_true(1m, () => stored_rows("homes").is_empty())
    expect bo.get("/plans/{id}").status() == 404
  })
}

test "a rider who has left isn't counted, however soon the plan closes" with scenarios {
  with_server(() => {
    (pat, ann) = (sign_up("pat"), sign_up("ann"))
    id = create_plan(pat)
    for rider in [ann, sign_up("bo"), sign_up("cy")] {
      expect give_home(rider, id, "hill").status() == 204
    }

    // The two who are left are fewer than the plan's minimum.
    expect ann.delete("/me").status() == 204
    closed = close(pat, id)
    expect closed.int_at("riders") == 2 and closed.int_at("route.stops.size") == 0
  })
}

test "a rider's account and home are deleted together, or not at all" with scenarios {
  with_server(() => {
    (id, ann) = (create_plan(sign_up("pat")), sign_up("ann"))
    expect give_home(ann, id, "hill").status() == 204
    set_disk_fault(:full)
    expect ann.delete("/me").status() == 507
    expect ann.get("/plans/{id}/home").status() == 200

    set_disk_fault(:ok)
    wait(10s)
    expect ann.delete("/me").status() == 204
    expect stored_rows("homes").is_empty()
  })
}

test "an old session needs the password to delete the account" with scenarios {
  with_server(() => {
    ann = sign_up("ann")
    wait(day)
    expect ann.delete("/me").status() == 403
    expect ann.call("DELETE", "/me", `{"password":"another password"}`).status() == 403
    expect ann.call("DELETE", "/me", `{"password":"ann password"}`).status() == 204
  })
}

// ## Join codes

fn is_bad_code(reply: Reply) -> Bool {
  reply.status() == 403 and reply.text_at("error") == "bad_code"
}

test "a missing, unknown or used code gets the same refusal, and makes no account" with scenarios {
  with_two_codes(() => {
    missing = anonymous().post("/join", `{"name":"bo","password":"bo password"}`)
    expect is_bad_code(missing)
    expect join("ann", first_code).status() == 200

    codes: List<Text> = [
      first_code,
      third_code,
      "",
      " {second_code}",
      "{second_code}\n",
      "{second_code}\u{0}",
      second_code.upper_ascii(),
    ]
    for code in codes {
      for name in ["bo", "ann"] {
        refusal = join(name, code)
        expect refusal.status() == 403 and refusal.body == missing.body
      }
    }

    expect is_bad_code(anonymous().post("/join", `{"name":"bo","password":"bo password","code":5}`))
    expect anonymous().post("/login", "name=bo&password=bo+password", :form).status() == 401
  })
}

test "a code is used up only by a join that succeeds, and is never shown" with scenarios {
  with_two_codes(() => {
    since = checkpoint()
    replies = [
      join("ann", first_code),
      join("ann", second_code),
      anonymous().post("/join", "name=bo&password=x&code={second_code}", :form),
      anonymous().post("/join", "name=bo&password=bo+password&code={second_code}", :form),
      join("cy", second_code),
      join("cy", third_code),
    ]

    expect replies.map(reply => reply.status()) == [200, 409, 400, 200, 403, 403]
    expect as_user("ann").with_login(replies[0]).get("/plans").status() == 200

    wait(10s)
    for code in [first_code, second_code, third_code] {
      expect not replies.any(reply => reply.contains(code))
      expect since.places_reached(code).is_empty()
    }

    expect count_files_containing(first_code) == 1  // That's codes.txt.
  })
}

test "a code stays used after its member leaves, and one of five joins at once gets a new one"
    with scenarios {
  with_two_codes(() => {
    ann = as_user("ann").with_login(join("ann", first_code))
    expect join("bo", second_code).status() == 200
    expect ann.delete("/me").status() == 204
    wait(1m)

    write_file("codes.txt", "{first_code}\n{second_code}\n{third_code}\n")
    expect is_bad_code(join("cy", third_code))
    kill()
    start([])
    expect is_bad_code(join("ann", first_code))
    expect log_in("bo").get("/plans").status() == 200

    replies = simulate(only: [], () => tasks.map_index(5, i => join("rider{i}", third_code)))
    expect replies.count(reply => reply.status() == 200) == 1
    expect replies.count(reply => is_bad_code(reply)) == 4
    for i, reply in replies {
      login = anonymous().post("/login", "name=rider{i}&password=rider{i}+password", :form)
      expect (login.status() == 200) == (reply.status() == 200)
    }
  })
}

test "whatever fails, a code is used up exactly if it made an account" with scenarios {
  set_time_limit(5m)
  with_two_codes(() => {
    joined = simulate(() => join("ann", first_code))
    start([])
    has_account =
      anonymous().post("/login", "name=ann&password=ann+password", :form).status() == 200
    if joined.end is :status(200) { expect has_account }
    expect join("bo", first_code).status() == if has_account { 403 } else { 200 }
  })
}

test "a code is ignored without the setting, and an empty file lets only members in"
    with scenarios {
  with_server(() => {
    for name in ["ann", "bo"] { expect join(name, first_code).status() == 200 }
    expect anonymous().post("/join", `{"name":"di","password":"di password","code":5}`).status()
      == 200

    write_file("codes.txt", "")
    start(["JOIN_CODES=codes.txt"])
    expect log_in("ann").get("/plans").status() == 200
    expect is_bad_code(join("cy", first_code)) and is_bad_code(join("cy", ""))

    write_file("codes.txt", first_code)
    start([])
    expect join("cy", first_code).status() == 200
  })
}

test "the server says why it won't start with a short code or no file" with scenarios {
  (file, reason) = each(("codes.txt", "line 2 has under 16"), ("missing.txt", "can't be read"))
  scenarios.run(main, autostart: false, settings: ["JOIN_CODES={file}"], () => {
    write_file("codes.txt", "{first_code}\nshort\n")
    ended = run_command("")
    expect ended.exit_code == 2 and ended.stderr.contains(reason)
    expect not ended.stderr.contains("short") and not ended.stderr.contains(first_code)
  })
}

// ## Approved maps

fn map_in(plan_body: Str) -> Text { json.parse(plan_body).at("map").json() }

// Writes the file, and starts the server again with it.
fn approve(maps: [Text]) {
  write_file("maps.json", "[{maps.join(",")}]")
  start(["APPROVED_MAPS=maps.json"])
}

fn post_plan(planner: TestClient, map: Str) -> Reply {
  planner.post("/plans", line_plan.replace(map_in(line_plan), map))
}

// Each stop can be reached from just two corners, so a route of them would name riders' corners.
test "a planner can't make up a map that has a stop for each pair of corners" with scenarios {
  with_two_codes(() => {
    var possible_stops = List<CornerName>(), streets = List<NamedStreet>()
    for second in 0..32 {
      for first in 0..second {
        stop = CornerName("c{first}+c{second}")
        possible_stops.push(stop)
        streets.push(NamedStreet { from: stop, to: "work", drive_seconds: 30 })
        for corner in [first, second] {
          streets.push(NamedStreet { from: stop, to: "c{corner}", walk_seconds: 300 })
        }
      }
    }

    approve([map_in(line_plan)])
    pat = as_user("pat").with_login(join("pat", first_code))
    made_up = json.encode(NamedMap { workplace: "work", possible_stops, streets })
    refusal = post_plan(pat, made_up)
    expect refusal.status() == 403 and refusal.text_at("error") == "map_not_approved"
  })
}

test "a plan is made on an approved map, however that's written, and on no other" with scenarios {
  with_server(() => {
    line = map_in(line_plan)
    approve([town_json, json.pretty(line)])
    pat = sign_up("pat")
    id = post_plan(pat, line).text_at("id")
    same = [
      town_json,
      pat.get("/plans/{id}/map").body,
      line.replace(
        `"walk_seconds":30}`,
        `"one_way":false, "walk_seconds":30,"drive_seconds":null}`,
      ),
      line.replace(`"workplace":"work",`, "").replace("]}", `],"workplace":"w\u006frk"}`),
    ]
    for map in same { expect post_plan(pat, map).status() == 201 }

    (footpath, listed) = (`{"from":"e","to":"d","walk_seconds":30}`, pat.get("/plans").body)
    others = [
      line.replace(`"to":"b","walk_seconds":400`, `"to":"b","walk_seconds":399`),
      line.replace(`"c","d"]`, `"d"]`),
      line.replace(`"c","d"]`, `"d","c"]`),
      line.replace(`"e"`, `"E"`),
      line.replace(`"walk_seconds":30}`, `"walk_seconds":30,"stairs":true}`),
      line.replace(`"walk_seconds":30}`, `"walk_seconds":30,"one_way":true}`),
      line.replace(footpath, `{"from":"d","to":"e","walk_seconds":30}`),
      line.replace(footpath, "{footpath},{footpath}"),
      line.replace(",{footpath}", "").replace(`"streets":[`, "\"streets\":[{footpath},"),
    ]
    for map in others {
      expect refusal_of(post_plan(pat, map)) == (403, "map_not_approved")
    }

    for stops in [`"c","c","d"]`, `"c","d","work"]`, `"c","d","e"]`] {
      expect refusal_of(post_plan(pat, line.replace(`"c","d"]`, stops))) == (400, "bad_map")
    }

    expect pat.post("/plans", town.replace("Shuttle", "").replace("120", "121")).status() == 400
    expect pat.get("/plans").body == listed
  })
}

test "an empty list of maps stops new plans, and leaves older ones alone" with scenarios {
  with_server(() => {
    Commute { id, pat, .. } = open_commute()
    created = with_key(pat, "first").post("/plans", town)
    approve([])
    for body in [town, line_plan] {
      expect refusal_of(pat.post("/plans", body)) == (403, "map_not_approved")
    }

    repeat = with_key(pat, "first").post("/plans", town)
    expect repeat.status() == 201 and repeat.body == created.body
    expect give_home(sign_up("fay"), id, "b").status() == 204
    expect route_and_totals(close(pat, id)) == (`{"stops":["b","d"],"seconds":360}`, 5, 6)

    // The file is read only at the start.
    write_file("maps.json", "[{town_json}]")
    expect pat.post("/plans", town).status() == 403
    start([])
    expect pat.post("/plans", town).status() == 201
  })
}

test "the server says why it won't start without a list of valid maps" with scenarios {
  scenarios.run(main, autostart: false, settings: ["APPROVED_MAPS=maps.json"], () => {
    missing = run_command("")
    expect missing.exit_code == 2 and missing.stderr.contains("can't be read")

    files: List<(Text, Text)> = [
      ("", "isn't a list of maps"),
      ("\{}", "isn't a list of maps"),
      ("null", "isn't a list of maps"),
      (town_json, "isn't a list of maps"),
      ("[{town_json.replace("stairs", "steps")}]", "isn't a list of maps"),
      ("[{town_json},{town_json.replace(`"pier"]`, `"oak"]`)}]", "[1] isn't valid"),
      ("[{town_json.replace(`"pier"]`, `"work"]`)}]", "is the workplace"),
      ("[{town_json.replace(`"pier"]`, `"hill"]`)}]", "no road leads"),
    ]
    for (text, reason) in files {
      write_file("maps.json", text)
      ended = run_command("")
      expect ended.exit_code == 2
      expect ended.stderr.contains("APPROVED_MAPS") and ended.stderr.contains(reason)
    }
  })
}

// ## Every route

fn set_up_customer(name: Str) -> Customer {
  (owner, spare) = (sign_up(name), log_in(name))
  body = town
    .replace("Shuttle", "{name} shuttle")
    .replace(`"max_stops"`, `"seconds_per_stop":30,"min_riders_per_stop":2,"max_stops"`)
    .replace(`"drive_seconds":120}`, `"drive_seconds":120,"stairs":false,"one_way":true}`)

  // One plan stays open, and the other is closed.
  ids = List.filled_by(2, _ => owner.post("/plans", body).text_at("id"))
  for id in ids { expect give_home(owner, id, "hill").status() == 204 }
  for i in 0..2 {
    expect give_home(sign_up("{name}{i}"), ids[1], "hill").status() == 204
  }

  _ = close(owner, ids[1])
  expect set_trips(owner, ids[1], [("{name} trip", "08:00", 1)]).status() == 200
  expect owner.get("/plans/{ids[1]}/timetable").status() == 200
  for rider in [owner, log_in("{name}0")] {
    expect book(rider, ids[1], "{name} trip").status() == 200
  }

  expect owner.get("/plans/{ids[1]}/booking").status() == 200
  expect owner.get("/plans/{ids[1]}/ride").status() == 200
  Customer { people: [owner], leavers: [(spare, spare.new_request("POST", "/logout", ""))] }
}

test "each route keeps customers apart" with scenarios {
  set_time_limit(5m)
  access_test.run(with_server, set_up_customer, [
    // A plan's id is an invitation, which works for whoever has it.
    :shared_input("GET /plans/:id", "id"),
    :shared_input("GET /plans/:id/map", "id"),
    :shared_input("GET /plans/:id/timetable", "id"),
    :shared_input("PUT /plans/:id/home", "id"),
  ])
}

// This sends thousands of generated requests, and fails if one breaks a rule in state.stet, causes
// a panic or gets a 500.
test "no sequence of requests breaks a rule" (seed: request_search.Seed) with scenarios {
  request_search.run(with_server, seed, set_up_customer)
}
