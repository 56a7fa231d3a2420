// These tests run the real server on a simulated network, disk and clock.
import json
import tasks
import server/access_test { Customer }
import server/request_search
import server/scenarios {
  Call, Reply, StoredRow, TestClient, anonymous, as_user, becomes_true, checkpoint,
  count_files_containing, day, kill, power_loss, run_command, set_disk_fault, start, stored_rows,
  wait, write_file,
}
import server/two_worlds
import ./samples { town_json }
import ./street_map { CornerName, NamedMap, NamedStreet }
import ./scenes/commute {
  Commute, closed_commute, early_and_late, early_from_a, early_from_e, one_seat_each, open_commute,
  ride_from_e,
}
import ./scenes/sample_plans { line_plan, town }
import ./scenes/steps {
  SentTrip, book, booking, close, closed_plan, counts, create_plan, first_code, give_home, join,
  log_in, own_views, refusal_of, ride, route_and_totals, second_code, set_trips, set_trips_dropping,
  sign_up, third_code, with_key, with_server, with_two_codes,
}

// ## Plans

test "a plan is saved once for each idempotency key, and survives a crash" with scenarios {
  with_server(() => {
    pat = sign_up("pat")
    for _ in 0..2 {
      expect pat.with_header("idempotency-key", "k").post("/plans", town).status() == 201
    }

    kill()
    start([])
    expect pat.get("/plans").int_at("plans.size") == 1
  })
}

// ## Timetables

test "the planner sets a timetable, and any member with the id sees its pickups" with scenarios {
  with_server(() => {
    Commute { id, pat, ann, .. } = closed_commute()
    expect ann.get("/plans/{id}/timetable").json_at("") == `{"trips":[]}`
    expect refusal_of(set_trips(ann, id, early_and_late)) == (403, "not_planner")

    set = set_trips(pat, id, early_and_late)
    expect set.status() == 200
    expect set.json_at("")
      == `{"trips":[{"name":"early","arrive":"08:00","seats":1,"booked":0,"waiting":0,`
        + `"stops":[{"stop":"b","pickup":"07:54"},{"stop":"d","pickup":"07:57"}]},`
        + `{"name":"late","arrive":"09:00","seats":2,"booked":0,"waiting":0,`
        + `"stops":[{"stop":"b","pickup":"08:54"},{"stop":"d","pickup":"08:57"}]}]}`

    power_loss()
    start([])
    expect sign_up("flo").get("/plans/{id}/timetable").body == set.body
    expect ann.get("/plans/other/timetable").status() == 404
    expect set_trips(pat, id, []).json_at("") == `{"trips":[]}`
  })
}

test "a timetable is taken just up to its limits, in the order given" with scenarios {
  with_server(() => {
    Commute { id, pat, .. } = closed_commute()
    most = List.filled_by(48, i => ("{48 - i}".pad_start(100, '\u{1}'), Text("23:59"), 500))
    set = set_trips(pat, id, most)
    for i, (name, _, _) in most { expect set.text_at("trips.{i}.name") == name }

    bad: List<List<(Text, Text, Int)>> = [
      [("early", "24:00", 1)],
      [("early", "8:00", 1)],
      [("early", "08:00", 0)],
      [("early", "08:00", 501)],
      [("", "08:00", 1)],
      [("é".repeat(50) + "x", "08:00", 1)],
      [("early", "08:00", 1), ("late", "09:00", 1), ("early", "10:00", 1)],
      most + early_and_late[..1],
    ]
    for trips in bad { expect set_trips(pat, id, trips).status() == 400 }
    for body in ["\{}", `{"trips":null}`, `{"trips":[{"name":"early","arrive":480,"seats":1}]}`] {
      expect pat.put("/plans/{id}/timetable", body).status() == 400
    }

    expect pat.get("/plans/{id}/timetable").body == set.body
    expect set_trips(pat, id, [("early", "08:00", 1), ("Early", "08:00", 1)]).status() == 200
  })
}

test "a timetable needs a closed plan that has stops" with scenarios {
  with_server(() => {
    pat = sign_up("pat")
    id = create_plan(pat)
    expect refusal_of(set_trips(pat, id, early_and_late)) == (409, "not_closed")
    expect pat.get("/plans/{id}/timetable").json_at("") == `{"trips":[]}`
    expect close(pat, id).int_at("route.stops.size") == 0
    expect refusal_of(set_trips(pat, id, early_and_late)) == (409, "no_route")
  })
}

// ## Bookings

test "riders take seats, wait in line, and move up as others leave or trips change" with scenarios {
  with_server(() => {
    Commute { id, pat, ann, bo, cy, di, ed } = closed_commute()
    ride = cy.get("/plans/{id}/ride").body
    expect set_trips(pat, id, early_and_late).status() == 200

    expect book(ann, id, "early").json_at("")
      == `{"seat":{"trip":"early","stop":"b","pickup":"07:54","leave_home":"07:47"}}`
    cy_late = `{"seat":{"trip":"late","stop":"d","pickup":"08:57","leave_home":"08:56"}`
    expect book(cy, id, "late").json_at("") == cy_late + "}"
    expect refusal_of(book(ed, id, "early")) == (409, "not_served") and booking(ed, id) == "\{}"
    expect book(pat, id, "early").status() == 404
    expect refusal_of(book(bo, id, "Early")) == (400, "unknown_trip")

    // Those who wait keep their seats and their places.
    bo_late = `{"seat":{"trip":"late","stop":"b","pickup":"08:54","leave_home":"08:54"}`
    expect book(bo, id, "late").json_at("") == bo_late + "}"
    expect book(di, id, "late").json_at("") == `{"waiting":{"trip":"late","place":1}}`
    (first, second) =
      (`,"waiting":{"trip":"early","place":1}}`, `,"waiting":{"trip":"early","place":2}}`)
    expect book(cy, id, "early").json_at("") == cy_late + first
    expect book(bo, id, "early").json_at("") == bo_late + second
    expect book(cy, id, "early").json_at("") == cy_late + first
    expect counts(pat, id) == [(1, 2), (2, 1)]

    // Ann's seat passes to Cy, and Cy's to Di.
    expect ann.delete("/me").status() == 204
    di_late = `{"seat":{"trip":"late","stop":"d","pickup":"08:57","leave_home":"08:57"}`
    for is_restarted in [false, true] {
      if is_restarted {
        kill()
        start([])
      }

      expect booking(cy, id)
        == `{"seat":{"trip":"early","stop":"d","pickup":"07:57","leave_home":"07:56"}}`
      expect booking(di, id) == di_late + "}" and booking(bo, id) == bo_late + first
      expect counts(pat, id) == [(1, 1), (2, 0)]
      expect route_and_totals(pat.get("/plans/{id}")) == (`{"stops":["b","d"],"seconds":360}`, 4, 5)
    }

    // Late's two riders count, though Bo would move to early.
    before = pat.get("/plans/{id}/timetable").body
    expect refusal_of(set_trips(pat, id, [("early", "08:00", 2), ("late", "09:00", 1)]))
      == (409, "seats_taken")
    expect pat.get("/plans/{id}/timetable").body == before and booking(bo, id) == bo_late + first

    past_midnight: List<(Text, Text, Int)> = [("early", "00:03", 2), ("late", "09:00", 2)]
    expect set_trips(pat, id, past_midnight).int_at("trips.0.booked") == 2
    expect booking(bo, id)
      == `{"seat":{"trip":"early","stop":"b","pickup":"23:57","leave_home":"23:57"}}`
    expect booking(cy, id)
      == `{"seat":{"trip":"early","stop":"d","pickup":"00:00","leave_home":"23:59"}}`
    expect counts(pat, id) == [(2, 0), (1, 0)]

    // A trip that's dropped loses its riders and its line for good.
    expect book(di, id, "early").json_at("") == di_late + first
    expect set_trips_dropping(pat, id, past_midnight[1..], ["early"]).status() == 200
    expect booking(bo, id) == "\{}" and booking(cy, id) == "\{}"
    expect booking(di, id) == di_late + "}"
    expect set_trips(pat, id, past_midnight).status() == 200
    expect counts(pat, id) == [(0, 0), (1, 0)]
    expect di.delete("/plans/{id}/home").status() == 204
    expect counts(pat, id) == [(0, 0), (0, 0)]
    expect cy.get("/plans/{id}/ride").body == ride
  })
}

test "a slip in a trip's name is refused, and costs nobody their seat or wait" with scenarios {
  with_server(() => {
    Commute { id, pat, bo, cy, .. } = closed_commute()
    expect set_trips(pat, id, one_seat_each).status() == 200
    for rider in [bo, cy] { expect book(rider, id, "early").status() == 200 }
    (shown, bookings) = (pat.get("/plans/{id}/timetable").body, own_views([bo, cy], id))

    slip: List<(Text, Text, Int)> = [("Early", "08:00", 1), ("late", "09:00", 1)]
    for refusal in [set_trips(pat, id, slip), set_trips_dropping(pat, id, slip, ["Erly"])] {
      expect refusal.status() == 409 and refusal.text_at("error") == "seats_taken"
      expect refusal.text_at("message").contains("early")
    }

    expect pat.get("/plans/{id}/timetable").body == shown and own_views([bo, cy], id) == bookings
    for _ in 0..2 {
      expect set_trips_dropping(pat, id, slip, ["early"]).status() == 200
      expect booking(bo, id) == "\{}" and booking(cy, id) == "\{}"
    }
  })
}

test "a trip can't be both kept and dropped, and an empty one can just be left out" with scenarios {
  with_server(() => {
    Commute { id, pat, bo, .. } = closed_commute()
    expect set_trips(pat, id, one_seat_each).status() == 200
    seat = book(bo, id, "early").json_at("")
    for member in [pat, bo] {
      expect set_trips_dropping(member, id, one_seat_each, ["early"]).status() == 400
    }

    expect set_trips_dropping(pat, id, [("new", "08:00", 1)], ["early", "new"]).status() == 400
    expect set_trips(pat, id, one_seat_each[..1]).int_at("trips.size") == 1
    unknown: List<Text> = ["", "late", "late", "x".repeat(101)]
    expect set_trips_dropping(pat, id, one_seat_each[..1], unknown).status() == 200
    expect booking(bo, id) == seat
  })
}

test "a refusal names each booked trip that isn't dropped, and the log names none" with scenarios {
  with_server(() => {
    Commute { id, pat, ann, bo, cy, di, .. } = closed_commute()
    (odd, long) = (Text("the \"dawn\"\n\{trips} run"), "é".repeat(50))
    names: List<Text> = [odd, long, "meant", "shrunk", "empty"]
    expect set_trips(pat, id, names.map(name => (name, Text("08:00"), 2))).status() == 200
    expect give_home(pat, id, "b").status() == 204
    for (rider, trip) in [(ann, 0), (bo, 1), (pat, 2), (cy, 3), (di, 3)] {
      expect book(rider, id, names[trip]).status() == 200
    }

    since = checkpoint()
    expect set_trips_dropping(pat, id, [("shrunk", "08:00", 1)], ["meant"]).text_at("message")
      == "riders are booked on {odd} and {long}, which must be in either trips or drop"

    wait(10s)
    expect since.was_logged("/timetable") and since.places_reached("dawn").is_empty()
  })
}

test "a booking that races with its trip's being left out is either kept or refused"
    with scenarios {
  with_server(() => {
    Commute { id, pat, ann, .. } = closed_commute()
    expect set_trips(pat, id, one_seat_each).status() == 200
    statuses = simulate(only: [], () => tasks.map_index(2, i => {
      if i == 0 { book(ann, id, "early").status() } else { set_trips(pat, id, []).status() }
    }))

    expect statuses == [200, 409] or statuses == [400, 200]
    expect booking(ann, id) == if statuses[0] == 200 { early_from_a } else { "\{}" }
  })
}

test "a booking's refusals come in order, and a planner who rides books like anyone else"
    with scenarios {
  with_server(() => {
    Commute { id, pat, ann, ed, .. } = open_commute()
    flo = sign_up("flo")
    expect give_home(pat, id, "c", 400).status() == 204
    for path in ["/plans/{id}/booking", "/plans/other/booking"] {
      expect flo.put(path, `{"trip":"none"}`).status() == 404
      expect flo.get(path).status() == 404 and flo.delete(path).status() == 404
    }

    expect refusal_of(book(ed, id, "none")) == (409, "not_closed")
    expect booking(ed, id) == "\{}" and ed.delete("/plans/{id}/booking").status() == 204

    _ = close(pat, id)
    expect refusal_of(book(ed, id, "none")) == (409, "not_served")
    expect refusal_of(book(ann, id, "early")) == (400, "unknown_trip")
    expect set_trips(pat, id, early_and_late).status() == 200
    for trip in ["", "early ", "x".repeat(50_000)] {
      expect refusal_of(book(ann, id, trip)) == (400, "unknown_trip")
    }

    // Pat is as near to b as to d.
    expect book(pat, id, "early").text_at("seat.stop")
      == pat.get("/plans/{id}/ride").text_at("stop")
    expect book(ann, id, "early").int_at("waiting.place") == 1
    expect pat.delete("/plans/{id}/booking").status() == 204
    expect booking(pat, id) == "\{}"
    expect ann.get("/plans/{id}/booking").text_at("seat.trip") == "early"
  })
}

test "when four riders race for two seats, two are seated and two are in line" with scenarios {
  with_server(() => {
    Commute { id, pat, ann, bo, cy, di, .. } = closed_commute()
    expect set_trips(pat, id, [("only", "08:00", 2)]).status() == 200
    riders = [ann, bo, cy, di]
    replies = simulate(only: [], () => tasks.map_index(4, i => book(riders[i], id, "only")))

    told = replies.map(reply => reply.json_at(""))
    expect told == riders.map(rider => booking(rider, id))
    expect told.count(text => text.contains("seat") and not text.contains("waiting")) == 2
    places = [`{"waiting":{"trip":"only","place":1}}`, `{"waiting":{"trip":"only","place":2}}`]
    (some(first), some(second)) =
      (told.find(places[0]), told.find(places[1])) else panic("a place in the line is missing")

    expect riders[first].delete("/plans/{id}/booking").status() == 204
    expect booking(riders[second], id) == places[0]
    expect counts(pat, id) == [(2, 1)]
  })
}

test "a booking that races with its home's withdrawal, or with fewer seats, breaks no rule"
    with scenarios {
  with_server(() => {
    Commute { id, pat, ann, bo, cy, .. } = closed_commute()
    expect set_trips(pat, id, [("only", "08:00", 2)]).status() == 200
    expect book(cy, id, "only").status() == 200
    statuses = simulate(only: [], () => tasks.map_index(4, i => match i {
      0 => book(ann, id, "only").status()
      1 => ann.delete("/plans/{id}/home").status()
      2 => book(bo, id, "only").status()
      else => set_trips(pat, id, [("only", "08:00", 1)]).status()
    }))

    expect statuses[0] is 200 | 404 and statuses[1..3] == [204, 200] and statuses[3] is 200 | 409
    expect counts(pat, id) == if statuses[3] == 200 { [(1, 1)] } else { [(2, 0)] }
    expect cy.get("/plans/{id}/booking").text_at("seat.trip") == "only"
  })
}

test "whatever fails, an acknowledged booking is kept, and a seat passes on whole or not at all"
    with scenarios {
  set_time_limit(5m)
  with_server(() => {
    Commute { id, pat, ann, bo, cy, di, .. } = closed_commute()
    expect set_trips(pat, id, [("early", "08:00", 1), ("late", "09:00", 1)]).status() == 200
    for (rider, trip) in [(ann, "early"), (bo, "late"), (bo, "early"), (cy, "late")] {
      expect book(rider, id, trip).status() == 200
    }

    (booked, canceled) = simulate(() => (book(di, id, "late"), ann.delete("/plans/{id}/booking")))
    start([])

    (is_booked, is_canceled) = (booking(di, id) != "\{}", booking(ann, id) == "\{}")
    if booked.end is :status(200) { expect is_booked }
    if canceled.end is :status(204) { expect is_canceled }

    (bo_trip, ahead) = if is_canceled { ("early", 0) } else { ("late", 1) }
    expect bo.get("/plans/{id}/booking").text_at("seat.trip") == bo_trip
    expect booking(cy, id).contains("seat") == is_canceled
    expect counts(pat, id) == [(1, ahead), (1, ahead + if is_booked { 1 } else { 0 })]
    if is_booked {
      expect di.get("/plans/{id}/booking").int_at("waiting.place") == ahead + 1
    }
  })
}

// The counts are the same in both worlds, since Ann and Bo only change places.
test "nobody else can tell who has which seat" with scenarios {
  set_time_limit(5m)
  two_worlds.run(with_server, worlds => {
    Commute { id, pat, ann, bo, cy, .. } = closed_commute()
    expect set_trips(pat, id, early_and_late).status() == 200
    _ = worlds.secretly_either(
      owner: ann,
      outsiders: [pat, cy],
      () => {
        expect book(bo, id, "late").status() == 200
        book(ann, id, "early")
      },
      () => {
        expect book(bo, id, "early").status() == 200
        book(ann, id, "late")
      },
    )
    for outsider in [pat, cy] {
      _ = book(outsider, id, "early")
      _ = set_trips(outsider, id, early_and_late)
    }
  })
}

// ## Homes after closing

// Sends the second request while a slow disk holds up the first one's change. So the second reads
// the state from before that change, and makes its own straight after it.
fn overlap(first: concurrent fn() -> Reply, second: concurrent fn() -> Reply) -> (Reply, Reply) {
  set_disk_fault(:slow(2s))
  replies = tasks.all(first, () => {
    wait(1s)
    second()
  })

  set_disk_fault(:ok)
  replies
}

test "a home that's given after closing counts at once, and leaves the plan as it was"
    with scenarios {
  with_server(() => {
    Commute { id, pat, ann, bo, cy, di, ed } = closed_commute()
    expect set_trips(pat, id, [("early", "08:00", 3)]).status() == 200
    (fay, gus) = (sign_up("fay"), sign_up("gus"))
    (closed, cy_and_di) = (pat.get("/plans/{id}").body, own_views([cy, di], id))

    expect give_home(fay, id, "e", 30).status() == 204
    expect ride(fay, id) == ride_from_e and book(fay, id, "early").json_at("") == early_from_e
    expect pat.get("/plans/{id}").body == closed

    expect give_home(gus, id, "c", 399).status() == 204
    expect gus.get("/plans/{id}/home").json_at("")
      == `{"corner":"c","max_walk_seconds":399,"avoid_stairs":false}`
    expect ride(gus, id) == `{"served":false}`
    expect refusal_of(book(gus, id, "early")) == (409, "not_served")
    expect pat.get("/plans/{id}").body == closed

    expect give_home(ed, id, "work", 400).status() == 204
    expect ride(ed, id)
      == `{"served":true,"stop":"d","walk":{"seconds":400,"corners":["work","d"]}}`
    expect book(ed, id, "early").json_at("")
      == `{"seat":{"trip":"early","stop":"d","pickup":"07:57","leave_home":"07:50"}}`
    expect pat.get("/plans/{id}").body == closed

    expect book(ann, id, "early").json_at("")
      == `{"seat":{"trip":"early","stop":"b","pickup":"07:54","leave_home":"07:47"}}`
    expect give_home(ann, id, "e", 30).status() == 204
    expect booking(ann, id) == early_from_e and counts(pat, id) == [(3, 0)]
    expect pat.get("/plans/{id}").body == closed

    expect bo.delete("/plans/{id}/home").status() == 204
    expect give_home(bo, id, "b", 0).status() == 204
    expect ride(bo, id) == `{"served":true,"stop":"b","walk":{"seconds":0,"corners":["b"]}}`
    expect book(bo, id, "early").json_at("") == `{"waiting":{"trip":"early","place":1}}`
    expect pat.get("/plans/{id}").body == closed

    riders = [ann, bo, cy, di, ed, fay, gus]
    shown = own_views(riders, id)
    for rider in riders {
      expect refusal_of(give_home(rider, id, "z")) == (400, "unknown_corner")
    }

    expect cy.get("/plans/{id}/home").text_at("corner") == "e" and ride(cy, id) == ride_from_e
    expect own_views([cy, di], id) == cy_and_di

    kill()
    start([])
    expect own_views(riders, id) == shown and pat.get("/plans/{id}").body == closed
  })
}

test "a plan that closed with no stops takes a home, and doesn't serve it" with scenarios {
  with_server(() => {
    (pat, fay) = (sign_up("pat"), sign_up("fay"))
    id = pat.post("/plans", line_plan).text_at("id")
    closed = close(pat, id)
    expect closed.int_at("route.stops.size") == 0
    expect give_home(fay, id, "b", 400).status() == 204
    expect ride(fay, id) == `{"served":false}` and pat.get("/plans/{id}").body == closed.body
  })
}

test "a home is refused while its plan is closing, and taken once it's closed" with scenarios {
  with_server(() => {
    Commute { id, pat, .. } = open_commute()
    fay = sign_up("fay").with_header("idempotency-key", "k")
    (closing, refusal) =
      overlap(() => pat.post("/plans/{id}/close", ""), () => give_home(fay, id, "e", 30))

    expect closing.status() == 202 and refusal_of(refusal) == (409, "not_open")
    expect refusal.text_at("message").contains("try again shortly")
    expect route_and_totals(closed_plan(pat, id)) == (`{"stops":["b","d"],"seconds":360}`, 4, 5)
    expect fay.get("/plans/{id}/home").status() == 404
    expect give_home(fay, id, "e", 30).status() == 204 and ride(fay, id) == ride_from_e
  })
}

test "a rider who moves keeps their seat and place only if they're still served" with scenarios {
  with_server(() => {
    Commute { id, pat, ann, bo, cy, di, .. } = closed_commute()
    expect set_trips(pat, id, [("early", "08:00", 1), ("late", "09:00", 1)]).status() == 200
    for (rider, trip) in [(ann, "late"), (bo, "early"), (bo, "late")] {
      expect book(rider, id, trip).status() == 200
    }

    // Bo and then Di wait for Ann's seat, and Cy waits for Bo's.
    expect book(di, id, "late").int_at("waiting.place") == 2
    expect book(cy, id, "early").int_at("waiting.place") == 1
    expect give_home(bo, id, "e", 30).status() == 204
    expect bo.get("/plans/{id}/booking").text_at("seat.stop") == "d"
    expect bo.get("/plans/{id}/booking").int_at("waiting.place") == 1

    expect give_home(bo, id, "e", 29).status() == 204
    expect booking(bo, id) == "\{}" and booking(cy, id) == early_from_e
    expect booking(di, id) == `{"waiting":{"trip":"late","place":1}}`

    // Moving back restores nothing, and a rider who only waits loses that too.
    expect give_home(bo, id, "e", 30).status() == 204 and booking(bo, id) == "\{}"
    expect book(bo, id, "late").int_at("waiting.place") == 2
    expect give_home(di, id, "c", 0).status() == 204 and booking(di, id) == "\{}"
    expect counts(pat, id) == [(1, 0), (1, 1)]
  })
}

test "a booking goes by a home that was changed just before it" with scenarios {
  with_server(() => {
    Commute { id, pat, ann, .. } = closed_commute()
    expect set_trips(pat, id, early_and_late).status() == 200
    limit = each(30, 29)
    (moved, booked) = overlap(() => give_home(ann, id, "e", limit), () => book(ann, id, "early"))

    expect moved.status() == 204
    if limit == 30 {
      expect booked.json_at("") == early_from_e
    } else {
      expect refusal_of(booked) == (409, "not_served") and counts(pat, id) == [(0, 0), (0, 0)]
    }
  })
}

test "a change of home goes by a booking that was made just before it" with scenarios {
  with_server(() => {
    Commute { id, pat, ann, .. } = closed_commute()
    expect set_trips(pat, id, early_and_late).status() == 200
    limit = each(30, 29)
    (booked, moved) = overlap(() => book(ann, id, "early"), () => give_home(ann, id, "e", limit))

    expect booked.text_at("seat.stop") == "b" and moved.status() == 204
    expect booking(ann, id) == if limit == 30 { early_from_e } else { "\{}" }
  })
}

test "when riders move out of reach as they book, only the served rider is left with a seat"
    with scenarios {
  with_server(() => {
    Commute { id, pat, ann, bo, cy, .. } = closed_commute()
    expect set_trips(pat, id, [("early", "08:00", 1)]).status() == 200
    expect book(bo, id, "early").status() == 200
    statuses = simulate(only: [], () => tasks.map_index(4, i => match i {
      0 => book(ann, id, "early").status()
      1 => give_home(ann, id, "c", 0).status()
      2 => give_home(bo, id, "c", 0).status()
      else => book(cy, id, "early").status()
    }))

    expect statuses[0] is 200 | 409 and statuses[1..] == [204, 204, 200]
    expect booking(cy, id) == early_from_e and counts(pat, id) == [(1, 0)]
  })
}

test "whatever fails, a move out of reach and its seat's passing on are saved together"
    with scenarios {
  set_time_limit(5m)
  with_server(() => {
    Commute { id, pat, ann, cy, .. } = closed_commute()
    expect set_trips(pat, id, [("early", "08:00", 1)]).status() == 200
    for rider in [ann, cy] { expect book(rider, id, "early").status() == 200 }

    moved = simulate(() => give_home(ann, id, "c", 0))
    start([])

    has_moved = ann.get("/plans/{id}/home").text_at("corner") == "c"
    if moved.end is :status(204) { expect has_moved }
    expect (booking(ann, id) == "\{}") == has_moved
    expect (booking(cy, id) == early_from_e) == has_moved
  })
}

// Fay gives a home only in the first world. Ann keeps her seat in both, but from another stop.
test "nobody else can tell what a late home is, or that there is one" with scenarios {
  set_time_limit(5m)
  two_worlds.run(with_server, worlds => {
    Commute { id, pat, ann, cy, .. } = closed_commute()
    fay = sign_up("fay")
    expect set_trips(pat, id, early_and_late).status() == 200
    expect book(ann, id, "early").status() == 200
    _ = worlds.secretly(owner: fay, outsiders: [pat, cy], () => give_home(fay, id, "e", 30))
    _ = worlds.secretly_either(
      owner: ann,
      outsiders: [pat, cy],
      () => give_home(ann, id, "e", 30),
      () => give_home(ann, id, "b", 0, avoid_stairs: true),
    )
    for outsider in [pat, cy] {
      _ = book(outsider, id, "early")
      _ = set_trips(outsider, id, early_and_late)
    }
  })
}

test "nobody else can tell a move out of reach from a canceled booking" with scenarios {
  set_time_limit(5m)
  two_worlds.run(with_server, worlds => {
    Commute { id, pat, ann, cy, .. } = closed_commute()
    expect set_trips(pat, id, early_and_late).status() == 200
    for rider in [ann, cy] { expect book(rider, id, "early").status() == 200 }
    _ = worlds.secretly_either(
      owner: ann,
      outsiders: [pat, cy],
      () => give_home(ann, id, "c", 0),
      () => ann.delete("/plans/{id}/booking"),
    )
    for outsider in [pat, cy] {
      _ = book(outsider, id, "early")
      _ = set_trips(outsider, id, early_and_late)
    }
  })
}

// ## Repeats

fn expect_first_reply(ann: TestClient, id: Str) {
  reply = book(with_key(ann, "first"), id, "early")
  expect reply.status() == 200 and reply.json_at("") == early_from_a
}

fn expect_refused_afresh(ann: TestClient, id: Str, status: Int, code: Str) {
  for client in [ann, with_key(ann, "new")] {
    expect refusal_of(book(client, id, "early")) == (status, code)
  }
}

test "a booking's repeat gets the first reply, whatever has become of the home or the plan"
    with scenarios {
  with_server(() => {
    Commute { id, pat, ann, .. } = closed_commute()
    expect set_trips(pat, id, one_seat_each).status() == 200
    expect_first_reply(ann, id)

    expect ann.delete("/plans/{id}/home").status() == 204
    expect_first_reply(ann, id)
    expect_refused_afresh(ann, id, 404, "not_found")
    expect refusal_of(book(with_key(ann, "first"), id, "late")) == (409, "key_reused")
    expect counts(pat, id) == [(0, 0), (0, 0)]

    expect give_home(ann, id, "a", 399).status() == 204
    for is_restarted in [false, true] {
      if is_restarted {
        kill()
        start([])
      }

      expect_first_reply(ann, id)
      expect_refused_afresh(ann, id, 409, "not_served")
      expect counts(pat, id) == [(0, 0), (0, 0)]
    }

    expect pat.delete(each("/plans/{id}", "/me")).status() == 204
    wait(23h + 59m)
    expect_first_reply(ann, id)
    expect_refused_afresh(ann, id, 404, "not_found")

    wait(2m)
    expect book(with_key(ann, "first"), id, "early").status() == 404
  })
}

// The plan goes at once, so after that only the kept reply has the trip's name.
test "the reply that's kept for repeats is out of the data folder within two days" with scenarios {
  with_server(() => {
    Commute { id, pat, ann, .. } = closed_commute()
    expect set_trips(pat, id, [("the dawn run", "08:00", 1)]).status() == 200
    wait(each(0h, 3h, 7h))
    expect book(with_key(ann, "first"), id, "the dawn run").status() == 200
    expect pat.delete("/plans/{id}").status() == 204

    wait(23h)
    expect count_files_containing("the dawn run") > 0
    wait(25h)
    expect count_files_containing("the dawn run") == 0
  })
}

// Every route that writes under /plans.
type Write = create | close | delete | timetable | home(is_served: Bool) | withdraw | book | cancel

type Writes = List<Write> where it.size <= 8

fn Commute.request(self, write: Write, key: Str) -> Call {
  (pat, ann, plan) = (with_key(@pat, key), with_key(@ann, key), "/plans/{@id}")
  match write {
    :create => pat.new_request("POST", "/plans", line_plan)
    :close => pat.new_request("POST", "{plan}/close", "")
    :delete => pat.new_request("DELETE", plan, "")
    :timetable => {
      trips = [SentTrip { name: "early", arrive: "08:00", seats: 1 }]
      pat.new_request("PUT", "{plan}/timetable", json.object().put("trips", trips).finish())
    }
    :home(is_served) => {
      home = json.object().put("corner", "a").put("avoid_stairs", false)
      limit = if is_served { 400 } else { 399 }
      ann.new_request("PUT", "{plan}/home", home.put("max_walk_seconds", limit).finish())
    }
    :withdraw => ann.new_request("DELETE", "{plan}/home", "")
    :book => ann.new_request("PUT", "{plan}/booking", `{"trip":"early"}`)
    :cancel => ann.new_request("DELETE", "{plan}/booking", "")
  }
}

fn plan_rows() -> List<StoredRow> {
  tables = ["plans", "homes", "seating.timetables", "seating.seats", "seating.waits"]
  tables.flat_map(name => stored_rows(name))
}

test "any write's repeat gets the first reply and changes nothing, whatever came between" (
  writes: Writes,
) with scenarios {
  with_server(() => {
    commute = open_commute()
    opening: List<Write> = [:create, :close, :timetable, :book]
    var accepted = List<(Call, Reply)>()
    for i, write in opening + writes {
      request = commute.request(write, "key{i}")
      reply = request.send()
      if i < opening.size { expect reply.status() < 300 }
      if reply.status() < 300 { accepted.push((request, reply)) }
      if reply.status() == 202 { _ = closed_plan(commute.pat, commute.id) }

      rows = plan_rows()
      for (earlier, first) in accepted {
        repeat = earlier.send()
        expect repeat.status() == first.status() and repeat.body == first.body
      }

      expect plan_rows() == rows
    }
  })
}

// ## Accounts

test "leaving deletes a rider's homes, and a planner's plans with the homes in them"
    with scenarios {
  with_server(() => {
    (pat, ann, bo) = (sign_up("pat"), sign_up("ann"), sign_up("bo"))
    id = create_plan(pat)
    for rider in [ann, bo] { expect give_home(rider, id, "hill").status() == 204 }

    expect ann.delete("/me").status() == 204
    expect becomes_true(1m, () => stored_rows("homes").size == 1)
    expect pat.delete("/me").status() == 204
    expect becomes_true(1m, () => stored_rows("homes").is_empty())
    expect bo.get("/plans/{id}").status() == 404
  })
}

test "a rider who has left isn't counted, however soon the plan closes" with scenarios {
  with_server(() => {
    (pat, ann) = (sign_up("pat"), sign_up("ann"))
    id = create_plan(pat)
    for rider in [ann, sign_up("bo"), sign_up("cy")] {
      expect give_home(rider, id, "hill").status() == 204
    }

    // The two who are left are fewer than the plan's minimum.
    expect ann.delete("/me").status() == 204
    closed = close(pat, id)
    expect closed.int_at("riders") == 2 and closed.int_at("route.stops.size") == 0
  })
}

test "a rider's account and home are deleted together, or not at all" with scenarios {
  with_server(() => {
    (id, ann) = (create_plan(sign_up("pat")), sign_up("ann"))
    expect give_home(ann, id, "hill").status() == 204
    set_disk_fault(:full)
    expect ann.delete("/me").status() == 507
    expect ann.get("/plans/{id}/home").status() == 200

    set_disk_fault(:ok)
    wait(10s)
    expect ann.delete("/me").status() == 204
    expect stored_rows("homes").is_empty()
  })
}

test "an old session needs the password to delete the account" with scenarios {
  with_server(() => {
    ann = sign_up("ann")
    wait(day)
    expect ann.delete("/me").status() == 403
    expect ann.call("DELETE", "/me", `{"password":"another password"}`).status() == 403
    expect ann.call("DELETE", "/me", `{"password":"ann password"}`).status() == 204
  })
}

// ## Join codes

fn is_bad_code(reply: Reply) -> Bool {
  reply.status() == 403 and reply.text_at("error") == "bad_code"
}

test "a missing, unknown or used code gets the same refusal, and makes no account" with scenarios {
  with_two_codes(() => {
    missing = anonymous().post("/join", `{"name":"bo","password":"bo password"}`)
    expect is_bad_code(missing)
    expect join("ann", first_code).status() == 200

    codes: List<Text> = [
      first_code,
      third_code,
      "",
      " {second_code}",
      "{second_code}\n",
      "{second_code}\u{0}",
      second_code.upper_ascii(),
    ]
    for code in codes {
      for name in ["bo", "ann"] {
        refusal = join(name, code)
        expect refusal.status() == 403 and refusal.body == missing.body
      }
    }

    expect is_bad_code(anonymous().post("/join", `{"name":"bo","password":"bo password","code":5}`))
    expect anonymous().post("/login", "name=bo&password=bo+password", :form).status() == 401
  })
}

test "a code is used up only by a join that succeeds, and is never shown" with scenarios {
  with_two_codes(() => {
    since = checkpoint()
    replies = [
      join("ann", first_code),
      join("ann", second_code),
      anonymous().post("/join", "name=bo&password=x&code={second_code}", :form),
      anonymous().post("/join", "name=bo&password=bo+password&code={second_code}", :form),
      join("cy", second_code),
      join("cy", third_code),
    ]

    expect replies.map(reply => reply.status()) == [200, 409, 400, 200, 403, 403]
    expect as_user("ann").with_login(replies[0]).get("/plans").status() == 200

    wait(10s)
    for code in [first_code, second_code, third_code] {
      expect not replies.any(reply => reply.contains(code))
      expect since.places_reached(code).is_empty()
    }

    expect count_files_containing(first_code) == 1  // That's codes.txt.
  })
}

test "a code stays used after its member leaves, and one of five joins at once gets a new one"
    with scenarios {
  with_two_codes(() => {
    ann = as_user("ann").with_login(join("ann", first_code))
    expect join("bo", second_code).status() == 200
    expect ann.delete("/me").status() == 204
    wait(1m)

    write_file("codes.txt", "{first_code}\n{second_code}\n{third_code}\n")
    expect is_bad_code(join("cy", third_code))
    kill()
    start([])
    expect is_bad_code(join("ann", first_code))
    expect log_in("bo").get("/plans").status() == 200

    replies = simulate(only: [], () => tasks.map_index(5, i => join("rider{i}", third_code)))
    expect replies.count(reply => reply.status() == 200) == 1
    expect replies.count(reply => is_bad_code(reply)) == 4
    for i, reply in replies {
      login = anonymous().post("/login", "name=rider{i}&password=rider{i}+password", :form)
      expect (login.status() == 200) == (reply.status() == 200)
    }
  })
}

test "whatever fails, a code is used up exactly if it made an account" with scenarios {
  set_time_limit(5m)
  with_two_codes(() => {
    joined = simulate(() => join("ann", first_code))
    start([])
    has_account =
      anonymous().post("/login", "name=ann&password=ann+password", :form).status() == 200
    if joined.end is :status(200) { expect has_account }
    expect join("bo", first_code).status() == if has_account { 403 } else { 200 }
  })
}

test "a code is ignored without the setting, and an empty file lets only members in"
    with scenarios {
  with_server(() => {
    for name in ["ann", "bo"] { expect join(name, first_code).status() == 200 }
    expect anonymous().post("/join", `{"name":"di","password":"di password","code":5}`).status()
      == 200

    write_file("codes.txt", "")
    start(["JOIN_CODES=codes.txt"])
    expect log_in("ann").get("/plans").status() == 200
    expect is_bad_code(join("cy", first_code)) and is_bad_code(join("cy", ""))

    write_file("codes.txt", first_code)
    start([])
    expect join("cy", first_code).status() == 200
  })
}

test "the server says why it won't start with a short code or no file" with scenarios {
  (file, reason) = each(("codes.txt", "line 2 has under 16"), ("missing.txt", "can't be read"))
  scenarios.run(main, autostart: false, settings: ["JOIN_CODES={file}"], () => {
    write_file("codes.txt", "{first_code}\nshort\n")
    ended = run_command("")
    expect ended.exit_code == 2 and ended.stderr.contains(reason)
    expect not ended.stderr.contains("short") and not ended.stderr.contains(first_code)
  })
}

// ## Approved maps

fn map_in(plan_body: Str) -> Text { json.parse(plan_body).at("map").json() }

// Writes the file, and starts the server again with it.
fn approve(maps: [Text]) {
  write_file("maps.json", "[{maps.join(",")}]")
  start(["APPROVED_MAPS=maps.json"])
}

fn post_plan(planner: TestClient, map: Str) -> Reply {
  planner.post("/plans", line_plan.replace(map_in(line_plan), map))
}

// Each stop can be reached from just two corners, so a route of them would name riders' corners.
test "a planner can't make up a map that has a stop for each pair of corners" with scenarios {
  with_two_codes(() => {
    var possible_stops = List<CornerName>(), streets = List<NamedStreet>()
    for second in 0..32 {
      for first in 0..second {
        stop = CornerName("c{first}+c{second}")
        possible_stops.push(stop)
        streets.push(NamedStreet { from: stop, to: "work", drive_seconds: 30 })
        for corner in [first, second] {
          streets.push(NamedStreet { from: stop, to: "c{corner}", walk_seconds: 300 })
        }
      }
    }

    approve([map_in(line_plan)])
    pat = as_user("pat").with_login(join("pat", first_code))
    made_up = json.encode(NamedMap { workplace: "work", possible_stops, streets })
    refusal = post_plan(pat, made_up)
    expect refusal.status() == 403 and refusal.text_at("error") == "map_not_approved"
  })
}

test "a plan is made on an approved map, however that's written, and on no other" with scenarios {
  with_server(() => {
    line = map_in(line_plan)
    approve([town_json, json.pretty(line)])
    pat = sign_up("pat")
    id = post_plan(pat, line).text_at("id")
    same = [
      town_json,
      pat.get("/plans/{id}/map").body,
      line.replace(
        `"walk_seconds":30}`,
        `"one_way":false, "walk_seconds":30,"drive_seconds":null}`,
      ),
      line.replace(`"workplace":"work",`, "").replace("]}", `],"workplace":"w\u006frk"}`),
    ]
    for map in same { expect post_plan(pat, map).status() == 201 }

    (footpath, listed) = (`{"from":"e","to":"d","walk_seconds":30}`, pat.get("/plans").body)
    others = [
      line.replace(`"to":"b","walk_seconds":400`, `"to":"b","walk_seconds":399`),
      line.replace(`"c","d"]`, `"d"]`),
      line.replace(`"c","d"]`, `"d","c"]`),
      line.replace(`"e"`, `"E"`),
      line.replace(`"walk_seconds":30}`, `"walk_seconds":30,"stairs":true}`),
      line.replace(`"walk_seconds":30}`, `"walk_seconds":30,"one_way":true}`),
      line.replace(footpath, `{"from":"d","to":"e","walk_seconds":30}`),
      line.replace(footpath, "{footpath},{footpath}"),
      line.replace(",{footpath}", "").replace(`"streets":[`, "\"streets\":[{footpath},"),
    ]
    for map in others {
      expect refusal_of(post_plan(pat, map)) == (403, "map_not_approved")
    }

    for stops in [`"c","c","d"]`, `"c","d","work"]`, `"c","d","e"]`] {
      expect refusal_of(post_plan(pat, line.replace(`"c","d"]`, stops))) == (400, "bad_map")
    }

    expect pat.post("/plans", town.replace("Shuttle", "").replace("120", "121")).status() == 400
    expect pat.get("/plans").body == listed
  })
}

test "an empty list of maps stops new plans, and leaves older ones alone" with scenarios {
  with_server(() => {
    Commute { id, pat, .. } = open_commute()
    created = with_key(pat, "first").post("/plans", town)
    approve([])
    for body in [town, line_plan] {
      expect refusal_of(pat.post("/plans", body)) == (403, "map_not_approved")
    }

    repeat = with_key(pat, "first").post("/plans", town)
    expect repeat.status() == 201 and repeat.body == created.body
    expect give_home(sign_up("fay"), id, "b").status() == 204
    expect route_and_totals(close(pat, id)) == (`{"stops":["b","d"],"seconds":360}`, 5, 6)

    // The file is read only at the start.
    write_file("maps.json", "[{town_json}]")
    expect pat.post("/plans", town).status() == 403
    start([])
    expect pat.post("/plans", town).status() == 201
  })
}

test "the server says why it won't start without a list of valid maps" with scenarios {
  scenarios.run(main, autostart: false, settings: ["APPROVED_MAPS=maps.json"], () => {
    missing = run_command("")
    expect missing.exit_code == 2 and missing.stderr.contains("can't be read")

    files: List<(Text, Text)> = [
      ("", "isn't a list of maps"),
      ("\{}", "isn't a list of maps"),
      ("null", "isn't a list of maps"),
      (town_json, "isn't a list of maps"),
      ("[{town_json.replace("stairs", "steps")}]", "isn't a list of maps"),
      ("[{town_json},{town_json.replace(`"pier"]`, `"oak"]`)}]", "[1] isn't valid"),
      ("[{town_json.replace(`"pier"]`, `"work"]`)}]", "is the workplace"),
      ("[{town_json.replace(`"pier"]`, `"hill"]`)}]", "no road leads"),
    ]
    for (text, reason) in files {
      write_file("maps.json", text)
      ended = run_command("")
      expect ended.exit_code == 2
      expect ended.stderr.contains("APPROVED_MAPS") and ended.stderr.contains(reason)
    }
  })
}

// ## Every route

fn set_up_customer(name: Str) -> Customer {
  (owner, spare) = (sign_up(name), log_in(name))
  body = town
    .replace("Shuttle", "{name} shuttle")
    .replace(`"max_stops"`, `"seconds_per_stop":30,"min_riders_per_stop":2,"max_stops"`)
    .replace(`"drive_seconds":120}`, `"drive_seconds":120,"stairs":false,"one_way":true}`)

  // One plan stays open, and the other is closed.
  ids = List.filled_by(2, _ => owner.post("/plans", body).text_at("id"))
  for id in ids { expect give_home(owner, id, "hill").status() == 204 }
  for i in 0..2 {
    expect give_home(sign_up("{name}{i}"), ids[1], "hill").status() == 204
  }

  _ = close(owner, ids[1])
  expect set_trips(owner, ids[1], [("{name} trip", "08:00", 1)]).status() == 200
  expect owner.get("/plans/{ids[1]}/timetable").status() == 200
  for rider in [owner, log_in("{name}0")] {
    expect book(rider, ids[1], "{name} trip").status() == 200
  }

  expect owner.get("/plans/{ids[1]}/booking").status() == 200
  expect owner.get("/plans/{ids[1]}/ride").status() == 200
  Customer { people: [owner], leavers: [(spare, spare.new_request("POST", "/logout", ""))] }
}

test "each route keeps customers apart" with scenarios {
  set_time_limit(5m)
  access_test.run(with_server, set_up_customer, [
    // A plan's id is an invitation, which works for whoever has it.
    :shared_input("GET /plans/:id", "id"),
    :shared_input("GET /plans/:id/map", "id"),
    :shared_input("GET /plans/:id/timetable", "id"),
    :shared_input("PUT /plans/:id/home", "id"),
  ])
}

// This sends thousands of generated requests, and fails if one breaks a rule in state.stet, causes
// a panic or gets a 500.
test "no sequence of requests breaks a rule" (seed: request_search.Seed) with scenarios {
  request_search.run(with_server, seed, set_up_customer)
}
