// Setting a plan's trips, and leaving some out.
import tasks
import server/scenarios { checkpoint, power_loss, start, wait }
import ./commute { Commute, closed_commute, early_and_late, early_from_a, one_seat_each }
import ./steps {
  book, booking, close, create_plan, give_home, own_views, refusal_of, set_trips, sign_up,
  with_server,
}

test "the planner sets a timetable, and any member with the id sees its pickups" with scenarios {
  with_server(() => {
    Commute { id, pat, ann, .. } = closed_commute()
    expect ann.get("/plans/{id}/timetable").json_at("") == `{"trips":[]}`
    expect refusal_of(set_trips(ann, id, early_and_late)) == (403, "not_planner")

    set = set_trips(pat, id, early_and_late)
    expect set.status() == 200
    expect set.json_at("")
      == `{"trips":[{"name":"early","arrive":"08:00","seats":1,"booked":0,"waiting":0,`
        + `"stops":[{"stop":"b","pickup":"07:54"},{"stop":"d","pickup":"07:57"}]},`
        + `{"name":"late","arrive":"09:00","seats":2,"booked":0,"waiting":0,`
        + `"stops":[{"stop":"b","pickup":"08:54"},{"stop":"d","pickup":"08:57"}]}]}`

    power_loss()
    start([])
    expect sign_up("flo").get("/plans/{id}/timetable").body == set.body
    expect ann.get("/plans/other/timetable").status() == 404
    expect set_trips(pat, id, []).json_at("") == `{"trips":[]}`
  })
}

test "a timetable is taken just up to its limits, in the order given" with scenarios {
  with_server(() => {
    Commute { id, pat, .. } = closed_commute()
    most = List.filled_by(48, i => ("{48 - i}".pad_start(100, '\u{1}'), Text("23:59"), 500))
    set = set_trips(pat, id, most)
    for i, (name, _, _) in most { expect set.text_at("trips.{i}.name") == name }

    bad: List<List<(Text, Text, Int)>> = [
      [("early", "24:00", 1)],
      [("early", "8:00", 1)],
      [("early", "08:00", 0)],
      [("early", "08:00", 501)],
      [("", "08:00", 1)],
      [("é".repeat(50) + "x", "08:00", 1)],
      [("early", "08:00", 1), ("late", "09:00", 1), ("early", "10:00", 1)],
      most + early_and_late[..1],
    ]
    for trips in bad { expect set_trips(pat, id, trips).status() == 400 }
    for body in ["\{}", `{"trips":null}`, `{"trips":[{"name":"early","arrive":480,"seats":1}]}`] {
      expect pat.put("/plans/{id}/timetable", body).status() == 400
    }

    expect pat.get("/plans/{id}/timetable").body == set.body
    expect set_trips(pat, id, [("early", "08:00", 1), ("Early", "08:00", 1)]).status() == 200
  })
}

test "a timetable as it's shown can't be sent back" with scenarios {
  with_server(() => {
    Commute { id, pat, ann, .. } = closed_commute()
    expect set_trips(pat, id, one_seat_each).status() == 200
    expect book(ann, id, "early").status() == 200

    shown = pat.get("/plans/{id}/timetable").body
    refusal = pat.put("/plans/{id}/timetable", shown)
    expect refusal.status() == 400 and refusal.text_at("field") == "trips[0].booked"
    expect pat.get("/plans/{id}/timetable").body == shown
  })
}

test "a timetable needs a closed plan that has stops" with scenarios {
  with_server(() => {
    pat = sign_up("pat")
    id = create_plan(pat)
    expect refusal_of(set_trips(pat, id, early_and_late)) == (409, "not_closed")
    expect pat.get("/plans/{id}/timetable").json_at("") == `{"trips":[]}`
    expect close(pat, id).int_at("route.stops.size") == 0
    expect refusal_of(set_trips(pat, id, early_and_late)) == (409, "no_route")
  })
}

// ## Leaving trips out

test "a slip in a trip's name is refused, and costs nobody their seat or wait" with scenarios {
  with_server(() => {
    Commute { id, pat, bo, cy, .. } = closed_commute()
    expect set_trips(pat, id, one_seat_each).status() == 200
    for rider in [bo, cy] { expect book(rider, id, "early").status() == 200 }
    (shown, bookings) = (pat.get("/plans/{id}/timetable").body, own_views([bo, cy], id))

    slip: List<(Text, Text, Int)> = [("Early", "08:00", 1), ("late", "09:00", 1)]
    for refusal in [set_trips(pat, id, slip), set_trips(pat, id, slip, drop: ["Erly"])] {
      expect refusal_of(refusal) == (409, "seats_taken")
      expect refusal.text_at("message").contains("early")
    }

    expect pat.get("/plans/{id}/timetable").body == shown and own_views([bo, cy], id) == bookings
    for _ in 0..2 {
      expect set_trips(pat, id, slip, drop: ["early"]).status() == 200
      expect booking(bo, id) == "\{}" and booking(cy, id) == "\{}"
    }
  })
}

test "a trip can't be both kept and dropped, and an empty one can just be left out" with scenarios {
  with_server(() => {
    Commute { id, pat, bo, .. } = closed_commute()
    expect set_trips(pat, id, one_seat_each).status() == 200
    seat = book(bo, id, "early").json_at("")
    for member in [pat, bo] {
      expect set_trips(member, id, one_seat_each, drop: ["early"]).status() == 400
    }

    expect set_trips(pat, id, [("new", "08:00", 1)], drop: ["early", "new"]).status() == 400
    expect set_trips(pat, id, one_seat_each[..1]).int_at("trips.size") == 1
    unknown: List<Text> = ["", "late", "late", "x".repeat(101)]
    expect set_trips(pat, id, one_seat_each[..1], drop: unknown).status() == 200
    expect booking(bo, id) == seat
  })
}

test "a rider whose trip is dropped keeps their place in another's line" with scenarios {
  with_server(() => {
    Commute { id, pat, bo, cy, di, .. } = closed_commute()
    expect set_trips(pat, id, one_seat_each).status() == 200
    for (rider, trip) in [(cy, "late"), (bo, "early"), (bo, "late"), (di, "late")] {
      expect book(rider, id, trip).status() == 200
    }

    expect set_trips(pat, id, one_seat_each[1..], drop: ["early"]).status() == 200
    expect booking(bo, id) == `{"waiting":{"trip":"late","place":1}}`
    expect booking(di, id) == `{"waiting":{"trip":"late","place":2}}`
    expect cy.get("/plans/{id}/booking").text_at("seat.trip") == "late"
  })
}

test "a refusal names each booked trip that isn't dropped, and the log names none" with scenarios {
  with_server(() => {
    Commute { id, pat, ann, bo, cy, di, .. } = closed_commute()
    (odd, long) = (Text("the \"dawn\"\n\{trips} run"), "é".repeat(50))
    names: List<Text> = [odd, long, "meant", "shrunk", "empty"]
    expect set_trips(pat, id, names.map(name => (name, Text("08:00"), 2))).status() == 200
    expect give_home(pat, id, "b").status() == 204
    for (rider, trip) in [(ann, 0), (bo, 1), (pat, 2), (cy, 3), (di, 3)] {
      expect book(rider, id, names[trip]).status() == 200
    }

    since = checkpoint()
    expect set_trips(pat, id, [("shrunk", "08:00", 1)], drop: ["meant"]).text_at("message")
      == "riders are booked on {odd} and {long}, which must be in either trips or drop"

    wait(10s)
    expect since.was_logged("/timetable") and since.places_reached("dawn").is_empty()
  })
}

test "a booking that races with its trip's being left out is either kept or refused"
    with scenarios {
  with_server(() => {
    Commute { id, pat, ann, .. } = closed_commute()
    expect set_trips(pat, id, one_seat_each).status() == 200
    statuses = simulate(only: [], () => tasks.map_index(2, i => {
      if i == 0 { book(ann, id, "early").status() } else { set_trips(pat, id, []).status() }
    }))

    expect statuses == [200, 409] or statuses == [400, 200]
    expect booking(ann, id) == if statuses[0] == 200 { early_from_a } else { "\{}" }
  })
}
