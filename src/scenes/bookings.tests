// Taking seats, waiting in line, and passing seats on.
import tasks
import server/scenarios { kill, start }
import server/two_worlds
import ./commute { Commute, closed_commute, early_and_late, one_seat_each, open_commute }
import ./steps {
  book, booking, close, counts, give_home, refusal_of, ride, route_and_totals, set_trips, sign_up,
  with_server,
}

test "riders take seats, wait in line, and move up as others leave or trips change" with scenarios {
  with_server(() => {
    Commute { id, pat, ann, bo, cy, di, ed } = closed_commute()
    ride = cy.get("/plans/{id}/ride").body
    expect set_trips(pat, id, early_and_late).status() == 200

    expect book(ann, id, "early").json_at("")
      == `{"seat":{"trip":"early","stop":"b","pickup":"07:54","leave_home":"07:47"}}`
    cy_late = `{"seat":{"trip":"late","stop":"d","pickup":"08:57","leave_home":"08:56"}`
    expect book(cy, id, "late").json_at("") == cy_late + "}"
    expect refusal_of(book(ed, id, "early")) == (409, "not_served") and booking(ed, id) == "\{}"
    expect book(pat, id, "early").status() == 404
    expect refusal_of(book(bo, id, "Early")) == (400, "unknown_trip")

    // Those who wait keep their seats and their places.
    bo_late = `{"seat":{"trip":"late","stop":"b","pickup":"08:54","leave_home":"08:54"}`
    expect book(bo, id, "late").json_at("") == bo_late + "}"
    expect book(di, id, "late").json_at("") == `{"waiting":{"trip":"late","place":1}}`
    (first, second) =
      (`,"waiting":{"trip":"early","place":1}}`, `,"waiting":{"trip":"early","place":2}}`)
    expect book(cy, id, "early").json_at("") == cy_late + first
    expect book(bo, id, "early").json_at("") == bo_late + second
    expect book(cy, id, "early").json_at("") == cy_late + first
    expect counts(pat, id) == [(1, 2), (2, 1)]

    // Ann's seat passes to Cy, and Cy's to Di.
    expect ann.delete("/me").status() == 204
    di_late = `{"seat":{"trip":"late","stop":"d","pickup":"08:57","leave_home":"08:57"}`
    for is_restarted in [false, true] {
      if is_restarted {
        kill()
        start([])
      }

      expect booking(cy, id)
        == `{"seat":{"trip":"early","stop":"d","pickup":"07:57","leave_home":"07:56"}}`
      expect booking(di, id) == di_late + "}" and booking(bo, id) == bo_late + first
      expect counts(pat, id) == [(1, 1), (2, 0)]
      expect route_and_totals(pat.get("/plans/{id}")) == (`{"stops":["b","d"],"seconds":360}`, 4, 5)
    }

    // Late's two riders count, though Bo would move to early.
    before = pat.get("/plans/{id}/timetable").body
    expect refusal_of(set_trips(pat, id, [("early", "08:00", 2), ("late", "09:00", 1)]))
      == (409, "seats_taken")
    expect pat.get("/plans/{id}/timetable").body == before and booking(bo, id) == bo_late + first

    past_midnight: List<(Text, Text, Int)> = [("early", "00:03", 2), ("late", "09:00", 2)]
    expect set_trips(pat, id, past_midnight).int_at("trips.0.booked") == 2
    expect booking(bo, id)
      == `{"seat":{"trip":"early","stop":"b","pickup":"23:57","leave_home":"23:57"}}`
    expect booking(cy, id)
      == `{"seat":{"trip":"early","stop":"d","pickup":"00:00","leave_home":"23:59"}}`
    expect counts(pat, id) == [(2, 0), (1, 0)]

    // A trip that's dropped loses its riders and its line for good.
    expect book(di, id, "early").json_at("") == di_late + first
    expect set_trips(pat, id, past_midnight[1..], drop: ["early"]).status() == 200
    expect booking(bo, id) == "\{}" and booking(cy, id) == "\{}"
    expect booking(di, id) == di_late + "}"
    expect set_trips(pat, id, past_midnight).status() == 200
    expect counts(pat, id) == [(0, 0), (1, 0)]
    expect di.delete("/plans/{id}/home").status() == 204
    expect counts(pat, id) == [(0, 0), (0, 0)]
    expect cy.get("/plans/{id}/ride").body == ride
  })
}

test "a booking's refusals come in order, and a planner who rides books like anyone else"
    with scenarios {
  with_server(() => {
    Commute { id, pat, ann, ed, .. } = open_commute()
    flo = sign_up("flo")
    expect give_home(pat, id, "c", 400).status() == 204
    for path in ["/plans/{id}/booking", "/plans/other/booking"] {
      expect flo.put(path, `{"trip":"none"}`).status() == 404
      expect flo.get(path).status() == 404 and flo.delete(path).status() == 404
    }

    expect refusal_of(book(ed, id, "none")) == (409, "not_closed")
    expect booking(ed, id) == "\{}" and ed.delete("/plans/{id}/booking").status() == 204

    _ = close(pat, id)
    expect refusal_of(book(ed, id, "none")) == (409, "not_served")
    expect refusal_of(book(ann, id, "early")) == (400, "unknown_trip")
    expect set_trips(pat, id, early_and_late).status() == 200
    for trip in ["", "early ", "x".repeat(50_000)] {
      expect refusal_of(book(ann, id, trip)) == (400, "unknown_trip")
    }

    // Pat is as near to b as to d.
    expect book(pat, id, "early").text_at("seat.stop")
      == pat.get("/plans/{id}/ride").text_at("stop")
    expect book(ann, id, "early").int_at("waiting.place") == 1
    expect pat.delete("/plans/{id}/booking").status() == 204
    expect booking(pat, id) == "\{}"
    expect ann.get("/plans/{id}/booking").text_at("seat.trip") == "early"
  })
}

test "when four riders race for two seats, two are seated and two are in line" with scenarios {
  with_server(() => {
    Commute { id, pat, ann, bo, cy, di, .. } = closed_commute()
    expect set_trips(pat, id, [("only", "08:00", 2)]).status() == 200
    riders = [ann, bo, cy, di]
    replies = simulate(only: [], () => tasks.map_index(4, i => book(riders[i], id, "only")))

    told = replies.map(reply => reply.json_at(""))
    expect told == riders.map(rider => booking(rider, id))
    expect told.count(text => text.contains("seat") and not text.contains("waiting")) == 2
    places = [`{"waiting":{"trip":"only","place":1}}`, `{"waiting":{"trip":"only","place":2}}`]
    (some(first), some(second)) =
      (told.find(places[0]), told.find(places[1])) else panic("a place in the line is missing")

    expect riders[first].delete("/plans/{id}/booking").status() == 204
    expect booking(riders[second], id) == places[0]
    expect counts(pat, id) == [(2, 1)]
  })
}

test "a booking that races with its home's withdrawal, or with fewer seats, breaks no rule"
    with scenarios {
  with_server(() => {
    Commute { id, pat, ann, bo, cy, .. } = closed_commute()
    expect set_trips(pat, id, [("only", "08:00", 2)]).status() == 200
    expect book(cy, id, "only").status() == 200
    statuses = simulate(only: [], () => tasks.map_index(4, i => match i {
      0 => book(ann, id, "only").status()
      1 => ann.delete("/plans/{id}/home").status()
      2 => book(bo, id, "only").status()
      else => set_trips(pat, id, [("only", "08:00", 1)]).status()
    }))

    expect statuses[0] is 200 | 404 and statuses[1..3] == [204, 200] and statuses[3] is 200 | 409
    expect counts(pat, id) == if statuses[3] == 200 { [(1, 1)] } else { [(2, 0)] }
    expect cy.get("/plans/{id}/booking").text_at("seat.trip") == "only"
  })
}

test "whatever fails, an acknowledged booking is kept, and a seat passes on whole or not at all"
    with scenarios {
  set_time_limit(5m)
  with_server(() => {
    Commute { id, pat, ann, bo, cy, di, .. } = closed_commute()
    expect set_trips(pat, id, one_seat_each).status() == 200
    for (rider, trip) in [(ann, "early"), (bo, "late"), (bo, "early"), (cy, "late")] {
      expect book(rider, id, trip).status() == 200
    }

    (booked, canceled) = simulate(() => (book(di, id, "late"), ann.delete("/plans/{id}/booking")))
    start([])

    (is_booked, is_canceled) = (booking(di, id) != "\{}", booking(ann, id) == "\{}")
    if booked.end is :status(200) { expect is_booked }
    if canceled.end is :status(204) { expect is_canceled }

    (bo_trip, ahead) = if is_canceled { ("early", 0) } else { ("late", 1) }
    expect bo.get("/plans/{id}/booking").text_at("seat.trip") == bo_trip
    expect booking(cy, id).contains("seat") == is_canceled
    expect counts(pat, id) == [(1, ahead), (1, ahead + if is_booked { 1 } else { 0 })]
    if is_booked {
      expect di.get("/plans/{id}/booking").int_at("waiting.place") == ahead + 1
    }
  })
}

// The counts are the same in both worlds, since Ann and Bo only change places.
test "nobody else can tell who has which seat" with scenarios {
  set_time_limit(5m)
  two_worlds.run(with_server, worlds => {
    Commute { id, pat, ann, bo, cy, .. } = closed_commute()
    expect set_trips(pat, id, early_and_late).status() == 200
    _ = worlds.secretly_either(
      owner: ann,
      outsiders: [pat, cy],
      () => {
        expect book(bo, id, "late").status() == 200
        book(ann, id, "early")
      },
      () => {
        expect book(bo, id, "early").status() == 200
        book(ann, id, "late")
      },
    )
    for outsider in [pat, cy] {
      _ = book(outsider, id, "early")
      _ = set_trips(outsider, id, early_and_late)
    }
  })
}
