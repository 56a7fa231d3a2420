// Homes that are given or changed after their plan has closed.
import tasks
import server/scenarios { Reply, kill, set_disk_fault, start, wait }
import server/two_worlds
import ./commute {
  Commute, closed_commute, early_and_late, early_from_e, one_seat_each, open_commute, ride_from_e,
}
import ./sample_plans { SentPlan, SentStreet, line_map, line_plan }
import ./steps {
  book, booking, close, closed_plan, counts, create_plan, give_home, own_views, refusal_of, ride,
  route_and_totals, set_trips, sign_up, with_key, with_server,
}

// Sends the second request while a slow disk holds up the first one's change. So the second reads
// the state from before that change, and makes its own straight after it.
fn overlap(first: concurrent fn() -> Reply, second: concurrent fn() -> Reply) -> (Reply, Reply) {
  set_disk_fault(:slow(2s))
  replies = tasks.all(first, () => {
    wait(1s)
    second()
  })

  set_disk_fault(:ok)
  replies
}

test "a home that's given after closing counts at once, and leaves the plan as it was"
    with scenarios {
  with_server(() => {
    Commute { id, pat, ann, bo, cy, di, ed } = closed_commute()
    expect set_trips(pat, id, [("early", "08:00", 3)]).status() == 200
    (fay, gus) = (sign_up("fay"), sign_up("gus"))
    (closed, cy_and_di) = (pat.get("/plans/{id}").body, own_views([cy, di], id))

    expect give_home(fay, id, "e", 30).status() == 204
    expect ride(fay, id) == ride_from_e and book(fay, id, "early").json_at("") == early_from_e
    expect pat.get("/plans/{id}").body == closed

    expect give_home(gus, id, "c", 399).status() == 204
    expect gus.get("/plans/{id}/home").json_at("")
      == `{"corner":"c","max_walk_seconds":399,"avoid_stairs":false}`
    expect ride(gus, id) == `{"served":false}`
    expect refusal_of(book(gus, id, "early")) == (409, "not_served")
    expect pat.get("/plans/{id}").body == closed

    expect give_home(ed, id, "work", 400).status() == 204
    expect ride(ed, id)
      == `{"served":true,"stop":"d","walk":{"seconds":400,"corners":["work","d"]}}`
    expect book(ed, id, "early").json_at("")
      == `{"seat":{"trip":"early","stop":"d","pickup":"07:57","leave_home":"07:50"}}`
    expect pat.get("/plans/{id}").body == closed

    expect book(ann, id, "early").json_at("")
      == `{"seat":{"trip":"early","stop":"b","pickup":"07:54","leave_home":"07:47"}}`
    expect give_home(ann, id, "e", 30).status() == 204
    expect booking(ann, id) == early_from_e and counts(pat, id) == [(3, 0)]
    expect pat.get("/plans/{id}").body == closed

    expect bo.delete("/plans/{id}/home").status() == 204
    expect give_home(bo, id, "b", 0).status() == 204
    expect ride(bo, id) == `{"served":true,"stop":"b","walk":{"seconds":0,"corners":["b"]}}`
    expect book(bo, id, "early").json_at("") == `{"waiting":{"trip":"early","place":1}}`
    expect pat.get("/plans/{id}").body == closed

    riders = [ann, bo, cy, di, ed, fay, gus]
    shown = own_views(riders, id)
    for rider in riders {
      expect refusal_of(give_home(rider, id, "z")) == (400, "unknown_corner")
    }

    expect cy.get("/plans/{id}/home").text_at("corner") == "e" and ride(cy, id) == ride_from_e
    expect own_views([cy, di], id) == cy_and_di

    kill()
    start([])
    expect own_views(riders, id) == shown and pat.get("/plans/{id}").body == closed
  })
}

test "a plan that closed with no stops takes a home, and doesn't serve it" with scenarios {
  with_server(() => {
    (pat, fay) = (sign_up("pat"), sign_up("fay"))
    id = create_plan(pat, line_plan)
    closed = close(pat, id)
    expect closed.int_at("route.stops.size") == 0
    expect give_home(fay, id, "b", 400).status() == 204
    expect ride(fay, id) == `{"served":false}` and pat.get("/plans/{id}").body == closed.body
  })
}

test "a home is refused while its plan is closing, and taken once it's closed" with scenarios {
  with_server(() => {
    Commute { id, pat, .. } = open_commute()
    fay = with_key(sign_up("fay"), "k")
    (closing, refusal) =
      overlap(() => pat.post("/plans/{id}/close", ""), () => give_home(fay, id, "e", 30))

    expect closing.status() == 202 and refusal_of(refusal) == (409, "not_open")
    expect refusal.text_at("message").contains("try again shortly")
    expect route_and_totals(closed_plan(pat, id)) == (`{"stops":["b","d"],"seconds":360}`, 4, 5)
    expect fay.get("/plans/{id}/home").status() == 404
    expect give_home(fay, id, "e", 30).status() == 204 and ride(fay, id) == ride_from_e
  })
}

test "a rider who moves keeps their seat and place only if they're still served" with scenarios {
  with_server(() => {
    Commute { id, pat, ann, bo, cy, di, .. } = closed_commute()
    expect set_trips(pat, id, one_seat_each).status() == 200
    for (rider, trip) in [(ann, "late"), (bo, "early"), (bo, "late")] {
      expect book(rider, id, trip).status() == 200
    }

    // Bo and then Di wait for Ann's seat, and Cy waits for Bo's.
    expect book(di, id, "late").int_at("waiting.place") == 2
    expect book(cy, id, "early").int_at("waiting.place") == 1
    expect give_home(bo, id, "e", 30).status() == 204
    expect bo.get("/plans/{id}/booking").text_at("seat.stop") == "d"
    expect bo.get("/plans/{id}/booking").int_at("waiting.place") == 1

    expect give_home(bo, id, "e", 29).status() == 204
    expect booking(bo, id) == "\{}" and booking(cy, id) == early_from_e
    expect booking(di, id) == `{"waiting":{"trip":"late","place":1}}`

    // Moving back restores nothing, and a rider who only waits loses that too.
    expect give_home(bo, id, "e", 30).status() == 204 and booking(bo, id) == "\{}"
    expect book(bo, id, "late").int_at("waiting.place") == 2
    expect give_home(di, id, "c", 0).status() == 204 and booking(di, id) == "\{}"
    expect counts(pat, id) == [(1, 0), (1, 1)]
  })
}

test "a rider who comes to avoid stairs keeps their seat only if the longer way is in reach"
    with scenarios {
  with_server(() => {
    var map = line_map.with_street_changed("e", "d", street => street.stairs = true)
    map.streets.push(SentStreet { from: "e", to: "d", walk_seconds: 200 })
    Commute { id, pat, cy, di, .. } = closed_commute(SentPlan { ..line_plan, map })
    expect set_trips(pat, id, one_seat_each).status() == 200
    expect book(cy, id, "early").json_at("") == early_from_e
    expect book(di, id, "early").int_at("waiting.place") == 1

    expect give_home(cy, id, "e", 200, avoid_stairs: true).status() == 204
    expect ride(cy, id) == `{"served":true,"stop":"d","walk":{"seconds":200,"corners":["e","d"]}}`
    expect booking(cy, id)
      == `{"seat":{"trip":"early","stop":"d","pickup":"07:57","leave_home":"07:53"}}`

    expect give_home(cy, id, "e", 199, avoid_stairs: true).status() == 204
    expect booking(cy, id) == "\{}"
    expect di.get("/plans/{id}/booking").text_at("seat.trip") == "early"
  })
}

test "a booking goes by a home that was changed just before it" with scenarios {
  with_server(() => {
    Commute { id, pat, ann, .. } = closed_commute()
    expect set_trips(pat, id, early_and_late).status() == 200
    limit = each(30, 29)
    (moved, booked) = overlap(() => give_home(ann, id, "e", limit), () => book(ann, id, "early"))

    expect moved.status() == 204
    if limit == 30 {
      expect booked.json_at("") == early_from_e
    } else {
      expect refusal_of(booked) == (409, "not_served") and counts(pat, id) == [(0, 0), (0, 0)]
    }
  })
}

test "a change of home goes by a booking that was made just before it" with scenarios {
  with_server(() => {
    Commute { id, pat, ann, .. } = closed_commute()
    expect set_trips(pat, id, early_and_late).status() == 200
    limit = each(30, 29)
    (booked, moved) = overlap(() => book(ann, id, "early"), () => give_home(ann, id, "e", limit))

    expect booked.text_at("seat.stop") == "b" and moved.status() == 204
    expect booking(ann, id) == if limit == 30 { early_from_e } else { "\{}" }
  })
}

test "when riders move out of reach as they book, only the served rider is left with a seat"
    with scenarios {
  with_server(() => {
    Commute { id, pat, ann, bo, cy, .. } = closed_commute()
    expect set_trips(pat, id, [("early", "08:00", 1)]).status() == 200
    expect book(bo, id, "early").status() == 200
    statuses = simulate(only: [], () => tasks.map_index(4, i => match i {
      0 => book(ann, id, "early").status()
      1 => give_home(ann, id, "c", 0).status()
      2 => give_home(bo, id, "c", 0).status()
      else => book(cy, id, "early").status()
    }))

    expect statuses[0] is 200 | 409 and statuses[1..] == [204, 204, 200]
    expect booking(cy, id) == early_from_e and counts(pat, id) == [(1, 0)]
  })
}

test "whatever fails, a move out of reach and its seat's passing on are saved together"
    with scenarios {
  set_time_limit(5m)
  with_server(() => {
    Commute { id, pat, ann, cy, .. } = closed_commute()
    expect set_trips(pat, id, [("early", "08:00", 1)]).status() == 200
    for rider in [ann, cy] { expect book(rider, id, "early").status() == 200 }

    moved = simulate(() => give_home(ann, id, "c", 0))
    start([])

    has_moved = ann.get("/plans/{id}/home").text_at("corner") == "c"
    if moved.end is :status(204) { expect has_moved }
    expect (booking(ann, id) == "\{}") == has_moved
    expect (booking(cy, id) == early_from_e) == has_moved
  })
}

// Fay gives a home only in the first world. Ann keeps her seat in both, but from another stop.
test "nobody else can tell what a late home is, or that there is one" with scenarios {
  set_time_limit(5m)
  two_worlds.run(with_server, worlds => {
    Commute { id, pat, ann, cy, .. } = closed_commute()
    fay = sign_up("fay")
    expect set_trips(pat, id, early_and_late).status() == 200
    expect book(ann, id, "early").status() == 200
    _ = worlds.secretly(owner: fay, outsiders: [pat, cy], () => give_home(fay, id, "e", 30))
    _ = worlds.secretly_either(
      owner: ann,
      outsiders: [pat, cy],
      () => give_home(ann, id, "e", 30),
      () => give_home(ann, id, "b", 0, avoid_stairs: true),
    )
    for outsider in [pat, cy] {
      _ = book(outsider, id, "early")
      _ = set_trips(outsider, id, early_and_late)
    }
  })
}

test "nobody else can tell a move out of reach from a canceled booking" with scenarios {
  set_time_limit(5m)
  two_worlds.run(with_server, worlds => {
    Commute { id, pat, ann, cy, .. } = closed_commute()
    expect set_trips(pat, id, early_and_late).status() == 200
    for rider in [ann, cy] { expect book(rider, id, "early").status() == 200 }
    _ = worlds.secretly_either(
      owner: ann,
      outsiders: [pat, cy],
      () => give_home(ann, id, "c", 0),
      () => ann.delete("/plans/{id}/booking"),
    )
    for outsider in [pat, cy] {
      _ = book(outsider, id, "early")
      _ = set_trips(outsider, id, early_and_late)
    }
  })
}
