// Closing a plan, and which homes its route and totals are worked out from.
import tasks
import server/scenarios { power_loss, start, wait }
import ./commute { plan_with_riders }
import ./sample_plans { SentPlan, SentStreet, SentTerms, town_map }
import ./steps {
  add_riders, close, closed_plan, create_plan, give_home, log_in, sign_up, with_server,
}

test "closing shows the planner a route and totals, and nothing else" with scenarios {
  with_server(() => {
    pat = sign_up("pat")
    id = plan_with_riders(pat)
    expect close(pat, id).json_at("").replace(id, "ID")
      == `{"id":"ID","name":"Shuttle","terms":{"max_stops":2,"max_route_minutes":10,`
        + `"seconds_per_stop":0,"min_riders_per_stop":3},"status":"closed","riders":7,`
        + `"route":{"stops":["oak","elm"],"seconds":240},"served":6,"unserved":1}`
  })
}

test "the reply to a closing, and the planner's list, hold only the plan's view" with scenarios {
  with_server(() => {
    pat = sign_up("pat")
    id = plan_with_riders(pat)
    open = pat.get("/plans/{id}").json_at("")
    expect pat.get("/plans").json_at("plans") == "[{open}]"
    expect pat.post("/plans/{id}/close", "").json_at("") == open.replace(`"open"`, `"closing"`)

    closed = closed_plan(pat, id).json_at("")
    expect pat.get("/plans").json_at("plans") == "[{closed}]"
  })
}

test "a plan is placed from its own homes as they stand at closing" with scenarios {
  with_server(() => {
    pat = sign_up("pat")
    (id, other) = (plan_with_riders(pat), create_plan(pat))
    for i in 0..3 {
      expect give_home(log_in("rider{i}"), other, "quay").status() == 204
    }

    // This leaves oak with two riders, and gives pier two.
    expect log_in("rider0").delete("/plans/{id}/home").status() == 204
    expect give_home(pat, id, "quay").status() == 204
    expect close(pat, id).json_at("route") == `{"stops":["elm"],"seconds":120}`
    expect close(pat, other).json_at("route") == `{"stops":["pier"],"seconds":300}`
  })
}

// With the road from elm to oak one way, the shuttle can leave oak only by the slow road to work.
test "one-way streets and waits count toward the route's minutes" with scenarios {
  with_server(() => {
    pat = sign_up("pat")
    minutes = each(8, 7)
    terms = SentTerms { max_stops: 2, max_route_minutes: minutes, seconds_per_stop: 30 }
    var map = town_map.with_street_changed("oak", "elm", street => {
      street = SentStreet { ..street, from: "elm", to: "oak", one_way: true }
    })

    map.streets.insert(0, SentStreet { from: "oak", to: "work", drive_seconds: 300 })
    id = create_plan(pat, SentPlan { terms, map })
    add_riders(id, List.filled(3, (Text("oak"), 300)) + List.filled(3, (Text("elm"), 300)))
    expect close(pat, id).json_at("route")
      == if minutes == 8 {
        `{"stops":["elm","oak"],"seconds":480}`
      } else {
        `{"stops":["elm"],"seconds":150}`
      }
  })
}

test "only the planner closes a plan, and after that nothing changes its outcome" with scenarios {
  with_server(() => {
    pat = sign_up("pat")
    id = plan_with_riders(pat)
    ann = log_in("rider0")
    expect ann.post("/plans/{id}/close", "").status() == 403
    outcome = close(pat, id).json_at("")

    expect pat.post("/plans/{id}/close", "").status() == 409
    expect give_home(each(pat, ann), id, "quay").status() == 204
    expect pat.get("/plans/{id}").json_at("") == outcome
    expect ann.delete("/plans/{id}/home").status() == 204
    expect pat.get("/plans/{id}").json_at("") == outcome
  })
}

test "when homes and two closings race, exactly the homes in time are counted" with scenarios {
  with_server(() => {
    pat = sign_up("pat")
    (id, riders) = (create_plan(pat), [sign_up("ann"), sign_up("bo"), sign_up("cy")])
    replies = simulate(only: [], () => tasks.map_index(5, i => {
      if i < 3 { give_home(riders[i], id, "hill") } else { pat.post("/plans/{id}/close", "") }
    }))

    statuses = replies.map(reply => reply.status())
    expect statuses[..3].all(status => status == 204 or status == 409)
    expect statuses[3..].sorted() == [202, 409]
    for i, rider in riders {
      expect rider.get("/plans/{id}/home").status() == if statuses[i] == 204 { 200 } else { 404 }
    }

    // The closing's reply counts the homes that came before it. The others are late or refused.
    closing = replies[if statuses[3] == 202 { 3 } else { 4 }]
    expect closing.int_at("riders") <= statuses.count(status => status == 204)
    expect closed_plan(pat, id).int_at("riders") == closing.int_at("riders")
  })
}

type Rider = ann | bo | cy | di
type Action = move(Rider, is_near_oak: Bool) | withdraw(Rider) | leave(Rider) | crash
type Actions = List<Action> where it.size <= 8

// Nothing waits between the steps, so a change that's left to the background comes too late.
test "a closing counts exactly the homes that riders were last told they have" (actions: Actions)
    with scenarios {
  with_server(() => {
    pat = sign_up("pat")
    id = create_plan(pat)
    clients = Rider.all.map(rider => sign_up(rider.name))
    for client in clients { expect give_home(client, id, "hill").status() == 204 }

    var homes = Map.of(Rider.all, rider => (rider, true)), gone = Set<Rider>()
    for action in actions {
      match action {
        :move(rider, is_near_oak) => {
          status =
            give_home(clients[Int(rider)], id, if is_near_oak { "hill" } else { "work" }).status()
          expect status == if gone.has(rider) { 401 } else { 204 }
          if status == 204 { homes[rider] = is_near_oak }
        }
        :withdraw(rider) => {
          status = clients[Int(rider)].delete("/plans/{id}/home").status()
          had_home = homes.swap_remove(rider) is not none
          expect status == if gone.has(rider) { 401 } else if had_home { 204 } else { 404 }
        }
        :leave(rider) => {
          status = clients[Int(rider)].delete("/me").status()
          expect status == if gone.add(rider) { 204 } else { 401 }
          _ = homes.swap_remove(rider)
        }
        :crash => {
          power_loss()
          start([])
        }
      }
    }

    (closed, near_oak) = (close(pat, id), homes.count((_, is_near_oak) => is_near_oak))
    expect closed.int_at("riders") == homes.size
    expect closed.int_at("served") == if near_oak >= 3 { near_oak } else { 0 }
  })
}

// This runs many times, each with a different crash, power loss or disk fault.
test "whatever fails, an acknowledged home is counted and a closing is finished" with scenarios {
  set_time_limit(5m)
  with_server(() => {
    (pat, ann) = (sign_up("pat"), sign_up("ann"))
    id = create_plan(pat)
    for name in ["bo", "cy"] { expect give_home(sign_up(name), id, "hill").status() == 204 }
    (given, closing) = simulate(() => {
      replies = [give_home(ann, id, "hill"), pat.post("/plans/{id}/close", "")]
      wait(2s)
      (replies[0], replies[1])
    })

    // A planner who wasn't told that it's closing asks again.
    if closing.end is not :status(202) { _ = pat.post("/plans/{id}/close", "") }

    has_home = ann.get("/plans/{id}/home").status() == 200
    if given.end is :status(204) { expect has_home }
    expect closed_plan(pat, id).int_at("served") == if has_home { 3 } else { 0 }
  })
}
