// Creating, reading and deleting plans.
import tasks
import server/scenarios { anonymous, becomes_true, stored_rows, wait }
import ./commute { Commute, closed_commute, early_and_late }
import ./sample_plans { SentPlan, SentTerms, line_map, line_terms, town_map, town_plan }
import ./steps {
  add_riders, book, close, create_plan, give_home, post_plan, refusal_of, route_and_totals,
  set_trips, sign_up, with_server,
}

test "a plan can't promise less privacy than two riders for each stop" with scenarios {
  with_server(() => {
    pat = sign_up("pat")
    expect post_plan(pat, town_plan).int_at("terms.min_riders_per_stop") == 3

    terms = SentTerms { ..town_plan.terms, min_riders_per_stop: 1 }
    refusal = post_plan(pat, SentPlan { terms, map: town_map })
    expect refusal.status() == 400 and refusal.text_at("field") == "terms.min_riders_per_stop"
  })
}

test "whoever has a plan's id can read its terms and map, but only its planner lists it"
    with scenarios {
  with_server(() => {
    (pat, ann) = (sign_up("pat"), sign_up("ann"))
    id = create_plan(pat)
    expect ann.get("/plans/{id}").int_at("terms.max_stops") == 2
    expect ann.get("/plans/{id}/map").text_at("streets.3.from") == "hill"
    expect ann.get("/plans").int_at("plans.size") == 0
    expect ann.get("/plans/other").status() == 404
    expect anonymous().get("/plans/{id}").status() == 401
  })
}

test "a bad map is refused with the reason" with scenarios {
  with_server(() => {
    pat = sign_up("pat")
    (stop, reason) = each(
      ("mars", "possible_stops[2] isn't the end of any street"),
      ("hill", "no road leads from possible_stops[2] to the workplace"),
    )

    map = town_map.with_stops(["oak", "elm", stop])
    refusal = post_plan(pat, SentPlan { ..town_plan, map })
    expect refusal.status() == 400 and refusal.text_at("message") == reason
  })
}

test "the workplace can't take the only stop from riders who need one" with scenarios {
  with_server(() => {
    pat = sign_up("pat")
    terms = SentTerms { ..line_terms, max_stops: 1, seconds_per_stop: 0 }
    map = line_map.with_stops(["a", "b", "c", "d", "work"])
    refusal = post_plan(pat, SentPlan { terms, map })
    expect refusal_of(refusal) == (400, "bad_map")
    expect refusal.text_at("message") == "possible_stops[4] is the workplace"

    id = create_plan(pat, SentPlan { terms, map: line_map })
    add_riders(id, [("work", 0), ("work", 0), ("work", 0), ("b", 0), ("b", 0)])
    expect route_and_totals(close(pat, id)) == (`{"stops":["b"],"seconds":300}`, 2, 5)
  })
}

test "only the planner can delete a plan, even as it closes, and its homes go too" with scenarios {
  with_server(() => {
    (pat, ann) = (sign_up("pat"), sign_up("ann"))
    id = create_plan(pat)
    expect give_home(ann, id, "hill").status() == 204
    expect ann.delete("/plans/{id}").status() == 403

    statuses = simulate(only: [], () => tasks.map_index(2, i => {
      if i == 0 {
        pat.post("/plans/{id}/close", "").status()
      } else {
        pat.delete("/plans/{id}").status()
      }
    }))

    expect statuses == [202, 204] or statuses == [404, 204]
    wait(10s)
    expect stored_rows("plans").is_empty() and stored_rows("homes").is_empty()
  })
}

test "deleting a plan, or its planner's account, deletes its timetable and bookings"
    with scenarios {
  with_server(() => {
    Commute { id, pat, ann, bo, .. } = closed_commute()
    expect set_trips(pat, id, early_and_late).status() == 200
    for rider in [ann, bo] { expect book(rider, id, "early").status() == 200 }
    tables = ["seating.timetables", "seating.seats", "seating.waits"]
    expect tables.all(name => stored_rows(name).size == 1)

    expect pat.delete(each("/plans/{id}", "/me")).status() == 204
    expect becomes_true(1m, () => tables.all(name => stored_rows(name).is_empty()))
    expect ann.get("/plans/{id}/booking").status() == 404
  })
}
