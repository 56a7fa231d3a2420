// Sessions, and deleting an account.
import server/scenarios { becomes_true, day, set_disk_fault, stored_rows, wait }
import ./commute { Commute, closed_commute, early_from_a, one_seat_each }
import ./steps {
  book, booking, close, counts, create_plan, give_home, log_in, set_trips, sign_up, with_server,
}

test "logging out ends that session alone, and keeps its rider's booking" with scenarios {
  with_server(() => {
    Commute { id, pat, ann, .. } = closed_commute()
    expect set_trips(pat, id, one_seat_each).status() == 200
    expect book(ann, id, "early").status() == 200
    second_session = log_in("ann")

    expect ann.post("/logout", "").status() == 204
    expect ann.get("/plans/{id}/booking").status() == 401
    expect booking(second_session, id) == early_from_a
  })
}

test "someone who takes the name of a member who left gets nothing of theirs" with scenarios {
  with_server(() => {
    Commute { id, pat, ann, .. } = closed_commute()
    expect set_trips(pat, id, one_seat_each).status() == 200
    expect book(ann, id, "early").status() == 200
    expect ann.delete("/me").status() == 204

    namesake = sign_up("ann")
    for view in ["home", "ride", "booking"] {
      expect namesake.get("/plans/{id}/{view}").status() == 404
    }

    expect counts(pat, id) == [(0, 0), (0, 0)]
  })
}

test "leaving deletes a rider's homes, and a planner's plans with the homes in them"
    with scenarios {
  with_server(() => {
    (pat, ann, bo) = (sign_up("pat"), sign_up("ann"), sign_up("bo"))
    id = create_plan(pat)
    for rider in [ann, bo] { expect give_home(rider, id, "hill").status() == 204 }

    expect ann.delete("/me").status() == 204
    expect becomes_true(1m, () => stored_rows("homes").size == 1)
    expect pat.delete("/me").status() == 204
    expect becomes_true(1m, () => stored_rows("homes").is_empty())
    expect bo.get("/plans/{id}").status() == 404
  })
}

test "a rider who has left isn't counted, however soon the plan closes" with scenarios {
  with_server(() => {
    (pat, ann) = (sign_up("pat"), sign_up("ann"))
    id = create_plan(pat)
    for rider in [ann, sign_up("bo"), sign_up("cy")] {
      expect give_home(rider, id, "hill").status() == 204
    }

    // The two who are left are fewer than the plan's minimum.
    expect ann.delete("/me").status() == 204
    closed = close(pat, id)
    expect closed.int_at("riders") == 2 and closed.int_at("route.stops.size") == 0
  })
}

test "a rider's account and home are deleted together, or not at all" with scenarios {
  with_server(() => {
    (id, ann) = (create_plan(sign_up("pat")), sign_up("ann"))
    expect give_home(ann, id, "hill").status() == 204
    set_disk_fault(:full)
    expect ann.delete("/me").status() == 507
    expect ann.get("/plans/{id}/home").status() == 200

    set_disk_fault(:ok)
    wait(10s)
    expect ann.delete("/me").status() == 204
    expect stored_rows("homes").is_empty()
  })
}

test "an old session needs the password to delete the account" with scenarios {
  with_server(() => {
    ann = sign_up("ann")
    wait(day)
    expect ann.delete("/me").status() == 403
    expect ann.call("DELETE", "/me", `{"password":"another password"}`).status() == 403
    expect ann.call("DELETE", "/me", `{"password":"ann password"}`).status() == 204
  })
}
