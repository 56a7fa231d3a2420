// Giving, changing and withdrawing a home while its plan is open.
import server/scenarios { anonymous, checkpoint, wait }
import server/two_worlds
import ./commute { early_and_late }
import ./steps { book, create_plan, give_home, set_trips, sign_up, with_server }

test "a rider can give, change and withdraw a home, and the planner sees only a count"
    with scenarios {
  with_server(() => {
    (pat, ann) = (sign_up("pat"), sign_up("ann"))
    id = create_plan(pat)
    expect give_home(ann, id, "hill").status() == 204
    expect give_home(ann, id, "mews", 90, true).status() == 204
    expect ann.get("/plans/{id}/home").json_at("")
      == `{"corner":"mews","max_walk_seconds":90,"avoid_stairs":true}`
    expect pat.get("/plans/{id}").int_at("riders") == 1
    expect pat.get("/plans/{id}/home").status() == 404
    expect pat.delete("/plans/{id}/home").status() == 404

    expect ann.delete("/plans/{id}/home").status() == 204
    expect ann.get("/plans/{id}/home").status() == 404
    expect pat.get("/plans/{id}").int_at("riders") == 0
  })
}

test "a bad home is refused, and no corner reaches the log" with scenarios {
  with_server(() => {
    (id, ann, since) = (create_plan(sign_up("pat")), sign_up("ann"), checkpoint())
    expect give_home(ann, id, "olympus").text_at("error") == "unknown_corner"
    expect give_home(ann, id, "mews", -1).text_at("field") == "max_walk_seconds"
    expect ann.put("/plans/{id}/home", `{"corner":"mews","max_walk_seconds":5}`).status() == 400
    expect give_home(ann, "other", "mews").status() == 404
    expect give_home(ann, id, "mews").status() == 204

    wait(10s)
    expect since.was_logged("/plans/:id/home")
    for secret in ["olympus", "mews", id[..]] { expect since.places_reached(secret).is_empty() }
  })
}

// This runs in two worlds. The planner, another rider and a guest then try every route, and it
// fails if they're sent anything different.
test "nobody else can tell where Ann lives" with scenarios {
  two_worlds.run(with_server, worlds => {
    (pat, ann, bo) = (sign_up("pat"), sign_up("ann"), sign_up("bo"))
    id = create_plan(pat)
    expect give_home(bo, id, "hill").status() == 204
    _ = worlds.secretly_either(
      owner: ann,
      outsiders: [pat, bo, anonymous()],
      () => give_home(ann, id, "hill", 60),
      () => give_home(ann, id, "quay", 900, true),
    )
    for outsider in [pat, bo, anonymous()] {
      _ = set_trips(outsider, id, early_and_late)
      _ = book(outsider, id, "early")
    }
  })
}
