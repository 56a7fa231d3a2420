// The stop and the walk that each rider is shown.
import server/scenarios { power_loss, start }
import server/two_worlds
import ./commute { early_and_late, plan_with_riders }
import ./steps { book, close, give_home, log_in, set_trips, sign_up, with_server }

test "each rider gets their own stop and walk once the plan is closed" with scenarios {
  with_server(() => {
    (pat, ann, bo, cy) = (sign_up("pat"), sign_up("ann"), sign_up("bo"), sign_up("cy"))
    id = plan_with_riders(pat)
    expect give_home(ann, id, "hill", 400).status() == 204
    expect give_home(bo, id, "hill", 400, avoid_stairs: true).status() == 204
    expect give_home(cy, id, "hill", 399, avoid_stairs: true).status() == 204
    expect ann.get("/plans/{id}/ride").text_at("error") == "not_closed"
    expect close(pat, id).int_at("served") == 8

    power_loss()
    start([])
    expect ann.get("/plans/{id}/ride").json_at("")
      == `{"served":true,"stop":"oak","walk":{"seconds":60,"corners":["hill","oak"]}}`
    expect bo.get("/plans/{id}/ride").json_at("walk")
      == `{"seconds":400,"corners":["hill","ramp","oak"]}`
    expect cy.get("/plans/{id}/ride").json_at("") == `{"served":false}`
    expect pat.get("/plans/{id}/ride").status() == 404
  })
}

// Ann is served in both worlds, but from another corner, by another stop and with another walk.
// She takes a seat, and another rider waits for it.
test "after closing, nobody else can tell which stop or walk is Ann's" with scenarios {
  set_time_limit(5m)
  two_worlds.run(with_server, worlds => {
    (pat, ann) = (sign_up("pat"), sign_up("ann"))
    id = plan_with_riders(pat)
    outsiders = [pat, log_in("rider0")]
    _ = worlds.secretly_either(
      owner: ann,
      outsiders,
      () => give_home(ann, id, "hill", 400, avoid_stairs: true),
      () => give_home(ann, id, "mews", 100),
    )
    expect close(pat, id).int_at("served") == 7
    for outsider in outsiders { _ = set_trips(outsider, id, early_and_late) }
    expect book(ann, id, "early").status() == 200
    for outsider in outsiders { _ = book(outsider, id, "early") }
  })
}
