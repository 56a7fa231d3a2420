// These tests run the real server on a simulated network, disk and clock.
import server/access_test { Customer }
import server/request_search
import server/scenarios { TestClient, anonymous, as_user, day, kill, start, wait }
import ./samples { town_json }

fn with_server(scenario: fn()) { scenarios.run(main, scenario) }

fn sign_up(name: Str) -> TestClient {
  as_user(name).with_login(anonymous().post("/join", "name={name}&password={name}+password", :form))
}

fn log_in(name: Str) -> TestClient {
  as_user(name)
    .with_login(anonymous().post("/login", "name={name}&password={name}+password", :form))
}

const town =
  `{"name":"Shuttle","terms":{"max_stops":2,"max_route_minutes":10},"map":` + town_json + "}"

// ## Plans

test "a plan is saved once for each idempotency key, and survives a crash" with scenarios {
  with_server(() => {
    pat = sign_up("pat")
    for _ in 0..2 {
      expect pat.with_header("idempotency-key", "k").post("/plans", town).status() == 201
    }

    kill()
    start([])
    expect pat.get("/plans").int_at("plans.size") == 1
  })
}

test "a plan can't promise less privacy than two riders for each stop" with scenarios {
  with_server(() => {
    pat = sign_up("pat")
    expect pat.post("/plans", town).int_at("terms.min_riders_per_stop") == 3

    refusal = pat.post("/plans", town.replace(`"max_stops"`, `"min_riders_per_stop":1,"max_stops"`))
    expect refusal.status() == 400 and refusal.text_at("field") == "terms.min_riders_per_stop"
  })
}

test "whoever has a plan's id can read its terms and map, but only its planner lists it"
    with scenarios {
  with_server(() => {
    (pat, ann) = (sign_up("pat"), sign_up("ann"))
    id = pat.post("/plans", town).text_at("id")
    expect ann.get("/plans/{id}").int_at("terms.max_stops") == 2
    expect ann.get("/plans/{id}/map").text_at("streets.3.from") == "hill"
    expect ann.get("/plans").int_at("plans.size") == 0
    expect ann.get("/plans/other").status() == 404
    expect anonymous().get("/plans/{id}").status() == 401
  })
}

test "a bad map is refused with the reason" with scenarios {
  with_server(() => {
    refusal = sign_up("pat").post("/plans", town.replace(`"pier"]`, `"mars"]`))
    expect refusal.status() == 400
    expect refusal.text_at("message") == "possible_stops[2] isn't the end of any street"
  })
}

// ## Accounts

test "an old session needs the password to delete the account" with scenarios {
  with_server(() => {
    ann = sign_up("ann")
    wait(day)
    expect ann.delete("/me").status() == 403
    expect ann.call("DELETE", "/me", `{"password":"ann password"}`).status() == 204
  })
}

// ## Every route

fn set_up_customer(name: Str) -> Customer {
  (owner, spare) = (sign_up(name), log_in(name))
  expect owner.post("/plans", town.replace("Shuttle", "{name} shuttle")).status() == 201
  Customer { people: [owner], leavers: [(spare, spare.new_request("POST", "/logout", ""))] }
}

test "each route keeps customers apart" with scenarios {
  set_time_limit(5m)
  access_test.run(with_server, set_up_customer, [
    // A plan's id is an invitation, which works for whoever has it.
    :shared_input("GET /plans/:id", "id"),
    :shared_input("GET /plans/:id/map", "id"),
  ])
}

// This sends thousands of generated requests, and fails if one breaks a rule in state.stet, causes
// a panic or gets a 500.
test "no sequence of requests breaks a rule" (seed: request_search.Seed) with scenarios {
  request_search.run(with_server, seed, set_up_customer)
}
