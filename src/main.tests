// These tests run the real server on a simulated network, disk and clock.
import server/access_test { Customer }
import server/request_search
import server/scenarios { TestClient, anonymous, as_user, day, kill, start, stored_rows, wait }

fn with_server(scenario: fn()) { scenarios.run(main, scenario) }

fn sign_up(name: Str) -> TestClient {
  as_user(name).with_login(anonymous().post("/join", "name={name}&password={name}+password", :form))
}

fn log_in(name: Str) -> TestClient {
  as_user(name)
    .with_login(anonymous().post("/login", "name={name}&password={name}+password", :form))
}

const town = `{"name":"Shuttle","terms":{"max_stops":2,"max_route_minutes":10}}`

// ## Plans

test "a plan is saved once for each idempotency key, and survives a crash" with scenarios {
  with_server(() => {
    pat = sign_up("pat")
    for _ in 0..2 {
      expect pat.with_header("idempotency-key", "k").post("/plans", town).status() == 201
    }

    kill()
    start([])
    expect stored_rows("plans").size == 1
  })
}

test "a plan can't promise less privacy than two riders for each stop" with scenarios {
  with_server(() => {
    pat = sign_up("pat")
    expect pat.post("/plans", town).int_at("terms.min_riders_per_stop") == 3

    refusal = pat.post("/plans", town.replace(`"max_stops"`, `"min_riders_per_stop":1,"max_stops"`))
    expect refusal.status() == 400 and refusal.text_at("field") == "terms.min_riders_per_stop"
  })
}

// ## Accounts

test "an old session needs the password to delete the account" with scenarios {
  with_server(() => {
    ann = sign_up("ann")
    wait(day)
    expect ann.delete("/me").status() == 403
    expect ann.call("DELETE", "/me", `{"password":"ann password"}`).status() == 204
  })
}

// ## Every route

fn set_up_customer(name: Str) -> Customer {
  (owner, spare) = (sign_up(name), log_in(name))
  Customer { people: [owner], leavers: [(spare, spare.new_request("POST", "/logout", ""))] }
}

test "each route keeps customers apart" with scenarios {
  set_time_limit(5m)
  access_test.run(with_server, set_up_customer)
}

// This sends thousands of generated requests, and fails if one breaks a rule in state.stet, causes
// a panic or gets a 500.
test "no sequence of requests breaks a rule" (seed: request_search.Seed) with scenarios {
  request_search.run(with_server, seed, set_up_customer)
}
