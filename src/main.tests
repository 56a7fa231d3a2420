// These tests try every route of the real server, on a simulated network, disk and clock. Each
// subject's own scenes are in scenes/.
import server/access_test { Customer }
import server/request_search
import server/scenarios
import ./scenes/sample_plans { SentPlan, SentStreet, SentTerms, town_map, town_plan }
import ./scenes/steps {
  book, close, create_plan, give_home, log_in, set_trips, sign_up, with_server,
}

fn set_up_customer(name: Str) -> Customer {
  (owner, spare) = (sign_up(name), log_in(name))

  // The searches try only the fields that they've seen, so this sends the optional ones too.
  var plan = SentPlan {
    name: "{name} shuttle",
    terms: SentTerms { ..town_plan.terms, seconds_per_stop: 30, min_riders_per_stop: 2 },
    map: town_map,
  }

  for edit road in plan.map.streets[..2] {
    road = SentStreet { ..road, stairs: false, one_way: true }
  }

  // One plan stays open, and the other is closed.
  ids = List.filled_by(2, _ => create_plan(owner, plan))
  for id in ids { expect give_home(owner, id, "hill").status() == 204 }
  for i in 0..2 {
    expect give_home(sign_up("{name}{i}"), ids[1], "hill").status() == 204
  }

  _ = close(owner, ids[1])
  expect set_trips(owner, ids[1], [("{name} trip", "08:00", 1)]).status() == 200
  expect owner.get("/plans/{ids[1]}/timetable").status() == 200
  for rider in [owner, log_in("{name}0")] {
    expect book(rider, ids[1], "{name} trip").status() == 200
  }

  expect owner.get("/plans/{ids[1]}/booking").status() == 200
  expect owner.get("/plans/{ids[1]}/ride").status() == 200
  Customer { people: [owner], leavers: [(spare, spare.new_request("POST", "/logout", ""))] }
}

test "each route keeps customers apart" with scenarios {
  set_time_limit(5m)
  access_test.run(with_server, set_up_customer, [
    // A plan's id is an invitation, which works for whoever has it.
    :shared_input("GET /plans/:id", "id"),
    :shared_input("GET /plans/:id/map", "id"),
    :shared_input("GET /plans/:id/timetable", "id"),
    :shared_input("PUT /plans/:id/home", "id"),
  ])
}

// This sends thousands of generated requests, and fails if one breaks a rule of the State, causes
// a panic or gets a 500.
test "no sequence of requests breaks a rule" (seed: request_search.Seed) with scenarios {
  request_search.run(with_server, seed, set_up_customer)
}
