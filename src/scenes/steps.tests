// The steps that several subjects' scenes share. A scene runs the real server on a simulated
// network, disk and clock.
import json { Json }
import server/scenarios { Reply, TestClient, anonymous, as_user, becomes_true }
import ../main
import ./sample_plans { SentPlan, town_plan }

// ## The server

pub fn with_server(scenario: fn()) { scenarios.run(main.main, scenario) }

pub const first_code = "first-code-0123456789"
pub const second_code = "second-code-0123456789"
pub const third_code = "third-code-0123456789"

pub fn with_two_codes(scenario: fn()) {
  codes = "{first_code}\n{second_code}\n"
  scenarios.run(
    main.main,
    settings: ["JOIN_CODES=codes.txt"],
    files: [("codes.txt", codes.bytes)],
    scenario,
  )
}

// ## Accounts

pub fn sign_up(name: Str) -> TestClient {
  as_user(name).with_login(anonymous().post("/join", "name={name}&password={name}+password", :form))
}

pub fn post_login(name: Str) -> Reply {
  anonymous().post("/login", "name={name}&password={name}+password", :form)
}

pub fn log_in(name: Str) -> TestClient { as_user(name).with_login(post_login(name)) }

pub fn join(name: Str, code: Str) -> Reply {
  body = json.object().put("name", name).put("password", "{name} password").put("code", code)
  anonymous().post("/join", body.finish())
}

pub fn with_key(client: TestClient, key: Str) -> TestClient {
  client.with_header("idempotency-key", key)
}

// ## Plans

pub fn post_plan(planner: TestClient, plan: SentPlan) -> Reply {
  planner.post("/plans", json.encode(plan))
}

// Returns the plan's id.
pub fn create_plan(planner: TestClient, plan: SentPlan = town_plan) -> Text {
  post_plan(planner, plan).text_at("id")
}

pub fn closed_plan(client: TestClient, id: Str) -> Reply {
  expect becomes_true(5m, () => client.get("/plans/{id}").text_at("status") == "closed")
  client.get("/plans/{id}")
}

pub fn close(planner: TestClient, id: Str) -> Reply {
  expect planner.post("/plans/{id}/close", "").status() == 202
  closed_plan(planner, id)
}

pub fn route_and_totals(closed: Reply) -> (Text, Int, Int) {
  (closed.json_at("route"), closed.int_at("served"), closed.int_at("riders"))
}

// ## Homes and rides

pub fn give_home(
  rider: TestClient,
  plan: Str,
  corner: Str,
  max_walk_seconds: Int = 300,
  avoid_stairs: Bool = false,
) -> Reply {
  home = json.object().put("corner", corner).put("max_walk_seconds", max_walk_seconds)
  rider.put("/plans/{plan}/home", home.put("avoid_stairs", avoid_stairs).finish())
}

// Signs up rider0, rider1 and so on, who each give one of these corners and limits.
pub fn add_riders(id: Str, homes: [(Text, Int)]) {
  for i, (corner, limit) in homes {
    expect give_home(sign_up("rider{i}"), id, corner, limit).status() == 204
  }
}

pub fn ride(rider: TestClient, id: Str) -> Text { rider.get("/plans/{id}/ride").json_at("") }

// What each rider is shown of their own home, ride and booking.
pub fn own_views(riders: [TestClient], id: Str) -> List<Text> {
  riders.flat_map(rider => {
    [rider.get("/plans/{id}/home").json_at(""), ride(rider, id), booking(rider, id)]
  })
}

// ## Timetables and bookings

pub data SentTrip is Json { name: Text, arrive: Text, seats: Int }

// Each trip is a name, a time to arrive and a number of seats. An empty `drop` isn't sent.
pub fn set_trips(
  planner: TestClient,
  id: Str,
  trips: [(Text, Text, Int)],
  drop: List<Text> = [],
) -> Reply {
  sent = trips.map(((name, arrive, seats)) => SentTrip { name, arrive, seats })
  var body = json.object().put("trips", sent)
  if not drop.is_empty() { body = body.put("drop", drop) }
  planner.put("/plans/{id}/timetable", body.finish())
}

pub fn book(rider: TestClient, id: Str, trip: Str) -> Reply {
  rider.put("/plans/{id}/booking", json.object().put("trip", trip).finish())
}

pub fn booking(rider: TestClient, id: Str) -> Text { rider.get("/plans/{id}/booking").json_at("") }

// Each trip's `booked` and `waiting`.
pub fn counts(member: TestClient, id: Str) -> List<(Int, Int)> {
  shown = member.get("/plans/{id}/timetable")
  List.filled_by(shown.int_at("trips.size"), i => {
    (shown.int_at("trips.{i}.booked"), shown.int_at("trips.{i}.waiting"))
  })
}

// ## Refusals

pub fn refusal_of(reply: Reply) -> (Int, Text) { (reply.status(), reply.text_at("error")) }
