// Plans that already have riders, with the trips and replies that several subjects' scenes use.
import server/scenarios { TestClient }
import ./sample_plans { SentPlan, line_plan }
import ./steps { add_riders, close, create_plan, give_home, route_and_totals, sign_up }

// ## In the town

// Three riders can reach oak, and three can reach elm. Only one can reach pier.
pub fn plan_with_riders(planner: TestClient) -> Text {
  id = create_plan(planner)
  corners: List<Text> = ["hill", "ramp", "oak", "mews", "mews", "elm", "quay"]
  add_riders(id, corners.map(corner => (corner, 300)))
  id
}

// ## On the line

pub data Commute {
  id: Text,
  pat: TestClient,
  ann: TestClient,
  bo: TestClient,
  cy: TestClient,
  di: TestClient,
  ed: TestClient,
}

pub fn open_commute(plan: SentPlan = line_plan) -> Commute {
  (pat, ann, bo) = (sign_up("pat"), sign_up("ann"), sign_up("bo"))
  (cy, di, ed) = (sign_up("cy"), sign_up("di"), sign_up("ed"))
  id = create_plan(pat, plan)
  homes = [(ann, "a", 400), (bo, "b", 0), (cy, "e", 30), (di, "d", 0), (ed, "work", 0)]
  for (rider, corner, limit) in homes { expect give_home(rider, id, corner, limit).status() == 204 }
  Commute { id, pat, ann, bo, cy, di, ed }
}

// Everyone but Ed is served.
pub fn closed_commute(plan: SentPlan = line_plan) -> Commute {
  commute = open_commute(plan)
  expect route_and_totals(close(commute.pat, commute.id))
    == (`{"stops":["b","d"],"seconds":360}`, 4, 5)
  commute
}

pub const early_and_late: List<(Text, Text, Int)> = [("early", "08:00", 1), ("late", "09:00", 2)]
pub const one_seat_each: List<(Text, Text, Int)> = [("early", "08:00", 1), ("late", "09:00", 1)]

pub const early_from_a =
  `{"seat":{"trip":"early","stop":"b","pickup":"07:54","leave_home":"07:47"}}`

pub const ride_from_e = `{"served":true,"stop":"d","walk":{"seconds":30,"corners":["e","d"]}}`

pub const early_from_e =
  `{"seat":{"trip":"early","stop":"d","pickup":"07:57","leave_home":"07:56"}}`
