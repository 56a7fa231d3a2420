// Closing a plan. The request only marks it as `closing`. Placing the stops can take seconds, so
// that is a job, which is saved in the same change and so survives a restart.
import cores
import error
import tasks
import server/http { Request, Response, SignedIn }
import server/jobs
import server/saved_state { Tx }
import server/verbs { Verbs }
import ./access
import ./placement { Outcome, place_stops }
import ./state { database, State }
import ./views { plan_view, PlanView }

// Each job holds a plan's id, and belongs to its planner.
data Placements {}
Placements is jobs.Queue { name = "placements" }

pub fn add_routes(edit router: http.Router<Text>) {
  router.write("POST /plans/:id/close", close)

  options = jobs.Options {
    max_concurrent: 2,
    max_concurrent_per_owner: 1,
    try_timeout: 15m,
    limits: tasks.Limits { cpu: :total(10m) },
  }

  router.background(() => Placements {}.run(database, :exact, place, save, options))
}

fn close(caller: SignedIn<Text>, request: Request, id: Str) -> Response {
  database.write(request, caller, (state, tx) => {
    view = start_closing(edit state, tx, id)
    Placements {}.add(edit tx, tx.user_id, id)
    http.json_of(202, view)
  })
}

pub fn start_closing(edit state: State, tx: Tx, id: Str) -> PlanView {
  claim succeeds
    == ((old state).plans.row(id) is some(plan)
      and plan.planner == tx.user_id
      and plan.stage is :open)
  claim if succeeds { state.plans.row(id)?.stage == :closing }

  var plan = access.own_plan(state, tx, id)
  plan.check_open()
  plan.stage = :closing
  state.plans.put(id, plan)
  plan_view(state, id)
}

fn place(job: jobs.Job<Text>) -> Outcome? { outcome_for(database.state(), job.value) }

// Returns none if the plan has been deleted.
fn outcome_for(state: State, id: Str) -> Outcome? {
  claim if succeeds {
    match (state.plans.row(id), result) {
      (some(plan), some(outcome)) =>
        outcome.is_right_for(plan.map, plan.terms, access.homes_in(state, id))
      (none, none) => true
      _ => false
    }
  }

  plan = try state.plans.get(id)
  riders = access.homes_at_closing(state, id)
  outcome = cores.compute(() => place_stops(plan.map, plan.terms, riders))
    else fail error.unavailable("placing the stops was interrupted")

  some(outcome)
}

fn save(edit state: State, edit _tx: Tx, id: Text, outcome: Outcome?) {
  claim state.plans.differs_only_at(old state.plans, id)
  claim if outcome is some(placed) and state.plans.row(id) is some(plan) {
    plan.stage is :closed(saved) and saved == placed
  }

  placed = outcome else return
  var plan = state.plans.get(id) else return  // It was deleted while its stops were being placed.
  if plan.stage is not :closing { panic("only a plan that's closing has a job") }

  // allow(slow-guard): a route has only a few stops to check.
  plan.stage = :closed(placed)
  state.plans.put(id, plan)
}
