// The routes that create, show and delete plans.
import codec
import error
import json { Json }
import settings
import server/http { Created, Reply, Request, Response, SignedIn }
import server/saved_state { Tx }
import server/verbs { Verbs }
import ./access
import ./answers { answer }
import ./approved_maps { Approval }
import ./named_map { NamedMap }
import ./state { database, Plan, PlanName, State }
import ./terms { Terms }
import ./views { plan_list, plan_view, PlanList, PlanView }

pub fn add_routes(edit router: http.Router<Text>) {
  router.read("GET /plans", list)
  router.read("GET /plans/:id", show)
  router.write("DELETE /plans/:id", delete)

  // The largest map is 15 MB of compact JSON. It's 42 MB if it's indented, and its names aren't
  // ASCII and are escaped.
  router.with(http.Options { max_body: 45_000_000, cpu: 2s }, group => {
    group.write("POST /plans", create)
    group.read("GET /plans/:id/map", show_map)
  })
}

fn list(caller: SignedIn<Text>, request: Request) -> PlanList {
  database.read(request, state => plan_list(state, caller.id))
}

fn show(_: SignedIn<Text>, id: Str) -> PlanView { plan_view(database.state(), id) }

fn show_map(_: SignedIn<Text>, request: Request, id: Str) -> Response {
  map = access.plan(database.state(), id).map
  request.compute(() => http.json_of(200, NamedMap.of(map)))
}

data NewPlan is Json { name: PlanName, terms: Terms, map: NamedMap }

fn create(caller: SignedIn<Text>, request: Request, new: NewPlan) -> Response {
  map = request.compute(() => answer(() => Frozen.of(new.map.checked())))

  // The id is also the riders' invitation, so it mustn't be guessable.
  id = codec.hex(Random.bytes(16))
  database.write(request, caller, (state, tx) => {
    plan = Plan { planner: tx.user_id, name: new.name, terms: new.terms, map: map.or_refuse() }
    if not settings.Given<Approval>.get().allows(plan.map) {
      fail error.forbidden(
        "whoever runs the server hasn't approved this map",
        code: "map_not_approved",
      )
    }

    Created(add_plan(edit state, id, plan)).respond()
  })
}

pub fn add_plan(edit state: State, id: Str, take plan: Plan) -> PlanView {
  state.plans.insert(id, plan)
  plan_view(state, id)
}

fn delete(caller: SignedIn<Text>, request: Request, id: Str) -> Response {
  database.write(request, caller, (state, tx) => remove_own_plan(edit state, tx, id))
}

pub fn remove_own_plan(edit state: State, tx: Tx, id: Str) -> Response {
  _ = access.own_plan(state, tx, id)
  state.remove_plan(id)
  http.empty(204)
}
