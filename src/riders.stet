// The routes for a rider's own home.
import error
import json { Json }
import server/http { Request, Response, SignedIn }
import server/private_rows { Private }
import server/verbs { Verbs }
import ./access
import ./home { Home, WalkLimit }
import ./state { database }
import ./street_map { CornerName }

// No path names a rider, so there's no way to ask about anyone but yourself.
pub fn add_routes(edit router: http.Router<Text>) {
  router.write("PUT /plans/:id/home", give_home)
  router.read("GET /plans/:id/home", show_home)
  router.write("DELETE /plans/:id/home", withdraw_home)
}

// `avoid_stairs` has no default, since a wrong guess could send someone up a flight of stairs.
data NamedHome is Json { corner: CornerName, max_walk_seconds: WalkLimit, avoid_stairs: Bool }

fn give_home(caller: SignedIn<Text>, request: Request, id: Str, given: NamedHome) -> Response {
  database.write(request, caller, (state, tx) => {
    plan = access.plan(state, id)
    plan.check_open()
    corner = plan.map.corners.find(given.corner)
      else fail error.bad_request("that corner isn't on the map", code: "unknown_corner")

    NamedHome { max_walk_seconds, avoid_stairs, .. } = given
    home = Home { corner, max_walk_seconds, avoid_stairs }
    state.homes.put((id, tx.user_id), Private(tx.user_id, home))
    http.empty(204)
  })
}

fn show_home(caller: SignedIn<Text>, id: Str) -> NamedHome {
  state = database.state()
  Home { corner, max_walk_seconds, avoid_stairs } = access.own_home(state, caller, id)
  NamedHome { corner: access.plan(state, id).map.corners[corner], max_walk_seconds, avoid_stairs }
}

fn withdraw_home(caller: SignedIn<Text>, request: Request, id: Str) -> Response {
  database.write(request, caller, (state, tx) => {
    if not state.homes.has((id, tx.user_id)) { fail error.not_found() }
    state.homes.remove((id, tx.user_id))
    http.empty(204)
  })
}
