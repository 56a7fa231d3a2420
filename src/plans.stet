// The routes that create and show plans.
import codec
import json { Json }
import server/http { Created, Reply, Request, Response, SignedIn }
import server/verbs { Verbs }
import ./state { database, Plan, PlanName }
import ./terms { Terms }

pub fn add_routes(edit router: http.Router<Text>) { router.write("POST /plans", create) }

data NewPlan is Json { name: PlanName, terms: Terms }
data PlanView is Json { id: Text, name: Text, terms: Terms }

fn create(caller: SignedIn<Text>, request: Request, new: NewPlan) -> Response {
  // The id is also the riders' invitation, so it mustn't be guessable.
  id = codec.hex(Random.bytes(16))
  database.write(request, caller, (state, tx) => {
    state.plans.insert(id, Plan { planner: tx.user_id, name: new.name, terms: new.terms })
    Created(PlanView { id, name: new.name, terms: new.terms }).respond()
  })
}
