// Proves that what others are told about a plan doesn't depend on what's in a home. Nothing calls
// this code.
import error
import server/private_rows { Private }
import ./home { Home }
import ./state { State }
import ./views { plan_view, PlanView }

type Answer = shown(PlanView) | refused(error.Error)

fn answer(state: State, plan_id: Str) -> Answer {
  :shown(plan_view(state, plan_id) catch refusal { return :refused(refusal) })
}

// Swapping any saved home for any other makes no difference to the view of any plan. So a home can
// affect a view only through the outcome that's saved at closing.
pub fn home_changes_no_view(
  edit state: State,
  viewed_plan: Str,
  plan_id: Str,
  rider: Str,
  other_home: Home,
) -> ProofOnly<Bool> fails nothing {
  claim result

  if not state.homes.has((plan_id, rider)) { return proof_only(true) }
  before = answer(state, viewed_plan)
  state.homes.put((plan_id, rider), Private(rider, other_home))
  after = answer(state, viewed_plan)
  proof_only(identical(before, after))
}
