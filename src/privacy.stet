// Proves that what others are told doesn't depend on what's in a home. Nothing calls this code.
//
// So a home can reach them only through the outcome that's saved at closing. Each handler only
// passes its inputs to a function that's named here, so put any new logic in those.
import error
import server/http { SignedIn }
import server/private_rows { Private }
import ./access
import ./home { Home }
import ./riders { NamedHome, Ride }
import ./state { Plan, State }
import ./views { PlanList, PlanView }

type Answer<T> = replied(T) | refused(error.Error)

fn answer<T: Owned>(reply: fn() -> T fails error.Error) -> Answer<T> {
  :replied(reply() catch refusal { return :refused(refusal) })
}

// Puts another home in place of one that a rider has given.
pub data Swap { plan_id: Text, rider: Text, other_home: Home }

fn Swap.changes_no_answer<T: Owned>(
  self,
  edit state: State,
  reply: fn(State) -> T fails error.Error,
) -> ProofOnly<Bool> {
  if not state.homes.has((@plan_id, @rider)) { return proof_only(true) }
  before = answer(() => reply(state))
  state.homes.put((@plan_id, @rider), Private(@rider, @other_home))
  after = answer(() => reply(state))
  proof_only(identical(before, after))
}

// ## Reads
// Add a proof for each new GET route.

pub fn home_changes_no_view(edit state: State, swap: Swap, id: Str) -> ProofOnly<Bool>
    fails nothing {
  claim result

  swap.changes_no_answer(edit state, saved => views.plan_view(saved, id))
}

pub fn home_changes_no_list(edit state: State, swap: Swap, planner: Str) -> ProofOnly<Bool>
    fails nothing {
  claim result

  swap.changes_no_answer(edit state, saved => views.plan_list(saved, planner))
}

pub fn home_changes_no_map(edit state: State, swap: Swap, id: Str) -> ProofOnly<Bool>
    fails nothing {
  claim result

  swap.changes_no_answer(edit state, saved => access.plan(saved, id).map)
}

pub fn home_changes_no_other_home(
  edit state: State,
  swap: Swap,
  caller: SignedIn<Text>,
  id: Str,
) -> ProofOnly<Bool> fails nothing {
  claim result

  if caller.id == swap.rider { return proof_only(true) }
  swap.changes_no_answer(edit state, saved => riders.home_view(saved, caller, id))
}

pub fn home_changes_no_other_ride(
  edit state: State,
  swap: Swap,
  caller: SignedIn<Text>,
  id: Str,
) -> ProofOnly<Bool> fails nothing {
  claim result

  if caller.id == swap.rider { return proof_only(true) }
  swap.changes_no_answer(edit state, saved => riders.ride_view(saved, caller, id))
}
