// Proves that what others are told doesn't depend on what's in a home. Nothing calls this code.
//
// So a home can reach them only through the outcome that's saved at closing, or by letting its
// rider book or keep a booking. Each handler reaches the State only through functions that are
// named here, so put any new logic in those.
import error
import server/http { SignedIn }
import server/private_rows { Private }
import server/saved_state { Tx }
import ./access
import ./answers { answer }
import ./bookings
import ./closing
import ./home { Home }
import ./plans
import ./ride_search { RideSearch }
import ./riders { NamedHome }
import ./state { HomeKey, Plan, State }
import ./trips { NewTimetable }
import ./views

// Puts another home in place of one that a rider has given.
pub data Swap { plan_id: Text, rider: Text, other_home: Home }

fn Swap.changes_no_answer<T: Owned>(
  self,
  edit state: State,
  reply: fn(State) -> T fails error.Error,
) -> ProofOnly<Bool> {
  if not state.homes.has((@plan_id, @rider)) { return proof_only(true) }
  before = answer(() => reply(state))
  state.homes.put((@plan_id, @rider), Private(@rider, @other_home))
  after = answer(() => reply(state))
  proof_only(identical(before, after))
}

// ## Reads
// Add a proof for each new GET route.

pub fn home_changes_no_view(edit state: State, swap: Swap, id: Str) -> ProofOnly<Bool>
    fails nothing {
  claim result

  swap.changes_no_answer(edit state, saved => views.plan_view(saved, id))
}

pub fn home_changes_no_list(edit state: State, swap: Swap, planner: Str) -> ProofOnly<Bool>
    fails nothing {
  claim result

  swap.changes_no_answer(edit state, saved => views.plan_list(saved, planner))
}

pub fn home_changes_no_map(edit state: State, swap: Swap, id: Str) -> ProofOnly<Bool>
    fails nothing {
  claim result

  swap.changes_no_answer(edit state, saved => access.plan(saved, id).map)
}

pub fn home_changes_no_other_home(
  edit state: State,
  swap: Swap,
  caller: SignedIn<Text>,
  id: Str,
) -> ProofOnly<Bool> fails nothing {
  claim result

  if caller.id == swap.rider { return proof_only(true) }
  swap.changes_no_answer(edit state, saved => riders.home_view(saved, caller, id))
}

pub fn home_changes_no_other_ride(
  edit state: State,
  swap: Swap,
  caller: SignedIn<Text>,
  id: Str,
) -> ProofOnly<Bool> fails nothing {
  claim result

  if caller.id == swap.rider { return proof_only(true) }
  swap.changes_no_answer(edit state, saved => riders.ride_view(saved, caller, id))
}

pub fn home_changes_no_timetable(edit state: State, swap: Swap, id: Str) -> ProofOnly<Bool>
    fails nothing {
  claim result

  swap.changes_no_answer(edit state, saved => trips.timetable_view(saved, id))
}

pub fn home_changes_no_other_search_to_book(
  edit state: State,
  swap: Swap,
  caller: SignedIn<Text>,
  id: Str,
  earlier: RideSearch?,
) -> ProofOnly<Bool> fails nothing {
  claim result

  if caller.id == swap.rider { return proof_only(true) }
  swap.changes_no_answer(edit state, saved => bookings.search_to_book(saved, caller, id, earlier))
}

pub fn home_changes_no_search_if_booked(
  edit state: State,
  swap: Swap,
  caller: SignedIn<Text>,
  id: Str,
  given: NamedHome,
) -> ProofOnly<Bool> fails nothing {
  claim result

  swap.changes_no_answer(edit state, saved => riders.search_if_booked(saved, caller, id, given))
}

pub fn home_changes_no_other_booking(
  edit state: State,
  swap: Swap,
  caller: SignedIn<Text>,
  id: Str,
) -> ProofOnly<Bool> fails nothing {
  claim result

  if caller.id == swap.rider { return proof_only(true) }
  swap.changes_no_answer(edit state, saved => bookings.booking_view(saved, caller, id))
}

pub fn home_changes_no_booked_view(
  edit state: State,
  swap: Swap,
  caller: SignedIn<Text>,
  id: Str,
  search: RideSearch,
) -> ProofOnly<Bool> fails nothing {
  claim result

  swap.changes_no_answer(edit state, saved => bookings.booked_view(saved, caller, id, search))
}

// ## Writes
// Add a proof for each new route that changes the State.

// The write gets the same reply or refusal with either home, and copies nothing of it to another
// row.
fn Swap.changes_no_write<T: Owned>(
  self,
  state: State,
  write: fn(edit State) -> T fails error.Error,
) -> ProofOnly<Bool> {
  key: HomeKey = (@plan_id, @rider)
  if not state.homes.has(key) { return proof_only(true) }

  var one = copy state, other = copy state

  // allow(lost-edit): these runs are only compared.
  other.homes.put(key, Private(@rider, @other_home))

  // allow(lost-edit): as above.
  first = answer(() => write(edit one))
  second = answer(() => write(edit other))
  proof_only(
    identical(first, second)
      and (every id: Text { identical(one.plans.row(id), other.plans.row(id)) })
      and (every at: HomeKey {
        at == key or identical(one.homes.row(at), other.homes.row(at))
      })
      and one.homes.has(key) == other.homes.has(key)
      and one.seating.has_same_rows(other.seating)
  )
}

pub fn home_changes_no_new_plan(state: State, swap: Swap, id: Str, plan: Plan) -> ProofOnly<Bool>
    fails nothing {
  claim result

  swap.changes_no_write(state, draft => plans.add_plan(edit draft, id, plan))
}

pub fn home_changes_no_deletion(state: State, swap: Swap, tx: Tx, id: Str) -> ProofOnly<Bool>
    fails nothing {
  claim result

  swap.changes_no_write(state, draft => plans.remove_own_plan(edit draft, tx, id))
}

pub fn home_changes_no_closing(state: State, swap: Swap, tx: Tx, id: Str) -> ProofOnly<Bool>
    fails nothing {
  claim result

  swap.changes_no_write(state, draft => closing.start_closing(edit draft, tx, id))
}

pub fn home_changes_no_new_home(
  state: State,
  swap: Swap,
  tx: Tx,
  id: Str,
  given: NamedHome,
  earlier: RideSearch?,
) -> ProofOnly<Bool> fails nothing {
  claim result

  swap.changes_no_write(state, draft => riders.save_home(edit draft, tx, id, given, earlier))
}

pub fn home_changes_no_withdrawal(state: State, swap: Swap, tx: Tx, id: Str) -> ProofOnly<Bool>
    fails nothing {
  claim result

  swap.changes_no_write(state, draft => riders.remove_home(edit draft, tx, id))
}

pub fn home_changes_no_new_timetable(
  state: State,
  swap: Swap,
  tx: Tx,
  id: Str,
  sent: NewTimetable,
) -> ProofOnly<Bool> fails nothing {
  claim result

  swap.changes_no_write(state, draft => trips.save_timetable(edit draft, tx, id, sent))
}

// Whatever a rider's stop and walk are, their booking saves the same rows.
pub fn home_changes_no_new_booking(
  state: State,
  swap: Swap,
  tx: Tx,
  id: Str,
  trip: Str,
) -> ProofOnly<Bool> fails nothing {
  claim result

  swap.changes_no_write(state, draft => bookings.save_booking(edit draft, tx, id, trip))
}

pub fn home_changes_no_cancellation(state: State, swap: Swap, tx: Tx, id: Str) -> ProofOnly<Bool>
    fails nothing {
  claim result

  swap.changes_no_write(state, draft => bookings.remove_booking(edit draft, tx, id))
}

// ## Giving a home
// The proofs above are about a home that's already saved, and these are about saving one.

pub data Giving { plan_id: Text, home: NamedHome, earlier: RideSearch? }

fn Giving.attempt(self, edit state: State, tx: Tx) {
  _ = answer(() => riders.save_home(edit state, tx, @plan_id, @home, @earlier))
}

// It reaches no plan and no other home, and does no more to the seating than canceling would.
pub fn giving_at_most_cancels(edit state: State, giving: Giving, tx: Tx) -> ProofOnly<Bool>
    fails nothing {
  claim result
  claim identical(state.plans, old state.plans)
  claim state.homes.differs_only_at(old state.homes, (giving.plan_id, tx.user_id))

  kept = copy state.seating
  var canceled = copy state.seating

  // allow(lost-edit): it's only compared.
  canceled.cancel((giving.plan_id, tx.user_id))
  giving.attempt(edit state, tx)
  proof_only(state.seating.has_same_rows(kept) or state.seating.has_same_rows(canceled))
}

pub fn late_home_changes_no_view(edit state: State, giving: Giving, tx: Tx) -> ProofOnly<Bool>
    fails nothing {
  claim result

  if state.plans.get(giving.plan_id)?.stage is not :closed(_) { return proof_only(true) }
  before = answer(() => views.plan_view(state, giving.plan_id))
  giving.attempt(edit state, tx)
  after = answer(() => views.plan_view(state, giving.plan_id))
  proof_only(identical(before, after))
}

pub fn giving_changes_no_other_ride(
  edit state: State,
  giving: Giving,
  tx: Tx,
  caller: SignedIn<Text>,
  id: Str,
) -> ProofOnly<Bool> fails nothing {
  claim result

  if caller.id == tx.user_id { return proof_only(true) }
  before = answer(() => riders.ride_view(state, caller, id))
  giving.attempt(edit state, tx)
  after = answer(() => riders.ride_view(state, caller, id))
  proof_only(identical(before, after))
}
