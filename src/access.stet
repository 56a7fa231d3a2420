// Who may do what. Handlers get their rows from these functions, and don't test the caller
// themselves.
import error
import server/http { SignedIn }
import server/private_rows
import server/saved_state { Tx }
import ./home { Home, Rider }
import ./seating { Booking }
import ./state { HomeKey, Plan, State }
import ./walking { can_be_served }

// A plan's id is its invitation, so any member who has the id may read the plan.
pub fn plan(state: State, id: Str) -> Plan { error.found(state.plans.get(id)) }

pub fn own_plan(state: State, tx: Tx, id: Str) -> Plan {
  found = plan(state, id)
  if found.planner != tx.user_id {
    fail error.forbidden("only the planner can do that", code: "not_planner")
  }

  found
}

pub fn own_home(state: State, caller: SignedIn<Text>, plan_id: Str) -> Home {
  claim before private_rows.read_as(owner) { owner == caller.id }

  sealed = error.found(state.homes.get((plan_id, caller.id)))
  sealed.read(private_rows.read_as(caller.id)) else panic("a home is kept under its owner's id")
}

// The key of a rider's home, seat and wait. It fails unless they have a home in the plan.
pub fn own_key(state: State, rider: Str, plan_id: Str) -> HomeKey {
  if not state.homes.has((plan_id, rider)) { fail error.not_found() }
  (plan_id, rider)
}

// package.stet lets no other module read a booking.
pub fn own_booking(state: State, caller: SignedIn<Text>, plan_id: Str) -> Booking {
  state.seating.booking(own_key(state, caller.id, plan_id))
}

// All of a plan's homes, without their riders' ids. package.stet lets only closing.stet call this.
pub fn homes_at_closing(state: State, plan_id: Str) -> List<Rider> {
  require state.plans.get(plan_id)?.stage == :closing
  claim result == homes_in(state, plan_id)

  planner = state.plans.get(plan_id)?.planner
  state.homes.keys_in(:under(plan_id)).map(key => {
    sealed = state.homes.get(key) else panic("the key was just listed")
    home = sealed.read(private_rows.read_as(sealed.owner)) else panic("its owner can read it")
    Rider { home, is_planner: planner == key.1 }
  })
}

// ## What's in the saved homes
// Only claims can call these.

pub spec fn home_of(state: State, plan_id: Str, rider: Str) -> Home? {
  sealed = try state.homes.row((plan_id, rider))
  sealed.read(private_rows.read_as(sealed.owner))
}

pub spec fn is_served(state: State, plan_id: Str, rider: Str) -> Bool {
  state.plans.row(plan_id) is some(plan)
    and plan.stage is :closed(outcome)
    and home_of(state, plan_id, rider) is some(home)
    and can_be_served(plan.map, outcome.stops, home)
}

pub spec fn homes_in(state: State, plan_id: Str) -> [Rider] {
  state.homes.keys_in(:under(plan_id)).filter_map(((_, rider)) => {
    home = try home_of(state, plan_id, rider)
    Rider { home, is_planner: state.plans.row(plan_id)?.planner == rider }
  })
}
