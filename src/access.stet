// Who may do what. Handlers get their rows from these functions, and don't test the caller
// themselves.
import error
import ./state { Plan, State }

// A plan's id is its invitation, so any member who has the id may read the plan.
pub fn plan(state: State, id: Str) -> Plan { error.found(state.plans.get(id)) }
