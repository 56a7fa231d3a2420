// What the planner, and anyone else who has a plan's id, is told about it.
import json { Json }
import ./access
import ./state { Plan, State }
import ./terms { Terms }

pub type Status = open | closing | closed

// The stops are in the order in which the shuttle calls at them.
pub data RouteView { stops: List<Text>, seconds: Int }

// `route`, `served` and `unserved` are there once the plan is closed.
pub data PlanView is Json {
  id: Text,
  name: Text,
  terms: Terms,
  status: Status,
  riders: Int,
  route: RouteView? = none,
  served: Int? = none,
  unserved: Int? = none,
}

pub fn plan_view(state: State, id: Str) -> PlanView {
  describe(id, access.plan(state, id), riders: state.homes.count_under(id))
}

fn describe(id: Str, plan: Plan, riders: Int) -> PlanView {
  view = PlanView { id, name: plan.name, terms: plan.terms, status: :open, riders }
  match plan.stage {
    :open => view
    :closing => PlanView { ..view, status: :closing }

    // These totals stay as they were at closing. If they fell when someone withdrew, they'd show
    // whether that person was served.
    :closed(outcome) => PlanView {
      ..view,
      status: :closed,
      riders: outcome.riders,
      route: RouteView {
        stops: outcome.stops.map(stop => plan.map.corners[stop]),
        seconds: outcome.route_seconds,
      },
      served: outcome.served,
      unserved: outcome.riders - outcome.served,
    }
  }
}
