// What the planner, and anyone else who has a plan's id, is told about it.
import json { Json }
import ./access
import ./placement { Outcome }
import ./state { Plan, State }
import ./street_map { StreetMap }
import ./terms { Terms }

pub type Status = open | closing | closed

// The stops are in the order in which the shuttle calls at them.
pub data RouteView { stops: List<Text>, seconds: Int }

// `route`, `served` and `unserved` are there once the plan is closed.
pub data PlanView is Json {
  id: Text,
  name: Text,
  terms: Terms,
  status: Status,
  riders: Int,
  route: RouteView? = none,
  served: Int? = none,
  unserved: Int? = none,
}

pub fn plan_view(state: State, id: Str) -> PlanView {
  claim succeeds == state.plans.has(id)
  claim if state.plans.row(id) is some(plan) and plan.stage is :closed(outcome) {
    succeeds and result.reports(plan.map, outcome)
  }

  describe(id, access.plan(state, id), riders: state.homes.count_under(id))
}

pub data PlanList is Json { plans: List<PlanView> }

pub fn plan_list(state: State, planner: Str) -> PlanList {
  rows = state.plans.all_with_key(it => it.planner, planner).to_list()
  PlanList { plans: rows.map(((id, plan)) => describe(id, plan, state.homes.count_under(id))) }
}

fn describe(id: Str, plan: Plan, riders: Int) -> PlanView {
  view = PlanView { id, name: plan.name, terms: plan.terms, status: :open, riders }
  match plan.stage {
    :open => view
    :closing => PlanView { ..view, status: :closing }

    // These totals stay as they were at closing. If they fell when someone withdrew, they'd show
    // whether that person was served.
    :closed(outcome) => PlanView {
      ..view,
      status: :closed,
      riders: outcome.riders,
      route: RouteView {
        stops: outcome.stops.map(stop => plan.map.corners[stop]),
        seconds: outcome.route_seconds,
      },
      served: outcome.served,
      unserved: outcome.riders - outcome.served,
    }
  }
}

// The view names the outcome's stops in their order, and has its time and its totals.
spec fn PlanView.reports(self, map: StreetMap, outcome: Outcome) -> Bool {
  @route is some(route)
    and route.stops.size == outcome.stops.size
    and (every i, stop in outcome.stops { map.corners.get(stop) == route.stops[i] })
    and route.seconds == outcome.route_seconds
    and @riders == outcome.riders
    and @served is some(served)
    and @unserved is some(unserved)
    and served == outcome.served
    and served + unserved == @riders
}
