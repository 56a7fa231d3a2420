# Notes

## Open questions about the spec
- **May a stop be placed for a single rider?** Such a stop would show the planner roughly where that
  rider lives, and with a short walking limit, exactly where. So privacy wins over serving more
  people: a stop has to be within reach of at least `min_riders_per_stop` riders. That's 3 unless
  the planner sets it, it's never below 2, and riders can read it before they give their home.
- **Who counts as a commuter?** The spec has no staff list, so anyone with an account and the plan's
  id may give a home. A planner who makes up riders can get round the minimum above, and learn from
  the totals whether a real rider can reach a stop. Preventing that takes accounts that someone other
  than the planner vouches for, such as a company sign-in.
- **What do a route's minutes measure?** The spec's map has only walking times, and a shuttle doesn't
  walk. So streets have driving times too, and a route is one trip from its first stop to the
  workplace, including a wait at each stop.

## Rules that must always hold
1. Nobody else is shown my home corner, my limits or my walk. The planner sees only totals.
2. I count as served only if I can walk to a chosen stop within my own limit, with no stairs if I
   said that I must avoid them.
3. The route never takes more minutes, or has more stops, than the planner allowed.
4. No stop is placed where fewer riders can reach it than the plan's minimum.
5. The map and the terms that I gave my home under never change, and a plan closes only once, so the
   planner can't compare one result with another to find me.
6. Nobody else can change my home, and it's deleted when I withdraw it, when I leave, or when the
   plan is deleted.
