# Notes

## Open questions about the spec
- **Is a home "shown" when the route gives it away?** Today a route can, so please decide. A stop has
  to be within reach of at least `min_riders_per_stop` riders. That's 3 unless the planner sets it,
  it's never below 2, and riders can read it before they give their home. It leaves isolated riders
  unserved, but it doesn't keep a stop from being placed for one rider, even at their own corner,
  since riders who walk far count toward every stop that they can reach.
  - With only real riders: corners a, b, c, d and the workplace are in a line, each street is 400 s
    on foot and 30 s by road, and a to d are the possible stops. One rider at b walks 300 s, and two
    at d walk 1,200 s. The route is b alone, although c and d are quicker. So the planner learns
    that someone can reach b but not c, and b is that rider's corner.
  - With a minimum of 2, the planner's own home, with a limit of 7,200 s, can stand in for the two.
    The planner also draws the map, and can make its streets too long for others to walk. Each stop
    can then be a rider's corner. On a map of 500 corners, each 7,000 s from the workplace on foot,
    a planner who lives at the workplace is shown the exact corners of all of 12 riders.
  - Neither says whose corner it is, but the planner may know who entered, since the count of riders
    changes as each does. With few riders, the totals can also show whether one of them is served.

  Preventing it would mean serving fewer people, so that no one rider decides where a stop goes.
- **Who counts as a commuter?** The spec has no staff list, so anyone with an account and the plan's
  id may give a home. A planner who makes up riders can do the above under any minimum, and learn
  from the totals whether a real rider can reach a stop. Preventing that takes accounts that someone
  other than the planner vouches for, such as a company sign-in.
- **May strangers reach the server?** Anyone who can may sign up, and one account's 20 largest maps
  take about 350 MB of memory. Two or three such accounts fill a server with 1 GB, and everyone's
  new homes and plans then get 507. A planner also can't remove made-up riders from their plan. A
  company sign-in would settle this too. A smaller quota would only take more accounts.
- **What do a route's minutes measure?** The spec's map has only walking times, and a shuttle doesn't
  walk. So streets have driving times too, and a route is one trip from its first stop to the
  workplace, including a wait at each stop.

## Rules that must always hold
1. Nobody else is shown my home corner, my limits or my walk. The planner sees only the route and
   totals. (The first question above says what can be worked out from those.)
2. I count as served only if I can walk to a chosen stop within my own limit, with no stairs if I
   said that I must avoid them.
3. The route never takes more minutes, or has more stops, than the planner allowed.
4. No stop is placed where fewer riders can reach it than the plan's minimum.
5. The map and the terms that I gave my home under never change, and a plan closes only once, so the
   planner can't compare one result with another to find me, unless I enter another of their plans.
6. Nobody else can change my home, and it's deleted when I withdraw it, when I leave, or when the
   plan is deleted.

## Other rules
- A street takes as long to walk either way. `one_way` binds only the shuttle, and `stairs` only riders.
- A walk or a route that takes exactly its limit is within it.
- A map is refused if a possible stop is listed twice, or has no road to the workplace.
- Corners' names are matched exactly, including case.
- Among routes that serve as many riders, fewer stops come first, and then the quicker route. No
  single added, dropped or swapped stop gives a better route, but changing several at once may.
  Shorter walks don't count, so the route depends only on who can reach which stop.
- If no stop can be used, the plan still closes, with no stops and nobody served.
- A rider is sent to their nearest chosen stop, and a stop has no limit on seats.
- A rider may withdraw after closing, and then loses their ride. The totals stay as they were, since
  a change would show whether that rider was served. One who withdraws or leaves while the plan is
  `closing` may still be counted, but never one who did so while it was open.
- A planner may be a rider too.
- What's deleted may stay in the data folder's files for up to a day.
- One network address may sign up 600 accounts an hour.
