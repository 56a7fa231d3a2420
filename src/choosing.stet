// Picks and swaps stops to serve more riders.
//
// It's told only which riders can reach each stop, and not where they live or how far they'd walk.
// So nothing else about a rider can show in the route. README.md says how much that still can be.
import bitset { BitSet }
import ./driving { Drives, Stop }
import ./ordering { Gaps, is_allowed, quickest_route, Route }
import ./terms { Terms }

// `reach[stop]` is the riders who can walk to that stop. `planner` is the one, if any, who doesn't
// count toward a stop's minimum.
pub data Problem { drives: Drives, terms: Terms, reach: List<BitSet>, planner: Size? = none }

// A popular stop that's far away can use up all of the minutes, and no single swap gets away from
// it. So the search is run this many times from popular stops that the earlier runs didn't choose.
// Those may all be far away, so it's run as often again from the best of the routes that `fill`
// builds from every stop.
const tries = 5

// Returns a route whose every stop is needed by the minimum of riders. No single added, dropped or
// swapped stop gives a better such route, and no two stops in place of one serve more riders. It
// has no stops if none can be used.
pub fn choose_route(problem: Problem) -> Route {
  claim is_allowed(problem.drives, problem.terms, result)

  // Ordering stops is slow, and the search tries thousands of choices, so only the last is ordered.
  claim quickest_route.calls.size <= 1

  singles = problem.single_stops()
  search = Search { problem, usable: singles.map(single => single.stop) }
  var best = Choice { stops: [], served: 0, seconds: 0 }, untried = copy singles
  for _ in 0..tries {
    first = untried.first() else break
    found = search.climb(first.made_to([]))
    untried.retain(single => single != first and not found.stops.has(single.stop))
    if found.rank() < best.rank() { best = found }
  }

  var filled =
    singles.map(single => search.fill(single.made_to([]))).sorted_by(choice => choice.rank())
  filled.dedup_by(choice => choice.rank())
  for start in filled.first_items(tries) {
    found = search.climb(start)
    if found.rank() < best.rank() { best = found }
  }

  // There are far more splits than single moves, so they're tried only on the best of the runs.
  while search.split(best) is some(better) { best = search.climb(better) }

  quickest_route(problem.drives, problem.terms, best.stops) else panic("the choice was timed")
}

// Some stops in no order, how many riders they'd serve, and the time of their quickest route, which
// is within the terms. Each stop is needed by the minimum of riders.
data Choice { stops: List<Stop>, served: Int, seconds: Int }

// A lower rank is better: more riders come first, then fewer stops, and then fewer seconds.
fn Choice.rank(self) -> (Int, Int, Int) { (-@served, @stops.size, @seconds) }

// ## Improving a choice

// `usable` is the stops that could be a route's only one, most popular first. No other can be in a
// route at all.
data Search { problem: read Problem, usable: List<Stop> }

fn Search.unchosen(self, chosen: [Stop]) -> List<Stop> {
  @usable.filter(stop => not chosen.has(stop))
}

// Keeps adding the stop that gains the most riders for what it costs, which is its share of the
// seconds that are left plus its share of the stops.
fn Search.fill(self, take start: Choice) -> Choice {
  var current = start
  loop {
    seconds_left = @problem.terms.max_route_minutes * 60 - current.seconds
    stops_left = @problem.terms.max_stops - current.stops.size
    additions = @problem.additions(current.stops, @unchosen(current.stops))
    gains = additions.filter(next => next.served > current.served)
    best = gains.max_by(next => {
      cost = F64(next.seconds - current.seconds) / F64(seconds_left + 1) + 1.0 / F64(stops_left)
      F64(next.served - current.served) / cost
    }) else return current

    current = best.made_to(current.stops)
  }
}

// Each step is strictly better than the last, so this ends.
fn Search.climb(self, take start: Choice) -> Choice {
  var current = start
  loop {
    moves = @moves(current.stops)
    best = moves.min_by(move => move.rank()) else return current
    if best.rank() >= current.rank() { return current }
    current = best
  }
}

// Every way to add, drop or swap one stop within the terms. Dropping one can't leave another with
// fewer riders who need it.
fn Search.moves(self, chosen: [Stop]) -> List<Choice> {
  others = @unchosen(chosen)
  var moves = @problem.additions(chosen, others).map(addition => addition.made_to(chosen))
  for dropped in chosen {
    kept = chosen.filter(stop => stop != dropped)
    for addition in @problem.additions(kept, others) { moves.push(addition.made_to(kept)) }
    seconds = Gaps.of(@problem.drives, @problem.terms, kept).seconds() else continue
    moves.push(Choice { served: @problem.riders_of(kept).count(), stops: kept, seconds })
  }

  moves
}

// Of the ways to put two stops in place of one, that which serves the most, if it beats `current`.
fn Search.split(self, current: Choice) -> Choice? {
  if current.stops.size >= @problem.terms.max_stops { return none }
  others = @unchosen(current.stops)
  var best = copy current
  for dropped in current.stops {
    kept = current.stops.filter(stop => stop != dropped)
    served_by_kept = @problem.riders_of(kept).count()

    // Drives are the quickest, so two stops can be added only if each can be alone.
    singles = @problem.additions(kept, others).sorted_by(single => -single.served)
    for i, first in singles {
      // Timing is slow, and a second stop gains no more than it would alone.
      partners = singles[i + 1..]
        .filter(second => first.served + second.served - served_by_kept > best.served)
        .map(second => second.stop)

      if partners.is_empty() { break }
      with_first = first.made_to(kept).stops
      for second in @problem.additions(with_first, partners) {
        if second.served > best.served { best = second.made_to(with_first) }
      }
    }
  }

  if best.served > current.served { best } else { none }
}

// ## Adding one stop

// A stop that can be added to some others, with the riders and the seconds of them all together.
data Addition { stop: Stop, served: Int, seconds: Int }

fn Addition.made_to(self, kept: [Stop]) -> Choice {
  Choice { stops: kept + [@stop], served: @served, seconds: @seconds }
}

// Each stop that enough riders can reach and that isn't too far from work, most popular first.
fn Problem.single_stops(self) -> List<Addition> {
  stops = List.filled_by(@reach.size, stop => Stop(stop))
  @additions([], stops).sorted_by(single => -single.served)
}

// Every way to add one of `others` within the terms, so that each stop is still needed enough.
fn Problem.additions(self, kept: [Stop], others: [Stop]) -> List<Addition> {
  if kept.size >= @terms.max_stops { return [] }
  (riders, gaps) = (@riders_of(kept), Gaps.of(@drives, @terms, kept))
  (served, needs) = (riders.count(), @needs_of(kept))
  others.filter_map(stop => {
    seconds = try gaps.seconds_with(stop)
    if not needs.allow(@reach[stop], @terms.min_riders_per_stop) { return none }
    gained = @reach[stop].count() - @reach[stop].count_shared(riders)
    Addition { stop, served: served + gained, seconds }
  })
}

fn Problem.riders_of(self, stops: [Stop]) -> BitSet {
  var riders = BitSet.new()
  for stop in stops { riders.add_all(@reach[stop]) }
  riders
}

// ## Who needs a stop
// A rider needs a stop if they can reach it, and no other stop of the route.

// `by_stop` has the riders who need each of some stops, besides the planner, and their number.
// `uncounted` is those who couldn't count for one more: the planner, and all who are served.
data Needs { by_stop: List<(BitSet, Size)>, uncounted: BitSet }

fn Problem.needs_of(self, stops: [Stop]) -> Needs {
  by_stop = stops.map(stop => {
    var riders = copy @reach[stop]
    riders.remove_all(@riders_and_planner(stops.filter(other => other != stop)))
    count = riders.count()
    (riders, count)
  })

  Needs { by_stop, uncounted: @riders_and_planner(stops) }
}

fn Problem.riders_and_planner(self, stops: [Stop]) -> BitSet {
  var riders = @riders_of(stops)
  if @planner is some(planner) { riders.add(planner) }
  riders
}

// A new stop with this reach has to be needed itself, and mustn't take too many from another.
fn Needs.allow(self, reach: BitSet, minimum: Int) -> Bool {
  reach.count() - reach.count_shared(@uncounted) >= minimum
    and @by_stop.all(((riders, count)) => count - riders.count_shared(reach) >= minimum)
}
