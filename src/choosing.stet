// Picks and swaps stops to serve more riders.
//
// It's told only which riders can reach each stop, and not where they live or how far they'd walk.
// So nothing else about a rider can show in the route. README.md says how much that still can be.
import bitset { BitSet }
import ./driving { Drives, Stop }
import ./ordering { Gaps, is_allowed, quickest_route, Route }
import ./terms { Terms }

// `reach[stop]` is the riders who can walk to that stop. `planner` is the one, if any, who doesn't
// count toward a stop's minimum.
pub data Problem { drives: Drives, terms: Terms, reach: List<BitSet>, planner: Size? = none }

// A popular stop that's far away can use up all of the minutes, and no single swap gets away from
// it. So the search is run this many times from popular stops that the earlier runs didn't choose.
// Those may all be far away, so it's run as often again from the best of the routes that `fill`
// builds from every stop.
const tries = 5

// Returns a route whose every stop is needed by the minimum of riders. No single added, dropped or
// swapped stop gives a better such route, and no two stops in place of one serve more riders. It
// has no stops if none can be used.
pub fn choose_route(problem: Problem) -> Route {
  claim is_allowed(problem.drives, problem.terms, result)

  // Ordering stops is slow, and the search tries thousands of choices, so only the last is ordered.
  claim quickest_route.calls.size <= 1

  starts = problem.single_stops()
  usable = starts.map(start => start.stops[0])
  var best = Choice { stops: [], served: 0, seconds: 0 }, untried = copy starts
  for _ in 0..tries {
    first = copy (untried.first() else break)
    found = problem.climb(usable, first)
    untried.retain(start => start != first and not found.stops.has(start.stops[0]))
    if found.rank() < best.rank() { best = found }
  }

  var filled = starts.map(start => problem.fill(usable, start)).sorted_by(choice => choice.rank())
  filled.dedup_by(choice => choice.rank())
  for start in filled.first_items(tries) {
    found = problem.climb(usable, start)
    if found.rank() < best.rank() { best = found }
  }

  // There are far more splits than single moves, so they're tried only on the best of the runs.
  while problem.split(usable, best) is some(better) { best = problem.climb(usable, better) }

  quickest_route(problem.drives, problem.terms, best.stops) else panic("the choice was timed")
}

// Some stops in no order, how many riders they'd serve, and the time of their quickest route, which
// is within the terms. Each stop is needed by the minimum of riders.
data Choice { stops: List<Stop>, served: Int, seconds: Int }

// A lower rank is better: more riders come first, then fewer stops, and then fewer seconds.
fn Choice.rank(self) -> (Int, Int, Int) { (-@served, @stops.size, @seconds) }

// Each stop that enough riders can reach and that isn't too far from work, most popular first.
fn Problem.single_stops(self) -> List<Choice> {
  stops = List.filled_by(@reach.size, stop => Stop(stop))
  @additions([], stops).sorted_by(choice => -choice.served)
}

// Keeps adding the stop that gains the most riders for what it costs, which is its share of the
// seconds that are left plus its share of the stops.
fn Problem.fill(self, usable: [Stop], take start: Choice) -> Choice {
  var current = start
  loop {
    seconds_left = @terms.max_route_minutes * 60 - current.seconds
    stops_left = @terms.max_stops - current.stops.size
    others = usable.filter(stop => not current.stops.has(stop))
    gains = @additions(current.stops, others).filter(next => next.served > current.served)
    current = gains.max_by(next => {
      cost = F64(next.seconds - current.seconds) / F64(seconds_left + 1) + 1.0 / F64(stops_left)
      F64(next.served - current.served) / cost
    }) else return current
  }
}

// Each step is strictly better than the last, so this ends.
fn Problem.climb(self, usable: [Stop], take start: Choice) -> Choice {
  var current = start
  loop {
    moves = @moves(usable, current.stops)
    best = moves.min_by(move => move.rank()) else return current
    if best.rank() >= current.rank() { return current }
    current = best
  }
}

// Every way to add, drop or swap one stop within the terms. Dropping one can't leave another with
// fewer riders who need it.
fn Problem.moves(self, usable: [Stop], chosen: [Stop]) -> List<Choice> {
  others = usable.filter(stop => not chosen.has(stop))
  var moves = @additions(chosen, others)
  for dropped in chosen {
    kept = chosen.filter(stop => stop != dropped)
    moves.append(@additions(kept, others))
    seconds = Gaps.of(@drives, @terms, kept).seconds() else continue
    moves.push(Choice { served: @riders_of(kept).count(), stops: kept, seconds })
  }

  moves
}

// Of the ways to put two stops in place of one, that which serves the most, if it beats `current`.
fn Problem.split(self, usable: [Stop], current: Choice) -> Choice? {
  if current.stops.size >= @terms.max_stops { return none }
  others = usable.filter(stop => not current.stops.has(stop))
  var best = copy current
  for dropped in current.stops {
    kept = current.stops.filter(stop => stop != dropped)
    served_by_kept = @riders_of(kept).count()

    // Drives are the quickest, so two stops can be added only if each can be alone.
    singles = @additions(kept, others).sorted_by(single => -single.served)
    for i, first in singles {
      // Timing is slow, and a second stop gains no more than it would alone.
      partners = singles[i + 1..]
        .filter(second => first.served + second.served - served_by_kept > best.served)
        .map(second => second.stops[kept.size])

      if partners.is_empty() { break }
      for pair in @additions(first.stops, partners) {
        if pair.served > best.served { best = pair }
      }
    }
  }

  if best.served > current.served { best } else { none }
}

// Every way to add one of `others` within the terms, so that each stop is still needed enough.
fn Problem.additions(self, kept: [Stop], others: [Stop]) -> List<Choice> {
  if kept.size >= @terms.max_stops { return [] }
  (riders, gaps) = (@riders_of(kept), Gaps.of(@drives, @terms, kept))
  (served, needs) = (riders.count(), @needs_of(kept))
  others.filter_map(stop => {
    seconds = try gaps.seconds_with(stop)
    if not needs.allow(@reach[stop], @terms.min_riders_per_stop) { return none }
    gained = @reach[stop].count() - @reach[stop].count_shared(riders)
    Choice { stops: kept + [stop], served: served + gained, seconds }
  })
}

fn Problem.riders_of(self, stops: [Stop]) -> BitSet {
  var riders = BitSet.new()
  for stop in stops { riders.add_all(@reach[stop]) }
  riders
}

// ## Who needs a stop
// A rider needs a stop if they can reach it, and no other stop of the route.

// `by_stop` has the riders who need each of some stops, besides the planner, and their number.
// `uncounted` is those who couldn't count for one more: the planner, and all who are served.
data Needs { by_stop: List<(BitSet, Size)>, uncounted: BitSet }

fn Problem.needs_of(self, stops: [Stop]) -> Needs {
  by_stop = stops.map(stop => {
    var riders = copy @reach[stop]
    riders.remove_all(@riders_and_planner(stops.filter(other => other != stop)))
    count = riders.count()
    (riders, count)
  })

  Needs { by_stop, uncounted: @riders_and_planner(stops) }
}

fn Problem.riders_and_planner(self, stops: [Stop]) -> BitSet {
  var riders = @riders_of(stops)
  if @planner is some(planner) { riders.add(planner) }
  riders
}

// A new stop with this reach has to be needed itself, and mustn't take too many from another.
fn Needs.allow(self, reach: BitSet, minimum: Int) -> Bool {
  reach.count() - reach.count_shared(@uncounted) >= minimum
    and @by_stop.all(((riders, count)) => count - riders.count_shared(reach) >= minimum)
}
