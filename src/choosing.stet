// Picks and swaps stops to serve more riders.
//
// It's told only which riders can reach each stop, and not where they live or how far they'd walk.
// So nothing else about a rider can show in the route. NOTES.md says how much that still can be.
import bitset { BitSet }
import ./driving { Drives, Stop }
import ./ordering { Gaps, is_allowed, quickest_route, Route }
import ./terms { Terms }

// `reach[stop]` is the riders who can walk to that stop.
pub data Problem { drives: Drives, terms: Terms, reach: List<BitSet> }

// Each of these stops is within reach of the plan's minimum of riders.
spec fn Problem.has_enough_riders(self, stops: [Stop]) -> Bool {
  every stop in stops {
    stop < @reach.size and @reach[stop].list().size >= @terms.min_riders_per_stop
  }
}

// A popular stop that's far away can use up all of the minutes, and no single swap gets away from
// it. So the search is run this many times from popular stops that the earlier runs didn't choose.
// Those may all be far away, so it's run as often again from the best of the routes that `fill`
// builds from every stop.
const tries = 5

// Returns a route that no single added, dropped or swapped stop would improve. It has no stops if
// none can be used.
pub fn choose_route(problem: Problem) -> Route {
  claim is_allowed(problem.drives, problem.terms, result)
  claim problem.has_enough_riders(result.stops)

  // Ordering stops is slow, and the search tries thousands of choices, so only the last is ordered.
  claim quickest_route.calls.size <= 1

  starts = problem.single_stops()
  usable = starts.map(start => start.stops[0])
  var best = Choice { stops: [], served: 0, seconds: 0 }, untried = copy starts
  for _ in 0..tries {
    first = copy (untried.first() else break)
    found = problem.climb(usable, first)
    untried.retain(start => start != first and not found.stops.has(start.stops[0]))
    if found.rank() < best.rank() { best = found }
  }

  var filled = starts.map(start => problem.fill(usable, start)).sorted_by(choice => choice.rank())
  filled.dedup_by(choice => choice.rank())
  for start in filled.first_items(tries) {
    found = problem.climb(usable, start)
    if found.rank() < best.rank() { best = found }
  }

  quickest_route(problem.drives, problem.terms, best.stops) else panic("the choice was timed")
}

// Some stops in no order, how many riders they'd serve, and the time of their quickest route, which
// is within the terms.
data Choice { stops: List<Stop>, served: Int, seconds: Int }

// A lower rank is better: more riders come first, then fewer stops, and then fewer seconds.
fn Choice.rank(self) -> (Int, Int, Int) { (-@served, @stops.size, @seconds) }

spec fn Problem.may_choose(self, choices: [Choice]) -> Bool {
  every choice in choices { @has_enough_riders(choice.stops) }
}

// Each stop that enough riders can reach and that isn't too far from work, most popular first.
fn Problem.single_stops(self) -> List<Choice> {
  claim @may_choose(result)

  var stops = List<Stop>()
  for stop, riders in @reach {
    // Proofs know what a set's `list` holds, but not what its `count` is.
    if riders.list().size >= @terms.min_riders_per_stop { stops.push(stop) }
  }

  @additions([], stops).sorted_by(choice => -choice.served)
}

// Keeps adding the stop that gains the most riders for what it costs, which is its share of the
// seconds that are left plus its share of the stops.
fn Problem.fill(self, usable: [Stop], take start: Choice) -> Choice {
  proved require @has_enough_riders(usable), @has_enough_riders(start.stops)
  claim @has_enough_riders(result.stops)

  var current = start
  loop {
    seconds_left = @terms.max_route_minutes * 60 - current.seconds
    stops_left = @terms.max_stops - current.stops.size
    others = usable.filter(stop => not current.stops.has(stop))
    gains = @additions(current.stops, others).filter(next => next.served > current.served)
    current = gains.max_by(next => {
      cost = F64(next.seconds - current.seconds) / F64(seconds_left + 1) + 1.0 / F64(stops_left)
      F64(next.served - current.served) / cost
    }) else return current
  }
}

// Each step is strictly better than the last, so this ends.
fn Problem.climb(self, usable: [Stop], take start: Choice) -> Choice {
  proved require @has_enough_riders(usable), @has_enough_riders(start.stops)
  claim @has_enough_riders(result.stops)

  var current = start
  loop {
    moves = @moves(usable, current.stops)
    best = moves.min_by(move => move.rank()) else return current
    if best.rank() >= current.rank() { return current }
    current = best
  }
}

// Every way to add, drop or swap one stop within the terms.
fn Problem.moves(self, usable: [Stop], chosen: [Stop]) -> List<Choice> {
  proved require @has_enough_riders(usable), @has_enough_riders(chosen)
  claim @may_choose(result)

  others = usable.filter(stop => not chosen.has(stop))
  var moves = @additions(chosen, others)
  for dropped in chosen {
    kept = chosen.filter(stop => stop != dropped)
    moves.append(@additions(kept, others))
    seconds = Gaps.of(@drives, @terms, kept).seconds() else continue
    moves.push(Choice { served: @riders_of(kept).count(), stops: kept, seconds })
  }

  moves
}

// Every way to add one of `others` within the terms.
fn Problem.additions(self, kept: [Stop], others: [Stop]) -> List<Choice> {
  proved require @has_enough_riders(kept), @has_enough_riders(others)
  claim @may_choose(result)

  if kept.size >= @terms.max_stops { return [] }
  (riders, gaps) = (@riders_of(kept), Gaps.of(@drives, @terms, kept))
  served = riders.count()
  others.filter_map(stop => {
    seconds = try gaps.seconds_with(stop)
    gained = @reach[stop].count() - @reach[stop].count_shared(riders)
    Choice { stops: kept + [stop], served: served + gained, seconds }
  })
}

fn Problem.riders_of(self, stops: [Stop]) -> BitSet {
  var riders = BitSet.new()
  for stop in stops { riders.add_all(@reach[stop]) }
  riders
}
