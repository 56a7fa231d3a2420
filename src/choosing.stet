// Picks and swaps stops to serve more riders.
//
// It's told only which riders can reach each stop, and not where they live or how far they'd walk.
// So nothing else about a rider can show in the route. NOTES.md says how much that still can be.
import bitset { BitSet }
import ./driving { Drives, Stop }
import ./ordering { is_allowed, quickest_route, Route }
import ./terms { Terms }

// `reach[stop]` is the riders who can walk to that stop.
pub data Problem { drives: Drives, terms: Terms, reach: List<BitSet> }

// Each of these stops is within reach of the plan's minimum of riders.
spec fn Problem.has_enough_riders(self, stops: [Stop]) -> Bool {
  every stop in stops {
    stop < @reach.size and @reach[stop].list().size >= @terms.min_riders_per_stop
  }
}

// A popular stop that's far away can use up all of the minutes, and no single swap gets away from
// it. So the search is run several times, each from a stop that the earlier runs didn't choose.
const tries = 5

// Returns a route that no single added, dropped or swapped stop would improve. It has no stops if
// none can be used.
pub fn choose_route(problem: Problem) -> Route {
  claim is_allowed(problem.drives, problem.terms, result)
  claim problem.has_enough_riders(result.stops)

  usable = problem.usable_stops()
  var best = Choice { route: Route { stops: [], seconds: 0 }, served: 0 }, untried = copy usable
  for _ in 0..tries {
    invariant problem.has_enough_riders(untried) and problem.has_enough_riders(best.route.stops)

    first = untried.first() else break
    route = quickest_route(problem.drives, problem.terms, [first]) else panic("the stop is usable")
    found = problem.climb(usable, Choice { route, served: problem.reach[first].count() })
    untried.retain(stop => stop != first and not found.route.stops.has(stop))
    if found.is_better_than(best) { best = found }
  }

  best.route
}

// The stops that enough riders can reach and that aren't too far from work, most popular first.
fn Problem.usable_stops(self) -> List<Stop> {
  claim @has_enough_riders(result)

  var stops = List<Stop>()
  for stop, riders in @reach {
    // Proofs know what a set's `list` holds, but not what its `count` is.
    if riders.list().size < @terms.min_riders_per_stop { continue }
    if quickest_route(@drives, @terms, [stop]) is not none { stops.push(stop) }
  }

  stops.sorted_by(stop => -@reach[stop].count())
}

data Choice { route: Route, served: Int }

// A lower rank is better: more riders come first, and then fewer stops.
fn Choice.rank(self) -> (Int, Int) { (-@served, @route.stops.size) }
fn Move.rank(self) -> (Int, Int) { (-@served, @stops.size) }

fn Choice.is_better_than(self, other: Choice) -> Bool {
  (@rank(), @route.seconds) < (other.rank(), other.route.seconds)
}

// Each step is strictly better than the last, so this ends.
fn Problem.climb(self, usable: [Stop], take start: Choice) -> Choice {
  proved require is_allowed(@drives, @terms, start.route)
  proved require @has_enough_riders(usable), @has_enough_riders(start.route.stops)
  claim is_allowed(@drives, @terms, result.route), @has_enough_riders(result.route.stops)

  var current = start
  loop { current = @best_step(usable, current) else return current }
}

// Counting riders is cheap and ordering stops isn't. So this tries the most promising moves first,
// and stops once the rest couldn't be better.
fn Problem.best_step(self, usable: [Stop], current: Choice) -> Choice? {
  proved require @has_enough_riders(usable), @has_enough_riders(current.route.stops)
  claim if result is some(choice) { is_allowed(@drives, @terms, choice.route) }
  claim if result is some(choice) { @has_enough_riders(choice.route.stops) }

  // Ordering stops is slow, and there are thousands of moves, so a step does it at most once.
  claim quickest_route.calls.size <= 1

  var best: Choice? = none
  for move in @moves(usable, current.route.stops).sorted_by(move => move.rank()) {
    to_beat = best else current
    if move.rank() > to_beat.rank() { break }

    // A move that only ties has to be quicker. Saying so lets the ordering give up early.
    max_seconds = if move.rank() == to_beat.rank() { some(to_beat.route.seconds - 1) } else { none }
    route = quickest_route(@drives, @terms, move.stops, max_seconds) else continue
    best = Choice { route, served: move.served }
  }

  best
}

// The stops that a move leads to, and how many riders they'd serve.
data Move { stops: List<Stop>, served: Int }

// Every way to add, drop or swap one stop.
fn Problem.moves(self, usable: [Stop], chosen: [Stop]) -> List<Move> {
  proved require @has_enough_riders(usable), @has_enough_riders(chosen)
  claim every move in result { @has_enough_riders(move.stops) }

  others = usable.filter(stop => not chosen.has(stop))
  var moves = @additions(chosen, others)
  for dropped in chosen {
    kept = chosen.filter(stop => stop != dropped)
    moves.append(@additions(kept, others))
    moves.push(Move { served: @riders_of(kept).count(), stops: kept })
  }

  moves
}

fn Problem.additions(self, kept: [Stop], others: [Stop]) -> List<Move> {
  proved require @has_enough_riders(kept), @has_enough_riders(others)
  claim every move in result { @has_enough_riders(move.stops) }

  riders = @riders_of(kept)
  served = riders.count()
  others.map(stop => {
    gained = @reach[stop].count() - @reach[stop].count_shared(riders)
    Move { stops: kept + [stop], served: served + gained }
  })
}

fn Problem.riders_of(self, stops: [Stop]) -> BitSet {
  var riders = BitSet.new()
  for stop in stops { riders.add_all(@reach[stop]) }
  riders
}
