// A slow, plain version of the rules, for tests to compare with. It calls none of the real code.
import ./home { Home }
import ./street_map { Corner, StreetMap }

data Step { from: Corner, to: Corner, seconds: Int }

// Tries every step again and again, until none finds a quicker way.
fn least_seconds(steps: [Step], from: Corner, to: Corner) -> Int? {
  var best = Map.of_pairs([(from, 0)]), has_improved = true
  while has_improved {
    has_improved = false
    for step in steps {
      seconds = (best.get(step.from) else continue) + step.seconds
      if best.get(step.to) is some(known) and known <= seconds { continue }
      best[step.to] = seconds
      has_improved = true
    }
  }

  best.get(to)
}

// The rider's quickest walk to any of the stops, or none if they aren't served.
pub fn walk_seconds(map: StreetMap, stops: [Corner], home: Home) -> Int? {
  var steps = List<Step>()
  for street in map.streets {
    if street.walk_seconds is some(seconds) and not (home.avoid_stairs and street.stairs) {
      steps.push(Step { from: street.from, to: street.to, seconds })
      steps.push(Step { from: street.to, to: street.from, seconds })
    }
  }

  walks = stops.filter_map(stop => least_seconds(steps, home.corner, stop))
  walks.filter(seconds => seconds <= home.max_walk_seconds).min()
}
