// Proves that a search finds a rider to be in reach exactly when they can be served.
part of walking

// The links are just the streets that such a rider can walk.
spec fn Paths.are_of(self, map: StreetMap, avoid_stairs: Bool) -> Bool {
  @links.is_two_way
    and @links.ends.size == @streets.size
    and (every link, index in @streets {
      map.streets.get(index) is some(street)
        and @links.ends[link] == (Int(street.from), Int(street.to))
        and street.walk_seconds is some(seconds)
        and seconds == @links.seconds[link]
        and not (street.stairs and avoid_stairs)
    })
    and every index, street in map.streets {
      if street.walk_seconds is not none and not (street.stairs and avoid_stairs) {
        @streets.has(index)
      }
    }
}

proof fn Paths.search_is_exact(
  self,
  map: StreetMap,
  stops: [Corner],
  search: ShortestPaths,
  home: Home,
) {
  require @are_of(map, home.avoid_stairs), @links.are_quickest(stops, search)
  claim can_be_served(map, stops, home) == (search.cost_spec(home.corner) <= home.max_walk_seconds)

  if search.cost_spec(home.corner) <= home.max_walk_seconds { @has_walk(map, stops, search, home) }
  prove every walk: Walk {
    if serves(map, stops, home, walk) { search.cost_spec(home.corner) <= walk.seconds }
  } by {
    @no_walk_is_quicker(map, stops, search, home, walk, 0)
  }
}

// From each of a walk's corners, the rest of it takes at least as long as the search found.
proof fn Paths.no_walk_is_quicker(
  self,
  map: StreetMap,
  stops: [Corner],
  search: ShortestPaths,
  home: Home,
  walk: Walk,
  at: Int,
) {
  require @are_of(map, home.avoid_stairs), @links.are_quickest(stops, search)
  require serves(map, stops, home, walk), 0 <= at <= walk.streets.size
  claim search.cost_spec(walk.corners[at])
    <= walk.streets[at..].sum(index => seconds_along(map, index))
  decreases walk.streets.size - at

  if at < walk.streets.size {
    @no_walk_is_quicker(map, stops, search, home, walk, at + 1)
    prove can_take(map, home, walk.streets[at], walk.corners[at], walk.corners[at + 1])
  }
}

// The search's last link to a corner is the first street of a walk from it.
proof fn Paths.has_walk(self, map: StreetMap, stops: [Corner], search: ShortestPaths, home: Home) {
  require @are_of(map, home.avoid_stairs), @links.are_quickest(stops, search)
  require search.cost_spec(home.corner) <= home.max_walk_seconds
  claim any walk: Walk {
    serves(map, stops, home, walk)
      and walk.streets.size <= walk.seconds == search.cost_spec(home.corner)
  }

  decreases search.cost_spec(home.corner)

  spec seconds = search.cost_spec(home.corner)
  if stops.has(home.corner) {
    prove serves(map, stops, home, Walk { corners: [home.corner], streets: [], seconds: 0 })
    return
  }

  prove search.has_path(home.corner)
  prove every link in 0..@streets.size {
    every next: Corner {
      if @links.is_last_link(search, link, next, home.corner) {
        any walk: Walk {
          serves(map, stops, home, walk) and walk.streets.size <= walk.seconds == seconds
        }
      }
    }
  } by {
    @links.is_never_negative(stops, search, next)
    neighbor = Home { ..home, corner: next }
    @has_walk(map, stops, search, neighbor)
    prove every rest: Walk {
      if serves(map, stops, neighbor, rest)
          and rest.streets.size <= rest.seconds == search.cost_spec(next) {
        any walk: Walk {
          serves(map, stops, home, walk) and walk.streets.size <= walk.seconds == seconds
        }
      }
    } by {
      walk = Walk {
        corners: [home.corner] + rest.corners,
        streets: [@streets[link]] + rest.streets,
        seconds,
      }

      prove can_take(map, home, @streets[link], home.corner, next)
      prove serves(map, stops, home, walk)
    }
  }
}

// The homes that pass a test are as many as their positions.
proof fn positions_are_counted(homes: [Home], passes: fn(Home) -> Bool, positions: [Size]) {
  require every i in 1..positions.size { positions[i - 1] < positions[i] }
  require every n in positions { n < homes.size and passes(homes[n]) }
  require every n, home in homes {
    if passes(home) {
      any listed in positions { listed == n }
    }
  }

  claim positions.size == homes.count(passes)

  if homes.is_empty() { return }
  last = homes.size - 1
  earlier = if passes(homes[last]) { positions[..positions.size - 1] } else { positions }
  positions_are_counted(homes[..last], passes, earlier)
}
