// Who can walk to which stop, and how.
part walking_proofs

import bitset { BitSet }
import graph { ShortestPaths }
import ./home { Home }
import ./links { Links }
import ./street_map { Corner, StreetMap }

// The streets that one kind of rider can walk. Link n is the street at `streets[n]` in the map.
type Paths { links: Links, streets: List<Size> }

fn Paths.of(map: StreetMap, avoid_stairs: Bool) -> Paths {
  claim result.are_of(map, avoid_stairs)

  var ends = List<(Int, Int)>(), seconds = List<u32>(), streets = List<Size>()
  for index, street in map.streets {
    if street.stairs and avoid_stairs { continue }
    seconds.push(u32(street.walk_seconds else continue))
    ends.push((street.from, street.to))
    streets.push(index)
  }

  Paths { links: Links(map.corners.size, ends, seconds, is_two_way: true), streets }
}

pub type Footpaths { pub readonly map: read StreetMap, all: Paths, step_free: Paths }
  claim @all.are_of(@map, avoid_stairs: false), @step_free.are_of(@map, avoid_stairs: true)

pub fn Footpaths.of(map: StreetMap) -> Footpaths {
  claim result.map == map

  Footpaths {
    map,
    all: Paths.of(map, avoid_stairs: false),
    step_free: Paths.of(map, avoid_stairs: true),
  }
}

// The quickest way from every corner to the nearest of some stops.
pub type Directions {
  pub readonly footpaths: read Footpaths,
  pub readonly stops: [Corner],
  all: ShortestPaths,
  step_free: ShortestPaths,
}
  claim @footpaths.all.links.are_quickest(@stops, @all)
  claim @footpaths.step_free.links.are_quickest(@stops, @step_free)

// A street takes as long to walk in either direction, so this searches outward from the stops.
pub fn Footpaths.toward(self, stops: [Corner]) -> Directions {
  claim result.footpaths.map == @map, result.stops == stops

  Directions {
    footpaths: self,
    stops,
    all: @all.links.search(stops),
    step_free: @step_free.links.search(stops),
  }
}

pub fn Directions.is_in_reach(self, home: Home) -> Bool {
  claim result == can_be_served(@footpaths.map, @stops, home)

  search = if home.avoid_stairs { @step_free } else { @all }
  spec paths = if home.avoid_stairs { @footpaths.step_free } else { @footpaths.all }
  proof paths.search_is_exact(@footpaths.map, @stops, search, home)
  search.cost(home.corner) is some(seconds) and seconds <= home.max_walk_seconds
}

// Returns positions in `homes`.
pub fn Directions.riders_in_reach(self, homes: [Home]) -> BitSet {
  claim result.list().size == homes.count(home => can_be_served(@footpaths.map, @stops, home))

  var riders = BitSet.new()
  for rider, home in homes {
    invariant every n: Int {
      riders.has(n) == (0 <= n < rider and can_be_served(@footpaths.map, @stops, homes[n]))
    }

    if @is_in_reach(home) { riders.add(rider) }
  }

  proof positions_are_counted(
    homes,
    home => can_be_served(@footpaths.map, @stops, home),
    riders.list(),
  )
  riders
}

// The streets to take from a home to its nearest stop, or none if that's out of reach.
fn Directions.streets_from(self, home: Home) -> List<Size>? {
  if not @is_in_reach(home) { return none }
  search = if home.avoid_stairs { @step_free } else { @all }
  paths = if home.avoid_stairs { @footpaths.step_free } else { @footpaths.all }
  path = search.path(home.corner) else panic("a corner that's in reach has a path")
  path.edges.reversed().map(edge => paths.streets[edge])
}

// `streets[i]` is the position in the map of the street from `corners[i]` to `corners[i + 1]`.
pub data Walk { corners: List<Corner>, streets: List<Size>, seconds: Int }

pub fn Walk.stop(self) -> Corner { @corners[@corners.size - 1] }

// Returns the quickest walk to one of the stops, or none if the rider isn't served. The search only
// proposes the streets, which are then checked against the map.
pub fn Directions.walk_to_stop(self, home: Home) -> Walk? {
  claim (result is not none) == can_be_served(@footpaths.map, @stops, home)
  claim if result is some(walk) { serves(@footpaths.map, @stops, home, walk) }

  walk = follow(@footpaths.map, home, try @streets_from(home))
  if walk.seconds > home.max_walk_seconds { panic("the directions are over the rider's limit") }
  if not @stops.has(walk.stop()) { panic("the directions don't end at a stop") }
  walk
}

// The same for just one rider, which takes a whole search of the map.
pub fn quickest_walk(map: StreetMap, stops: [Corner], home: Home) -> Walk? {
  footpaths = Footpaths.of(map)
  footpaths.toward(stops).walk_to_stop(home)
}

fn follow(map: StreetMap, home: Home, streets: [Size]) -> Walk {
  claim is_usable(map, home, result)

  var corners: List<Corner> = [home.corner], seconds = 0
  for index in streets {
    (street, here) = (map.streets[index], corners[corners.size - 1])
    if here != street.from and here != street.to { panic("the directions have a gap") }
    if street.stairs and home.avoid_stairs { panic("the directions have stairs") }
    seconds += street.walk_seconds else panic("the directions have a street that can't be walked")
    corners.push(if here == street.from { street.to } else { street.from })
  }

  Walk { corners, streets: copy streets, seconds }
}

// ## What it means to be served
// "A usable path reaches a chosen stop within their own limit."

pub spec fn serves(map: StreetMap, stops: [Corner], home: Home, walk: Walk) -> Bool {
  is_usable(map, home, walk)
    and stops.has(walk.corners[walk.streets.size])
    and walk.seconds <= home.max_walk_seconds
}

pub spec fn can_be_served(map: StreetMap, stops: [Corner], home: Home) -> Bool {
  any walk: Walk { serves(map, stops, home, walk) }
}

spec fn is_usable(map: StreetMap, home: Home, walk: Walk) -> Bool {
  walk.corners.size == walk.streets.size + 1
    and walk.corners[0] == home.corner
    and walk.seconds == walk.streets.sum(index => seconds_along(map, index))
    and every i in 0..walk.streets.size {
      can_take(map, home, walk.streets[i], walk.corners[i], walk.corners[i + 1])
    }
}

spec fn can_take(map: StreetMap, home: Home, index: Int, from: Int, to: Int) -> Bool {
  map.streets.get(index) is some(street)
    and ((street.from == from and street.to == to) or (street.from == to and street.to == from))
    and street.walk_seconds is not none
    and not (street.stairs and home.avoid_stairs)
}

spec fn seconds_along(map: StreetMap, index: Int) -> Int {
  map.streets.get(index)?.walk_seconds else 0
}
