// The street map. Clients name its corners, and the rest of the program numbers them.
import json { Json }

pub const most_streets = 50_000
pub const most_possible_stops = 500

pub type CornerName = Text where 1 <= it.size <= 100
pub type Seconds = Int where 1 <= it <= 86_400

// A position in `StreetMap.corners`.
pub type Corner = Size

// A street with no `walk_seconds` can't be walked, and one with no `drive_seconds` can't be driven.
// `one_way` binds only the shuttle, and `stairs` only matters to riders.
pub data Street {
  from: Corner,
  to: Corner,
  walk_seconds: Seconds? = none,
  drive_seconds: Seconds? = none,
  stairs: Bool = false,
  one_way: Bool = false,
}

pub data StreetMap {
  corners: List<CornerName>,
  streets: List<Street>,
  possible_stops: List<Corner>,
  workplace: Corner,
}
  where workplace < corners.size,
    streets.all(street => street.from < corners.size and street.to < corners.size),
    possible_stops.all(stop => stop < corners.size)

// ## The map as clients write it

pub data NamedStreet is Json {
  from: CornerName,
  to: CornerName,
  walk_seconds: Seconds? = none,
  drive_seconds: Seconds? = none,
  stairs: Bool = false,
  one_way: Bool = false,
} where walk_seconds is not none or drive_seconds is not none, "needs walk_seconds or drive_seconds"

pub type NamedStreets = List<NamedStreet> where 1 <= it.size <= most_streets
pub type NamedStops = List<CornerName> where 1 <= it.size <= most_possible_stops

// Its corners are the ends of its streets.
pub data NamedMap is Json {
  workplace: CornerName,
  possible_stops: NamedStops,
  streets: NamedStreets,
}

// Each number is a position in `possible_stops`.
pub type MapError = unknown_workplace | unknown_stop(Size) | repeated_stop(Size)

pub fn NamedMap.numbered(self) -> StreetMap {
  claim if succeeds { result.is_numbering_of(self) }

  var numbers = Map<CornerName, Corner>(), streets = List<Street>()
  for done, street in @streets {
    invariant are_in_order(numbers), streets.size == done

    // Numbering a new corner leaves the earlier streets' corners as they were.
    invariant every i in 0..done { streets[i].is_numbering_of(@streets[i], numbers.keys()) }

    NamedStreet { walk_seconds, drive_seconds, stairs, one_way, .. } = street
    from = number_corner(edit numbers, street.from)
    to = number_corner(edit numbers, street.to)
    streets.push(Street { from, to, walk_seconds, drive_seconds, stairs, one_way })
  }

  workplace = numbers.get(@workplace) else fail MapError.unknown_workplace
  var possible_stops = List<Corner>()
  for index, name in @possible_stops {
    invariant possible_stops.size == index

    // Each stop so far has the number of its name.
    invariant every i in 0..index { numbers.keys().get(possible_stops[i]) == @possible_stops[i] }

    stop = numbers.get(name) else fail MapError.unknown_stop(index)
    if possible_stops.has(stop) { fail MapError.repeated_stop(index) }
    possible_stops.push(stop)
  }

  StreetMap { corners: numbers.keys(), streets, possible_stops, workplace }
}

// Corners are numbered in the order in which they're first mentioned.
fn number_corner(edit numbers: Map<CornerName, Corner>, name: CornerName) -> Corner {
  proved require are_in_order(numbers)
  claim are_in_order(numbers), numbers.keys().get(result) == name
  claim (old numbers).keys().is_prefix_of(numbers.keys())

  next = numbers.size
  numbers.get_or_insert(name, next)
}

pub fn StreetMap.named(self) -> NamedMap {
  streets = @streets.map(street => {
    Street { walk_seconds, drive_seconds, stairs, one_way, .. } = street
    (from, to) = (@corners[street.from], @corners[street.to])
    NamedStreet { from, to, walk_seconds, drive_seconds, stairs, one_way }
  })

  NamedMap {
    workplace: @corners[@workplace],
    possible_stops: @possible_stops.map(stop => @corners[stop]),
    streets,
  }
}

// ## What numbering keeps

// It's the map that the planner sent, with one number for each name.
spec fn StreetMap.is_numbering_of(self, named: NamedMap) -> Bool {
  @corners.all_distinct(name => name)
    and @corners[@workplace] == named.workplace
    and @possible_stops.size == named.possible_stops.size
    and (every i, stop in @possible_stops { @corners[stop] == named.possible_stops[i] })
    and @streets.size == named.streets.size
    and every i, street in @streets { street.is_numbering_of(named.streets[i], @corners) }
}

spec fn Street.is_numbering_of(self, named: NamedStreet, corners: [CornerName]) -> Bool {
  corners.get(@from) == named.from
    and corners.get(@to) == named.to
    and @walk_seconds == named.walk_seconds
    and @drive_seconds == named.drive_seconds
    and @stairs == named.stairs
    and @one_way == named.one_way
}

spec fn are_in_order(numbers: Map<CornerName, Corner>) -> Bool {
  every i, entry in numbers.entry_list() { entry.value == i }
}
