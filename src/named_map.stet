// The map as clients write it, and all that makes one valid. The types say what shape it has, and
// `checked` does the rest, for a new plan and for the file of approved maps alike.
import error
import json { Json }
import ./driving
import ./street_map { Corner, CornerName, Seconds, Street, StreetMap }

const most_streets = 50_000
const most_possible_stops = 500

pub data NamedStreet is Json {
  from: CornerName,
  to: CornerName,
  walk_seconds: Seconds? = none,
  drive_seconds: Seconds? = none,
  stairs: Bool = false,
  one_way: Bool = false,
} where walk_seconds is not none or drive_seconds is not none, "needs walk_seconds or drive_seconds"

pub type NamedStreets = List<NamedStreet> where 1 <= it.size <= most_streets
pub type NamedStops = List<CornerName> where 1 <= it.size <= most_possible_stops

// Its corners are the ends of its streets.
pub data NamedMap is Json {
  workplace: CornerName,
  possible_stops: NamedStops,
  streets: NamedStreets,
}

// A plan's map can't be changed later, so a stop that gives nobody a ride is refused now.
pub fn NamedMap.checked(self) -> StreetMap {
  claim if succeeds { @is_numbered_as(result) }

  map = @numbered()
  if map.possible_stops.find(map.workplace) is some(stop) {
    fail bad_map("possible_stops[{stop}] is the workplace")
  }

  if driving.first_stranded_stop(map) is some(stop) {
    fail bad_map("no road leads from possible_stops[{stop}] to the workplace")
  }

  map
}

fn bad_map(reason: error.Sentence) -> error.Error { error.bad_request(reason, code: "bad_map") }

fn NamedMap.numbered(self) -> StreetMap {
  claim if succeeds { @is_numbered_as(result) }

  var numbers = Map<CornerName, Corner>(), streets = List<Street>()
  for done, street in @streets {
    invariant are_in_order(numbers), streets.size == done

    // Numbering a new corner leaves the earlier streets' corners as they were.
    invariant every i in 0..done { @streets[i].is_numbered_as(streets[i], numbers.keys()) }

    NamedStreet { walk_seconds, drive_seconds, stairs, one_way, .. } = street
    from = number_corner(edit numbers, street.from)
    to = number_corner(edit numbers, street.to)
    streets.push(Street { from, to, walk_seconds, drive_seconds, stairs, one_way })
  }

  workplace = numbers.get(@workplace) else fail bad_map("the workplace isn't the end of any street")
  var possible_stops = List<Corner>()
  for index, name in @possible_stops {
    invariant possible_stops.size == index

    // Each stop so far has the number of its name.
    invariant every i in 0..index { numbers.keys().get(possible_stops[i]) == @possible_stops[i] }

    stop =
      numbers.get(name) else fail bad_map("possible_stops[{index}] isn't the end of any street")
    if possible_stops.has(stop) { fail bad_map("possible_stops[{index}] is listed twice") }
    possible_stops.push(stop)
  }

  StreetMap { corners: numbers.keys(), streets, possible_stops, workplace }
}

// Corners are numbered in the order in which they're first mentioned.
fn number_corner(edit numbers: Map<CornerName, Corner>, name: CornerName) -> Corner {
  proved require are_in_order(numbers)
  claim are_in_order(numbers), numbers.keys().get(result) == name
  claim (old numbers).keys().is_prefix_of(numbers.keys())

  next = numbers.size
  numbers.get_or_insert(name, next)
}

pub fn NamedMap.of(map: StreetMap) -> NamedMap {
  streets = map.streets.map(street => {
    Street { walk_seconds, drive_seconds, stairs, one_way, .. } = street
    (from, to) = (map.corners[street.from], map.corners[street.to])
    NamedStreet { from, to, walk_seconds, drive_seconds, stairs, one_way }
  })

  NamedMap {
    workplace: map.corners[map.workplace],
    possible_stops: map.possible_stops.map(stop => map.corners[stop]),
    streets,
  }
}

// ## What numbering keeps

// `map` is the one that the planner sent, with one number for each name.
spec fn NamedMap.is_numbered_as(self, map: StreetMap) -> Bool {
  map.corners.all_distinct(name => name)
    and map.corners[map.workplace] == @workplace
    and map.possible_stops.size == @possible_stops.size
    and (every i, stop in map.possible_stops { map.corners[stop] == @possible_stops[i] })
    and map.streets.size == @streets.size
    and every i, street in map.streets { @streets[i].is_numbered_as(street, map.corners) }
}

spec fn NamedStreet.is_numbered_as(self, street: Street, corners: [CornerName]) -> Bool {
  corners.get(street.from) == @from
    and corners.get(street.to) == @to
    and street.walk_seconds == @walk_seconds
    and street.drive_seconds == @drive_seconds
    and street.stairs == @stairs
    and street.one_way == @one_way
}

spec fn are_in_order(numbers: Map<CornerName, Corner>) -> Bool {
  every i, entry in numbers.entry_list() { entry.value == i }
}
