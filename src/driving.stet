// How long the shuttle takes between stops.
import graph { ShortestPaths }
import ./links { Links }
import ./street_map { Corner, StreetMap }

// A position in `StreetMap.possible_stops`.
pub type Stop = Size

// The quickest drives, in seconds. A drive is none if no road leads that way.
pub data Drives { between: List<List<Int?>>, to_workplace: List<Int?> }

fn roads_of(map: StreetMap) -> Links {
  claim are_roads(map, result)

  var ends = List<(Int, Int)>(), seconds = List<u32>()
  for street in map.streets {
    time = u32(street.drive_seconds else continue)
    ends.push((street.from, street.to))
    seconds.push(time)
    if not street.one_way {
      ends.push((street.to, street.from))
      seconds.push(time)
    }
  }

  Links(map.corners.size, ends, seconds, is_two_way: false)
}

pub fn Drives.of(map: StreetMap) -> Drives {
  claim result.are_on(map)

  roads = roads_of(map)
  var drives = Drives { between: [], to_workplace: [] }
  for from in map.possible_stops {
    paths = roads.search([from])
    prove every to: Corner {
      if paths.has_path(to) { can_drive(map, from, to, paths.cost_spec(to)) }
    } by {
      search_finds_drives(map, roads, from, paths, to)
    }

    drives.between.push(map.possible_stops.map(to => paths.cost(to)))
    drives.to_workplace.push(paths.cost(map.workplace))
  }

  drives
}

// The quickest drive from each of a route's stops to the next, and from the last to the workplace.
pub fn legs(map: StreetMap, stops: [Corner]) -> List<Int> {
  claim result.size == stops.size
  claim every i, from in stops {
    can_drive(map, from, stops.get(i + 1) else map.workplace, result[i])
  }

  roads = roads_of(map)
  var seconds = List<Int>()
  for i, from in stops {
    (paths, to) = (roads.search([from]), stops.get(i + 1) else map.workplace)
    seconds.push(paths.cost(to) else panic("a route can be driven"))
    proof search_finds_drives(map, roads, from, paths, to)
  }

  seconds
}

// The first possible stop from which the shuttle couldn't drive to the workplace.
pub fn first_stranded_stop(map: StreetMap) -> Stop? {
  backward = roads_of(map).search_back(map.workplace)
  map.possible_stops.find_where(corner => backward.cost(corner) is none)
}

// ## What the shuttle can drive

// Some streets lead from one corner to the other, none against its one way, and take just this
// long.
pub spec fn can_drive(map: StreetMap, from: Corner, to: Corner, seconds: Int) -> Bool {
  decreases seconds

  if seconds <= 0 { return seconds == 0 and from == to }
  any last in map.streets {
    last.drive_seconds is some(time)
      and ((last.to == to and can_drive(map, from, last.from, seconds - time))
        or (last.from == to and not last.one_way and can_drive(map, from, last.to, seconds - time)))
  }
}

// Each time in the table is that of a drive on the map.
pub spec fn Drives.are_on(self, map: StreetMap) -> Bool {
  @between.size == @to_workplace.size == map.possible_stops.size
    and every i, from in map.possible_stops {
      @between[i].size == map.possible_stops.size
        and (if @to_workplace[i] is some(time) { can_drive(map, from, map.workplace, time) })
        and every j, to in map.possible_stops {
          if @between[i][j] is some(time) { can_drive(map, from, to, time) }
        }
    }
}

// Each link is a street, in a direction in which it can be driven.
spec fn are_roads(map: StreetMap, roads: Links) -> Bool {
  not roads.is_two_way and every link, (from, to) in roads.ends {
    any street in map.streets {
      street.drive_seconds is some(time)
        and time == roads.seconds[link]
        and ((street.from == from and street.to == to)
          or (street.to == from and street.from == to and not street.one_way))
    }
  }
}

proof fn search_finds_drives(
  map: StreetMap,
  roads: Links,
  from: Corner,
  paths: ShortestPaths,
  to: Corner,
) {
  require are_roads(map, roads), roads.are_quickest([from], paths), paths.has_path(to)
  claim can_drive(map, from, to, paths.cost_spec(to))
  decreases paths.cost_spec(to)

  roads.is_never_negative([from], paths, to)
  prove every link in 0..roads.ends.size {
    every previous: Corner {
      if roads.is_last_link(paths, link, previous, to) {
        can_drive(map, from, to, paths.cost_spec(to))
      }
    }
  } by {
    search_finds_drives(map, roads, from, paths, previous)
  }
}
