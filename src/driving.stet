// How long the shuttle takes between stops.
import ./links { Links }
import ./street_map { Corner, StreetMap }

// A position in `StreetMap.possible_stops`.
pub type Stop = Size

// The quickest drives, in seconds. A drive is none if no road leads that way.
pub data Drives { between: List<List<Int?>>, to_workplace: List<Int?> }

fn roads_of(map: StreetMap) -> Links {
  var ends = List<(Int, Int)>(), seconds = List<u32>()
  for street in map.streets {
    time = u32(street.drive_seconds else continue)
    ends.push((street.from, street.to))
    seconds.push(time)
    if not street.one_way {
      ends.push((street.to, street.from))
      seconds.push(time)
    }
  }

  Links(map.corners.size, ends, seconds, is_two_way: false)
}

pub fn Drives.of(map: StreetMap) -> Drives {
  roads = roads_of(map)
  var drives = Drives { between: [], to_workplace: [] }
  for from in map.possible_stops {
    paths = roads.search([from])
    drives.between.push(map.possible_stops.map(to => paths.cost(to)))
    drives.to_workplace.push(paths.cost(map.workplace))
  }

  drives
}

// The first possible stop from which the shuttle couldn't drive to the workplace.
pub fn first_stranded_stop(map: StreetMap) -> Stop? {
  backward = roads_of(map).search_back(map.workplace)
  map.possible_stops.find_where(corner => backward.cost(corner) is none)
}
