// The street map. Its corners are numbered here, and named_map.stet has it as clients write it.

pub type CornerName = Text where 1 <= it.size <= 100
pub type Seconds = Int where 1 <= it <= 86_400

// A position in `StreetMap.corners`.
pub type Corner = Size

// A street with no `walk_seconds` can't be walked, and one with no `drive_seconds` can't be driven.
// `one_way` binds only the shuttle, and `stairs` only matters to riders.
pub data Street {
  from: Corner,
  to: Corner,
  walk_seconds: Seconds? = none,
  drive_seconds: Seconds? = none,
  stairs: Bool = false,
  one_way: Bool = false,
}

pub data StreetMap {
  corners: List<CornerName>,
  streets: List<Street>,
  possible_stops: List<Corner>,
  workplace: Corner,
}
  where workplace < corners.size,
    streets.all(street => street.from < corners.size and street.to < corners.size),
    possible_stops.all(stop => stop < corners.size)
