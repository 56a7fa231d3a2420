// The maps that whoever runs the server vouches for. A made-up one can reveal riders' corners, and
// the server can't tell it from a true one.
import io
import json
import settings
import ./named_map { NamedMap }
import ./setting_files { read_if_set }
import ./street_map { StreetMap }

pub type Approval = any_map | only(maps: List<StreetMap>)

// Corners are numbered in the order of the streets, so two maps that match are numbered alike.
pub fn Approval.allows(self, map: StreetMap) -> Bool {
  match self {
    :any_map => true
    :only(maps) => maps.has(map)
  }
}

pub fn read_approval() -> Approval {
  bytes = read_if_set("APPROVED_MAPS", file => io.read(file)) else return :any_map
  :only(maps_in(bytes))
}

// Each map is read and checked just as a new plan's is.
fn maps_in(bytes: [u8]) -> List<StreetMap> {
  listed = json.decode_strict<List<NamedMap>>(bytes) catch e {
    fail settings.invalid("APPROVED_MAPS", "the file isn't a list of maps: {e}")
  }

  List.filled_by(listed.size, index => {
    listed[index].checked() catch e {
      fail settings.invalid("APPROVED_MAPS", "the map at [{index}] isn't valid: {e}")
    }
  })
}
