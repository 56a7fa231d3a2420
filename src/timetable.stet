// A plan's daily trips, and when each calls at the route's stops.
import json { Json }
import ./driving
import ./ordering { can_run }
import ./street_map { Corner, StreetMap }
import ./terms { Terms }

const most_trips = 48

pub type TripName = Text where 1 <= it.size <= 100
pub type SeatCount = Int where 1 <= it <= 500

pub data Trip is Json { name: TripName, arrive: ClockTime, seats: SeatCount }

pub type Trips = List<Trip>
  where it.size <= most_trips, has_distinct_names(it), "must be at most 48, with distinct names"

fn has_distinct_names(trips: [Trip]) -> Bool {
  every i, trip in trips { trips[..i].all(earlier => earlier.name != trip.name) }
}

// `leads` is the route's `lead_seconds`. It's saved because it takes a search of the map for each
// stop, and a closed plan's route never changes.
pub data Timetable { trips: Trips, leads: List<Size> }

pub fn Timetable.trip(self, name: Str) -> read Trip? {
  @trips.first_where(trip => trip.name == name)
}

// `stop` is a position in the route.
pub fn Timetable.pickup(self, trip: Trip, stop: Size) -> ClockTime {
  trip.arrive.less(@leads[stop])
}

// ## Times of day

const minutes_per_day = 24 * 60

pub type MinuteOfDay = Int where 0 <= it < minutes_per_day

// It's written as HH:MM.
pub data ClockTime { minute: MinuteOfDay }

pub ClockTime is Shown {
  fn text(self) -> Text { "{(@minute / 60).zero_pad(2)}:{(@minute % 60).zero_pad(2)}" }
}

pub ClockTime is FromText {
  misfit = "must be HH:MM, from 00:00 to 23:59"

  fn read(text: Str) -> ClockTime? {
    (hours, some(minutes)) = text.cut(':') else return none
    ClockTime { minute: try two_digits(hours, below: 24) * 60 + try two_digits(minutes, below: 60) }
  }
}

fn two_digits(text: Str, below: Int) -> Int? {
  number = Int(try text.parse_digits(10))
  if text.size == 2 and number < below { number } else { none }
}

// Rounds down to the minute, so that nobody is late, and wraps around midnight.
pub fn ClockTime.less(self, seconds: Size) -> ClockTime {
  // From the result to this time is at least that long, and less than a minute longer.
  claim ((@minute - result.minute) * 60 - seconds).floor_mod(24 * 60 * 60) < 60

  ClockTime { minute: (@minute - seconds.ceil_div(60)).floor_mod(minutes_per_day) }
}

// ## Pickups

// For each of a route's stops, how long before reaching the workplace the shuttle gets there.
pub fn lead_seconds(map: StreetMap, terms: Terms, stops: [Corner]) -> List<Size> {
  claim result.size == stops.size
  claim every i, lead in result { can_run(map, terms, stops[i..], lead) }

  legs = driving.legs(map, stops)
  List.filled_by(stops.size, i => legs[i..].sum() + (stops.size - i) * terms.seconds_per_stop)
}
