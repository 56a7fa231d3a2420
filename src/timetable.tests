import random
import ./model
import ./samples { random_map, random_terms }

fn at(text: Str) -> ClockTime { ClockTime.read(text) else panic("that isn't a time") }

test "every minute of the day reads back as it's written" {
  for minute in 0..24 * 60 { expect at("{ClockTime { minute }}").minute == minute }
  expect "{ClockTime { minute: 8 * 60 + 5 }}" == "08:05"
}

test "only HH:MM from 00:00 to 23:59 is a time" {
  text = each(
    "24:00",
    "8:00",
    "08:0",
    "08:60",
    "008:00",
    "08:00:00",
    "0800",
    "08.00",
    " 8:00",
    "+8:00",
    "-0:00",
    "08:+1",
    "08:00\n",
    "٨:٨",
    ":",
    "",
    "18446744073709551615:00",
  )
  expect ClockTime.read(text) is none
}

test "an earlier time is rounded down, and wraps around midnight" {
  (time, seconds, earlier) = each(
    ("08:00", 0, "08:00"),
    ("08:00", 1, "07:59"),
    ("08:00", 60, "07:59"),
    ("08:00", 61, "07:58"),
    ("00:03", 130, "00:00"),
    ("00:03", 360, "23:57"),
    ("00:00", 86_400, "00:00"),
  )
  expect at(time).less(seconds) == at(earlier)
}

test "a stop's lead is the time of the route from that stop on" (seed: u64) {
  var rng = random.new(seed)
  (map, terms) = (random_map(edit rng), random_terms(edit rng))

  // Build a route backward, from the stops that have a road to what follows.
  var stops = List<Corner>(), candidates = copy map.possible_stops
  rng.shuffle(edit candidates)
  for stop in candidates {
    if model.route_seconds(map, terms, [stop] + stops) is not none { stops.insert(0, stop) }
  }

  leads = lead_seconds(map, terms, stops)
  expect leads.size == stops.size
  for i, lead in leads { expect model.route_seconds(map, terms, stops[i..]) == lead }
}
