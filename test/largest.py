#!/usr/bin/env python3
"""Runs the largest map through the built server, and prints how long each route took.

The argument is the number of riders. slow/full_plan.sh runs a full plan, which takes over a minute.
"""
import random
import sys

sys.dont_write_bytecode = True
from harness import (SIDE, call, closed_plan, corner, homes_at_stops, in_parallel, largest_map, timed,
                     with_members)

RIDERS = int(sys.argv[1]) if len(sys.argv) > 1 else 1_000
rng = random.Random(1)


def scattered_homes(riders, max_walk):
    return {rider: {"corner": corner(rng.randrange(SIDE), rng.randrange(SIDE)),
                    "max_walk_seconds": rng.randint(max_walk // 2, max_walk),
                    "avoid_stairs": rng.random() < 0.2} for rider in riders}


def try_plan(title, planner, street_map, minutes, homes, minimum=2):
    print(f"-- {title}")
    riders = list(homes)
    terms = {"max_stops": 12, "max_route_minutes": minutes, "min_riders_per_stop": minimum}
    plan, view = closed_plan(planner, street_map, terms, homes)
    assert timed("map", lambda: call(200, "GET", plan + "/map", riders[0])) == street_map

    route = view["route"]
    print(f"{len(route['stops'])} stops in {route['seconds']} s serve {view['served']}")
    assert 0 < len(route["stops"]) <= 12 and route["seconds"] <= minutes * 60

    rides = timed("rides", lambda: in_parallel(
        lambda rider: call(200, "GET", plan + "/ride", rider), riders))
    assert sum(ride["served"] for ride in rides) == view["served"]
    for rider, ride in zip(riders, rides):
        if ride["served"]:
            assert ride["stop"] in route["stops"]
            assert ride["walk"]["corners"][0] == homes[rider]["corner"]
            assert ride["walk"]["seconds"] <= homes[rider]["max_walk_seconds"]

    timed("delete", lambda: call(204, "DELETE", plan, planner))


def try_spokes(planner, riders, near_count, minutes):
    """Each stop has its own road to work. The far ones have more riders, so the search is drawn to
    thousands of swaps that would take too long."""
    stops = [f"stop {i}" for i in range(500)]
    near, far = stops[:near_count], stops[near_count:]
    streets = [{"from": stop, "to": "work", "walk_seconds": 600,
                "drive_seconds": rng.randint(55, 65) if stop in near else rng.randint(66, 200)}
               for stop in stops]

    # A near stop has just the minimum of riders, and the far ones have one more while riders last.
    places = 2 * near + [stop for stop in far for _ in range(3)]
    homes = homes_at_stops(riders[:len(places)], places)
    street_map = {"workplace": "work", "possible_stops": stops,
                  "streets": [{**street, "stairs": False, "one_way": False} for street in streets]}
    try_plan(f"{near_count} short spokes in {minutes} minutes", planner, street_map, minutes, homes)


def try_spelling(planner, letter, indent):
    """Sends the most streets, with the longest names in this letter, as Python writes JSON."""
    def name(number):
        return letter * (95 // len(letter.encode())) + f"{number:05}"

    streets = [{"from": name(i), "to": name(i + 1), "walk_seconds": 86_400, "drive_seconds": 86_400,
                "stairs": False, "one_way": False} for i in range(50_000)]
    stops = [name(i + 1) for i in range(500)]
    street_map = {"workplace": name(0), "possible_stops": stops, "streets": streets}
    body = {"name": "Spelled", "terms": {"max_stops": 1, "max_route_minutes": 1}, "map": street_map}
    plan = "/plans/" + call(201, "POST", "/plans", planner, body, indent=indent)["id"]
    assert call(200, "GET", plan + "/map", planner) == street_map
    call(204, "DELETE", plan, planner)


def try_plans(planner, riders):
    # There's a letter of each size in UTF-8, and one that JSON always escapes.
    timed("spellings", lambda: [try_spelling(planner, letter, indent)
                                for letter in 'aж町𠮷"' for indent in [None, 4]])

    street_map = largest_map(rng)

    try_plan("tight minutes", planner, street_map, 70, scattered_homes(riders, 1_200))
    try_plan("the longest walks", planner, street_map, 1_440, scattered_homes(riders, 7_200))

    # Most stops that would serve more leave another with too few riders who need it.
    try_plan("a high minimum", planner, street_map, 1_440, scattered_homes(riders, 2_400),
             minimum=RIDERS // 25)

    # This is the search's worst case, since only a route's time can tell two swaps apart.
    tied = homes_at_stops(riders, street_map["possible_stops"])
    try_plan("every stop ties", planner, street_map, 1_440, tied)

    # These limits go from ruling out a twelfth stop to allowing a few far ones.
    try_spokes(planner, riders, 80, 26)
    for _ in range(3):
        try_spokes(planner, riders, rng.randint(20, 200), rng.randint(22, 28))

    # Any stop fits in place of another, and any two would serve more, but a twelfth never fits.
    try_spokes(planner, riders, 500, 21)


with_members(try_plans, RIDERS)
