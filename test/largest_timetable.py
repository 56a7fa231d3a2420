#!/usr/bin/env python3
"""Books every rider on the largest map and timetable, and times the calls that move the most seats.

The argument is the number of riders. slow/full_plan.sh runs a full plan.
"""
import random
import sys
import time

sys.dont_write_bytecode = True
from harness import (call, closed_plan, corner, homes_at_stops, in_parallel, largest_map, timed,
                     with_members)

RIDERS = int(sys.argv[1]) if len(sys.argv) > 1 else 1_000

# A full plan is run alone. A smaller one shares the machine with the other scripts.
MOST_SECONDS = 1 if RIDERS == 10_000 else 10
NAMES = [f"{i}".rjust(100, "-") for i in range(48)]
slowest = {}


def quick_call(what, *request):
    start = time.monotonic()
    reply = call(*request)
    slowest[what] = max(slowest.get(what, 0), time.monotonic() - start)
    return reply


def try_timetable(planner, riders):
    street_map = largest_map(random.Random(1))
    terms = {"max_stops": 12, "max_route_minutes": 1_440}
    homes = homes_at_stops(riders, street_map["possible_stops"][:12])
    plan, closed = closed_plan(planner, street_map, terms, homes)
    assert len(closed["route"]["stops"]) == 12 and closed["served"] == len(riders)

    def set_seats(seats):
        trips = [{"name": name, "arrive": "08:00", "seats": n} for name, n in zip(NAMES, seats)]
        body = {"trips": trips, "drop": NAMES[len(seats):]}
        quick_call("set the timetable", 200, "PUT", plan + "/timetable", planner, body)

    def counts(field):
        shown = quick_call("show the timetable", 200, "GET", plan + "/timetable", planner)
        return [trip[field] for trip in shown["trips"]]

    def book_all(shift):
        def book(i):
            body = {"trip": NAMES[(i + shift) % 48]}
            quick_call("book", 200, "PUT", plan + "/booking", riders[i], body)

        timed("bookings", lambda: in_parallel(book, range(len(riders))))
        quick_call("show a booking", 200, "GET", plan + "/booking", riders[-1])

    # Almost everyone waits, and then one change seats them all.
    set_seats([1] * 48)
    book_all(0)
    assert sum(counts("waiting")) == len(riders) - 48
    set_seats([500] * 48)
    assert sum(counts("booked")) == len(riders)

    # Everyone moves to a far corner, with the longest walk, and keeps their seat.
    far = {"corner": corner(40, 40), "max_walk_seconds": 7_200, "avoid_stairs": True}
    timed("late homes", lambda: in_parallel(
        lambda rider: quick_call("move", 204, "PUT", plan + "/home", rider, far), riders))
    assert sum(counts("booked")) == len(riders)

    # Every trip is full, and its riders wait for the next. One free seat then goes round and round.
    exits = [("give up a seat", "DELETE", plan + "/booking", None),
             ("withdraw", "DELETE", plan + "/home", None),
             ("leave", "DELETE", "/me", None),
             ("move out of reach", "PUT", plan + "/home", {**far, "max_walk_seconds": 0})]
    for shift, (what, method, path, body) in enumerate(exits, 1):
        set_seats(counts("booked"))
        book_all(shift)
        waiting = sum(counts("waiting"))
        quick_call(what, 204, method, path, riders.pop(), body)
        assert sum(counts("waiting")) < waiting / 4 and sum(counts("booked")) == len(riders)

    assert call(200, "GET", plan, planner) == closed
    refusal = quick_call("leave out every trip", 409, "PUT", plan + "/timetable", planner, {"trips": []})
    assert all(name in refusal["message"] for name in NAMES)
    set_seats([500] * 24)
    assert sum(counts("booked")) < len(riders)
    quick_call("delete the plan", 204, "DELETE", plan, planner)

    for what, seconds in slowest.items():
        print(f"{what}: at most {seconds:.2f} s")
    assert max(slowest.values()) < MOST_SECONDS


with_members(try_timetable, RIDERS)
