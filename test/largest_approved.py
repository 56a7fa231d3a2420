#!/usr/bin/env python3
"""Approves several of the largest maps, which differ only in their last street, and plans on them."""
import json
import os
import random
import sys

sys.dont_write_bytecode = True
from harness import call, largest_map, timed, with_members

street_map = largest_map(random.Random(1))


def variant(seconds):
    *streets, last = street_map["streets"]
    return {**street_map, "streets": streets + [{**last, "walk_seconds": seconds}]}


def try_maps(planner, _):
    terms = {"max_stops": 12, "max_route_minutes": 60}
    for seconds, status in [(1, 201), (10, 201), (11, 403)]:
        body = {"name": "Largest", "terms": terms, "map": variant(seconds)}
        timed(f"create, {status}", lambda: call(status, "POST", "/plans", planner, body))


with open("maps.json", "w") as file:
    json.dump([variant(seconds) for seconds in range(1, 11)], file)
os.environ["APPROVED_MAPS"] = "maps.json"
with_members(try_maps, rider_count=0)
