"""What the scripts here share: running the built server, calling it, and making the largest plans.

It has no #! line, so it isn't run as a test.
"""
import http.client
import json
import os
import subprocess
import sys
import threading
import time
from concurrent.futures import ThreadPoolExecutor

MOST_SECONDS_TO_CLOSE = 30  # This leaves room for a slow machine.
SIDE = 158  # A grid of this size has 49,612 streets.
this_thread = threading.local()  # Each thread keeps its connections open.


def call(status, method, path, token=None, body=None, source="127.0.0.1", indent=None):
    connections = vars(this_thread)
    if source not in connections:
        connections[source] = http.client.HTTPConnection(
            "127.0.0.1", int(os.environ["PORT"]), timeout=120, source_address=(source, 0))
    connection = connections[source]
    headers = {"content-type": "application/json"}
    if token:
        headers["authorization"] = f"Bearer {token}"
    connection.request(method, path, body and json.dumps(body, indent=indent), headers)
    response = connection.getresponse()
    text = response.read()
    assert response.status == status, (method, path, response.status, text[:200])
    return json.loads(text) if text else None


def timed(what, work):
    start = time.monotonic()
    result = work()
    print(f"{what}: {time.monotonic() - start:.2f} s", flush=True)
    return result


def in_parallel(work, items):
    with ThreadPoolExecutor(4) as pool:
        return list(pool.map(work, items))


def sign_up(number):
    # Sign-ups are limited for each address, so every 500 come from another loopback address.
    login = {"name": f"member{number}", "password": "a long password"}
    return call(200, "POST", "/join", body=login, source=f"127.0.0.{1 + number // 500}")["token"]


def with_members(work, rider_count):
    """Starts the server, and passes `work` the tokens of a planner and the riders."""
    server = subprocess.Popen([os.environ["PROGRAM"]], stdout=subprocess.PIPE)
    try:
        assert server.stdout.readline(), "the server didn't start"
        planner, *riders = timed("sign up", lambda: in_parallel(sign_up, range(rider_count + 1)))
        work(planner, riders)
    finally:
        server.kill()
        server.wait()


def corner(x, y):
    return f"{x},{y}".rjust(100, "-")


def largest_map(rng):
    grid = [(x, y) for x in range(SIDE) for y in range(SIDE)]
    ends = [(corner(x, y), corner(x + dx, y + dy)) for x, y in grid for dx, dy in [(1, 0), (0, 1)]
            if x + dx < SIDE and y + dy < SIDE]
    ends += rng.sample(ends, 50_000 - len(ends))
    streets = [{"from": a, "to": b, "walk_seconds": rng.randint(40, 80),
                "drive_seconds": rng.randint(5, 15), "stairs": rng.random() < 0.1, "one_way": False}
               for a, b in ends]
    workplace = grid.pop(grid.index((SIDE // 2, SIDE // 2)))
    stops = [corner(x, y) for x, y in rng.sample(grid, 500)]
    return {"workplace": corner(*workplace), "possible_stops": stops, "streets": streets}


def homes_at_stops(riders, stops):
    return {rider: {"corner": stops[i % len(stops)], "max_walk_seconds": 0, "avoid_stairs": False}
            for i, rider in enumerate(riders)}


def closed_plan(planner, street_map, terms, homes):
    """Creates a plan, gives each rider's home and closes it. Returns its path and its view."""
    body = {"name": "Largest", "terms": terms, "map": street_map}
    plan = "/plans/" + timed("create", lambda: call(201, "POST", "/plans", planner, body))["id"]
    timed("homes", lambda: in_parallel(
        lambda rider: call(204, "PUT", plan + "/home", rider, homes[rider]), homes))
    return plan, timed("close", lambda: close(planner, plan))


def close(planner, plan):
    call(202, "POST", plan + "/close", planner)
    deadline = time.monotonic() + MOST_SECONDS_TO_CLOSE
    while time.monotonic() < deadline:
        view = call(200, "GET", plan, planner)
        if view["status"] == "closed":
            return view
        time.sleep(0.1)
    sys.exit("the plan didn't close in time")
