#!/usr/bin/env python3
"""Runs the built server on a large forest where every detour has a single-operator road.

Each tract has such a spur of its own, and a road somewhere closes each day, so each day's detour
has to be shown to be the shortest. The argument is the number of contracts.
"""
import random
import sys

from harness import call, close, day, hauls_on, start

CONTRACTS = int(sys.argv[1]) if len(sys.argv) > 1 else 10
SIDE = 49  # A grid of this many junctions each way has 4,704 roads.


def record_road(admin, name, start, end, meters, single_operator=False):
    survey = {"from": start, "to": end, "meters": meters, "single_operator": single_operator}
    call(admin, "PUT", f"/roads/{name}", survey)


def build_forest(admin, rng):
    for x in range(SIDE):
        for y in range(SIDE - 1):
            record_road(admin, f"ns-{x}-{y}", f"j-{x}-{y}", f"j-{x}-{y + 1}", rng.randint(500, 1500))
            record_road(admin, f"ew-{y}-{x}", f"j-{y}-{x}", f"j-{y + 1}-{x}", rng.randint(500, 1500))
    record_road(admin, "front", "j-0-0", "highway", 100)
    record_road(admin, "back", f"j-{SIDE - 1}-{SIDE - 1}", "highway", 1_000_000)
    for offset in range(366):
        place = {"road": f"ns-{rng.randrange(SIDE)}-{rng.randrange(SIDE - 1)}"}
        call(admin, "POST", "/closures", {"place": place, "reason": "wet", "first": day(offset), "last": day(offset)})


def sell_and_book(admin, rng):
    year = {"truck_kg": 40000, "first": day(0), "last": day(365)}
    for i in range(CONTRACTS):
        token = call(None, "POST", "/join", {"name": f"buyer{i}", "password": "a long password"})["token"]
        junction = f"j-{rng.randrange(SIDE)}-{rng.randrange(SIDE)}"
        record_road(admin, f"spur-{i}", junction, f"landing-{i}", 100, single_operator=True)
        call(admin, "PUT", f"/tracts/t-{i}", {"soil": "clay", "landing": f"landing-{i}"})
        sale = call(admin, "POST", "/contracts", {"buyer": f"buyer{i}", "tract": f"t-{i}", **year})
        call(token, "POST", f"/contracts/{sale['id']}/bookings", {"work": "hauling", **year})


server = start()
try:
    rng = random.Random(1)
    admin = call(None, "POST", "/login", {"name": "ada", "password": "ada password"})["token"]
    build_forest(admin, rng)
    sell_and_book(admin, rng)

    close(admin, "front", 365, "give every truck a single-operator detour for a year")
    assert hauls_on(admin, 365) == {"rerouted"}
finally:
    server.kill()
