#!/usr/bin/env python3
"""Runs the built server on a large forest where every detour has a single-operator road.

Each tract has such a spur of its own, and a road somewhere closes each day, so each day's detour
has to be shown to be the shortest. The argument is the number of contracts.
"""
import random
import sys

from harness import (
    book_year, close, hauls_on, join, log_in_admin, record_grid, record_road, record_tract, sell, start
)

CONTRACTS = int(sys.argv[1]) if len(sys.argv) > 1 else 10
SIDE = 49  # A grid of this many junctions each way has 4,704 roads.


def build_forest(admin, rng):
    record_grid(admin, rng, SIDE)
    for offset in range(366):
        close(admin, {"road": f"ns-{rng.randrange(SIDE)}-{rng.randrange(SIDE - 1)}"}, offset, offset)


def sell_and_book(admin, rng):
    for i in range(CONTRACTS):
        token = join(f"buyer{i}")
        junction = f"j-{rng.randrange(SIDE)}-{rng.randrange(SIDE)}"
        record_road(admin, f"spur-{i}", junction, f"landing-{i}", 100, single_operator=True)
        record_tract(admin, f"t-{i}", f"landing-{i}")
        book_year(token, sell(admin, f"buyer{i}", f"t-{i}", 0, 365), "hauling")


server = start()
try:
    rng = random.Random(1)
    admin = log_in_admin()
    build_forest(admin, rng)
    sell_and_book(admin, rng)

    close(admin, {"road": "front"}, 0, 365, timed="give every truck a single-operator detour for a year")
    assert hauls_on(admin, 365) == {"rerouted"}
finally:
    server.kill()
