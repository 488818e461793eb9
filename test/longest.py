#!/usr/bin/env python3
"""Runs the built server on long routes, and moves every truck for a year in each way that staff can.

A valley road and a ridge road lead out, each in many stretches. The arguments are the number of
contracts, and the number of stretches in each.
"""
import sys

from harness import (
    book_year, call, close, crash_and_restart, hauls_on, join, lift, log_in_admin, record_road, record_tract, sell,
    start,
)

CONTRACTS, STRETCHES = map(int, sys.argv[1:] or [50, 1000])


def build_roads(admin):
    for way, meters in [("valley", 500), ("ridge", 900)]:
        junctions = ["top"] + [f"{way}-{i}" for i in range(1, STRETCHES)] + ["highway"]
        for i in range(STRETCHES):
            record_road(admin, f"{way}-{i}", junctions[i], junctions[i + 1], meters)


def sell_and_book(admin):
    """Returns the last contract's path."""
    token = join("ann")
    record_tract(admin, "north", "top")
    for _ in range(CONTRACTS):
        path = sell(admin, "ann", "north", 0, 365)
        book_year(token, path, "hauling")
    return path


server = start()
try:
    admin = log_in_admin()
    build_roads(admin)
    path = sell_and_book(admin)

    wet = close(admin, {"road": "valley-0"}, 0, 365, timed="reroute every truck for a year")
    assert hauls_on(admin, 365) == {"rerouted"}
    lift(admin, wet, timed="lift the closure")
    assert hauls_on(admin, 365) == {"booked"}
    call(admin, "DELETE", "/roads/valley-0", timed="retire a road")

    server = crash_and_restart(server)
    assert hauls_on(admin, 365) == {"rerouted"}

    record_road(admin, "ridge-0", "top", "ridge-1", 900, single_operator=True)
    assigned = call(admin, "POST", f"{path}/assign", {"buyer": "ada"}, timed="assign a year on a single-operator road")
    assert assigned["extension_days"] == 0
    assert hauls_on(admin, 365) == {"rerouted", "suspended"}
finally:
    server.kill()
