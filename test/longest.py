#!/usr/bin/env python3
"""Runs the built server on long routes, and moves every truck for a year in each way that staff can.

A valley road and a ridge road lead out, each in many stretches. The arguments are the number of
contracts, and the number of stretches in each.
"""
import sys

from harness import call, close, day, hauls_on, start

CONTRACTS, STRETCHES = map(int, sys.argv[1:] or [50, 1000])


def build_roads(admin):
    for way, meters in [("valley", 500), ("ridge", 900)]:
        junctions = ["top"] + [f"{way}-{i}" for i in range(1, STRETCHES)] + ["highway"]
        for i in range(STRETCHES):
            call(admin, "PUT", f"/roads/{way}-{i}", {"from": junctions[i], "to": junctions[i + 1], "meters": meters})


def sell_and_book(admin):
    """Returns the last contract's path."""
    token = call(None, "POST", "/join", {"name": "ann", "password": "a long password"})["token"]
    call(admin, "PUT", "/tracts/north", {"soil": "clay", "landing": "top"})
    year = {"truck_kg": 40000, "first": day(0), "last": day(365)}
    for _ in range(CONTRACTS):
        sale = call(admin, "POST", "/contracts", {"buyer": "ann", "tract": "north", **year})
        call(token, "POST", f"/contracts/{sale['id']}/bookings", {"work": "hauling", **year})
    return f"/contracts/{sale['id']}"


server = start()
try:
    admin = call(None, "POST", "/login", {"name": "ada", "password": "ada password"})["token"]
    build_roads(admin)
    path = sell_and_book(admin)

    wet = close(admin, "valley-0", 365, "reroute every truck for a year")
    assert hauls_on(admin, 365) == {"rerouted"}
    call(admin, "POST", f"/closures/{wet}/lift", {"from": day(0)}, timed="lift the closure")
    assert hauls_on(admin, 365) == {"booked"}
    call(admin, "DELETE", "/roads/valley-0", timed="retire a road")

    server.kill()
    server.wait()
    server = start()
    assert hauls_on(admin, 365) == {"rerouted"}

    narrowed = {"from": "top", "to": "ridge-1", "meters": 900, "single_operator": True}
    call(admin, "PUT", "/roads/ridge-0", narrowed)
    assigned = call(admin, "POST", f"{path}/assign", {"buyer": "ada"}, timed="assign a year on a single-operator road")
    assert assigned["extension_days"] == 0
    assert hauls_on(admin, 365) == {"rerouted", "suspended"}
finally:
    server.kill()
