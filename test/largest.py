#!/usr/bin/env python3
"""Runs the built server on the most roads that it allows, with every contract booked for a year.

It then closes everyone's way out, kills the server, and checks what was saved. Last, it sells the
tracts again under a closure that's known, which their extensions pass over. The first argument is
the number of contracts. slow/full.sh passes the most that may be open.
"""
import random
import sys

from harness import (
    book_year, call, close, crash_and_restart, day, hauls_on, join, lift, log_in_admin, record_grid, record_road,
    record_tract, sell, start,
)

CONTRACTS = int(sys.argv[1]) if len(sys.argv) > 1 else 10
SIDE = 50  # A grid of this many junctions each way has 4,900 roads.


def build_roads(admin, rng):
    record_grid(admin, rng, SIDE)
    for i in range(98):
        record_road(admin, f"spur-{i}", "j-0-0", f"end-{i}", 100)
    record_road(admin, "one-too-many", "j-0-0", "end", 100, status=409)


def sell_and_book(admin, rng):
    """Returns each contract's path and its buyer's token."""
    sales = []
    for i in range(CONTRACTS):
        token = join(f"buyer{i}")
        record_tract(admin, f"t-{i}", f"j-{rng.randrange(SIDE)}-{rng.randrange(SIDE)}")
        sales.append((sell(admin, f"buyer{i}", f"t-{i}", 0, 355), token))

    # This gives every contract ten days of extension, which it then books too.
    close(admin, {"soil": "clay"}, 340, 349, reason="soil")
    for path, token in sales:
        for work in ["cutting", "hauling"]:
            timed = f"book a year of {work}" if path == sales[-1][0] else None
            assert len(book_year(token, path, work, timed)) == 356
    return sales


def pass_over_30_years(admin, open_sales):
    for path, _ in open_sales:
        call(admin, "POST", f"{path}/close")
    for name in ["front", "back"]:
        close(admin, {"road": name}, 2, 11_000)
    for i in range(CONTRACTS):
        path = sell(admin, f"buyer{i}", f"t-{i}", 1, 1)
    close(admin, {"soil": "clay"}, 1, 1)

    newer = call(admin, "GET", f"/contracts?limit={CONTRACTS}")["next"]
    listed = call(admin, "GET", f"/contracts?limit=200&from={newer}", timed="list contracts that pass over 30 years")
    assert [item["deadline"] for item in listed["items"]] == [day(11_001)] * CONTRACTS

    # Each of these begins a day later than the one before, and so begins an entry.
    for i in range(12 * CONTRACTS):
        close(admin, {"road": f"ns-{i % SIDE}-{i // SIDE}"}, 3 + i, 11_000)
    entries = call(admin, "GET", f"{path}/statement?limit=100", timed="show a statement of many closures")["items"]
    assert [len(entry["closures"]) for entry in entries] == list(range(1, min(12 * CONTRACTS + 2, 100) + 1))


server = start()
try:
    rng = random.Random(1)
    admin = log_in_admin()
    build_roads(admin, rng)
    sales = sell_and_book(admin, rng)
    path, token = sales[0]

    brief = close(admin, {"road": "front"}, 0, 13, timed="reroute every truck for two weeks")
    front = close(admin, {"road": "front"}, 0, 11_000, timed="reroute every truck for a year")
    assert hauls_on(admin, 365) == {"rerouted"}
    back = close(admin, {"road": "back"}, 0, 11_000, timed="suspend every truck, and close the forest for 30 years")

    server = crash_and_restart(server)
    assert hauls_on(admin, 365) == {"suspended"}
    assert call(token, "GET", path, timed="show a contract")["extension_days"] == 11_001
    call(admin, "GET", "/contracts?limit=200", timed="list every contract")
    statement = call(token, "GET", f"{path}/statement", timed="show a statement")["items"]
    assert [entry["days"] for entry in statement] == [14, 326, 10, 10_651]

    for closure in [back, front]:
        lift(admin, closure, timed="lift a closure")
    assert hauls_on(admin, 365) == {"booked"}
    assert call(token, "GET", path)["extension_days"] == 10

    call(admin, "POST", f"{path}/assign", {"buyer": "buyer1"}, timed="assign a contract")
    call(token, "GET", path, status=404)
    assert call(admin, "POST", f"{path}/assign", {"buyer": "buyer0"})["extension_days"] == 10

    call(token, "DELETE", f"{path}/bookings?work=hauling&first={day(1)}&last={day(365)}", timed="cancel a year")
    call(admin, "POST", f"{path}/close", timed="close out a contract")
    record_road(admin, "front", "j-0-0", "highway", 100, single_operator=True, timed="make the main road single-operator")
    lift(admin, brief)
    pass_over_30_years(admin, sales[1:])

    server.terminate()
    assert server.wait(30) == 0, "the server didn't stop cleanly"
finally:
    server.kill()
