#!/usr/bin/env python3
"""Runs the built server on the most roads that it allows, with every contract booked for a year.

It then closes everyone's way out, kills the server, and checks what was saved. Last, it sells the
tracts again under a closure that's known, which their extensions pass over. The first argument is
the number of contracts. slow/full.sh passes the most that may be open.
"""
import random
import sys

from harness import call, close, day, hauls_on, start

CONTRACTS = int(sys.argv[1]) if len(sys.argv) > 1 else 10
SIDE = 50  # A grid of this many junctions each way has 4,900 roads.


def build_roads(admin, rng):
    def road(name, start, end, meters, status=None):
        call(admin, "PUT", f"/roads/{name}", {"from": start, "to": end, "meters": meters}, status)

    for x in range(SIDE):
        for y in range(SIDE - 1):
            road(f"ns-{x}-{y}", f"j-{x}-{y}", f"j-{x}-{y + 1}", rng.randint(500, 1500))
            road(f"ew-{y}-{x}", f"j-{y}-{x}", f"j-{y + 1}-{x}", rng.randint(500, 1500))
    road("front", "j-0-0", "highway", 100)
    road("back", f"j-{SIDE - 1}-{SIDE - 1}", "highway", 1_000_000)
    for i in range(98):
        road(f"spur-{i}", "j-0-0", f"end-{i}", 100)
    road("one-too-many", "j-0-0", "end", 100, status=409)


def sell_and_book(admin, rng):
    """Returns each contract's path and its buyer's token."""
    sales = []
    for i in range(CONTRACTS):
        token = call(None, "POST", "/join", {"name": f"buyer{i}", "password": "a long password"})["token"]
        landing = f"j-{rng.randrange(SIDE)}-{rng.randrange(SIDE)}"
        call(admin, "PUT", f"/tracts/t-{i}", {"soil": "clay", "landing": landing})
        sale = {"buyer": f"buyer{i}", "tract": f"t-{i}", "truck_kg": 40000, "first": day(0), "last": day(355)}
        sales.append(("/contracts/" + call(admin, "POST", "/contracts", sale)["id"], token))

    # This gives every contract ten days of extension, which it then books too.
    call(admin, "POST", "/closures", {"place": {"soil": "clay"}, "reason": "soil", "first": day(340), "last": day(349)})
    for path, token in sales:
        for work in [{"work": "cutting"}, {"work": "hauling", "truck_kg": 40000}]:
            timed = f"book a year of {work['work']}" if path == sales[-1][0] else None
            reply = call(token, "POST", f"{path}/bookings", {**work, "first": day(0), "last": day(365)}, timed=timed)
            assert len(reply["booked"]) == 356
    return sales


def pass_over_30_years(admin, open_sales):
    def post_closure(place, first, last):
        call(admin, "POST", "/closures", {"place": place, "reason": "wet", "first": day(first), "last": day(last)})

    for path, _ in open_sales:
        call(admin, "POST", f"{path}/close")
    for name in ["front", "back"]:
        post_closure({"road": name}, 2, 11_000)
    for i in range(CONTRACTS):
        sale = {"buyer": f"buyer{i}", "tract": f"t-{i}", "truck_kg": 40000, "first": day(1), "last": day(1)}
        path = "/contracts/" + call(admin, "POST", "/contracts", sale)["id"]
    post_closure({"soil": "clay"}, 1, 1)

    newer = call(admin, "GET", f"/contracts?limit={CONTRACTS}")["next"]
    listed = call(admin, "GET", f"/contracts?limit=200&from={newer}", timed="list contracts that pass over 30 years")
    assert [item["deadline"] for item in listed["items"]] == [day(11_001)] * CONTRACTS

    # Each of these begins a day later than the one before, and so begins an entry.
    for i in range(12 * CONTRACTS):
        post_closure({"road": f"ns-{i % SIDE}-{i // SIDE}"}, 3 + i, 11_000)
    entries = call(admin, "GET", f"{path}/statement?limit=100", timed="show a statement of many closures")["items"]
    assert [len(entry["closures"]) for entry in entries] == list(range(1, min(12 * CONTRACTS + 2, 100) + 1))


server = start()
try:
    rng = random.Random(1)
    admin = call(None, "POST", "/login", {"name": "ada", "password": "ada password"})["token"]
    build_roads(admin, rng)
    sales = sell_and_book(admin, rng)
    path, token = sales[0]

    brief = close(admin, "front", 13, "reroute every truck for two weeks")
    front = close(admin, "front", 11_000, "reroute every truck for a year")
    assert hauls_on(admin, 365) == {"rerouted"}
    back = close(admin, "back", 11_000, "suspend every truck, and close the forest for 30 years")

    server.kill()
    server.wait()
    server = start()
    assert hauls_on(admin, 365) == {"suspended"}
    assert call(token, "GET", path, timed="show a contract")["extension_days"] == 11_001
    call(admin, "GET", "/contracts?limit=200", timed="list every contract")
    statement = call(token, "GET", f"{path}/statement", timed="show a statement")["items"]
    assert [entry["days"] for entry in statement] == [14, 326, 10, 10_651]

    for closure in [back, front]:
        call(admin, "POST", f"/closures/{closure}/lift", {"from": day(0)}, timed="lift a closure")
    assert hauls_on(admin, 365) == {"booked"}
    assert call(token, "GET", path)["extension_days"] == 10

    call(admin, "POST", f"{path}/assign", {"buyer": "buyer1"}, timed="assign a contract")
    call(token, "GET", path, status=404)
    assert call(admin, "POST", f"{path}/assign", {"buyer": "buyer0"})["extension_days"] == 10

    call(token, "DELETE", f"{path}/bookings?work=hauling&first={day(1)}&last={day(365)}", timed="cancel a year")
    call(admin, "POST", f"{path}/close", timed="close out a contract")
    narrowed = {"from": "j-0-0", "to": "highway", "meters": 100, "single_operator": True}
    call(admin, "PUT", "/roads/front", narrowed, timed="make the main road single-operator")
    call(admin, "POST", f"/closures/{brief}/lift", {"from": day(0)})
    pass_over_30_years(admin, sales[1:])

    server.terminate()
    assert server.wait(30) == 0, "the server didn't stop cleanly"
finally:
    server.kill()
