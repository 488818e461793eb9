"""Starts the built server and calls it, for the scripts in this folder. Day 0 is today."""
import datetime
import http.client
import json
import os
import subprocess
import time

PORT = int(os.environ["PORT"])
TRUCK_KG = 40_000  # for every contract and every haul

# In this zone it's now about noon, so the day won't change during the run.
UTC_NOW = datetime.datetime.now(datetime.timezone.utc)
ZONE = f"Etc/GMT{UTC_NOW.hour - 12:+d}"
TODAY = UTC_NOW.date()


def day(offset):
    return str(TODAY + datetime.timedelta(offset))


def start():
    settings = {"DATA": "data", "ADMIN_NAME": "ada", "ADMIN_PASSWORD": "ada password", "TIME_ZONE": ZONE}
    with open("server.log", "a") as log:
        started = subprocess.Popen(
            [os.environ["PROGRAM"]], env={**os.environ, **settings}, stdout=subprocess.PIPE, stderr=log
        )
    assert started.stdout.readline(), "the server didn't start"
    return started


def crash_and_restart(server):
    server.kill()
    server.wait()
    return start()


def call(token, method, path, body=None, status=None, timed=None):
    began = time.monotonic()
    connection = http.client.HTTPConnection("127.0.0.1", PORT, timeout=150)
    headers = {"content-type": "application/json"}
    if token:
        headers["authorization"] = f"Bearer {token}"
    connection.request(method, path, body and json.dumps(body), headers)
    response = connection.getresponse()
    text = response.read()
    connection.close()
    assert response.status == status if status else response.status < 300, (path, response.status, text)
    if timed:
        print(f"{time.monotonic() - began:6.2f} s  {timed}", flush=True)
    return json.loads(text) if text else None


def log_in_admin():
    return call(None, "POST", "/login", {"name": "ada", "password": "ada password"})["token"]


def join(name):
    """Returns the new buyer's token."""
    return call(None, "POST", "/join", {"name": name, "password": "a long password"})["token"]


def record_road(admin, name, start, end, meters, single_operator=False, status=None, timed=None):
    survey = {"from": start, "to": end, "meters": meters, "single_operator": single_operator}
    call(admin, "PUT", f"/roads/{name}", survey, status, timed)


def record_grid(admin, rng, side):
    """Records a square of roads, with a short way out at one corner and a long one at the opposite."""
    for x in range(side):
        for y in range(side - 1):
            record_road(admin, f"ns-{x}-{y}", f"j-{x}-{y}", f"j-{x}-{y + 1}", rng.randint(500, 1500))
            record_road(admin, f"ew-{y}-{x}", f"j-{y}-{x}", f"j-{y + 1}-{x}", rng.randint(500, 1500))
    record_road(admin, "front", "j-0-0", "highway", 100)
    record_road(admin, "back", f"j-{side - 1}-{side - 1}", "highway", 1_000_000)


def record_tract(admin, name, landing):
    call(admin, "PUT", f"/tracts/{name}", {"soil": "clay", "landing": landing})


def sell(admin, buyer, tract, first, last):
    """Returns the contract's path."""
    sale = {"buyer": buyer, "tract": tract, "truck_kg": TRUCK_KG, "first": day(first), "last": day(last)}
    return "/contracts/" + call(admin, "POST", "/contracts", sale)["id"]


def book_year(token, path, work, timed=None):
    """Returns the days that were booked."""
    truck = {"truck_kg": TRUCK_KG} if work == "hauling" else {}
    booking = {"work": work, "first": day(0), "last": day(365), **truck}
    return call(token, "POST", f"{path}/bookings", booking, timed=timed)["booked"]


def close(admin, place, first, last, reason="wet", timed=None):
    """Returns the closure's id."""
    closure = {"place": place, "reason": reason, "first": day(first), "last": day(last)}
    return call(admin, "POST", "/closures", closure, timed=timed)["id"]


def lift(admin, closure, timed=None):
    call(admin, "POST", f"/closures/{closure}/lift", {"from": day(0)}, timed=timed)


def hauls_on(admin, offset):
    items, cursor = [], ""
    while cursor is not None:  # With long routes, a page ends before its limit.
        page = call(admin, "GET", f"/days/{day(offset)}?limit=200&from={cursor}")
        items += page["items"]
        cursor = page["next"]
    return {item["booking"]["status"] for item in items if item["booking"]["work"] == "hauling"}
