"""Starts the built server and calls it, for the scripts in this folder."""
import datetime
import http.client
import json
import os
import subprocess
import time

PORT = int(os.environ["PORT"])

# In this zone it's now about noon, so the day won't change during the run.
UTC_NOW = datetime.datetime.now(datetime.timezone.utc)
ZONE = f"Etc/GMT{UTC_NOW.hour - 12:+d}"
TODAY = UTC_NOW.date()


def day(offset):
    return str(TODAY + datetime.timedelta(offset))


def start():
    settings = {"DATA": "data", "ADMIN_NAME": "ada", "ADMIN_PASSWORD": "ada password", "TIME_ZONE": ZONE}
    with open("server.log", "a") as log:
        started = subprocess.Popen(
            [os.environ["PROGRAM"]], env={**os.environ, **settings}, stdout=subprocess.PIPE, stderr=log
        )
    assert started.stdout.readline(), "the server didn't start"
    return started


def call(token, method, path, body=None, status=None, timed=None):
    began = time.monotonic()
    connection = http.client.HTTPConnection("127.0.0.1", PORT, timeout=150)
    headers = {"content-type": "application/json"}
    if token:
        headers["authorization"] = f"Bearer {token}"
    connection.request(method, path, body and json.dumps(body), headers)
    response = connection.getresponse()
    text = response.read()
    connection.close()
    assert response.status == status if status else response.status < 300, (path, response.status, text)
    if timed:
        print(f"{time.monotonic() - began:6.2f} s  {timed}", flush=True)
    return json.loads(text) if text else None


def close(admin, name, last, timed):
    closure = {"place": {"road": name}, "reason": "wet", "last": day(last)}
    return call(admin, "POST", "/closures", closure, timed=timed)["id"]


def hauls_on(admin, offset):
    items, cursor = [], ""
    while cursor is not None:  # With long routes, a page ends before its limit.
        page = call(admin, "GET", f"/days/{day(offset)}?limit=200&from={cursor}")
        items += page["items"]
        cursor = page["next"]
    return {item["booking"]["status"] for item in items if item["booking"]["work"] == "hauling"}
