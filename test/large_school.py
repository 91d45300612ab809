#!/usr/bin/env python3
"""Runs the built server with a school far larger than a real one, in which every room is down."""
import http.cookiejar
import json
import os
import subprocess
import time
import urllib.request
import uuid

WINGS, FLOORS, ROOMS = 10, 6, 20
cookies = urllib.request.HTTPCookieProcessor(http.cookiejar.CookieJar())
opener = urllib.request.build_opener(cookies, urllib.request.ProxyHandler({}))


def call(export, **arguments):
    url = os.environ["URL"]
    headers = {"Content-Type": "application/json", "Idempotency-Key": str(uuid.uuid4()), "Origin": url}
    request = urllib.request.Request(f"{url}/_calls/{export}", json.dumps(arguments).encode(), headers)
    with opener.open(request, timeout=30) as reply:
        return json.loads(reply.read() or "null")


def timed(export, **arguments):
    start = time.monotonic()
    result = call(export, **arguments)
    print(f"{export}: {(time.monotonic() - start) * 1000:.0f} ms")
    return result


def wait_until_serving():
    for _ in range(300):
        try:
            return opener.open(os.environ["URL"] + "/healthz", timeout=5).close()
        except OSError:
            time.sleep(0.1)
    raise SystemExit("the server didn't start")


def add_device(name, parent):
    return call("network/add_device", details={"name": name, "location": "", "parent": parent})


def record_school():
    """Returns the core's id, and each floor's rooms."""
    core, floors = add_device("Core", None), []
    for wing in range(WINGS):
        wing_id = add_device(f"Wing {wing}", core)
        for floor in range(FLOORS):
            device = add_device(f"Floor {wing}.{floor}", wing_id)
            names = "\n".join(f"Room {wing}.{floor}.{room}" for room in range(ROOMS))
            call("network/add_rooms", device=device, names=names)
            floors.append(call("network/branch", id=device)["below"])
    return core, floors


def play():
    call("account/sign_in", email="admin@example.com", password="a-long-password")
    core, floors = record_school()
    for rooms in floors:
        for room in rooms:
            call("reports/down", room=room, note="")
    outages = timed("board/overview")["outages"]
    assert [(it["id"], it["complaint_count"]) for it in outages] == [(core, WINGS * FLOORS * ROOMS)]

    # With a room working on each floor, every other room has an outage to itself.
    cards = {card["id"]: card for card in timed("rooms/mine")}
    for rooms in floors:
        call("reports/working", room=rooms[0], seen=cards[rooms[0]]["complaints"], note="")
    still_down = WINGS * FLOORS * (ROOMS - 1)
    assert len(timed("board/overview")["outages"]) == still_down
    assert len(timed("rooms/mine")) == WINGS * FLOORS * ROOMS

    thread = timed("thread/of", id=core, before=None)
    chosen = [complaint["serial"] for complaint in thread["complaints"]]
    closed = timed("posts/repair", place=core, seen=thread["position"], chosen=chosen, note="")
    assert closed == still_down
    assert timed("board/overview")["outages"] == []


settings = {"ADMIN_EMAIL": "admin@example.com", "ADMIN_PASSWORD": "a-long-password"}
server = subprocess.Popen([os.environ["PROGRAM"]], env=os.environ | settings, stderr=subprocess.DEVNULL)
try:
    wait_until_serving()
    play()
finally:
    server.terminate()
    server.wait()
