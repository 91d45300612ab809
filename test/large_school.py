#!/usr/bin/env python3
"""Runs the built server with a school far larger than a real one, in which every room is down."""
import time

from support.server import call, serving, sign_in

WINGS, FLOORS, ROOMS = 10, 6, 20


def timed(export, **arguments):
    start = time.monotonic()
    result = call(export, **arguments)
    print(f"{export}: {(time.monotonic() - start) * 1000:.0f} ms")
    return result


def add_device(name, parent):
    return call("network/add_device", details={"name": name, "location": "", "parent": parent})


def record_school():
    """Returns the core's id, and each floor's rooms."""
    core, floors = add_device("Core", None), []
    for wing in range(WINGS):
        wing_id = add_device(f"Wing {wing}", core)
        for floor in range(FLOORS):
            device = add_device(f"Floor {wing}.{floor}", wing_id)
            names = "\n".join(f"Room {wing}.{floor}.{room}" for room in range(ROOMS))
            call("network/add_rooms", device=device, names=names)
            floors.append(call("network/branch", id=device)["below"])
    return core, floors


def play():
    sign_in("admin")
    core, floors = record_school()
    for rooms in floors:
        for room in rooms:
            call("reports/down", room=room, note="")
    outages = timed("board/overview")["outages"]
    assert [(it["id"], it["complaint_count"]) for it in outages] == [(core, WINGS * FLOORS * ROOMS)]

    # The first room that works makes all the others wait.
    cards = {card["id"]: card for card in timed("rooms/mine")}
    for rooms in floors:
        send = timed if rooms is floors[0] else call
        send("reports/working", room=rooms[0], seen=cards[rooms[0]]["complaints"], note="")
    still_down = WINGS * FLOORS * (ROOMS - 1)
    board = timed("board/overview")
    assert board["outages"] == []
    assert [(it["id"], len(it["rooms"])) for it in board["recoveries"]] == [(core, still_down)]
    assert len(timed("rooms/mine")) == WINGS * FLOORS * ROOMS

    timed("thread/of", id=core, before=None)
    was = call("network/branch", id=floors[0][0])["details"]
    timed("network/update", id=floors[0][0], change={"was": was, "now": was | {"parent": core + 1}})
    call("network/update", id=floors[0][0], change={"was": was | {"parent": core + 1}, "now": was})

    # With a room working on each floor, every other room then has an outage to itself.
    timed("recovery/stop_waiting", device=core, seen=board["recoveries"][0]["position"])
    assert len(timed("board/overview")["outages"]) == still_down
    assert len(timed("rooms/mine")) == WINGS * FLOORS * ROOMS

    thread = timed("thread/of", id=core, before=None)
    chosen = [complaint["serial"] for complaint in thread["complaints"]]
    closed = timed("posts/repair", place=core, seen=thread["position"], chosen=chosen, note="")
    assert closed == still_down
    board = timed("board/overview")
    assert board["outages"] == board["recoveries"] == []

    # The school goes down again, and this time its card is marked repaired.
    for rooms in floors:
        for room in rooms:
            call("reports/down", room=room, note="")
    board = timed("board/overview")
    [card] = board["outages"]
    closed = timed("posts/repair", place=card["id"], seen=board["position"], chosen=card["complaints"], note="")
    assert closed == WINGS * FLOORS * ROOMS and timed("board/overview")["outages"] == []


with serving(admin="admin"):
    play()
