#!/usr/bin/env python3
"""Starts the built server on data that was saved before names were held.

The build of that time wrote data/before_held_names.tar.gz. It has the sample school, and these
people, whose addresses are at example.com:

    admin  Admin  an admin
    tom    Tom    a technician
    ann    tom    a teacher
    bo     Bo     reported a room, and was set back to waiting
    cy     Cy     is invited, with no role
    di     Di     chose a room, and was set back to waiting
    ed     Ed     a teacher who is disabled
    flo    Flo    has never been let in
    gus    Tom    has never been let in
"""
from support.server import call, refusal, serving, sign_in, unpack

TAKEN = "That name is taken."


def names():
    return {person["email"].split("@")[0]: person["name"] for person in call("people/list")}


def rename(name):
    """Returns why it was refused, if it was."""
    return refusal("account/rename", change={"was": call("account/me")["name"], "now": name})


unpack("before_held_names")
with serving(admin="new"):
    sign_in("new")
    assert names() == {
        "admin": "Admin", "new": "Admin 2", "tom": "Tom", "ann": "tom", "bo": "Bo", "cy": "Cy",
        "di": "Di", "ed": "Ed", "flo": "Flo", "gus": "Tom",
    }
    assert [outage["name"] for outage in call("board/overview")["outages"]] == ["Room 102"]
    assert call("board/overview")["recoveries"] == []
    for name in ["Admin", "Tom", "Bo", "Cy", "Di", "Ed"]:
        assert rename(name) == TAKEN, name
    assert rename("Flo") is None

    for person in call("people/list"):
        if person["email"].startswith(("ann", "bo", "flo", "gus")):
            call("people/set_role", id=person["id"], role="teacher")
    assert [names()[it] for it in ["ann", "bo", "flo", "gus"]] == ["tom", "Bo", "Flo 2", "Tom 2"]

    # Nothing says who invited Cy, so that outlasts the only admin who could have.
    [admin] = [person for person in call("people/list") if person["email"].startswith("admin")]
    call("people/set_disabled", id=admin["id"], is_disabled=True)
    assert names()["cy"] == "Cy"

# Ann may keep the name that she shares, but can't come back to it.
with serving(admin="new"):
    sign_in("ann")
    assert [rename(name) for name in ["tom", "TOM", "Ann", "tom"]] == [None, None, None, TAKEN]

    rooms = {tile["name"]: tile["id"] for tile in call("board/overview")["tiles"]}
    for name in ["Room 201", "Room 202"]:
        call("reports/down", room=rooms[name], note="")

    # A recovery starts in this data as in any other.
    sign_in("new")
    card = call("thread/of", id=rooms["Room 201"], before=None)["room"]
    call("reports/working", room=card["id"], seen=card["complaints"], note="")
    assert [recovery["name"] for recovery in call("board/overview")["recoveries"]] == ["Second floor"]
