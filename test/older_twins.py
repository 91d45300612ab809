#!/usr/bin/env python3
"""Starts the built server on data with names that differ only by what nobody can see.

The last build that allowed those wrote data/before_unseen_twins.tar.gz. It has the sample school,
two more rooms that read "Room 101", and a second "First floor". Its admin is called Tom, and has
invited another admin as "Tom" followed by U+0001.
"""
from support.server import call, refusal, serving, sign_in, unpack

ROOM_101, ROOM_102, SCIENCE_WING = 8, 9, 17
TWINS = {ROOM_101: "Room 101", 28: "Room  101", 29: "Room 101\u200b", 30: "First\u00a0floor"}
TAKEN = "There's already a room called Room 101."


def edit(place, **changes):
    """Returns why it was refused, if it was."""
    was = call("network/branch", id=place)["details"]
    return refusal("network/update", id=place, change={"was": was, "now": was | changes})


def people():
    return {person["name"]: person["id"] for person in call("people/list")}


unpack("before_unseen_twins")
with serving(admin="new"):
    sign_in("new")
    for place, name in TWINS.items():
        assert edit(place, location="Moved", parent=SCIENCE_WING) is None
        assert call("network/branch", id=place)["details"]["name"] == name

    assert edit(ROOM_102, name="Room101") == TAKEN
    assert [edit(28, name=name) for name in ["ROOM  101", "Room 101"]] == [None, TAKEN]
    assert [edit(28, name=name) for name in ["Annex", "Room  101"]] == [None, TAKEN]
    call("network/remove", seen=call("network/branch", id=29))

    # The invitation has no recorded sender, so it stays.
    call("people/set_disabled", id=people()["Tom"], is_disabled=True)
    assert sorted(people()) == ["Admin", "Tom", "Tom\x01"]
