#!/usr/bin/env python3
"""Starts the built server again on its data, with no relay for its mail.

The other settings are given, since with none of them a test's build prints its mail.
"""
from support.server import PASSWORD, call, refusal, serving, sign_in, unpack

NO_MAIL = "This site can't send email yet."

# This has the sample school, Tom and Ann. older_data.py lists the rest.
unpack("before_held_names")
with serving(admin="admin"):
    sign_in("tom")
    people = call("people/list")

with serving(admin="admin", MAIL_FROM="app@example.com", SITE_URL="https://app.example", SMTP=""):
    newcomer = {"name": "Hal", "email": "hal@example.com"}
    assert refusal("account/join", **newcomer, password=PASSWORD, code=None) == NO_MAIL
    assert refusal("reset/send_link", email="ann@example.com") == NO_MAIL
    sign_in("tom")
    assert refusal("people/invite", **newcomer, role="teacher") == NO_MAIL
    assert call("people/list") == people

    sign_in("ann")
    rooms = {tile["name"]: tile["id"] for tile in call("board/overview")["tiles"]}
    for name in ["Room 201", "Room 202"]:
        call("reports/down", room=rooms[name], note="")

    # A report that would ask Ann to check again is still accepted.
    sign_in("tom")
    card = call("thread/of", id=rooms["Room 201"], before=None)["room"]
    call("reports/working", room=card["id"], seen=card["complaints"], note="")
    assert len(call("board/overview")["recoveries"]) == 1
