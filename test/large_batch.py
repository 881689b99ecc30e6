#!/usr/bin/env python3
"""Splits a batch at the largest minimum on the built server, and reads it back after a rename and a kill."""
from concurrent.futures import ThreadPoolExecutor

from support.server import Server, invited, send_reply, signed_in

MINIMUM = 50
DEPARTMENTS = ["é" * 40, "ü" * 40]
NEW_NAME = "😀" * 40

with Server():
    admin = signed_in("admin")
    was = admin.call("company/settings")
    admin.call("company/change_settings", edited={"was": was, "now": was | {"minimum": MINIMUM}})
    officer = invited(admin, "olga", "officer")
    for name in DEPARTMENTS:
        admin.call("departments/add", name=name)
    picks = [{"named": 1}, {"named": 2}] * MINIMUM + ["rather_not_say"]
    leavers = [invited(admin, f"person{i}") for i in range(len(picks))]
    with ThreadPoolExecutor(8) as pool:
        list(pool.map(lambda leaver, pick: send_reply(leaver, department=pick), leavers, picks))

    officer.call("batches/release", seen=officer.call("batches/next"))
    released = officer.call("batches/released")
    assert [batch["totals"]["replies"] for batch in released] == [len(picks)], released
    parts = [(part["name"], part["totals"]["replies"]) for part in released[0]["parts"]]
    assert parts == [(DEPARTMENTS[0], MINIMUM), ("Everyone else", MINIMUM + 1)], parts

    admin.call("departments/rename", seen={"number": 1, "times_renamed": 0}, name=NEW_NAME)

with Server():
    assert officer.call("batches/released") == released
    assert officer.call("batches/followed") == [{"number": 1, "name": NEW_NAME}]
    assert officer.call("batches/next")["ready"] == 0
