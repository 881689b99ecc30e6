#!/usr/bin/env python3
"""Restores a copy of the data from before a withdrawal and a release, by README.md's steps."""
import shutil
from urllib.error import HTTPError

from support.server import Server, invited, send_reply, signed_in


def refusal(call):
    try:
        call()
    except HTTPError as error:
        return error.code


with Server():
    admin = signed_in("admin")
    olga = invited(admin, "olga", "officer")
    names = ["ann", "bo", "cy", "di", "ed", "flo"]
    ann, *others = [invited(admin, name) for name in names]
    send_reply(ann, ["manager"], "no")
    for leaver in others:
        send_reply(leaver, ["pay"], "yes")
    all_six = olga.call("batches/next")

shutil.copytree("data", "copy")  # This is only safe because the server has stopped.
with Server():
    ann.call("replies/withdraw")
    olga.call("batches/release", seen=olga.call("batches/next"))
    assert [batch["totals"]["replies"] for batch in olga.call("batches/released")] == [5]

shutil.rmtree("data")
shutil.move("copy", "data")
with Server():
    admin = signed_in("admin")
    [officer] = [person["id"] for person in admin.call("people/list") if person["role"] == "officer"]
    admin.call("people/set_disabled", id=officer, is_disabled=True)
    assert refusal(lambda: signed_in("olga")) == 403

    # The copy also has the sign-in that she had then.
    assert refusal(lambda: olga.call("batches/release", seen=all_six)) == 401

    for leaver in map(signed_in, names):
        assert "held" in leaver.call("replies/mine")["progress"]
        leaver.call("replies/withdraw")

    admin.call("people/set_disabled", id=officer, is_disabled=False)
    olga = signed_in("olga")
    assert olga.call("batches/released") == [] and olga.call("batches/next")["ready"] == 0
