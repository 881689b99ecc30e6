#!/usr/bin/env python3
"""Splits a batch at the largest minimum on the built server, and reads it back after a rename and a kill."""
import http.cookiejar
import json
import os
import re
import subprocess
import time
import urllib.request
from concurrent.futures import ThreadPoolExecutor

MINIMUM = 50
DEPARTMENTS = ["é" * 40, "ü" * 40]
NEW_NAME = "😀" * 40
PASSWORD = "a-long-test-password"
SETTINGS = {"ADMIN_EMAIL": "admin@example.com", "ADMIN_PASSWORD": PASSWORD, "SMTP": "log"}


class Client:
    def __init__(self):
        cookies = urllib.request.HTTPCookieProcessor(http.cookiejar.CookieJar())
        self.opener = urllib.request.build_opener(urllib.request.ProxyHandler({}), cookies)

    def call(self, export, **arguments):
        request = urllib.request.Request(
            f"{os.environ['URL']}/_calls/{export}",
            json.dumps(arguments).encode(),
            {"content-type": "application/json", "origin": os.environ["URL"]},
        )
        with self.opener.open(request, timeout=30) as reply:
            return json.loads(reply.read() or "null")


def logged(pattern, count):
    """Waits until the server's log has that many matches, and returns the last."""
    for _ in range(3000):
        with open("server.log") as log:
            found = re.findall(pattern, log.read())
        if len(found) >= count:
            return found[-1]
        time.sleep(0.01)
    raise TimeoutError(f"the log has no {pattern}")


def start():
    with open("server.log", "w") as log:
        return subprocess.Popen(os.environ["PROGRAM"], env=os.environ | SETTINGS, stdout=log, stderr=log)


def signed_in(email):
    client = Client()
    client.call("account/sign_in", email=email, password=PASSWORD)
    return client


def invited(admin, number, role):
    email = f"person{number}@example.com"
    admin.call("people/invite", name=f"Person {number}", email=email, role=role)
    Client().call("reset/set_password", code=logged(r"/reset#([\w.-]+)", number), password=PASSWORD)
    return signed_in(email)


def send_reply(leaver, department):
    shown = leaver.call("replies/mine")
    reply = {"reasons": ["pay"], "would_return": "yes", "earliest_date": shown["today"]}
    leaver.call("replies/send", terms=shown["terms"], reply=reply | {"department": department})


server = start()
try:
    logged("listening on", 1)
    admin = signed_in("admin@example.com")
    was = admin.call("company/settings")
    admin.call("company/change_settings", edited={"was": was, "now": was | {"minimum": MINIMUM}})
    officer = invited(admin, 1, "officer")
    for name in DEPARTMENTS:
        admin.call("departments/add", name=name)
    picks = [{"named": 1}, {"named": 2}] * MINIMUM + ["rather_not_say"]
    leavers = [invited(admin, 2 + i, "leaver") for i in range(len(picks))]
    with ThreadPoolExecutor(8) as pool:
        list(pool.map(send_reply, leavers, picks))

    officer.call("batches/release", seen=officer.call("batches/next"))
    released = officer.call("batches/released")
    assert [batch["totals"]["replies"] for batch in released] == [len(picks)], released
    parts = [(part["name"], part["totals"]["replies"]) for part in released[0]["parts"]]
    assert parts == [(DEPARTMENTS[0], MINIMUM), ("Everyone else", MINIMUM + 1)], parts

    admin.call("departments/rename", seen={"number": 1, "times_renamed": 0}, name=NEW_NAME)
    server.kill()
    server.wait()
    server = start()
    logged("listening on", 1)
    assert officer.call("batches/released") == released
    assert officer.call("batches/followed") == [{"number": 1, "name": NEW_NAME}]
    assert officer.call("batches/next")["ready"] == 0
finally:
    server.kill()
    server.wait()
