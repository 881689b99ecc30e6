"""Runs the built server for a script, and calls it as its page would."""
import http.cookiejar
import json
import os
import re
import subprocess
import time
import urllib.request

URL = os.environ["URL"]
PASSWORD = "a-long-test-password"
SETTINGS = {"ADMIN_EMAIL": "admin@example.com", "ADMIN_PASSWORD": PASSWORD, "SMTP": "log"}
LINK = r"/reset#([\w.-]+)"


class Server:
    """Runs for as long as its `with` block, and is then killed. It saves in the folder data."""

    def __enter__(self):
        with open("server.log", "w") as log:
            self.process = subprocess.Popen(
                os.environ["PROGRAM"], env=os.environ | SETTINGS, stdout=log, stderr=log
            )
        try:
            wait_until("the server listens", lambda: logged("listening on"))
        except TimeoutError:
            self.__exit__()
            raise

    def __exit__(self, *_):
        self.process.kill()
        self.process.wait()


class Client:
    def __init__(self):
        cookies = urllib.request.HTTPCookieProcessor(http.cookiejar.CookieJar())
        self.opener = urllib.request.build_opener(urllib.request.ProxyHandler({}), cookies)

    def call(self, export, **arguments):
        request = urllib.request.Request(
            f"{URL}/_calls/{export}",
            json.dumps(arguments).encode(),
            {"content-type": "application/json", "origin": URL},
        )
        with self.opener.open(request, timeout=30) as reply:
            return json.loads(reply.read() or "null")


def wait_until(what, find):
    """Returns what `find` does, once that's something."""
    deadline = time.monotonic() + 30
    while not (found := find()):
        if time.monotonic() > deadline:
            raise TimeoutError(f"gave up waiting until {what}")
        time.sleep(0.02)
    return found


def logged(pattern):
    with open("server.log") as log:
        return re.findall(pattern, log.read())


def signed_in(name):
    client = Client()
    client.call("account/sign_in", email=f"{name}@example.com", password=PASSWORD)
    return client


def invited(admin, name, role="leaver"):
    earlier = len(logged(LINK))
    admin.call("people/invite", name=name, email=f"{name}@example.com", role=role)
    code = wait_until("the link is logged", lambda: logged(LINK)[earlier:])[0]
    Client().call("reset/set_password", code=code, password=PASSWORD)
    return signed_in(name)


def send_reply(leaver, reasons=("pay",), would_return="yes", department="rather_not_say"):
    shown = leaver.call("replies/mine")
    reply = {"reasons": reasons, "would_return": would_return, "department": department}
    leaver.call("replies/send", terms=shown["terms"], reply=reply | {"earliest_date": shown["today"]})
