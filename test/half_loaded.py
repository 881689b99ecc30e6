#!/usr/bin/env python3
"""Only a page's scripts can clear it when its sign-in ends, so it mustn't show anything without them."""
import re
import time
import urllib.request
from pathlib import Path

from support.chromium import Chromium, skip_without_chromium
from support.server import URL, Client, Server, invited, send_reply, signed_in


def left_half_loaded(browser, name):
    """Returns what their page shows 66 minutes after it arrived without its scripts."""
    browser.sign_in(name)
    browser.wait_for("What happens to your reply")
    browser.send("Network.enable")
    browser.send("Network.setBlockedURLs", urls=["*.js"])
    browser.reload()
    time.sleep(1)
    speed = {"latency": 0, "downloadThroughput": -1, "uploadThroughput": -1}
    browser.send("Network.emulateNetworkConditions", offline=True, **speed)
    browser.pass_minutes(66)
    return browser.run("document.title"), browser.text()


def addresses():
    """Reads them from the page's source, so that a new screen is covered too."""
    screens = "".join(it.read_text() for it in Path(__file__).parents[1].glob("site/src/*.stet"))
    return [re.sub("{.*}", "1", it) for it in re.findall(r' at "(/.*?)"', screens)]


def document(client, address):
    request = urllib.request.Request(URL + address, headers={"accept": "text/html"})
    try:
        return client.opener.open(request, timeout=30).read()
    except urllib.error.HTTPError as refusal:
        return refusal.read()


with Server():
    admin = signed_in("admin")
    ann, bo, olga = invited(admin, "ann"), invited(admin, "bo"), invited(admin, "olga", "officer")
    send_reply(ann, ["manager"], "no")

    assert "/reply" in addresses()
    people = {"ann": ann, "bo": bo, "olga": olga, "admin": admin}
    personal = [
        (address, name)
        for address in addresses()
        for name, client in people.items()
        if document(client, address) != document(Client(), address)
    ]
    assert not personal, f"these documents aren't the same as a visitor's: {personal}"

    skip_without_chromium()
    with Chromium("bo") as browser:
        without_a_reply = left_half_loaded(browser, "bo")
    with Chromium("ann") as browser:
        shown = left_half_loaded(browser, "ann")
        assert "My manager" not in shown[1] and shown == without_a_reply, (shown, without_a_reply)

    with Chromium("ann") as browser:
        browser.send("Network.clearBrowserCookies")  # since the server's hour hasn't passed
        browser.sign_in("ann")
        browser.wait_for("Your reply is sealed")
        assert "My manager" in browser.text()
