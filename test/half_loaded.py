#!/usr/bin/env python3
"""Only a page's scripts can clear it when its sign-in ends, so it mustn't show anything without them."""
import time

from support.chromium import Chromium, skip_without_chromium
from support.server import Server, invited, send_reply, signed_in


def set_offline(browser, is_offline):
    speed = {"latency": 0, "downloadThroughput": -1, "uploadThroughput": -1}
    browser.send("Network.emulateNetworkConditions", offline=is_offline, **speed)


def left_half_loaded(browser, name):
    """Returns what their page shows 66 minutes after it arrived without its scripts."""
    browser.sign_in(name)
    browser.wait_for("What happens to your reply")
    browser.send("Network.enable")
    browser.send("Network.setBlockedURLs", urls=["*.js"])
    browser.reload()
    time.sleep(1)
    set_offline(browser, True)
    browser.pass_minutes(66)
    return browser.run("document.title"), browser.text()


skip_without_chromium()
with Server():
    admin = signed_in("admin")
    send_reply(invited(admin, "ann"), ["manager"], "no")
    invited(admin, "bo")

    with Chromium("bo") as browser:
        without_a_reply = left_half_loaded(browser, "bo")
    with Chromium("ann") as browser:
        shown = left_half_loaded(browser, "ann")
        assert "My manager" not in shown[1] and shown == without_a_reply, (shown, without_a_reply)

        # The server's hour hasn't passed, so this ends her sign-in for it.
        browser.send("Network.clearBrowserCookies")
        browser.send("Network.setBlockedURLs", urls=[])
        set_offline(browser, False)
        browser.sign_in("ann")
        browser.wait_for("Your reply is sealed")
        assert "My manager" in browser.text()
