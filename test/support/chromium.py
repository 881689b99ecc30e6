"""Drives a real Chromium with an ordinary profile, by its DevTools protocol.

A scene's browser has no files of its own, and its server doesn't draw pages as the built one can.
"""
import json
import os
import select
import shutil
import subprocess
import sys

from support.server import PASSWORD, URL, wait_until

PROGRAM = os.environ.get("CHROME_PATH") or shutil.which("chromium") or shutil.which("google-chrome")


def skip_without_chromium():
    if not PROGRAM:
        with open(os.environ["SKIP_FILE"], "w") as reason:
            reason.write("Chromium isn't on PATH, and CHROME_PATH isn't set.")
        sys.exit()


class Chromium:
    """Has one tab for as long as its `with` block, and then quits as a person would."""

    def __init__(self, profile):
        self.profile = os.path.abspath(profile)
        self.unread, self.last_id, self.tab = b"", 0, None

    def __enter__(self):
        flags = ["--headless", "--no-first-run", "--no-proxy-server", "--remote-debugging-pipe"]
        flags += ["--disable-background-networking", "--disable-component-update"]
        flags.append("--window-size=1280,2000")  # so that nothing scrolls out from under a click
        if os.environ.get("STET_NO_BROWSER_SANDBOX"):
            flags.append("--no-sandbox")

        # It reads commands from descriptor 3, and answers on 4.
        self.process = subprocess.Popen(
            ["sh", "-c", 'exec "$@" 3<&0 4>&1 >&2', "sh", PROGRAM, *flags]
            + [f"--user-data-dir={self.profile}", "about:blank"],
            stdin=subprocess.PIPE,
            stdout=subprocess.PIPE,
            stderr=subprocess.DEVNULL,
            bufsize=0,
        )
        page = wait_until("a tab opens", self.first_page)
        self.tab = self.send("Target.attachToTarget", targetId=page, flatten=True)["sessionId"]
        return self

    def __exit__(self, *_):
        try:
            self.tab = None
            self.send("Browser.close")
            self.process.wait(30)
        finally:
            self.process.kill()

    def first_page(self):
        targets = self.send("Target.getTargets")["targetInfos"]
        return next((it["targetId"] for it in targets if it["type"] == "page"), None)

    def send(self, method, **params):
        self.last_id += 1
        command = {"id": self.last_id, "method": method, "params": params}
        if self.tab:
            command["sessionId"] = self.tab
        self.process.stdin.write(json.dumps(command).encode() + b"\0")
        while (answer := self.receive()).get("id") != self.last_id:
            pass
        if "error" in answer:
            raise RuntimeError(f"{method}: {answer['error']}")
        return answer["result"]

    def receive(self):
        while b"\0" not in self.unread:
            is_ready = select.select([self.process.stdout], [], [], 60)[0]
            more = is_ready and self.process.stdout.read(1 << 16)
            if not more:
                raise ConnectionError("Chromium has stopped answering")
            self.unread += more
        message, self.unread = self.unread.split(b"\0", 1)
        return json.loads(message)

    def run(self, script):
        """Returns the script's value, or None if the page was being replaced."""
        try:
            answer = self.send("Runtime.evaluate", expression=script, returnByValue=True)
        except RuntimeError:
            return None
        assert "exceptionDetails" not in answer, answer
        return answer["result"].get("value")

    def visit(self, path):
        self.send("Page.navigate", url=URL + path)

    def reload(self):
        self.run("window.isOld = true")
        self.send("Page.reload")
        wait_until("the page is replaced", lambda: self.run("!window.isOld"))

    def text(self):
        return self.run("document.body?.innerText") or ""

    def wait_for(self, text):
        wait_until(f"the page shows {text}", lambda: text in self.text())

    def pass_minutes(self, minutes):
        """Runs the page's timers and both its clocks forward. They then stay stopped."""
        self.send("Emulation.setVirtualTimePolicy", policy="advance", budget=minutes * 60_000)
        while self.receive().get("method") != "Emulation.virtualTimeBudgetExpired":
            pass

    def click(self, label):
        """Clicks with the mouse, since a browser treats a field differently once a person has."""
        find = f"""(() => {{
            const label = {json.dumps(label)};
            const found = [...document.querySelectorAll("a, button, label, input")].find(
                it => it.checkVisibility() && (it.ariaLabel ?? it.innerText.trim()) === label);
            if (!found || found.disabled) return;
            const box = found.getBoundingClientRect();
            return {{ x: box.x + box.width / 2, y: box.y + box.height / 2 }};
        }})()"""
        point = wait_until(f"{label} can be clicked", lambda: self.run(find))
        for kind in ["mousePressed", "mouseReleased"]:
            self.send("Input.dispatchMouseEvent", type=kind, button="left", clickCount=1, **point)

    def press(self, key):
        code = {" ": 32, "ArrowUp": 38}[key]
        for kind in ["rawKeyDown", "keyUp"]:
            self.send("Input.dispatchKeyEvent", type=kind, key=key, windowsVirtualKeyCode=code)

    def type(self, label, text):
        self.click(label)
        self.send("Input.insertText", text=text)

    def sign_in(self, name):
        self.visit("/")
        self.type("Email", f"{name}@example.com")
        self.type("Password", PASSWORD)
        self.click("Sign in")
