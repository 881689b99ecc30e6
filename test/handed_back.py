#!/usr/bin/env python3
"""Has leavers use a real Chromium and quit, and then searches its files for what they picked."""
import re
import time
from concurrent.futures import ThreadPoolExecutor
from functools import partial
from pathlib import Path

from support.chromium import Chromium, skip_without_chromium
from support.server import Server, invited, send_reply, signed_in

DEPARTMENTS = ["Sales", "Engineering", "Legal"]
PICKS = ["My manager", "Team and culture", "No", "Engineering", "Today"]

# Chromium saves a form's fields under a key such as "[email password ] #0", and any that are in no
# form under "No owner".
SAVED_FORM = r"\[[\w ]*\] #\d+|No owner"
SIGN_IN_FORM = "[email password ] #0"

# A date as a field has it, a reason as the page or a call has it, or a department.
ANSWER = r"\b20\d\d-\d\d-\d\d\b(?![T ]\d)|My manager|\"manager\"|Engineering"


def traces(profile):
    """Returns each file's name with what it has of a questionnaire."""
    scripts = [Path(profile, "Default", it) for it in ["Code Cache", "Shared Dictionary"]]
    found = set()
    for file in filter(Path.is_file, Path(profile).rglob("*")):
        text = file.read_bytes().replace(b"\0", b"").decode("latin-1")  # so that UTF-16 reads too
        if "Blink serialized form state" in text:
            found |= {(file.name, it) for it in re.findall(SAVED_FORM, text) if it != SIGN_IN_FORM}

        # The page's scripts name every reason, whoever uses them.
        pattern = "Engineering" if any(map(file.is_relative_to, scripts)) else ANSWER
        found |= {(file.name, it) for it in re.findall(pattern, text)}
    return found


def pick(browser):
    for choice in PICKS:
        time.sleep(2)
        browser.click(choice)


def sign_out(browser):
    browser.click("Account menu")
    browser.click("Sign out")
    browser.wait_for("Forgot your password?")


def seals_and_changes(name):
    with Chromium(name) as browser:
        browser.sign_in(name)
        pick(browser)
        browser.click("Seal my reply")
        browser.wait_for("Your reply is sealed")
        time.sleep(10)
        sign_out(browser)
    assert not traces(name), traces(name)

    with Chromium(name) as browser:
        browser.sign_in(name)
        browser.click("Change my reply")
        browser.wait_for("Save changes")
        picked = """[...document.querySelectorAll("label:has(:checked), [aria-pressed=true]")]
            .map(it => it.innerText.split("\\n")[0])"""
        assert browser.run(picked) == PICKS, browser.run(picked)
        browser.click("Maybe")
        time.sleep(10)
        browser.click("Save changes")
        browser.wait_for("Your reply is sealed")
        sign_out(browser)
    assert not traces(name), traces(name)

    shown = signed_in(name).call("replies/mine")
    assert shown["progress"]["held"][0] == {
        "reasons": ["manager", "culture"],
        "would_return": "maybe",
        "earliest_date": shown["today"],
        "department": {"named": 2},
    }, shown


def quits_without_sealing(name):
    with Chromium(name) as browser:
        browser.sign_in(name)
        pick(browser)
        time.sleep(10)
    assert not traces(name), traces(name)


def uses_every_field(name, has_replied):
    """Goes by what's on the screen, so it covers a question that's added later too.

    Chromium saves a page as it's left, as well as now and then, so this leaves it in each way.
    """
    if has_replied:
        send_reply(signed_in(name))
    with Chromium(name) as browser:
        browser.sign_in(name)
        for leave in [follow_a_link, Chromium.reload, sign_out]:
            if has_replied:
                browser.click("Change my reply")
            browser.wait_for("Why are you leaving?")
            fields = 'document.querySelectorAll("input, select, textarea")'
            for i in range(browser.run(f"{fields}.length")):
                browser.run(f"{fields}[{i}].focus()")
                for key in [" ", "ArrowUp"]:
                    browser.press(key)
            assert browser.run('document.querySelectorAll(":checked").length') > 10
            browser.click("In a month")
            leave(browser)
    assert not traces(name), traces(name)


def follow_a_link(browser):
    browser.click("Account menu")
    browser.click("Change password")
    browser.wait_for("Your account")
    browser.click("Exit Answers")


def ticks_an_ordinary_box(name):
    """This fails if Chromium comes to save fields in a way that `traces` can't see."""
    with Chromium(name) as browser:
        browser.sign_in(name)
        browser.wait_for("Before you go")
        browser.run("""document.body.appendChild(document.createElement("form")).append(Object.assign(
            document.createElement("input"), { type: "checkbox", name: "box", ariaLabel: "Box" }))""")
        browser.click("Box")
        time.sleep(5)
    assert "[box ] #0" in [it for _, it in traces(name)], traces(name)


skip_without_chromium()
with Server():
    admin = signed_in("admin")
    for department in DEPARTMENTS:
        admin.call("departments/add", name=department)
    visits = {
        "ann": seals_and_changes,
        "bo": quits_without_sealing,
        "cy": ticks_an_ordinary_box,
        "di": partial(uses_every_field, has_replied=False),
        "ed": partial(uses_every_field, has_replied=True),
    }
    for name in visits:
        invited(admin, name)
    with ThreadPoolExecutor(3) as pool:
        list(pool.map(lambda name: visits[name](name), visits))
