#!/usr/bin/env python3
"""Presses the first screen, as the server drew it, before the page's script has arrived. A scene
can't, since it draws only in the browser."""
import json
import os
import time

import chromium
from server import ADDRESS, invited, running, signed_in

LEFTWARD = {"pair": [{"pair": ["value", "value"]}, "value"]}
RIGHTWARD = {"pair": ["value", {"pair": ["value", "value"]}]}
GUESSES = "document.querySelector('.guesses details')"


def school_scene():
    """Returns Ann, who has read both expressions, and the id of her table."""
    inventor = signed_in("inventor@example.com")
    for symbol in "+*":
        inventor.call("operators/add", symbol=symbol, meaning="something")
    ann = invited(inventor, 0)
    for text, grouping in [("a + b * c", RIGHTWARD), ("x * y + z", LEFTWARD)]:
        ann.call("readings/give", id=inventor.call("expressions/post", text=text), grouping=grouping)
    levels = [{"symbols": [symbol], "side": "left"} for symbol in "*+"]
    return ann, ann.call("proposals/propose", details={"title": "School", "reason": "", "levels": levels})


def open_without_script(browser, path):
    browser.send("Page.navigate", url="about:blank")
    browser.wait_for("location.href == 'about:blank'", 30)
    browser.send("Network.clearBrowserCache")
    browser.send("Fetch.enable", patterns=[{"resourceType": "Script"}])
    browser.send("Page.navigate", url=ADDRESS + path)
    browser.wait_for("document.querySelector('main h1')?.checkVisibility({visibilityProperty: true})", 30)


def let_script_arrive(browser):
    browser.send("Fetch.disable")

    # Once the script has taken over, the page asks for changes.
    browser.wait_for("performance.getEntriesByType('resource').some(it => it.name.includes('/_calls/'))", 30)
    browser.send("Runtime.evaluate", expression="new Promise(requestAnimationFrame)", awaitPromise=True)


def press(browser, element):
    box = browser.evaluate(f"{element}.scrollIntoView({{block: 'center'}}), JSON.stringify({element}.getBoundingClientRect())")
    box = json.loads(box)
    for kind in ["mousePressed", "mouseReleased"]:
        browser.send("Input.dispatchMouseEvent", type=kind, x=box["x"] + 8, y=box["y"] + 8, button="left", clickCount=1)
    time.sleep(0.6)  # so that the next press isn't half of a double click


def check_guesses(browser, id):
    summary = f"{GUESSES}.querySelector('summary')"
    open_without_script(browser, f"/tables/{id}")
    assert browser.evaluate(f"{summary}.innerText") == "This table guesses at 2 of 4 pairs"
    press(browser, summary)
    let_script_arrive(browser)
    listed = browser.wait_for(f"[...{GUESSES}.querySelectorAll('.guess')].map(it => it.textContent).join()", 10)
    assert browser.evaluate(f"{GUESSES}.open") and listed == "a + b + c,a * b * c", listed
    press(browser, summary)
    browser.wait_for(f"!{GUESSES}.open", 10)


def check_every_fold(browser, path):
    """Any fold ends up the same, whether it's pressed before the script comes or after."""
    open_without_script(browser, path)
    count = browser.evaluate("document.querySelectorAll('summary').length")
    assert count > 0, path
    for at in range(count):
        summary = f"document.querySelectorAll('summary')[{at}]"
        for presses in [1, 2]:
            shown = []
            for early in range(presses + 1):
                open_without_script(browser, path)
                for _ in range(early):
                    press(browser, summary)
                let_script_arrive(browser)
                for _ in range(presses - early):
                    press(browser, summary)
                shown.append(browser.evaluate(f"{summary}.parentElement.innerText"))
            assert len(set(shown)) == 1, (path, shown)


if not chromium.PATH:
    with open(os.environ["SKIP_FILE"], "w") as reason:
        reason.write("there's no Chromium")
else:
    with running(), chromium.Chromium() as browser:
        ann, id = school_scene()
        ann.sign_in_on(browser)
        for path in [f"/tables/{id}", f"/tables/{id}/revise", f"/propose?from={id}"]:
            check_every_fold(browser, path)
        check_guesses(browser, id)
