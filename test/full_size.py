#!/usr/bin/env python3
"""Fills the built server with the largest language that it allows, and checks every score against
a parser that shares no code with it. It also sends readings that are far too deep, and times the
search for the best table in Chromium, where it runs in a real worker."""
import http.client
import json
import os
import random
import re
import subprocess
import time
from collections import Counter
from concurrent.futures import ThreadPoolExecutor

import chromium

PORT = int(os.environ["PORT"])
SYMBOLS = "+ - * / % ^ ** == != < <= > >= and or xor .. ?? |> <> << >> & |".split()
EXPRESSIONS, READERS, TABLES_EACH = 300, 12, 5
rng = random.Random(1)


class Client:
    def __init__(self):
        self.cookie = ""

    def post(self, name, body):
        connection = http.client.HTTPConnection("127.0.0.1", PORT, timeout=60)
        headers = {"content-type": "application/json", "cookie": self.cookie}
        connection.request("POST", f"/_calls/{name}", body, headers)
        reply = connection.getresponse()
        if cookies := reply.headers.get_all("set-cookie"):
            self.cookie = "; ".join(cookie.split(";")[0] for cookie in cookies)
        text = reply.read()
        connection.close()
        return reply.status, text

    def call(self, export, **arguments):
        status, text = self.post(export, json.dumps(arguments))
        assert status == 200, (export, status, text)
        return json.loads(text)


def wait_for_log(pattern, count=1):
    for _ in range(600):
        with open("server.log") as log:
            found = re.findall(pattern, log.read())
        if len(found) >= count:
            return found[-1]
        time.sleep(0.05)
    raise TimeoutError(pattern)


def signed_in(email):
    client = Client()
    client.call("account/sign_in", email=email, password="a-password")
    return client


def invited(inventor, number):
    email = f"reader{number}@example.com"
    inventor.call("people/invite", name=f"Reader {number}", email=email, role="contributor")
    code = wait_for_log(r"/reset#([\w-]+)", number + 1)
    Client().call("reset/set_password", code=code, password="a-password")
    return signed_in(email)


def random_table():
    levels = [{"symbols": [], "side": rng.choice(["left", "right"])} for _ in range(6)]
    for symbol in SYMBOLS:
        rng.choice(levels)["symbols"].append(symbol)
    return [level for level in levels if level["symbols"]]


def bracket(levels, operators):
    """Parses by precedence climbing, as a compiler would."""
    power = {symbol: -i for i, level in enumerate(levels) for symbol in level["symbols"]}
    rest = list(operators)

    def climb(least):
        tree = "value"
        while rest and power[rest[0]] >= least:
            own = power[rest.pop(0)]
            tree = {"pair": [tree, climb(own + (levels[-own]["side"] == "left"))]}
        return tree

    return climb(-len(levels))


def post_language(inventor):
    for symbol in SYMBOLS:
        inventor.call("operators/add", symbol=symbol, meaning="something")
    posted = {}
    for number in range(EXPRESSIONS):
        operators = rng.choices(SYMBOLS, k=5)
        text = f"{number} " + " ".join(f"{symbol} x" for symbol in operators)
        posted[inventor.call("expressions/post", text=text)] = operators
    return posted


def check_scores(viewer, posted, readings):
    started = time.monotonic()
    entries = viewer.call("standings/all")["entries"]
    print(f"the standings took {time.monotonic() - started:.3f} s")
    assert len(entries) == READERS * TABLES_EACH
    for entry in entries:
        given = {id: bracket(entry["details"]["levels"], posted[id]) for id in posted}
        expected = sum(own[id] != given[id] for own in readings for id in posted)
        assert entry["score"] == expected, (entry, expected)


def check_split(viewer, posted, id, levels, earlier, later):
    started = time.monotonic()
    split = viewer.call("standings/with_split", id=id)["split"]
    print(f"a table's own screen took {time.monotonic() - started:.3f} s")
    for name, readings in [("when_saved", earlier), ("later", later)]:
        score = sum(own[it] != bracket(levels, posted[it]) for own in readings for it in posted)
        assert split[name] == {"score": score, "total": len(readings) * len(posted)}, (name, split)


def check_search(viewer, posted, readings):
    if not chromium.PATH:
        return print("the search wasn't tried, since there's no Chromium")
    with chromium.Chromium() as browser:
        for cookie in viewer.cookie.split("; "):
            name, value = cookie.split("=", 1)
            browser.send("Network.setCookie", name=name, value=value, url=f"http://127.0.0.1:{PORT}")
        browser.send("Page.navigate", url=f"http://127.0.0.1:{PORT}/propose")
        button = "[...document.querySelectorAll('button')].find(it => it.innerText == 'Find the best table')"
        browser.wait_for(f"!!{button}", 60)
        started = time.monotonic()
        browser.evaluate(f"{button}.click()")
        browser.wait_for("document.querySelector('.adviser small').innerText == 'Searching…'", 10)
        verdict = browser.wait_for("document.querySelector('.adviser small span')?.innerText", 10)
        took = time.monotonic() - started
        assert any(it["type"] == "worker" for it in browser.send("Target.getTargets")["targetInfos"])
        shown = browser.evaluate("""JSON.stringify([...document.querySelectorAll('.board .level')].map(level => ({
            symbols: [...level.querySelectorAll('code')].map(it => it.textContent),
            side: level.querySelector('.segmented [aria-pressed=true]').textContent,
        })))""")

    print(f"the search took {took:.1f} s")
    given = {id: bracket(json.loads(shown), posted[id]) for id in posted}
    score = sum(own[id] != given[id] for own in readings for id in posted)
    floor = sum(READERS - max(Counter(str(own[id]) for own in readings).values()) for id in posted)
    assert took < 10 and verdict == f"Best found: {score}. No table can score lower than {floor}.", verdict
    assert score <= viewer.call("standings/all")["entries"][0]["score"]


def main():
    wait_for_log(r"ready \d+")
    inventor = signed_in("inventor@example.com")
    posted = post_language(inventor)
    readers = [invited(inventor, number) for number in range(READERS)]
    instincts = [random_table() for _ in readers]
    readings = [{id: bracket(table, posted[id]) for id in posted} for table in instincts]

    def read_everything(reader, own):
        for id, grouping in own.items():
            reader.call("readings/give", id=id, grouping=grouping)

    # The tables are saved when a third of the readers have read.
    early, tables = READERS // 3, {}
    with ThreadPoolExecutor(READERS) as pool:
        list(pool.map(read_everything, readers[:early], readings[:early]))
        for reader, instinct in zip(readers, instincts):
            for levels in [instinct] + [random_table() for _ in range(TABLES_EACH - 1)]:
                details = {"title": "T", "reason": "", "levels": levels}
                tables[reader.call("proposals/propose", details=details)] = levels
        list(pool.map(read_everything, readers[early:], readings[early:]))

    for depth in [6, 60, 100_000]:
        deep = '{"pair":[' * depth + '"value"' + ',"value"]}' * depth
        status, _ = inventor.post("readings/give", f'{{"id":"{min(posted)}","grouping":{deep}}}')
        assert status == 400, (depth, status)

    check_scores(readers[0], posted, readings)
    check_scores(inventor, posted, readings=[])  # They haven't read anything.
    for id in [min(tables), max(tables)]:
        check_split(readers[0], posted, id, tables[id], readings[:early], readings[early:])
        check_split(inventor, posted, id, tables[id], earlier=[], later=[])
    check_search(readers[0], posted, readings)


settings = {"ADMIN_EMAIL": "inventor@example.com", "ADMIN_PASSWORD": "a-password", "SMTP": "log"}
with open("server.log", "w") as log:
    server = subprocess.Popen(os.environ["PROGRAM"], env=os.environ | settings, stdout=log, stderr=log)
    try:
        main()
    finally:
        server.terminate()
        server.wait()
