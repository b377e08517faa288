#!/usr/bin/env python3
"""Fills the built server with the largest language that it allows, and checks every score against
a parser that shares no code with it. It also sends readings that are far too deep, and times the
search for the best table in Chromium, where it runs in a real worker."""
import json
import random
import time
from collections import Counter
from concurrent.futures import ThreadPoolExecutor

import chromium
from server import ADDRESS, invited, running, signed_in

SYMBOLS = "+ - * / % ^ ** == != < <= > >= and or xor .. ?? |> <> << >> & |".split()
EXPRESSIONS, READERS, TABLES_EACH = 300, 12, 5
rng = random.Random(1)


def random_table():
    levels = [{"symbols": [], "side": rng.choice(["left", "right"])} for _ in range(6)]
    for symbol in SYMBOLS:
        rng.choice(levels)["symbols"].append(symbol)
    return [level for level in levels if level["symbols"]]


def bracket(levels, operators):
    """Parses by precedence climbing, as a compiler would."""
    power = {symbol: -i for i, level in enumerate(levels) for symbol in level["symbols"]}
    rest = list(operators)

    def climb(least):
        tree = "value"
        while rest and power[rest[0]] >= least:
            own = power[rest.pop(0)]
            tree = {"pair": [tree, climb(own + (levels[-own]["side"] == "left"))]}
        return tree

    return climb(-len(levels))


def post_language(inventor):
    for symbol in SYMBOLS:
        inventor.call("operators/add", symbol=symbol, meaning="something")
    posted = {}
    for number in range(EXPRESSIONS):
        operators = rng.choices(SYMBOLS, k=5)
        text = f"{number} " + " ".join(f"{symbol} x" for symbol in operators)
        posted[inventor.call("expressions/post", text=text)] = operators
    return posted


def check_scores(viewer, posted, readings):
    started = time.monotonic()
    entries = viewer.call("standings/all")["entries"]
    print(f"the standings took {time.monotonic() - started:.3f} s")
    assert len(entries) == READERS * TABLES_EACH
    for entry in entries:
        given = {id: bracket(entry["details"]["levels"], posted[id]) for id in posted}
        expected = sum(own[id] != given[id] for own in readings for id in posted)
        assert entry["score"] == expected, (entry, expected)


def check_split(viewer, posted, id, levels, earlier, later):
    started = time.monotonic()
    split = viewer.call("standings/with_split", id=id)["split"]
    print(f"a table's own screen took {time.monotonic() - started:.3f} s")
    for name, readings in [("when_saved", earlier), ("later", later)]:
        score = sum(own[it] != bracket(levels, posted[it]) for own in readings for it in posted)
        assert split[name] == {"score": score, "total": len(readings) * len(posted)}, (name, split)


def check_search(viewer, posted, readings):
    if not chromium.PATH:
        return print("the search wasn't tried, since there's no Chromium")
    with chromium.Chromium() as browser:
        viewer.sign_in_on(browser)
        browser.send("Page.navigate", url=f"{ADDRESS}/propose")
        button = "[...document.querySelectorAll('button')].find(it => it.innerText == 'Find the best table')"
        browser.wait_for(f"!!{button}", 60)
        started = time.monotonic()
        browser.evaluate(f"{button}.click()")
        browser.wait_for("document.querySelector('.adviser small').innerText == 'Searching…'", 10)
        verdict = browser.wait_for("document.querySelector('.adviser small span')?.innerText", 10)
        took = time.monotonic() - started
        assert any(it["type"] == "worker" for it in browser.send("Target.getTargets")["targetInfos"])
        shown = browser.evaluate("""JSON.stringify([...document.querySelectorAll('.board .level')].map(level => ({
            symbols: [...level.querySelectorAll('code')].map(it => it.textContent),
            side: level.querySelector('.segmented [aria-pressed=true]').textContent,
        })))""")

    print(f"the search took {took:.1f} s")
    given = {id: bracket(json.loads(shown), posted[id]) for id in posted}
    score = sum(own[id] != given[id] for own in readings for id in posted)
    floor = sum(READERS - max(Counter(str(own[id]) for own in readings).values()) for id in posted)
    assert took < 10 and verdict == f"Best found: {score}. No table can score lower than {floor}.", verdict
    assert score <= viewer.call("standings/all")["entries"][0]["score"]


def main():
    inventor = signed_in("inventor@example.com")
    posted = post_language(inventor)
    readers = [invited(inventor, number) for number in range(READERS)]
    instincts = [random_table() for _ in readers]
    readings = [{id: bracket(table, posted[id]) for id in posted} for table in instincts]

    def read_everything(reader, own):
        for id, grouping in own.items():
            reader.call("readings/give", id=id, grouping=grouping)

    # The tables are saved when a third of the readers have read.
    early, tables = READERS // 3, {}
    with ThreadPoolExecutor(READERS) as pool:
        list(pool.map(read_everything, readers[:early], readings[:early]))
        for reader, instinct in zip(readers, instincts):
            for levels in [instinct] + [random_table() for _ in range(TABLES_EACH - 1)]:
                details = {"title": "T", "reason": "", "levels": levels}
                tables[reader.call("proposals/propose", details=details)] = levels
        list(pool.map(read_everything, readers[early:], readings[early:]))

    for depth in [6, 60, 100_000]:
        deep = '{"pair":[' * depth + '"value"' + ',"value"]}' * depth
        status, _ = inventor.post("readings/give", f'{{"id":"{min(posted)}","grouping":{deep}}}')
        assert status == 400, (depth, status)

    check_scores(readers[0], posted, readings)
    check_scores(inventor, posted, readings=[])  # They haven't read anything.
    for id in [min(tables), max(tables)]:
        check_split(readers[0], posted, id, tables[id], readings[:early], readings[early:])
        check_split(inventor, posted, id, tables[id], earlier=[], later=[])
    check_search(readers[0], posted, readings)


with running():
    main()
