#!/usr/bin/env python3
"""Has eight seniors add to one piece at once, on a real Postgres, and checks that nobody's work is lost."""
import json
from concurrent.futures import ThreadPoolExecutor

from support.entering import add_piece, add_senior, add_variety, piece, remove_piece, set_distinction
from support.service import call, running, send

SENIORS = range(8)
ROUNDS = 10


def fetch():
    [fetched] = call("GET", "/varieties/cusco/pieces")["items"]
    return fetched


def contribute(senior, token):
    """Adds to each of the piece's tables, and fetches it again whenever that's refused. Returns how often it was."""
    refusals = 0
    while True:
        fetched = fetch()
        piece_id = fetched.pop("id")
        fetched["explanation"] += f" {senior}"
        fetched["meanings"].append({"distinction": f"point-{senior}", "value": "yes"})
        fetched["spelling_changes"].append({"written": "p", "explanation": f"{senior}"})
        status, text = send("PUT", f"/varieties/cusco/pieces/{piece_id}", fetched, token)
        if status == 204:
            return refusals
        assert status == 503 or (status, json.loads(text)["code"]) == (409, "piece_changed"), (status, text)
        refusals += status == 409


with running(), ThreadPoolExecutor(len(SENIORS)) as seniors:
    add_variety("cusco", ["case"])
    tokens = [add_senior(f"Senior {senior}")[1] for senior in SENIORS]
    for senior in SENIORS:
        set_distinction(f"point-{senior}")

    refusals = 0
    for _ in range(ROUNDS):
        piece_id = add_piece("cusco", piece("suffix", "pi", "case", "by"))
        refusals += sum(seniors.map(contribute, SENIORS, tokens))

        fetched = fetch()
        order = [change["explanation"] for change in fetched["spelling_changes"]]
        assert sorted(order) == [f"{senior}" for senior in SENIORS], f"only the work of {order} was kept"
        assert fetched["explanation"].split() == ["by"] + order and len(fetched["meanings"]) == len(SENIORS), fetched
        assert fetched["version"] == 1 + len(SENIORS), fetched
        remove_piece("cusco", piece_id)

print(f"{refusals} corrections were refused, and none was lost")
assert refusals > 0, "the seniors never overlapped"
