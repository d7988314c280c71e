#!/usr/bin/env python3
"""Has eight seniors add to one piece at once, on a real Postgres, and checks that nobody's work is lost."""
import json
from concurrent.futures import ThreadPoolExecutor

from history import add_senior
from largest import add_piece, add_variety
from service import call, running, send

SENIORS = range(8)
ROUNDS = 10


def fetch():
    [piece] = call("GET", "/varieties/cusco/pieces")["items"]
    return piece


def contribute(senior, token):
    """Adds to each of the piece's tables, and fetches it again whenever that's refused. Returns how often it was."""
    refusals = 0
    while True:
        piece = fetch()
        piece_id = piece.pop("id")
        piece["explanation"] += f" {senior}"
        piece["meanings"].append({"distinction": f"point-{senior}", "value": "yes"})
        piece["spelling_changes"].append({"written": "p", "explanation": f"{senior}"})
        status, text = send("PUT", f"/varieties/cusco/pieces/{piece_id}", piece, token)
        if status == 204:
            return refusals
        assert status == 503 or (status, json.loads(text)["code"]) == (409, "piece_changed"), (status, text)
        refusals += status == 409


with running(), ThreadPoolExecutor(len(SENIORS)) as seniors:
    add_variety("cusco")
    tokens = [add_senior(f"Senior {senior}")[1] for senior in SENIORS]
    for senior in SENIORS:
        call("PUT", f"/distinctions/point-{senior}", {"description": "x", "is_important": True}, 204)

    refusals = 0
    for _ in range(ROUNDS):
        piece_id, _ = add_piece("cusco", "suffix", "pi", "by")
        refusals += sum(seniors.map(contribute, SENIORS, tokens))

        piece = fetch()
        order = [change["explanation"] for change in piece["spelling_changes"]]
        assert sorted(order) == [f"{senior}" for senior in SENIORS], f"only the work of {order} was kept"
        assert piece["explanation"].split() == ["by"] + order and len(piece["meanings"]) == len(SENIORS), piece
        assert piece["version"] == 1 + len(SENIORS), piece
        call("DELETE", f"/varieties/cusco/pieces/{piece_id}", None, 204)

print(f"{refusals} corrections were refused, and none was lost")
assert refusals > 0, "the seniors never overlapped"
