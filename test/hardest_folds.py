#!/usr/bin/env python3
"""Sends the words that are hardest to fold through the built program. largest.py folds the largest answers."""
from concurrent.futures import ThreadPoolExecutor

from largest import WIDE, add_piece, add_variety, timed
from service import ask, call, running, send_passage


def most_repeats():
    """5,000 readings that are all alike, half in each of two varieties."""
    for variety in ["alike-1", "alike-2"]:
        add_variety(variety)
        for number in range(50):
            for name, kind, form in [(f"r{number}", "root", "q"), (f"s{number}", "suffix", "u")]:
                call("PUT", f"/varieties/{variety}/classes/{name}", {"may_end_word": True}, 204)
                add_piece(variety, kind, form, WIDE * 300, class_name=name)
        links = [f"/varieties/{variety}/links/r{root}/s{suffix}" for root in range(50) for suffix in range(50)]
        with ThreadPoolExecutor(4) as seniors:
            list(seniors.map(lambda link: call("PUT", link, None, 204), links))

    long = timed("most repeats", lambda: ask("qu"))["readings"]
    folded = [{**first, "also_in": [{"variety": "alike-2", "id": second["id"], "is_confirmed": False}]}
              for first, second in zip(long[:2500], long[2500:], strict=True)]
    assert timed("most repeats, folded", lambda: ask("qu", fold=True))["readings"] == folded
    parts = timed("a passage of them, folded", lambda: send_passage("qu qu qu", fold=True))["parts"]
    assert [part["readings"] for part in parts[::2]] == [folded] * 3


def most_differences():
    """5,000 readings that differ on 1,000 distinctions."""
    add_variety("differing")
    for kind, form, senses, count in [("root", "v", 100, 6), ("suffix", "x", 50, 8)]:
        for sense in range(senses):
            names = [f"{kind}-{sense}-{number}" for number in range(count)]
            for name in names:
                call("PUT", f"/distinctions/{name}", {"description": "x", "is_important": True}, 204)
            add_piece("differing", kind, form, f"sense {sense}", [{"distinction": name, "value": "v"} for name in names])

    differences = timed("most differences", lambda: ask("vx"))["differences"]
    assert len(differences) == 1000
    assert timed("most differences, folded", lambda: ask("vx", fold=True))["differences"] == differences


with running():
    most_repeats()
    most_differences()
