#!/usr/bin/env python3
"""Sends the words that are hardest to fold through the built program. largest.py folds the largest answers."""
from concurrent.futures import ThreadPoolExecutor

from support.entering import add_link, add_piece, add_variety, piece, set_class, set_distinction
from support.service import ask, running, send_passage
from support.sizes import WIDE, timed


def most_repeats():
    """5,000 readings that are all alike, half in each of two varieties."""
    for variety in ["alike-1", "alike-2"]:
        add_variety(variety)
        for number in range(50):
            for name, kind, form in [(f"r{number}", "root", "q"), (f"s{number}", "suffix", "u")]:
                set_class(variety, name)
                add_piece(variety, piece(kind, form, name, WIDE * 300))
        links = [(f"r{root}", f"s{suffix}") for root in range(50) for suffix in range(50)]
        with ThreadPoolExecutor(4) as seniors:
            list(seniors.map(lambda link: add_link(variety, *link), links))

    long = timed("most repeats", lambda: ask("qu"))["readings"]
    folded = [{**first, "also_in": [{"variety": "alike-2", "id": second["id"], "is_confirmed": False}]}
              for first, second in zip(long[:2500], long[2500:], strict=True)]
    assert timed("most repeats, folded", lambda: ask("qu", fold=True))["readings"] == folded
    parts = timed("a passage of them, folded", lambda: send_passage("qu qu qu", fold=True))["parts"]
    assert [part["readings"] for part in parts[::2]] == [folded] * 3


def most_differences():
    """5,000 readings that differ on 1,000 distinctions."""
    add_variety("differing", ["any"], [("any", "any")])
    for kind, form, senses, count in [("root", "v", 100, 6), ("suffix", "x", 50, 8)]:
        for sense in range(senses):
            names = [f"{kind}-{sense}-{number}" for number in range(count)]
            for name in names:
                set_distinction(name)
            meanings = [{"distinction": name, "value": "v"} for name in names]
            add_piece("differing", piece(kind, form, "any", f"sense {sense}", meanings))

    differences = timed("most differences", lambda: ask("vx"))["differences"]
    assert len(differences) == 1000
    assert timed("most differences, folded", lambda: ask("vx", fold=True))["differences"] == differences


with running():
    most_repeats()
    most_differences()
