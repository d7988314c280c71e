#!/usr/bin/env python3
"""Compares the built program with a model that builds words from random rules, and parses none.

The proofs start from rules that are already in memory. This covers saving them, and fetching the
ones that bear on a word. Its way of building words is kept apart from support/slow_model.py's.
"""
import itertools
import random

from support.service import ask, call, running

LETTERS = "añ"
LONGEST = 5
CLASSES = ["x", "y", "z"]
rng = random.Random(2027)


def some_letters():
    return "".join(rng.choices(LETTERS, k=rng.randint(1, 2)))


def random_change(kind):
    after = [some_letters() for _ in range(rng.randint(0, 2))] if kind == "suffix" else []
    return {"written": some_letters(), "after": after, "before_class": rng.choice([None] + CLASSES),
            "is_optional": rng.random() < 0.5, "explanation": "A change"}


def enter_variety(variety):
    path = f"/varieties/{variety}"
    endings = rng.sample(CLASSES, 2)
    links = rng.sample(list(itertools.product(CLASSES, repeat=2)), 5)
    call("PUT", path, {"description": "Random"}, 204)
    for name in CLASSES:
        call("PUT", f"{path}/classes/{name}", {"may_end_word": name in endings}, 204)
    for first, second in links:
        call("PUT", f"{path}/links/{first}/{second}", None, 204)

    pieces = []
    for i, kind in enumerate(["root"] * 2 + ["suffix"] * 3):
        piece = {
            "kind": kind, "form": some_letters(), "class": rng.choice(CLASSES), "explanation": f"Piece {i}",
            "meanings": [{"distinction": name, "value": rng.choice("pq")}
                         for name in ["evidence", "number"] if rng.random() < 0.3],
            "spelling_changes": [random_change(kind) for _ in range(rng.randint(0, 2))],
        }
        pieces.append({**piece, **call("POST", f"{path}/pieces", piece, 201)})
    return pieces, links, endings


def spellings(piece, so_far, next_class):
    changes = [change for change in piece["spelling_changes"]
               if change["before_class"] in (None, next_class)
               and so_far.endswith(tuple(change["after"] or [""]))]
    keeps_form = all(change["is_optional"] for change in changes)
    return {change["written"] for change in changes} | ({piece["form"]} if keeps_form else set())


def build_words(pieces, links, endings):
    """Yields every permitted sequence of pieces, with each way of writing it."""
    roots = [piece for piece in pieces if piece["kind"] == "root"]
    suffixes = [piece for piece in pieces if piece["kind"] == "suffix"]
    for count in range(LONGEST):
        for chain in itertools.product(roots, *[suffixes] * count):
            classes = [piece["class"] for piece in chain]
            if classes[-1] in endings and all(pair in links for pair in zip(classes, classes[1:])):
                ways = [[]]
                for piece, next_class in zip(chain, classes[1:] + [None]):
                    ways = [way + [written] for way in ways
                            for written in spellings(piece, "".join(way), next_class)]
                yield from ((chain, way) for way in ways)


def check(word, expected):
    answer = ask(word)
    shown = [(reading["variety"], [(piece["piece_id"], piece["written"]) for piece in reading["pieces"]])
             for reading in answer["readings"]]
    assert sorted(shown) == sorted(reading for reading, _ in expected), word
    assert answer["status"] == ("known" if expected else "unknown"), word

    sides = {}
    for reading, evidence in expected:
        sides.setdefault(evidence, set()).add(shown.index(reading))
    highlighted = {difference["distinction"]: {tuple(side["values"]): set(side["readings"]) for side in difference["sides"]}
                   for difference in answer["differences"]}
    assert highlighted == ({"evidence": sides} if len(sides) > 1 else {}), word


def compare(varieties):
    expected = {}
    for variety in varieties:
        for chain, way in build_words(*enter_variety(variety)):
            reading = (variety, [(piece["id"], written) for piece, written in zip(chain, way)])
            evidence = tuple(meaning["value"] for piece in chain for meaning in piece["meanings"]
                             if meaning["distinction"] == "evidence")
            expected.setdefault("".join(way), []).append((reading, evidence))

    words = ["".join(letters) for size in range(1, LONGEST + 1) for letters in itertools.product(LETTERS, repeat=size)]
    for word in words:
        check(word, expected.get(word, []))

    for variety in varieties:
        for piece in call("GET", f"/varieties/{variety}/pieces")["items"]:
            call("DELETE", f"/varieties/{variety}/pieces/{piece['id']}", None, 204)
    return [len(expected.get(word, [])) for word in words]


with running():
    for name in ["evidence", "number"]:
        call("PUT", f"/distinctions/{name}", {"description": name, "is_important": name == "evidence"}, 204)
    counts = [count for i in range(20) for count in compare([f"north-{i}", f"south-{i}"])]

unknown, ambiguous = counts.count(0), sum(count > 1 for count in counts)
print(f"{len(counts)} words agree: {unknown} unknown, and {ambiguous} with several readings")
assert unknown > 100 and ambiguous > 100
