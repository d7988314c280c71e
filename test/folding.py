#!/usr/bin/env python3
"""Compares folded answers with what a slow model makes of the long ones.

The rules have few letters and explanations, so that readings often repeat or nearly do.
An argument gives another seed.
"""
import collections

from support.dice import CLASSES, Dice, chosen_seed
from support.entering import set_distinction
from support.service import ask, call, running, send_passage
from support.slow_model import expected_agreed, expected_differences
from support.variety import Variety

DISTINCTIONS = {"evidence": {"description": "How they know", "is_important": True},
                "number": {"description": "How many", "is_important": False}}
WORDS = ["a", "aa", "aaa", "an", "ana", "na", "naa"]

seed = chosen_seed()
dice = Dice(seed)
seen = collections.Counter()  # How often each case was reached.


# ## The model

def looks(reading):
    return [(piece["written"], piece["form"], piece["explanation"]) for piece in reading["pieces"]]


def says(reading, distinction):
    return [meaning["value"] for piece in reading["pieces"] for meaning in piece["meanings"]
            if meaning["distinction"] == distinction]


def repeats(reading, earlier):
    if looks(reading) != looks(earlier):
        return False
    agrees = says(reading, "evidence") == says(earlier, "evidence")
    seen["kept apart by an important meaning"] += not agrees
    seen["alike despite another meaning"] += agrees and says(reading, "number") != says(earlier, "number")
    return agrees


def folded(long):
    """Takes a word's answer, or any part of a passage."""
    if "readings" not in long:
        return long

    shown = []
    for reading in long["readings"]:
        repeated = [earlier for earlier in shown if repeats(reading, earlier)]
        free = [earlier for earlier in repeated
                if reading["variety"] not in [each["variety"] for each in [earlier] + earlier["also_in"]]]
        if free:
            free[0]["also_in"].append({field: reading[field] for field in ["variety", "id", "is_confirmed"] if field in reading})
            seen["folded past a place that was taken"] += free[0] is not repeated[0]
            seen["folded with a choice of places"] += len(free) > 1
            seen["folded with a name"] += "id" not in reading
            seen["folded into a confirmed reading"] += free[0]["is_confirmed"]
            seen["confirmed and folded"] += reading["is_confirmed"]
            seen["not confirmed, and folded into one that is"] += free[0]["is_confirmed"] and not reading["is_confirmed"]
        else:
            shown.append({**reading, "also_in": []})
            seen["left with no place"] += bool(repeated)

    return {**long, "readings": shown, "differences": expected_differences(shown, DISTINCTIONS),
            "agreed": expected_agreed(shown, DISTINCTIONS)}


# ## Random rules

def random_piece():
    change = {"written": "a", "after": [], "is_optional": True, "explanation": dice.choice(["Short", "Clipped"])}
    return {"kind": dice.choice(["root", "suffix"]), "form": dice.choice(["a", "a", "aa", "n"]),
            "class": dice.choice(CLASSES), "explanation": dice.choice(["one", "one", "other"]),
            "meanings": [{"distinction": name, "value": dice.choice("pq")} for name in DISTINCTIONS if dice.random() < 0.2],
            "spelling_changes": [change] if dice.random() < 0.3 else []}


def enter_anew(variety):
    variety.remove_pieces()
    pieces = [random_piece() for _ in range(10)]
    for piece in {(each["kind"], each["form"], each["class"], each["explanation"]): each for each in pieces}.values():
        variety.add(piece)

    name_classes = dice.sample(CLASSES, dice.randint(0, 2))
    for name in CLASSES:
        variety.set_class(name, may_end_word=dice.random() < 0.8, takes_names=name in name_classes)


with running():
    for name, marked in DISTINCTIONS.items():
        set_distinction(name, **marked)
    varieties = [Variety(name, dice) for name in ["east", "north", "south", "west"]]

    for _ in range(60):
        enter_anew(dice.choice(varieties))
        for word in WORDS:
            for reading in dice.sample(readings := ask(word)["readings"], min(len(readings), dice.randint(0, 2))):
                call("POST", "/confirmations", {"word": word, "reading_id": reading["id"]}, 204)
            assert ask(word, fold=True) == folded(ask(word)), word

        text, names = ", ".join(dice.sample(WORDS + ["1990"], 4)), dice.sample(WORDS, 2)
        long = send_passage(text, names)
        assert send_passage(text, names, fold=True) == {**long, "parts": [folded(part) for part in long["parts"]]}, (text, names)

print(f"seed {seed}, reached:", dict(seen))
assert min(seen.values()) >= 10, "the random rules seldom reach one of those cases"
