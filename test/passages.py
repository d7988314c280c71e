#!/usr/bin/env python3
"""Sends passages with names while the rules change, and compares each part with a model's.

It has the same kind of random rules as history.py, and the same model, to which a name is just one
more root. An argument gives another seed.
"""
import collections
import copy
import itertools

from support.dice import Dice, chosen_seed
from support.entering import add_senior
from support.histories import History
from support.service import ask, running, send_passage
from support.slow_model import expected_agreed, expected_differences, is_too_many

SEPARATORS = ' \t\n\u00a0\u2003.,;!?¿¡"“”«»()[]…–—'
UNREADABLE = ["a-n", "1990", "tʻa", "\u0303a", "a" * 101]

seed = chosen_seed()
dice = Dice(seed)
seen = collections.Counter()  # How often each case was reached.


def with_names(variety, names):
    named = copy.copy(variety)
    named.pieces = variety.pieces | {
        (form, name): {"kind": "root", "form": form, "class": name, "explanation": "a name that you gave",
                       "meanings": [], "spelling_changes": []}
        for form, name in itertools.product(names, sorted(variety.name_classes))}
    return named


def as_shown(piece):
    """A name's key in the model isn't a number."""
    if not isinstance(piece["piece_id"], int):
        piece = {**piece, "kind": "name", "piece_id": None}
    return {field: value for field, value in piece.items() if value is not None}


def in_any_order(readings):
    return sorted(repr((variety, [sorted(piece.items()) for piece in pieces])) for variety, pieces in readings)


def some_gap():
    return "".join(dice.choices(SEPARATORS, k=dice.randint(1, 3)))


def typed_in_passage(word):
    """It may have just one capital, anywhere."""
    at = dice.randrange(len(word))
    return dice.choice([dice.typed(word), dice.typed(word), word[:at] + word[at].upper() + word[at + 1:]])


def needs_check(part):
    if part["status"] != "known":
        return part["status"] != "gap"

    has_capital = part["text"] != part["text"].lower()
    named = [reading["pieces"][0]["kind"] == "name" for reading in part["readings"]]
    doubts = [doubt for doubt, applies in [
        ("differences", part["differences"]),
        ("a final colon", part["word"].endswith(":")),
        ("a name", all(named) and not has_capital),
    ] if applies]
    if len(doubts) == 1:
        seen[f"to check just for {doubts[0]}"] += 1
    seen["not to check, with a colon inside"] += not doubts and ":" in part["word"]
    seen["not to check, with a name and a capital"] += not doubts and all(named)
    seen["not to check, with a name and another reading"] += not doubts and any(named) and not has_capital
    return bool(doubts)


def check_word(history, part, word, expected):
    if is_too_many(expected):
        assert part.keys() == {"text", "status", "error"} and part["status"] == "too_many_readings", part
        return

    readings = part["readings"]
    assert in_any_order((reading["variety"], reading["pieces"]) for reading in readings) == in_any_order(expected), part
    assert part == {
        "text": part["text"], "word": word, "status": "known" if expected else "unknown", "readings": readings,
        "differences": expected_differences(readings, history.distinctions),
        "agreed": expected_agreed(readings, history.distinctions)}, part

    # Apart from those with a name, they're the word's own readings, in their own order.
    named = [reading for reading in readings if reading["pieces"][0]["kind"] == "name"]
    assert [reading for reading in readings if reading not in named] == history.check(word), part
    assert not any("id" in reading or reading["is_confirmed"] for reading in named), part
    marks = [reading["is_confirmed"] for reading in readings]
    assert marks == sorted(marks, reverse=True), part

    seen["with a name and a suffix"] += any(len(reading["pieces"]) > 1 for reading in named)
    seen["with a name and other readings"] += 0 < len(named) < len(readings)
    seen["with a name and a confirmed reading"] += bool(named) and any(marks)


def check_passage(history):
    confirmed = [word for word, _ in history.confirmed.values()][-2:]
    names = [dice.letters() for _ in range(dice.randint(0, 4))] + confirmed[:dice.randint(0, 1)]
    roots = [piece["form"] for variety in history.varieties for piece in variety.pieces.values() if piece["kind"] == "root"]
    namesake = dice.choice(roots or [dice.letters()])  # So that a word often has readings of both kinds.
    names.append(namesake)
    varieties = [with_names(variety, names) for variety in history.varieties]
    words = [dice.word(dice.choice(varieties)) for _ in range(4)] + confirmed + [namesake, dice.choice(UNREADABLE)]
    dice.shuffle(words)

    # Each has its text, and then its standard form unless it's a gap.
    segments = [(some_gap(), None)]
    for word in words:
        segments += [(word if word in UNREADABLE else typed_in_passage(word), word), (some_gap(), None)]
    segments = segments[dice.randint(0, 1):len(segments) - dice.randint(0, 1)]
    expected = {word: [(variety.name, [as_shown(piece) for piece in pieces])
                       for variety in varieties for pieces in variety.build(word)]
                for word in words if word not in UNREADABLE}

    passage = send_passage("".join(text for text, _ in segments), [dice.typed(name) for name in names])
    assert [part["text"] for part in passage["parts"]] == [text for text, _ in segments], passage
    for part, (text, word) in zip(passage["parts"], segments):
        if word is None:
            assert part == {"text": text, "status": "gap"}, part
        elif word in UNREADABLE:
            assert part == {"text": text, "status": "unreadable", "error": ask(text, 400)["error"]}, part
        else:
            check_word(history, part, word, expected[word])

    assert passage["to_check"] == [position for position, part in enumerate(passage["parts"]) if needs_check(part)], passage


def run(history, count):
    steps = [history.mark, history.add_piece, history.toggle_link, history.set_ending, history.correct_piece]
    steps += [history.toggle_names] * 3 + [history.confirm] * 3
    for _ in range(count):
        dice.choice(steps)()
        check_passage(history)


with running():
    seniors = [add_senior("Rosa")]
    for number in range(6):
        history = History(number, seniors, dice)
        run(history, 40)
        history.clear()

print(f"seed {seed}, reached:", dict(seen))
assert min(seen.values()) >= 10, "the random passages seldom reach one of those cases"
