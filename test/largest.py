#!/usr/bin/env python3
"""Sends the largest words, pieces, passages and answers that the limits allow through the built program."""
import itertools
import unicodedata
from concurrent.futures import ThreadPoolExecutor

from support.entering import add_piece, add_variety, piece, replace_piece, set_class, set_distinction
from support.service import ask, call, running, send_passage
from support.sizes import WIDE, timed

LETTER = "ḥ"  # It takes three bytes, and no letter takes more.
DISTINCTIONS = [f"{i}".ljust(60, "d") for i in range(10)]


def add_looping_variety(variety):
    """Its pieces go in the class "any", so each may follow any other, and end a word."""
    add_variety(variety, ["any"], [("any", "any")], description=WIDE * 300)


def effects():
    return [item["is_in_effect"] for item in call("GET", "/confirmations")["items"]]


def statuses(text, names=()):
    return [part["status"] for part in send_passage(text, names)["parts"] if part["status"] != "gap"]


def largest_answer():
    """100 readings of 100 pieces, each with every field full."""
    add_looping_variety("wide")
    endings = ["z" * 18] * 99 + [LETTER]  # This nearly fills a body of 64 KiB.
    changes = [{"written": LETTER, "after": endings, "explanation": WIDE * 200}] * 19
    changes.insert(0, {"written": LETTER, "explanation": WIDE * 300})

    def meanings(value):
        return [{"distinction": name, "value": f"{value}".ljust(60, "v")} for name in DISTINCTIONS]

    suffix = piece("suffix", LETTER * 100, "any", WIDE * 300, meanings(0), changes)
    replace_piece("wide", add_piece("wide", suffix), suffix)
    for i in range(100):
        add_piece("wide", piece("root", "k", "any", f"{i}".ljust(300, WIDE), meanings(i)))

    word = "k" + LETTER * 99
    answer = timed("largest answer", lambda: ask(word))
    assert [len(reading["pieces"]) for reading in answer["readings"]] == [100] * 100
    assert [len(difference["sides"]) for difference in answer["differences"]] == [100] * 10

    # Three of them are all that a passage may show.
    parts = timed("largest passage", lambda: send_passage(f"{word} {word} {word}"))["parts"]
    assert parts[::2] == [{"text": word, **answer}] * 3
    timed("a passage far past that", lambda: send_passage(" ".join([word] * 49), expect=422))

    # Folding takes the most room when nothing repeats.
    folded = {**answer, "readings": [{**reading, "also_in": []} for reading in answer["readings"]]}
    assert timed("largest answer, folded", lambda: ask(word, fold=True)) == folded
    parts = timed("largest passage, folded", lambda: send_passage(f"{word} {word} {word}", fold=True))["parts"]
    assert parts[::2] == [{"text": word, **folded}] * 3

    last = answer["readings"][-1]["id"]
    timed("confirming in it", lambda: call("POST", "/confirmations", {"word": word, "reading_id": last}, 204))
    assert ask(word)["readings"][0]["id"] == last
    assert timed("listing it", effects) == [True]
    assert len(call("GET", "/varieties/wide/pieces")["items"]) == 101

    add_piece("wide", piece("root", "k", "any", "one too many"))
    assert ask(word, 422)["code"] == "too_many_readings"
    assert effects() == [False]
    assert timed("a passage of it", lambda: statuses(" ".join([word] * 49))) == ["too_many_readings"] * 49
    call("DELETE", f"/confirmations/{last}", None, 204)


def fullest_page():
    """200 confirmed words of 100 letters, which then all get too many readings."""
    add_looping_variety("page")
    add_piece("page", piece("suffix", "ệ", "any"))
    for letters in itertools.product("bcdfghjlmn", "bcdfghjlmn", "eo"):
        root = "".join(letters) + "ṣṭ" * 20
        add_piece("page", piece("root", root, "any"))
        word = root.ljust(100, "ệ")
        call("POST", "/confirmations", {"word": word, "reading_id": ask(word)["readings"][0]["id"]}, 204)

    assert timed("a page of the longest words", effects) == [True] * 200
    text = " ".join(item["word"] for item in call("GET", "/confirmations")["items"][:49])
    assert timed("a passage of the longest words", lambda: statuses(text)) == ["known"] * 49
    add_piece("page", piece("suffix", "ệ", "any", "another sense"))
    assert timed("a page of refused words", effects) == [False] * 200


def densest_word():
    """Every run of the word is a suffix, in ten ways."""
    add_looping_variety("dense")
    add_piece("dense", piece("root", "t", "any"))
    for size, sense in itertools.product(range(1, 100), range(10)):
        add_piece("dense", piece("suffix", "a" * size, "any", f"sense {sense}"))

    timed("countless readings", lambda: ask("t" + "a" * 99, 422))
    timed("confirming in them", lambda: call("POST", "/confirmations", {"word": "t" + "a" * 99, "reading_id": "x"}, 422))
    assert timed("countless dead ends", lambda: ask("t" + "a" * 98 + "x"))["status"] == "unknown"
    text = " ".join("t" + "a" * size for size in range(60, 100))
    assert timed("a passage of countless readings", lambda: statuses(text)) == ["too_many_readings"] * 40


def narrowly_refused():
    """One variety gives a word 10,000 full pieces, and only the next takes it past the limit."""
    meanings = [{"distinction": name, "value": "v" * 60} for name in DISTINCTIONS]
    for variety, senses in [("narrow-1", 500), ("narrow-2", 1)]:
        add_looping_variety(variety)
        add_piece(variety, piece("suffix", "y", "any", WIDE * 300, meanings))
        for sense in range(senses):
            add_piece(variety, piece("root", "w", "any", f"sense {sense}"))

    text = " ".join(["w" + "y" * 19] * 200)
    assert timed("a passage of narrowly refused words", lambda: statuses(text)) == ["too_many_readings"] * 200


def most_names():
    """50 names of 100 letters, in 100 classes of each of 6 varieties."""
    for variety in range(6):
        add_looping_variety(f"names-{variety}")
        for number in range(100):
            set_class(f"names-{variety}", f"c{number}", takes_names=True)
    names = ["".join(letters).ljust(100, "ệ") for letters in itertools.product("ḅḍḥḳḷ", "ṃṇṛṣṭṿẉẓạị")]
    parts = timed("a passage of names", lambda: send_passage(" ".join(names[:49]), names))["parts"]
    assert [len(part["readings"]) for part in parts[::2]] == [600] * 49
    parts = timed("a passage of names, folded", lambda: send_passage(" ".join(names[:49]), names, fold=True))["parts"]
    assert [[len(reading["also_in"]) for reading in part["readings"]] for part in parts[::2]] == [[5] * 100] * 49

    # No body is larger than this one, in which each letter is taken apart and then escaped.
    separate = [unicodedata.normalize("NFD", "ệ" * 100)] * 50
    parts = send_passage(WIDE * 5000, separate, is_escaped=True)["parts"]
    assert [(part["text"], part["status"]) for part in parts] == [(WIDE * 5000, "unreadable")]


def large_dictionary():
    add_looping_variety("large")
    syllables = [consonant + vowel for consonant in ["ch", "ll", "m", "ñ", "p'"] for vowel in "aiu"]
    roots = ["".join(three) for three in itertools.product(syllables, repeat=3)]
    bodies = [piece("root", form, "any") for form in roots]
    with ThreadPoolExecutor(4) as seniors:
        timed(f"entering {len(roots)} roots", lambda: list(seniors.map(lambda body: add_piece("large", body), bodies)))
    add_piece("large", piece("suffix", "pi", "any"))
    assert len(timed("one word among them", lambda: ask(roots[-1] + "pi"))["readings"]) == 1


with running():
    for name in DISTINCTIONS:
        set_distinction(name, WIDE * 300)
    largest_answer()
    fullest_page()
    densest_word()
    large_dictionary()
    narrowly_refused()
    most_names()
