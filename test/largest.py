#!/usr/bin/env python3
"""Sends the largest words, pieces, passages and answers that the limits allow through the built program."""
import itertools
import time
import unicodedata
from concurrent.futures import ThreadPoolExecutor

from service import ask, call, running, send_passage

WIDE = "\U00010428"  # A character that takes four bytes.
LETTER = "ḥ"  # It takes three, and no letter takes more.
DISTINCTIONS = [f"{i}".ljust(60, "d") for i in range(10)]


def add_variety(variety):
    """Any of its pieces may follow any other, and end a word."""
    call("PUT", f"/varieties/{variety}", {"description": WIDE * 300}, 204)
    call("PUT", f"/varieties/{variety}/classes/any", {"may_end_word": True}, 204)
    call("PUT", f"/varieties/{variety}/links/any/any", None, 204)


def add_piece(variety, kind, form, explanation="x", meanings=(), changes=(), class_name="any"):
    piece = {"kind": kind, "form": form, "class": class_name, "explanation": explanation,
             "meanings": list(meanings), "spelling_changes": list(changes)}
    return call("POST", f"/varieties/{variety}/pieces", piece, 201)["id"], piece


def timed(label, work):
    start = time.monotonic()
    result = work()
    print(f"{label}: {time.monotonic() - start:.2f} s")
    return result


def effects():
    return [item["is_in_effect"] for item in call("GET", "/confirmations")["items"]]


def statuses(text, names=()):
    return [part["status"] for part in send_passage(text, names)["parts"] if part["status"] != "gap"]


def largest_answer():
    """100 readings of 100 pieces, each with every field full."""
    add_variety("wide")
    endings = ["z" * 18] * 99 + [LETTER]  # This nearly fills a body of 64 KiB.
    changes = [{"written": LETTER, "after": endings, "explanation": WIDE * 200}] * 19
    changes.insert(0, {"written": LETTER, "explanation": WIDE * 300})

    def meanings(value):
        return [{"distinction": name, "value": f"{value}".ljust(60, "v")} for name in DISTINCTIONS]

    suffix_id, suffix = add_piece("wide", "suffix", LETTER * 100, WIDE * 300, meanings(0), changes)
    call("PUT", f"/varieties/wide/pieces/{suffix_id}", suffix, 204)
    for i in range(100):
        add_piece("wide", "root", "k", f"{i}".ljust(300, WIDE), meanings(i))

    word = "k" + LETTER * 99
    answer = timed("largest answer", lambda: ask(word))
    assert [len(reading["pieces"]) for reading in answer["readings"]] == [100] * 100
    assert [len(difference["sides"]) for difference in answer["differences"]] == [100] * 10

    # Three of them are all that a passage may show.
    parts = timed("largest passage", lambda: send_passage(f"{word} {word} {word}"))["parts"]
    assert parts[::2] == [{"text": word, **answer}] * 3
    timed("a passage far past that", lambda: send_passage(" ".join([word] * 49), expect=422))

    # Folding takes the most room when nothing repeats.
    folded = {**answer, "readings": [{**reading, "also_in": []} for reading in answer["readings"]]}
    assert timed("largest answer, folded", lambda: ask(word, fold=True)) == folded
    parts = timed("largest passage, folded", lambda: send_passage(f"{word} {word} {word}", fold=True))["parts"]
    assert parts[::2] == [{"text": word, **folded}] * 3

    last = answer["readings"][-1]["id"]
    timed("confirming in it", lambda: call("POST", "/confirmations", {"word": word, "reading_id": last}, 204))
    assert ask(word)["readings"][0]["id"] == last
    assert timed("listing it", effects) == [True]
    assert len(call("GET", "/varieties/wide/pieces")["items"]) == 101

    add_piece("wide", "root", "k", "one too many")
    assert ask(word, 422)["code"] == "too_many_readings"
    assert effects() == [False]
    assert timed("a passage of it", lambda: statuses(" ".join([word] * 49))) == ["too_many_readings"] * 49
    call("DELETE", f"/confirmations/{last}", None, 204)


def fullest_page():
    """200 confirmed words of 100 letters, which then all get too many readings."""
    add_variety("page")
    add_piece("page", "suffix", "ệ")
    for letters in itertools.product("bcdfghjlmn", "bcdfghjlmn", "eo"):
        root = "".join(letters) + "ṣṭ" * 20
        add_piece("page", "root", root)
        word = root.ljust(100, "ệ")
        call("POST", "/confirmations", {"word": word, "reading_id": ask(word)["readings"][0]["id"]}, 204)

    assert timed("a page of the longest words", effects) == [True] * 200
    text = " ".join(item["word"] for item in call("GET", "/confirmations")["items"][:49])
    assert timed("a passage of the longest words", lambda: statuses(text)) == ["known"] * 49
    add_piece("page", "suffix", "ệ", "another sense")
    assert timed("a page of refused words", effects) == [False] * 200


def densest_word():
    """Every run of the word is a suffix, in ten ways."""
    add_variety("dense")
    add_piece("dense", "root", "t")
    for size, sense in itertools.product(range(1, 100), range(10)):
        add_piece("dense", "suffix", "a" * size, f"sense {sense}")

    timed("countless readings", lambda: ask("t" + "a" * 99, 422))
    timed("confirming in them", lambda: call("POST", "/confirmations", {"word": "t" + "a" * 99, "reading_id": "x"}, 422))
    assert timed("countless dead ends", lambda: ask("t" + "a" * 98 + "x"))["status"] == "unknown"
    text = " ".join("t" + "a" * size for size in range(60, 100))
    assert timed("a passage of countless readings", lambda: statuses(text)) == ["too_many_readings"] * 40


def narrowly_refused():
    """One variety gives a word 10,000 full pieces, and only the next takes it past the limit."""
    meanings = [{"distinction": name, "value": "v" * 60} for name in DISTINCTIONS]
    for variety, senses in [("narrow-1", 500), ("narrow-2", 1)]:
        add_variety(variety)
        add_piece(variety, "suffix", "y", WIDE * 300, meanings)
        for sense in range(senses):
            add_piece(variety, "root", "w", f"sense {sense}")

    text = " ".join(["w" + "y" * 19] * 200)
    assert timed("a passage of narrowly refused words", lambda: statuses(text)) == ["too_many_readings"] * 200


def most_names():
    """50 names of 100 letters, in 100 classes of each of 6 varieties."""
    for variety in range(6):
        add_variety(f"names-{variety}")
        for number in range(100):
            call("PUT", f"/varieties/names-{variety}/classes/c{number}", {"may_end_word": True, "takes_names": True}, 204)
    names = ["".join(letters).ljust(100, "ệ") for letters in itertools.product("ḅḍḥḳḷ", "ṃṇṛṣṭṿẉẓạị")]
    parts = timed("a passage of names", lambda: send_passage(" ".join(names[:49]), names))["parts"]
    assert [len(part["readings"]) for part in parts[::2]] == [600] * 49
    parts = timed("a passage of names, folded", lambda: send_passage(" ".join(names[:49]), names, fold=True))["parts"]
    assert [[len(reading["also_in"]) for reading in part["readings"]] for part in parts[::2]] == [[5] * 100] * 49

    # No body is larger than this one, in which each letter is taken apart and then escaped.
    separate = [unicodedata.normalize("NFD", "ệ" * 100)] * 50
    parts = send_passage(WIDE * 5000, separate, is_escaped=True)["parts"]
    assert [(part["text"], part["status"]) for part in parts] == [(WIDE * 5000, "unreadable")]


def large_dictionary():
    add_variety("large")
    syllables = [consonant + vowel for consonant in ["ch", "ll", "m", "ñ", "p'"] for vowel in "aiu"]
    roots = ["".join(parts) for parts in itertools.product(syllables, repeat=3)]
    with ThreadPoolExecutor(4) as seniors:
        timed(f"entering {len(roots)} roots", lambda: list(seniors.map(lambda form: add_piece("large", "root", form), roots)))
    add_piece("large", "suffix", "pi")
    assert len(timed("one word among them", lambda: ask(roots[-1] + "pi"))["readings"]) == 1


if __name__ == "__main__":
    with running():
        for name in DISTINCTIONS:
            call("PUT", f"/distinctions/{name}", {"description": WIDE * 300, "is_important": True}, 204)
        largest_answer()
        fullest_page()
        densest_word()
        large_dictionary()
        narrowly_refused()
        most_names()
