#!/usr/bin/env python3
"""Enters more than a page of each thing, and checks that no list and no answer is cut short."""
import itertools

from support.entering import add_link, add_piece, add_variety, piece, replace_piece, set_distinction
from support.service import ask, call, list_all, running, send_passage

NAMES = [f"n-{i}" for i in range(205)]


def check_list(path, field, expected):
    assert len(call("GET", path)["items"]) == 200, path
    assert sorted(item[field] for item in list_all(path)) == sorted(expected), path


def many_varieties():
    """Each has the word, with a meaning of its own."""
    for name in NAMES:
        add_variety(name, ["noun"])
        set_distinction(name)
        add_piece(name, piece("root", "wasi", "noun", meanings=[{"distinction": name, "value": "yes"}]))

    answer = ask("wasi")
    assert sorted(reading["variety"] for reading in answer["readings"]) == sorted(NAMES)
    assert sorted(difference["distinction"] for difference in answer["differences"]) == sorted(NAMES)
    check_list("/varieties", "name", NAMES)
    check_list("/distinctions", "name", NAMES)


def many_words():
    """Each is in ten varieties, and is confirmed in one. Every third confirmation then lapses."""
    roots = ["".join(letters) for letters in itertools.product("chklmnpqt", "aiu", "chklmnpqt", "a")][:len(NAMES)]
    varieties = [f"words-{i}" for i in range(10)]
    for variety in varieties:
        add_variety(variety, ["noun"], [("noun", "noun")])
        for form in ["yki", "kuna", "manta", "pas", "si"]:
            add_piece(variety, piece("suffix", form, "noun"))
        for form in roots:
            add_piece(variety, piece("root", form, "noun"))

    expected = {}
    for i, form in enumerate(roots):
        word = form + "ykikunamantapassi"
        reading = ask(word)["readings"][i % len(varieties)]
        call("POST", "/confirmations", {"word": word, "reading_id": reading["id"]}, 204)
        expected[word] = i % 3 != 0
        if not expected[word]:
            corrected = piece("root", form, "noun", "Another sense")
            replace_piece(reading["variety"], reading["pieces"][0]["piece_id"], corrected)

    items = list_all("/confirmations")
    assert {item["word"]: item["is_in_effect"] for item in items} == expected
    check_list("/confirmations", "word", expected)
    words = list(expected)[:200]
    parts = send_passage(" ".join(words))["parts"]
    assert parts[::2] == [{"text": word, **ask(word)} for word in words]

    for item in items:
        assert ask(item["word"])["readings"][0]["is_confirmed"] == item["is_in_effect"], item
        call("DELETE", f"/confirmations/{item['reading_id']}", None, 204)


def many_links():
    """Each gives the word a reading, by a spelling change, and each reading is confirmed."""
    add_variety("linked", NAMES)
    roots, suffixes = [add_piece("linked", piece("root", "sara", NAMES[0]))], []
    for name in NAMES:
        add_link("linked", NAMES[0], name)
        suffixes.append(add_piece("linked", piece("suffix", "mi", name, changes=[{"written": "n", "explanation": "Short"}])))

    readings = ask("saran")["readings"]
    assert sorted(reading["pieces"][1]["piece_id"] for reading in readings) == suffixes
    for reading in readings:
        call("POST", "/confirmations", {"word": "saran", "reading_id": reading["id"]}, 204)
    assert [reading["is_confirmed"] for reading in ask("saran")["readings"]] == [True] * len(NAMES)

    check_list("/varieties/linked/classes", "name", NAMES)
    check_list("/varieties/linked/links", "next_class", NAMES)
    check_list("/varieties/linked/pieces", "id", roots + suffixes)
    check_list("/confirmations", "reading_id", [reading["id"] for reading in readings])
    check_list("/confirmations", "is_in_effect", [True] * len(NAMES))


def many_senses():
    add_variety("senses", ["noun"])
    ids = [add_piece("senses", piece("root", "qucha", "noun", f"Sense {i}")) for i in range(1100)]
    assert sorted(reading["pieces"][0]["piece_id"] for reading in ask("qucha")["readings"]) == ids


with running():
    many_varieties()
    many_words()
    many_links()
    many_senses()
