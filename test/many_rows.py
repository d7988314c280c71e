#!/usr/bin/env python3
"""Enters more than a page of each thing, and checks that no list and no answer is cut short."""
import itertools

from service import ask, call, list_all, running, send_passage

NAMES = [f"n-{i}" for i in range(205)]


def add_variety(variety, classes):
    call("PUT", f"/varieties/{variety}", {"description": "Many"}, 204)
    for name in classes:
        call("PUT", f"/varieties/{variety}/classes/{name}", {"may_end_word": True}, 204)


def add_piece(variety, kind, form, class_name, explanation="x", meanings=(), changes=()):
    piece = {"kind": kind, "form": form, "class": class_name, "explanation": explanation,
             "meanings": list(meanings), "spelling_changes": list(changes)}
    return call("POST", f"/varieties/{variety}/pieces", piece, 201)["id"]


def check_list(path, field, expected):
    assert len(call("GET", path)["items"]) == 200, path
    assert sorted(item[field] for item in list_all(path)) == sorted(expected), path


def many_varieties():
    """Each has the word, with a meaning of its own."""
    for name in NAMES:
        add_variety(name, ["noun"])
        call("PUT", f"/distinctions/{name}", {"description": "Many", "is_important": True}, 204)
        add_piece(name, "root", "wasi", "noun", meanings=[{"distinction": name, "value": "yes"}])

    answer = ask("wasi")
    assert sorted(reading["variety"] for reading in answer["readings"]) == sorted(NAMES)
    assert sorted(difference["distinction"] for difference in answer["differences"]) == sorted(NAMES)
    check_list("/varieties", "name", NAMES)
    check_list("/distinctions", "name", NAMES)


def many_words():
    """Each is in ten varieties, and is confirmed in one. Every third confirmation then lapses."""
    roots = ["".join(letters) for letters in itertools.product("chklmnpqt", "aiu", "chklmnpqt", "a")][:len(NAMES)]
    varieties = [f"words-{i}" for i in range(10)]
    for variety in varieties:
        add_variety(variety, ["noun"])
        call("PUT", f"/varieties/{variety}/links/noun/noun", None, 204)
        for form in ["yki", "kuna", "manta", "pas", "si"]:
            add_piece(variety, "suffix", form, "noun")
        for form in roots:
            add_piece(variety, "root", form, "noun")

    expected = {}
    for i, form in enumerate(roots):
        word = form + "ykikunamantapassi"
        reading = ask(word)["readings"][i % len(varieties)]
        call("POST", "/confirmations", {"word": word, "reading_id": reading["id"]}, 204)
        expected[word] = i % 3 != 0
        if not expected[word]:
            corrected = {"kind": "root", "form": form, "class": "noun", "explanation": "Another sense",
                         "meanings": [], "spelling_changes": []}
            call("PUT", f"/varieties/{reading['variety']}/pieces/{reading['pieces'][0]['piece_id']}", corrected, 204)

    items = list_all("/confirmations")
    assert {item["word"]: item["is_in_effect"] for item in items} == expected
    check_list("/confirmations", "word", expected)
    words = list(expected)[:200]
    parts = send_passage(" ".join(words))["parts"]
    assert parts[::2] == [{"text": word, **ask(word)} for word in words]

    for item in items:
        assert ask(item["word"])["readings"][0]["is_confirmed"] == item["is_in_effect"], item
        call("DELETE", f"/confirmations/{item['reading_id']}", None, 204)


def many_links():
    """Each gives the word a reading, by a spelling change, and each reading is confirmed."""
    add_variety("linked", NAMES)
    roots, suffixes = [add_piece("linked", "root", "sara", NAMES[0])], []
    for name in NAMES:
        call("PUT", f"/varieties/linked/links/{NAMES[0]}/{name}", None, 204)
        suffixes.append(add_piece("linked", "suffix", "mi", name, changes=[{"written": "n", "explanation": "Short"}]))

    readings = ask("saran")["readings"]
    assert sorted(reading["pieces"][1]["piece_id"] for reading in readings) == suffixes
    for reading in readings:
        call("POST", "/confirmations", {"word": "saran", "reading_id": reading["id"]}, 204)
    assert [reading["is_confirmed"] for reading in ask("saran")["readings"]] == [True] * len(NAMES)

    check_list("/varieties/linked/classes", "name", NAMES)
    check_list("/varieties/linked/links", "next_class", NAMES)
    check_list("/varieties/linked/pieces", "id", roots + suffixes)
    check_list("/confirmations", "reading_id", [reading["id"] for reading in readings])
    check_list("/confirmations", "is_in_effect", [True] * len(NAMES))


def many_senses():
    add_variety("senses", ["noun"])
    ids = [add_piece("senses", "root", "qucha", "noun", f"Sense {i}") for i in range(1100)]
    assert sorted(reading["pieces"][0]["piece_id"] for reading in ask("qucha")["readings"]) == ids


with running():
    many_varieties()
    many_words()
    many_links()
    many_senses()
