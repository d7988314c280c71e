#!/usr/bin/env python3
"""Enters the sample rules, and checks what README.md says of them."""
import os
import string
import subprocess
import unicodedata
from pathlib import Path

from support.entering import set_class
from support.service import ADMIN_TOKEN, ask, running, send_passage


def splits(answer):
    return [reading["variety"] + " " + "-".join(piece["written"] for piece in reading["pieces"])
            for reading in answer["readings"]]


def last_pieces(part):
    return sorted((reading["variety"], reading["pieces"][-1]["explanation"]) for reading in part["readings"])


def check_names():
    owned, firsthand = ("cusco", "his or her"), ("cusco", "the speaker knows it firsthand")
    passage = send_passage("Pedron Josén Rosan Pedros Pedrosi Juansi", ["Pedro", "José", "Rosa", "Juan"])
    pedron, josen, rosan, pedros, pedrosi, juansi = passage["parts"][::2]
    for part in [pedron, josen, rosan]:
        assert last_pieces(part) == [owned, firsthand], part
        assert [difference["distinction"] for difference in part["differences"]] == ["evidence"], part
    for part in [pedros, juansi]:
        assert len(part["readings"]) == 1 and [each["values"] for each in part["agreed"]] == [["reported"]], part
    assert pedrosi["status"] == "unknown" and passage["to_check"] == [0, 2, 4, 8], passage

    assert send_passage("Jose\u0301n", ["José"])["parts"][0]["readings"] == josen["readings"]
    assert last_pieces(send_passage("Nancyn", ["Nancy"])["parts"][0]) == [owned]


def check_evidence_after(letter):
    """Whatever a name ends in, each variety has one way to say that it's firsthand, and one that it's hearsay."""
    name = "Ros" + letter
    if letter in "aeiouáéíóú":
        expected = {("cusco", "n", "firsthand"), ("ayacucho", "m", "firsthand"),
                    ("cusco", "s", "reported"), ("ayacucho", "s", "reported")}
    else:
        expected = {(variety, written, value) for variety in ["cusco", "ayacucho"]
                    for written, value in [("mi", "firsthand"), ("si", "reported")]}

    text = " ".join(name + ending for ending in ["mi", "m", "n", "si", "s"])
    for typed in [text, text.upper(), unicodedata.normalize("NFD", text)]:
        found = {(reading["variety"], piece["written"], meaning["value"])
                 for part in send_passage(typed, [name])["parts"][::2] for reading in part["readings"]
                 for piece in reading["pieces"] for meaning in piece["meanings"]}
        assert found == expected, (typed, found)


with running():
    sample = Path(__file__).resolve().parent.parent / "examples" / "nouns.sh"
    subprocess.run([sample, os.environ["URL"], ADMIN_TOKEN], check=True)

    answer = ask("wasinkunapis")
    assert splits(answer) == ["ayacucho wasi-n-kuna-pi-s", "cusco wasi-n-kuna-pis", "cusco wasi-n-kuna-pi-s"], splits(answer)
    assert answer["differences"][0]["sides"] == [
        {"values": ["reported"], "readings": [0, 2]},
        {"values": [], "readings": [1]},
    ]

    folded = ask("wasipis", fold=True)
    assert splits(folded) == ["ayacucho wasi-pi-s", "cusco wasi-pis"], splits(folded)
    assert [[repeat["variety"] for repeat in reading["also_in"]] for reading in folded["readings"]] == [["cusco"], []]
    assert [side["readings"] for side in folded["differences"][0]["sides"]] == [[0], [1]]

    assert splits(ask("wasipim")) == ["ayacucho wasi-pi-m"]
    assert ask("wasipispim")["status"] == "unknown"

    set_class("cusco", "noun", takes_names=True)
    check_names()

    set_class("ayacucho", "noun", takes_names=True)
    for letter in string.ascii_lowercase + "áéíóúýàüñ'":
        check_evidence_after(letter)
