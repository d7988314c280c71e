#!/usr/bin/env python3
"""Enters the sample rules, and checks what README.md says of them."""
import os
import subprocess
from pathlib import Path

from service import ADMIN_TOKEN, ask, running


def splits(answer):
    return [reading["variety"] + " " + "-".join(piece["written"] for piece in reading["pieces"])
            for reading in answer["readings"]]


with running():
    sample = Path(__file__).resolve().parent.parent / "examples" / "nouns.sh"
    subprocess.run([sample, os.environ["URL"], ADMIN_TOKEN], check=True)

    answer = ask("wasinkunapis")
    assert splits(answer) == ["ayacucho wasi-n-kuna-pi-s", "cusco wasi-n-kuna-pis", "cusco wasi-n-kuna-pi-s"], splits(answer)
    assert answer["differences"][0]["sides"] == [
        {"values": ["reported"], "readings": [0, 2]},
        {"values": [], "readings": [1]},
    ]

    folded = ask("wasipis", fold=True)
    assert splits(folded) == ["ayacucho wasi-pi-s", "cusco wasi-pis"], splits(folded)
    assert [[repeat["variety"] for repeat in reading["also_in"]] for reading in folded["readings"]] == [["cusco"], []]
    assert [side["readings"] for side in folded["differences"][0]["sides"]] == [[0], [1]]

    assert splits(ask("wasipim")) == ["ayacucho wasi-pi-m"]
    assert ask("wasipispim")["status"] == "unknown"
