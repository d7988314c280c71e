#!/usr/bin/env python3
"""Runs README.md's example, once the service has started, and checks that it prints what's shown there."""
import os
import re
import subprocess
from pathlib import Path

from support.service import ADMIN_TOKEN, running

project = Path(__file__).resolve().parent.parent
readme = (project / "README.md").read_text()


def blocks(language):
    return "".join(re.findall(f"^```{language}\n(.*?)^```$", readme, re.MULTILINE | re.DOTALL))


with running():
    printed = subprocess.run(["sh", "-e", "-c", blocks("sh")], cwd=project, stdout=subprocess.PIPE, text=True, check=True,
                             env={**os.environ, "ADMIN_TOKEN": ADMIN_TOKEN, "url": os.environ["URL"]}).stdout

assert printed and printed == blocks("text"), printed
