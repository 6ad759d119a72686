#!/usr/bin/env python3
"""Runs README.md's example as an importer would, and checks that it prints what README.md shows."""

import re
import subprocess
import tempfile
from pathlib import Path

package = Path.cwd()
readme = (package / "README.md").read_text(encoding="utf-8")
example = re.search(r"```stet\n(.*?)```", readme, re.S)[1]
shown = re.search(r"```text\n(.*?)```", readme, re.S)[1]


def stet(folder, *args):
    done = subprocess.run(["stet", *args], cwd=folder, stdout=subprocess.PIPE, encoding="utf-8")
    assert done.returncode == 0, done.stdout
    return done.stdout


def run(folder, source):
    Path(folder, "main.stet").write_text(source, encoding="utf-8")
    return stet(folder, "run", "main.stet").rstrip("\n") + "\n"


with tempfile.TemporaryDirectory() as folder:
    Path(folder, "package.stet").write_text((package / "package.stet").read_text())
    stet(folder, "add", str(package), "lab/blindlabels")
    assert run(folder, example).count("\n") == shown.count("\n")
    printed = run(folder, example.replace("Random.bytes(32)", '"0000000000000003"'))
    assert printed == shown, printed
