#!/usr/bin/env python3
"""Runs README.md's command for checking a folder, just as it's shown there."""
import os
import re
import subprocess
import tempfile
from itertools import product
from pathlib import Path

README = (Path(__file__).parent.parent / "README.md").read_text()
COMMAND = re.search(r"^To check a folder.*\n\n    (.*)", README, re.M)[1]

GOOD = "\nsensor good\nrange 0 2\ncurve 0 25\n"

# What's printed for each kind of file.
EXPORTS = {
    GOOD: "1 sensor: 1 passed",
    "sensor falls\nrange 0 2\ncurve 0 25.4 -20\n": "falls: FAILED",
    "sensor touches\nrange -1 2\ncurve 0 0 0 1\n": "touches: UNDECIDED",
    "sensor cut\nrange 0 2\ncurve 0 25.4": "line 3: this line has no line feed",
    "": "there are no sensors to check",
}


def check_folder(exports):
    with tempfile.TemporaryDirectory(dir=".") as top:
        top = Path(top)
        (top / "tmp").mkdir()
        (top / "tmp" / "calprove").symlink_to(os.environ["PROGRAM"])
        (top / "examples").mkdir()
        for i, export in enumerate(exports):
            (top / "examples" / f"bay {i}.txt").write_text(export)
        return subprocess.run(
            ["sh", "-c", COMMAND], cwd=top, stdout=subprocess.PIPE, stderr=subprocess.STDOUT, text=True
        )


for size in range(4):
    for exports in product(EXPORTS, repeat=size):
        run = check_folder(exports)
        assert (run.returncode == 0) == (set(exports) == {GOOD}), (exports, run)
        printed = re.split(r"bay \d\.txt\n", run.stdout)[1:]
        assert len(printed) == size, (exports, run)
        assert all(EXPORTS[export] in text for export, text in zip(exports, printed)), (exports, run)
