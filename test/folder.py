#!/usr/bin/env python3
"""Runs README.md's command for checking a folder, just as it's shown there."""
import os
import re
import subprocess
import tempfile
from pathlib import Path

README = (Path(__file__).parent.parent / "README.md").read_text()
COMMAND = re.search(r"^To check a folder.*?`(.*?)`", README, re.M)[1]

GOOD = "\nsensor good\nrange 0 2\ncurve 0 25\n"


def check_folder(exports):
    with tempfile.TemporaryDirectory(dir=".") as top:
        top = Path(top)
        (top / "tmp").mkdir()
        (top / "tmp" / "calprove").symlink_to(os.environ["PROGRAM"])
        for i, export in enumerate(exports):
            (top / f"bay {i}.txt").write_text(export)
        return subprocess.run(["sh", "-c", COMMAND], cwd=top, capture_output=True, text=True)


assert check_folder([GOOD, GOOD]).returncode == 0
assert check_folder(["", GOOD]).returncode != 0
assert check_folder(["sensor cut\nrange 0 2\ncurve 0 25.4", GOOD]).returncode != 0
