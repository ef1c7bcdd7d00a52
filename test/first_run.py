#!/usr/bin/env python3
"""Runs README.md's first example, and expects just the report and the exit code that it shows."""
import os
import re
import subprocess
from pathlib import Path
from textwrap import dedent

README = (Path(__file__).parent.parent / "README.md").read_text()


def shown_after(words):
    """Returns the indented block below the line that starts with these words."""
    return dedent(re.search(rf"^{words}.*\n\n((?:\n?    .*\n)+)", README, re.M)[1])


Path("tmp").mkdir()
Path("tmp/calprove").symlink_to(os.environ["PROGRAM"])
Path("tmp/cells.txt").write_text(shown_after("Save this as tmp/cells.txt"))
run = subprocess.run(["sh", "-c", shown_after("Check it")], capture_output=True, text=True)
report = shown_after("It prints this report, and exits with code 1")
assert (run.returncode, run.stdout, run.stderr) == (1, report, ""), run
