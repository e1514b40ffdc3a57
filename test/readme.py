#!/usr/bin/env python3
"""Checks that each command in README.md prints what's shown below it."""
import os
import re
import subprocess
from pathlib import Path
from textwrap import dedent

from program import PROJECT

program = str(Path(os.environ["PROGRAM"]).resolve())
samples = re.findall(r"^    \$ (.*)\n((?:    [^$\n].*\n)*)", (PROJECT / "README.md").read_text(), re.M)
assert samples

for command, shown in samples:
    words = [program if word == "tmp/main" else word for word in command.split()]
    done = subprocess.run(words, cwd=PROJECT, capture_output=True, text=True)
    assert done.stdout + done.stderr == dedent(shown), (command, done.stdout, done.stderr)
    assert done.returncode == (4 if done.stderr else 0), (command, done.returncode)
