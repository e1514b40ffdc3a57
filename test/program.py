"""Runs the built program, whose path is in $PROGRAM, for the scripts in this folder."""
import json
import os
import subprocess
from pathlib import Path

PROJECT = Path(__file__).resolve().parent.parent


def example(name):
    return json.loads((PROJECT / "examples" / name).read_text())


def run(scenario, *options, stop=None):
    """Returns the output's lines. `stop` is what the run should say, if its limit is to stop it."""
    command = [os.environ["PROGRAM"], *map(str, options)]
    done = subprocess.run(command, input=json.dumps(scenario), capture_output=True, text=True)
    ending = (4, f"accounted: {stop}\n") if stop else (0, "")
    assert (done.returncode, done.stderr) == ending, (done.returncode, done.stderr, ending, options)
    return done.stdout.splitlines()
