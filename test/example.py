#!/usr/bin/env python3
"""Runs README.md's first example, and compares each command's output with what's printed there."""
import re
import subprocess

from readme import printed_under, put_parkmap_on_path

put_parkmap_on_path()
steps = re.split(r"^\$ ", printed_under("A first park", "console"), flags=re.M)[1:]
assert steps
for step in steps:
    command, expected = step.split("\n", 1)
    done = subprocess.run(command, shell=True, text=True, capture_output=True)
    assert (done.returncode, done.stdout, done.stderr) == (0, expected, ""), done
