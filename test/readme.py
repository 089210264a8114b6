#!/usr/bin/env python3
"""Runs the examples in README.md, and checks that each prints just what's shown."""
import os
import pathlib
import re
import subprocess
import textwrap

readme = (pathlib.Path(__file__).parent.parent / "README.md").read_text(encoding="utf-8")
os.symlink(os.environ["PROGRAM"], "clearview")

# An example is an indented line that starts with $, and the indented lines up to the next such one.
examples = re.findall(r"^    \$ (.*\n)((?:    (?!\$).*\n|\n)*)", readme, re.MULTILINE)
assert examples
for command, below in examples:
    shown = textwrap.dedent(below).rstrip("\n") + "\n"
    if "<<" in command:
        command, shown = command + shown, ""
    printed = subprocess.run(command, shell=True, check=True, stdout=subprocess.PIPE, text=True).stdout
    assert printed == shown, (command, printed)
