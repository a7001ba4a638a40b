#!/usr/bin/env python3
"""Runs each of README.md's commands that follows a `$`, and compares all that it prints."""
import os
import pathlib
import re
import shutil
import subprocess

TOP = pathlib.Path(__file__).parent.parent

# This folder is made to look like the project's, just after a build.
shutil.copytree(TOP / "examples", "examples")
os.mkdir("tmp")
os.symlink(os.environ["PROGRAM"], "tmp/molfam")

readme = (TOP / "README.md").read_text(encoding="utf-8")
examples = re.findall(r"^    \$ (.*)\n((?:    (?!\$ ).*\n)*)", readme, re.MULTILINE)
assert examples
for command, shown in examples:
    run = subprocess.run(command, shell=True, stdout=subprocess.PIPE, stderr=subprocess.STDOUT, text=True)
    assert run.returncode == 0 and run.stdout == re.sub("(?m)^    ", "", shown), run
