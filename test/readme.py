#!/usr/bin/env python3
"""Runs each command that README.md shows after a $, and compares what it prints with what's shown."""
import os
import pathlib
import re
import shutil
import subprocess

project = pathlib.Path(__file__).resolve().parent.parent
shutil.copytree(project / "example", "example")
os.mkdir("tmp")
os.symlink(os.environ["PROGRAM"], "tmp/main")

# A command's output is the indented or blank lines up to the next command or paragraph.
readme = (project / "README.md").read_text(encoding="utf-8")
steps = re.findall(r"^    \$ (.*)\n((?:    (?!\$ ).*\n|\n)*)", readme, re.MULTILINE)
assert steps, "README.md shows no commands"
for command, shown in steps:
    printed = subprocess.run(command, shell=True, check=True, timeout=60, encoding="utf-8",
                             stdout=subprocess.PIPE, stderr=subprocess.STDOUT).stdout
    expected = re.sub(r"^    ", "", shown, flags=re.MULTILINE)
    assert printed.rstrip("\n") == expected.rstrip("\n"), f"{command} printed:\n{printed}"

assert sorted(os.listdir("example")) == sorted(os.listdir(project / "example")), "example/ was changed"
