#!/usr/bin/env python3
# The examples in README.md print what it shows, when they're run in order from the project's top.
import os
import re
import subprocess
from pathlib import Path

project = Path(__file__).resolve().parent.parent
os.symlink(project / "examples", "examples")
os.mkdir("tmp")
os.symlink(os.environ["PROGRAM"], "tmp/warmpool")

# An example is an indented line that begins with $, and the indented lines below it.
readme = (project / "README.md").read_text()
examples = re.findall(r"^    \$ (.*)\n((?:    [^$].*\n)*)", readme, re.MULTILINE)
assert len(examples) == readme.count("    $ ") > 0
for command, shown in examples:
    run = subprocess.run(
        command, shell=True, stdout=subprocess.PIPE, stderr=subprocess.STDOUT, text=True, timeout=60
    )
    assert run.stdout.splitlines() == [line[4:] for line in shown.splitlines()], (command, run.stdout)
