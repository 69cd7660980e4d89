#!/usr/bin/env python3
"""Runs each command that README.md shows after a $, which has to print just what's shown."""
import os
import pathlib
import re
import subprocess
import sys
import textwrap

top = pathlib.Path(__file__).resolve().parent.parent
subprocess.run([sys.executable, top / "test/sky.py", "tmp/night"], check=True)
os.symlink(os.environ["PROGRAM"], "tmp/skycull")

examples = re.findall(r"^    \$ (.*)\n((?:    (?!\$).*\n|\n)*)",
                      (top / "README.md").read_text(encoding="utf-8"), re.MULTILINE)
assert examples
for command, shown in examples:
    printed = subprocess.check_output(command, shell=True, text=True)
    assert printed.rstrip() == textwrap.dedent(shown).rstrip(), f"{command}\n{printed}"
