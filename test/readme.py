#!/usr/bin/env python3
"""Runs each command that README.md shows after a $, and expects the output that it shows."""
import os
import re
import subprocess
from pathlib import Path

PROJECT = Path(__file__).resolve().parent.parent
PROGRAM = os.path.abspath(os.environ["PROGRAM"])

readme = (PROJECT / "README.md").read_text(encoding="utf-8")
examples = re.findall(r"^```\n\$ (.*?)\n(.*?)^```$", readme, re.MULTILINE | re.DOTALL)
assert len(examples) == readme.count("\n$ ") > 0
for command, shown in examples:
    words = [PROGRAM if word == "tmp/stepcheck" else word for word in command.split()]
    ran = subprocess.run(words, cwd=PROJECT, capture_output=True, encoding="utf-8", timeout=60)
    assert (ran.stdout, ran.stderr) == (shown, ""), (command, ran.stdout, ran.stderr)
