#!/usr/bin/env python3
"""Runs README.md's examples with the built program, $PROGRAM. Each has to print just what's shown."""
import os
import re
import shutil
import subprocess
from pathlib import Path

project = Path(__file__).resolve().parent.parent
shutil.copytree(project / "example", "example")
examples = re.findall(r"^\$ \./tilepal (.*)\n([^`$]*)", (project / "README.md").read_text(), re.MULTILINE)
assert examples
for arguments, shown in examples:
    printed = subprocess.check_output([os.environ["PROGRAM"], *arguments.split()], stderr=subprocess.STDOUT, text=True)
    assert printed == shown, printed
assert Path("tiles/hills.preview.png").exists()
