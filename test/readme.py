#!/usr/bin/env python3
"""Runs each of README.md's commands with the built program, $PROGRAM, and checks what it prints."""
import pathlib
import re
import subprocess

project = pathlib.Path(__file__).resolve().parent.parent
readme = (project / "README.md").read_text(encoding="utf-8")
examples = re.findall(r"^```console\n\$ (.*?)\n(.*?)^```$", readme, re.MULTILINE | re.DOTALL)
assert examples, "README.md has no examples"

for command, shown in examples:
    run = subprocess.run(
        command.replace("tmp/main", '"$PROGRAM"'), shell=True, cwd=project, capture_output=True, text=True
    )
    assert (run.stdout, run.stderr) == (shown, ""), f"{command} printed:\n{run.stdout}{run.stderr}"
