#!/usr/bin/env python3
"""Runs the examples in README.md, one after another, and expects the reports that it shows."""
import os
import pathlib
import re
import subprocess

readme = (pathlib.Path(__file__).resolve().parent.parent / "README.md").read_text()


def blocks(language):
    return "".join(re.findall(rf"^```{language}\n(.*?)^```", readme, re.MULTILINE | re.DOTALL))


os.mkdir("out")
os.symlink(os.environ["PROGRAM"], "out/ceiling")
result = subprocess.run(
    ["sh", "-c", blocks("sh")],
    capture_output=True,
    text=True,
    timeout=60,
    env={"PATH": os.environ["PATH"], "TMPDIR": os.getcwd()},
)
assert "Surveyed" in result.stdout, result
assert (result.stdout, result.stderr) == (blocks("text"), ""), result
