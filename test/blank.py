#!/usr/bin/env python3
"""Surveys 3,000 disk images that all begin and end with blank space, and one that was cut."""
import os
import subprocess


def write_image(name, size, label):
    with open(f"images/{name}.img", "wb") as file:
        file.seek(300_000)
        file.write(label.to_bytes(4, "big"))
        file.truncate(size)


# Each ends at a block, and looks like the beginning of each longer one until its label.
os.mkdir("images")
for n in range(1, 3001):
    write_image(n, 4096 * (600 + n % 100), n)
write_image("cut", 4096 * 100, 7)

result = subprocess.run([os.environ["PROGRAM"], "images"], capture_output=True, text=True, timeout=60)
assert (result.returncode, result.stderr) == (1, ""), result
assert result.stdout == """\
Interrupted transfer: cut at a multiple of 4 KiB
  likely   images/cut.img  (409,600 bytes)
           longer copy: images/7.img  (2,486,272 bytes)

Surveyed 3,001 files of 1 kind.
Likely truncated: 1. Suspect by size alone: 0.
""", result.stdout
