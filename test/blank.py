#!/usr/bin/env python3
"""Surveys 3,000 disk images that all begin and end with blank space, and one that was cut."""
from support import survey, write_sparse


def write_image(name, size, label):
    write_sparse(f"images/{name}.img", size, [(300_000, label.to_bytes(4, "big"))])


# Each ends at a block, and looks like the beginning of each longer one until its label.
for n in range(1, 3001):
    write_image(n, 4096 * (600 + n % 100), n)
write_image("cut", 4096 * 100, 7)

report = survey("images", timeout=60)
assert report == """\
Interrupted transfer: cut at a multiple of 4 KiB
  likely   images/cut.img  (409,600 bytes)
           longer copy: images/7.img  (2,486,272 bytes)

Surveyed 3,001 files of 1 kind.
Likely truncated: 1. Suspect by size alone: 0.
""", report
