#!/usr/bin/env python3
"""Surveys a few drawings among 100,000 photos with --only, and asks Linux which files it opened."""
import ctypes
import os
import random
import struct

from support import DEPTHS, survey, write

IN_OPEN, IN_ISDIR = 0x20, 0x40000000
rng = random.Random(1)


def opened_files(events):
    names, at = set(), 0
    while at < len(events):
        _, mask, _, length = struct.unpack_from("iIII", events, at)
        at += 16 + length
        if not mask & IN_ISDIR:
            names.add(events[at - length:at].rstrip(b"\0").decode())
    return names


for n in range(100_000):
    write(f"jobs/{n % 300}/{n}.jpg", b"x" * (n % 3), minute=0)

plan = rng.randbytes(9001)
write("jobs/stick/cut.dwg", plan[:4096], minute=0)
for name in ["plan.dwg", "plan.bak", "._plan.dwg"]:
    write(f"jobs/stick/{name}", plan, minute=0)

# The photo shows that the disk had room between these.
for n in 1, 2, 3:
    write(f"jobs/empty{n}.dwg", b"", minute=10 * n)
write("jobs/stick/site.jpg", plan, minute=25)

libc = ctypes.CDLL(None)
watcher = libc.inotify_init1(os.O_NONBLOCK)
assert libc.inotify_add_watch(watcher, b"jobs/stick", IN_OPEN) >= 0

for flags, label in DEPTHS:
    report = survey(*flags, "--only", "dwg", "jobs")
    assert report == f"""\
Interrupted transfer: cut at a multiple of 4 KiB
  likely   jobs/stick/cut.dwg  (4,096 bytes)
           longer copy: jobs/stick/plan.dwg  (9,001 bytes)

Surveyed 5 files of 1 kind.
Left out by --only: 100,003 files.
Likely truncated: 1. {label}: 0.
""", report[:2000]

    opened = opened_files(os.read(watcher, 1 << 16))
    assert opened == {"cut.dwg", "plan.dwg"}, opened
