#!/usr/bin/env python3
"""Surveys 100,000 drawings from one template with --deep, and a scan whose last 3 GiB are blank."""
import os
import random

from support import survey, write, write_sparse

rng = random.Random(1)
template = rng.randbytes(4500)

# They have no usual ending, so each has to be told from the beginning of each longer one.
for n in range(100_000):
    drawing = template + b"%06d" % n + rng.randbytes(101 + 10 * (n // 300) + 2 * (n % 5))
    write(f"jobs/{n % 300}/{n}.dwg", drawing)
    if n == 7:
        write("jobs/stick/cut.dwg", drawing[:4555])

scan = rng.randbytes(9000)
write_sparse("jobs/stick/site.e57", (3 << 30) + 54_321, [(0, scan[:5000])])
write_sparse("jobs/site.e57", (3 << 30) + 54_321, [(0, scan)])

report = survey("--deep", "jobs")
assert report == f"""\
Interrupted transfer: the end is blank
  likely   jobs/stick/site.e57  (3,221,279,793 bytes)
           ends in 3,221,274,793 zero bytes
           fuller copy: jobs/site.e57  (3,221,279,793 bytes, but may be cut too)
  suspect  jobs/site.e57  (3,221,279,793 bytes)
           ends in 3,221,270,793 zero bytes

Cause unknown: no pattern in the size
  suspect  jobs/stick/cut.dwg  (4,555 bytes)
           longer copy: jobs/7/7.dwg  ({os.path.getsize("jobs/7/7.dwg"):,} bytes)

Surveyed 100,003 files of 2 kinds.
Likely truncated: 1. Suspect: 2.
""", report[:2000]
