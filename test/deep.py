#!/usr/bin/env python3
"""Surveys 100,000 drawings from one template with --deep, and a scan whose last 3 GiB are blank."""
import os
import random
import subprocess

rng = random.Random(1)
template = rng.randbytes(4500)


def write(path, contents, size=None):
    os.makedirs(os.path.dirname(path), exist_ok=True)
    with open(path, "wb") as file:
        file.write(contents)
        file.truncate(size)


# They have no usual ending, so each has to be told from the beginning of each longer one.
for n in range(100_000):
    drawing = template + b"%06d" % n + rng.randbytes(101 + 10 * (n // 300) + 2 * (n % 5))
    write(f"jobs/{n % 300}/{n}.dwg", drawing)
    if n == 7:
        write("jobs/stick/cut.dwg", drawing[:4555])

scan = rng.randbytes(9000)
write("jobs/stick/site.e57", scan[:5000], (3 << 30) + 54_321)
write("jobs/site.e57", scan, (3 << 30) + 54_321)

result = subprocess.run(
    [os.environ["PROGRAM"], "--deep", "jobs"], capture_output=True, text=True, timeout=120
)
assert (result.returncode, result.stderr) == (1, ""), result
assert result.stdout == f"""\
Interrupted transfer: the end is blank
  likely   jobs/stick/site.e57  (3,221,279,793 bytes)
           ends in 3,221,274,793 zero bytes
           fuller copy: jobs/site.e57  (3,221,279,793 bytes, but may be cut too)
  suspect  jobs/site.e57  (3,221,279,793 bytes)
           ends in 3,221,270,793 zero bytes

Cause unknown: no pattern in the size
  suspect  jobs/stick/cut.dwg  (4,555 bytes)
           longer copy: jobs/7/7.dwg  ({os.path.getsize("jobs/7/7.dwg"):,} bytes)

Surveyed 100,003 files of 2 kinds.
Likely truncated: 1. Suspect: 2.
""", result.stdout[:2000]
