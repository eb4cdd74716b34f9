#!/usr/bin/env python3
"""Surveys 20,000 drawings from one template, and a scan that a FAT32 stick cut at 4 GiB."""
import random

from support import survey, write_sparse

rng = random.Random(1)

# They all begin alike, so each is a candidate copy of each of the 200 that are cut.
for n in range(20_000):
    size = 1_000_001 + 4 * rng.randrange(900_000)
    parts = [(size - 16, rng.randbytes(12) + b"%EOF")]
    if n < 200:
        cut = 65536 * (n % 13 + 2)
        parts.append((cut - 16, rng.randbytes(16)))
        write_sparse(f"jobs/stick/{n}.dwg", cut, parts[1:])
    write_sparse(f"jobs/{n % 300}/{n}.dwg", size, parts)

write_sparse("jobs/stick/site.e57", (4 << 30) - 1, [(0, b"ASTM-E57")])
write_sparse("jobs/site.e57", (4 << 30) + 1024, [(0, b"ASTM-E57")])

report = survey("jobs", timeout=300)
assert "Upload limit: cut at 4 GiB\n  likely   jobs/stick/site.e57" in report, report
assert report.count("Upload limit") == 1, report
assert "Likely truncated: 201. Suspect by size alone: 0." in report, report
offered = {line.split()[2] for line in report.splitlines() if "longer copy" in line}
assert offered == {"jobs/site.e57"} | {f"jobs/{n}/{n}.dwg" for n in range(200)}, offered
