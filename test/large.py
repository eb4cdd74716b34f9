#!/usr/bin/env python3
"""Surveys 20,000 drawings from one template, and a scan that a FAT32 stick cut at 4 GiB."""
import os
import random
import subprocess

rng = random.Random(1)


def write_sparse(path, size, parts):
    os.makedirs(os.path.dirname(path), exist_ok=True)
    with open(path, "wb") as file:
        for at, part in parts:
            file.seek(at)
            file.write(part)
        file.truncate(size)


# They all begin alike, so each is a candidate copy of each of the 200 that are cut.
for n in range(20_000):
    size = 1_000_001 + 4 * rng.randrange(900_000)
    parts = [(size - 16, rng.randbytes(12) + b"%EOF")]
    if n < 200:
        cut = 65536 * (n % 13 + 2)
        parts.append((cut - 16, rng.randbytes(16)))
        write_sparse(f"jobs/stick/{n}.dwg", cut, parts[1:])
    write_sparse(f"jobs/{n % 300}/{n}.dwg", size, parts)

write_sparse("jobs/stick/site.e57", (4 << 30) - 1, [(0, b"ASTM-E57")])
write_sparse("jobs/site.e57", (4 << 30) + 1024, [(0, b"ASTM-E57")])

result = subprocess.run([os.environ["PROGRAM"], "jobs"], capture_output=True, text=True, timeout=300)
assert (result.returncode, result.stderr) == (1, ""), result
assert "Upload limit: cut at 4 GiB\n  likely   jobs/stick/site.e57" in result.stdout, result.stdout
assert result.stdout.count("Upload limit") == 1, result.stdout
assert "Likely truncated: 201. Suspect by size alone: 0." in result.stdout, result.stdout
offered = {line.split()[2] for line in result.stdout.splitlines() if "longer copy" in line}
assert offered == {"jobs/site.e57"} | {f"jobs/{n}/{n}.dwg" for n in range(200)}, offered
