#!/usr/bin/env python3
"""Surveys 5,000 different disk images of one name and size, and two scans that have backups."""
from support import DEPTHS, MIB, survey, write_sparse

# Each differs from the others in one byte, which is in no sample.
for n in range(5000):
    write_sparse(f"jobs/{n}/cutter.img", MIB, [(0, b"CUTTER"), (5000 + n, b"x")])

# The first scan has to be compared with its backup. Comparing the second would take many minutes.
huge = (200 << 30) + 12_345
for folder in "jobs", "backup":
    write_sparse(f"{folder}/site.e57", 25 * MIB, [(0, b"ASTM-E57"), (25 * MIB - 3, b"cut")])
    write_sparse(f"{folder}/street.las", huge, [(0, b"LASF"), (huge - 3, b"end")])

for flags, label in DEPTHS:
    report = survey(*flags, "jobs", "backup")
    assert report == f"""\
Upload limit: cut at 25 MiB
  suspect  jobs/site.e57  (26,214,400 bytes)
  suspect  backup/site.e57  (26,214,400 bytes)

Surveyed 5,004 files of 3 kinds.
Likely truncated: 0. {label}: 2.
""", report[:2000]
