#!/usr/bin/env python3
"""Surveys a workshop's folders, with real PNGs and ZIPs, and checks that nothing was changed."""
import hashlib
import io
import itertools
import os
import random
import struct
import zipfile
import zlib

from support import MIB, survey, write

rng = random.Random(1)
minutes = itertools.count(10, 10)


def png(rows):
    def chunk(name, body):
        return struct.pack(">I", len(body)) + name + body + struct.pack(">I", zlib.crc32(name + body))

    pixels = b"".join(b"\0" + rng.randbytes(1000) for _ in range(rows))
    header = struct.pack(">IIBBBBB", 1000, rows, 8, 0, 0, 0, 0)
    chunks = chunk(b"IHDR", header) + chunk(b"IDAT", zlib.compress(pixels, 0)) + chunk(b"IEND", b"")
    return b"\x89PNG\r\n\x1a\n" + chunks


def archive(size):
    out = io.BytesIO()
    with zipfile.ZipFile(out, "w") as members:
        members.writestr(zipfile.ZipInfo(f"tread {size}.dwg"), rng.randbytes(size))
    return out.getvalue()


def write_next(path, contents):
    write(path, contents, minute=next(minutes))


def snapshot():
    found = {}
    for folder, _, names in os.walk("."):
        for path in [folder] + [f"{folder}/{name}" for name in names]:
            digest = os.path.isfile(path) and hashlib.sha256(open(path, "rb").read()).digest()
            found[path] = (os.stat(path).st_ctime_ns, digest)
    return found


for n in range(4):
    write_next(f"jobs/oak/site{n}.png", png(100 + 37 * n))
    write_next(f"jobs/oak/set{n}.zip", archive(90_001 + 7919 * n))
    write_next(f"jobs/oak/plan{n}.dwg", rng.randbytes(50_001 + 7919 * n))
    write_next(f"jobs/scanner/lens{n}.cal", rng.randbytes(MIB))

drawings = archive(3 * MIB)
write_next("backup/drawings.zip", drawings)
write_next("jobs/uploads/ash.zip", drawings[: 2 * MIB])
write_next("jobs/uploads/elm.zip", archive(4 * MIB)[: 2 * MIB])
write_next("jobs/uploads/landing.dwg", rng.randbytes(2 * MIB))

write_next("jobs/stick/hall.png", png(900)[: 5 * 65536])
write_next("jobs/stick/newel.dwg", rng.randbytes(3 * 65536))

write_next("jobs/yew/last.png", png(900)[: 7 * 4096])
for name in ["a.png", "b.zip", "c.dwg", "plan.lock", "site.lock"]:
    write_next(f"jobs/yew/{name}", b"")

before = snapshot()
report = survey("jobs", "backup")
assert snapshot() == before, "the survey changed something"
assert report == """\
Upload limit: cut at 2 MiB
  likely   jobs/uploads/ash.zip  (2,097,152 bytes)
           lacks the usual ending, learned from 5 neighbors
           longer copy: backup/drawings.zip  (3,145,860 bytes)
  likely   jobs/uploads/elm.zip  (2,097,152 bytes)
           lacks the usual ending, learned from 5 neighbors
  suspect  jobs/uploads/landing.dwg  (2,097,152 bytes)

Interrupted transfer: cut at a multiple of 64 KiB
  likely   jobs/stick/hall.png  (327,680 bytes)
           lacks the usual ending, learned from 4 neighbors
  suspect  jobs/stick/newel.dwg  (196,608 bytes)

Full disk: every new file came out empty from 2026-09-21 18:13 UTC to 2026-09-21 18:33 UTC
  likely   jobs/yew/a.png  (0 bytes)
           lacks the usual ending, learned from 4 neighbors
  likely   jobs/yew/b.zip  (0 bytes)
           lacks the usual ending, learned from 5 neighbors
  likely   jobs/yew/last.png  (28,672 bytes)
           lacks the usual ending, learned from 4 neighbors
  suspect  jobs/yew/c.dwg  (0 bytes)

Surveyed 28 files of 5 kinds.
Likely truncated: 6. Suspect by size alone: 3.
""", report
