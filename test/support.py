"""What the scripts share. Each runs in an empty folder, with the built program's path in PROGRAM."""
import os
import subprocess

MIB = 1 << 20

# The flags for a plain survey and a deep one, and what each one's summary calls a suspect.
DEPTHS = [([], "Suspect by size alone"), (["--deep"], "Suspect")]


def write_sparse(path, size, parts):
    """Writes a file of zeros, but for the (offset, bytes) pairs in `parts`."""
    os.makedirs(os.path.dirname(path), exist_ok=True)
    with open(path, "wb") as file:
        for at, part in parts:
            file.seek(at)
            file.write(part)
        file.truncate(size)


def write(path, contents, minute=None):
    """Writes a file, and dates it `minute` minutes after 2026-09-21 14:13 UTC if that's given."""
    write_sparse(path, len(contents), [(0, contents)])
    if minute is not None:
        os.utime(path, (1_790_000_000 + minute * 60,) * 2)


def survey(*args, timeout=120):
    """Returns the report of a survey, which has to be complete and to list something."""
    command = [os.environ["PROGRAM"], *args]
    result = subprocess.run(
        command, capture_output=True, text=True, timeout=timeout, env={"TZ": "UTC"}
    )
    assert (result.returncode, result.stderr) == (1, ""), result
    return result.stdout
