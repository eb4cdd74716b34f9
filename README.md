# ceiling

Finds files that were cut short by an upload limit, an interrupted transfer or a full disk, and
points to longer copies of them. It runs on Linux, and only reads.

Build it with `stet release -o out/ceiling`. Then name the folders to survey, along with any backup
or memory stick that may hold whole copies:

    $ out/ceiling jobs backup
    Upload limit: cut at 2 MiB
      likely   jobs/uploads/ash.zip  (2,097,152 bytes)
               lacks the usual ending, learned from 5 neighbors
               longer copy: backup/drawings.zip  (3,145,860 bytes)
      likely   jobs/uploads/elm.zip  (2,097,152 bytes)
               lacks the usual ending, learned from 5 neighbors
      suspect  jobs/uploads/landing.dwg  (2,097,152 bytes)

    Interrupted transfer: cut at a multiple of 64 KiB
      likely   jobs/stick/hall.png  (327,680 bytes)
               lacks the usual ending, learned from 4 neighbors
      suspect  jobs/stick/newel.dwg  (196,608 bytes)

    Full disk: every new file came out empty from 2026-09-21 18:13 UTC to 2026-09-21 18:33 UTC
      likely   jobs/yew/a.png  (0 bytes)
               lacks the usual ending, learned from 4 neighbors
      likely   jobs/yew/b.zip  (0 bytes)
               lacks the usual ending, learned from 5 neighbors
      likely   jobs/yew/last.png  (28,672 bytes)
               lacks the usual ending, learned from 4 neighbors
      suspect  jobs/yew/c.dwg  (0 bytes)

    Surveyed 28 files of 5 kinds.
    Likely truncated: 6. Suspect by size alone: 3.

It exits with 0 if nothing is listed, with 1 if something is, and with 2 if the command line is
wrong, anything couldn't be read, or a file is "Not judged" because it's being written or has
changed. In those last cases it still reports on the rest, and says that the survey is incomplete.

## How it judges

Sizes and times raise a suspicion. They're studied by kind (a file's extension), by folder, by both
and all together. Then the file's contents test it:

- **likely**: it lacks the ending that its healthy neighbors share, or it's the exact beginning of a
  longer file. No format is built in, so it takes three whole files of a kind to learn an ending.
- **suspect**: there's only its size to go on. Open it to find out.
- A file that ends as its neighbors do is cleared, and isn't listed.

An empty file is a suspect if its kind has a usual ending, or if three or more files of its kind
have data and three quarters of those are binary. A name that's empty in three folders is excused. A
disk that fills within one tick of its clock, which is 2 seconds on a FAT stick, isn't named as the
cause. Its empty files are judged like any others, under "Interrupted transfer: nothing arrived".

A file whose first two bytes differ from those that most of its neighbors share may pass for another
format, as a binary DXF does among ordinary ones. Its ending then says nothing, so a cut in it can
be missed, even with --deep. A file's beginning doesn't excuse it if it's text and so are three
quarters of its neighbors, or if its first 4 KiB are all zeros. Text has no byte below 7 in its
first 4 KiB, so UTF-16 usually counts as binary.

Without --deep, a file that was cut at a size with no pattern isn't found. A kind with two or more
files that all have one size is never listed for that size, so several scans that were all cut at
one size are missed. A kind with just one file, not counting its backups, is judged like any other.
So the parts of a split archive, such as plans.z01 and plans.z02, may be suspects. A backup has the
same name and all the same bytes.

Half a million files take about 11 seconds and 400 MB when the disk's cache is warm. Suspects and
longer files that share their first 4 KiB cost a small read for each pair, so thousands of those add
several seconds. Backups are only read in full where the answer may matter, as when a kind's only
file has a suspicious size.

## Looking inside every file

`ceiling --deep FOLDER...` also judges every file of 4 KiB or more by its contents. It lists all
that the plain survey does, and adds two sections:

    Interrupted transfer: the end is blank
      likely   jobs/site.e57  (10,500 bytes)
               ends in 6,000 zero bytes
               fuller copy: backup/site.e57  (10,500 bytes)

    Cause unknown: no pattern in the size
      likely   jobs/plan.pdf  (123,457 bytes)
               lacks the usual ending, learned from 8 neighbors
               longer copy: backup/plan.pdf  (200,001 bytes)

- A **blank tail** is 4,096 zero bytes or more at a file's end. It makes a suspect, even in a kind
  that's always one size. The file is likely if it also lacks the usual ending, or has a longer or
  a fuller copy. A **fuller copy** is at least as long, matches it up to the tail, and has data
  there.
- Any other file is a suspect if it lacks the usual ending or has a longer copy, and likely if it
  shows both signs. The usual ending still clears it, and a kind that's always one size is let off.

It still misses:

- Files under 4 KiB. Nor does it add a copy for a file with less than 4 KiB before its blank tail.
- Cuts that show neither sign, such as a drawing whose format has no usual ending, and whose whole
  copy isn't in the folders that you named.
- Cuts among neighbors that are too damaged to teach an ending. Three quarters of them have to share
  it, and a cut file whose size raises no suspicion counts as one of them.
- A cut just after a row, in a table or a log whose rows are hundreds of bytes long and all end
  alike. That can pass for the usual ending.
- Blank tails in a kind that seems to be padded, unless there's a fuller copy. That's when three or
  more of its files have them, and they're over half of its files of 4 KiB or more.

100,000 small files take about 2 seconds and 160 MB, or 6 seconds if they're all from one template.
Each blank tail is read in full, and files that begin alike are read as far as they agree.

## Surveying just some kinds

`--only` surveys the kinds that you name, and opens no other file. It may be repeated, and works
with --deep too. Case doesn't matter, and a name may begin with a dot.

    $ out/ceiling --only dwg,e57 jobs backup
    Interrupted transfer: cut at a multiple of 4 KiB
      likely   jobs/flight.dwg  (12,288 bytes)
               longer copy: backup/flight.dwg  (13,001 bytes)

    No files of this kind: e57
    Surveyed 6 files of 1 kind.
    Left out by --only: 12 files.
    Likely truncated: 1. Suspect by size alone: 0.

- A whole copy such as plan.bak is only found if its kind is named too, as in `--only dwg,bak`.
- Pileups and multiples of a block are worked out from the named kinds alone. So a limit that cut
  one drawing and two photos may be missed.
- Full disks are still worked out from the sizes and times of all the files, since a photo that was
  saved whole shows that there was room.

5,000 drawings among half a million files take about 2 seconds and 350 MB.

## What's proved

The proofs are about the files that the survey is given, and know nothing of the rest of the disk.
These jobs around them are only tested:

- Reading the command line, finding the files with their kinds, sizes and times, sampling their
  contents, and handing all that to the survey.
- Looking below the right folder when a file is opened or looked up again.
- Printing the report, with its counts and with each copy under the right file.

**Your files**

- The survey makes no call that changes a file.
- With --only, no file of another kind is opened, listed or offered as a copy. Without it, no kind
  is left out. That the answers without it are as they used to be is only tested.

**Sizes**

- A kind with two or more files that all have one size is never listed, except for a blank tail. A
  file and its backups count as one. Telling a backup is only tested.
- In any other kind, each file with data whose size is a multiple of 4 KiB is looked at. A kind with
  one file has no usual size. That its file is listed if it's at a limit is only tested.
- A file that's listed under a limit is at it, or at most 1 KiB short. One that's listed under a
  block is a multiple of it. Deciding that a pileup or a multiple is unlikely is only tested.

**Verdicts**

- A file is only called likely if it was found to lack the usual ending, or has a longer or fuller
  copy. An empty file has to be blamed on a full disk as well.
- Which empty files are suspects is only tested.
- A file that's found to have the ending is never listed. One with a suspicious size that's found to
  lack it is always called likely, or mentioned as not judged.
- Learning an ending and matching a file to it are only tested, so it isn't proved that a missing
  ending is noticed. It isn't noticed in a file that passes for another format.

**Copies**

- A longer copy is longer than your file, and begins with all of its bytes. None is offered for an
  empty file.
- A fuller copy is at least as long, matches your file up to its blank tail for 4,096 bytes or more,
  and has data where that tail lies.
- Both hold if neither file changes while it's read. Before each offer, it's checked that their
  sizes and times haven't moved since they were found. A rewrite that moves none of those, such as
  one within a tick of the disk's clock, isn't noticed.
- Comparing two files never turns down a true copy. Choosing which to compare is only tested, so it
  isn't proved that every copy is found. Ranking them, and warning that one may be cut, are only
  tested too.

**Full disks**

- A full disk is only blamed for a period in which every file on that disk came out empty, going by
  modification times. That covers the folders that you named, with any files that --only left out.
  A file that was saved elsewhere on the disk isn't seen.
- The period has at least three files that differ in name or time, with one at each end, and no gap
  of more than 72 hours. Each file that's blamed is from the period, or is from the hour before and
  is empty or ends at a block.
- The search finds the empty files of every such period, not counting kinds that are always one
  size. That they reach the report, with the period's full length and the last files before it, is
  only tested.

**--deep**

- It keeps each file that the survey by size listed, with its cause, its ending and its copies. A
  verdict only changes to likely, and only if the file gains a copy. That the survey by size finds
  the same with and without --deep is only tested.
- Each file that it adds has 4 KiB or more. There are two signs: being found to lack the usual
  ending, and having a copy. Under a blank tail, a file is likely exactly when it shows either.
  Under an unknown cause, it shows at least one, and is likely exactly when it shows both.
- A tail that's measured is measured exactly. That every tail is measured, that padding is told
  apart, and that every file with a sign is added are only tested.

**Incomplete surveys**

- If a file or folder can't be read, the survey exits with 2. A file that's removed while the
  folders are being searched doesn't count. Each failure is printed, though for failures during that
  search, noting every one under the right name is only tested.
- Unless the survey is incomplete, each listed file was looked up a second time, and had the same
  size and times.
- A file is only "Not judged" if Linux said that it was open for writing, or it was gone or had
  another size or time. The survey then exits with 2. That a file that's open for writing is kept
  off the list is only tested.

The tests also compare the searches for copies and full disks, and what --deep lists, with slow,
plain versions. They compare --only with a survey from which the other kinds were removed, and files
that share a name with the same files named apart. They fail each of a small survey's calls to the
disk in turn. The scripts in test/ run the built program on a real disk, where one watches which
files --only opens.
