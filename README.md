# ceiling

Finds files that were cut short by an upload limit, an interrupted transfer or a full disk, and
points to longer copies of them. It runs on Linux, and only reads.

Build it with `stet release -o out/ceiling`. Then name the folders to survey, along with any backup
or memory stick that may hold whole copies:

    $ out/ceiling jobs backup
    Upload limit: cut at 2 MiB
      likely   jobs/uploads/ash.zip  (2,097,152 bytes)
               lacks the usual ending, learned from 5 neighbors
               longer copy: backup/drawings.zip  (3,145,860 bytes)
      likely   jobs/uploads/elm.zip  (2,097,152 bytes)
               lacks the usual ending, learned from 5 neighbors
      suspect  jobs/uploads/landing.dwg  (2,097,152 bytes)

    Interrupted transfer: cut at a multiple of 64 KiB
      likely   jobs/stick/hall.png  (327,680 bytes)
               lacks the usual ending, learned from 4 neighbors
      suspect  jobs/stick/newel.dwg  (196,608 bytes)

    Full disk: every new file came out empty from 2026-09-21 18:13 UTC to 2026-09-21 18:33 UTC
      likely   jobs/yew/a.png  (0 bytes)
               lacks the usual ending, learned from 4 neighbors
      likely   jobs/yew/b.zip  (0 bytes)
               lacks the usual ending, learned from 5 neighbors
      likely   jobs/yew/last.png  (28,672 bytes)
               lacks the usual ending, learned from 4 neighbors
      suspect  jobs/yew/c.dwg  (0 bytes)

    Surveyed 27 files of 5 kinds.
    Likely truncated: 6. Suspect by size alone: 3.

It exits with 0 if nothing is listed, with 1 if something is, and with 2 if the command line is
wrong or anything couldn't be read. In that last case it still reports on the rest.

## How it judges

Sizes and times raise a suspicion. They're studied by kind (a file's extension), by folder, by both
and all together. Then the file's contents test it:

- **likely**: it lacks the ending that its healthy neighbors share, or it's the exact beginning of a
  longer file. No format is built in, so it takes three whole files of a kind to learn an ending.
- **suspect**: there's only its size to go on. Open it to find out.
- A file that ends as its neighbors do is cleared, and isn't listed.

A file that was cut at a size with no pattern isn't found. Half a million files take about 11
seconds and 400 MB when the disk's cache is warm.

## What's proved

- The survey makes no call that changes a file.
- A file is never listed unless another file of its kind has a different size. Finding the files and
  their kinds is only tested.
- A file is only called likely if it was found to lack its neighbors' ending or to have a longer
  copy, and an empty file's missing ending only counts if a full disk is blamed. A file that was
  found to have the ending is never listed. Learning and checking endings is only tested.
- The comparison that every offered copy has to pass accepts a file exactly when it's longer than the
  suspect and begins with all of its bytes, provided that neither changes meanwhile. Choosing the
  pairs to compare, and printing each copy under its suspect, is only tested.

Ceilings, blocks, full-disk periods and the naming of unreadable files are only tested. The periods
and the search for copies are also tested against slow, plain versions. After each comparison, it's
checked that neither file's size or time has changed.
