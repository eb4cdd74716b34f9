# ceiling

Files that pass through mail, memory sticks and upload forms sometimes arrive cut short, and nobody
notices until one won't open. This program surveys your folders for files that were cut by an upload
limit, an interrupted transfer or a full disk. It lists them by cause, and points to longer copies
that may be whole. It runs on Linux, and never changes a file.

## Running a survey

Build the program with `stet release -o out/ceiling`. Then give it the folders to survey, along with
any backup or memory stick that may hold whole copies.

To try it, run these commands from the top of the project. They make a few files in a temporary
folder, cut two of them short, and survey them all.

```sh
PATH="$PWD/out:$PATH"
cd "$(mktemp -d)"
mkdir jobs backup
pdf() { echo '%PDF-1.7'; seq "$1" "$2"; echo '%%EOF'; }
for n in 1 2 3; do pdf 1 "${n}00" > "jobs/quote$n.pdf"; done
pdf 1000 9000 > backup/plan.pdf
head -c 12288 backup/plan.pdf > jobs/plan.pdf
seq 200000 | head -c 1000000 > jobs/site.e57
ceiling jobs backup
```

The survey prints this report.

```text
Upload limit: cut at 1 MB
  suspect  jobs/site.e57  (1,000,000 bytes)

Interrupted transfer: cut at a multiple of 4 KiB
  likely   jobs/plan.pdf  (12,288 bytes)
           lacks the usual ending, learned from 3 neighbors
           longer copy: backup/plan.pdf  (40,020 bytes)

Surveyed 6 files of 2 kinds.
Likely truncated: 1. Suspect by size alone: 1.
```

### Reading the report

A file's *kind* is its extension. The survey studies sizes by kind, by folder, by both and all
together. It looks for files that pile up at one size, for unlikely multiples of a transfer's block,
and for periods in which every new file came out empty.

Then it tests each suspicion against the file's contents. No format is built in, so it learns how a
kind usually ends from the file's *neighbors*, which are the files of that kind whose sizes raise no
suspicion.

- A file is **likely** truncated if it lacks the usual ending, or is the exact beginning of a longer
  file. An empty file is only likely if the disk was full as well.
- A file is a **suspect** if there's only its size to go on. Open it to find out.
- A file that ends as its neighbors do is cleared, and isn't listed.

The program exits with 0 if nothing is listed, and with 1 if something is. It exits with 2 if the
command line is wrong. It also exits with 2 if anything couldn't be read, or if a file is "Not
judged" because it's being written or has changed. Then it still reports on the rest, and says that
the survey is incomplete.

### Looking inside every file

With `--deep`, the survey also judges every file of 4 KiB or more by its contents, whatever its size
suggests. It lists all that the plain survey does, and adds two sections. These commands go on from
the example above. They replace its two cut files with two drawings whose sizes look ordinary.

```sh
seq 3000 6000 > backup/hall.dwg
{ head -c 6000 backup/hall.dwg; head -c 9005 /dev/zero; } > jobs/hall.dwg
seq 5000 7000 > backup/newel.dwg
head -c 5001 backup/newel.dwg > jobs/newel.dwg
rm jobs/plan.pdf jobs/site.e57
ceiling --deep jobs backup
```

```text
Interrupted transfer: the end is blank
  likely   jobs/hall.dwg  (15,005 bytes)
           ends in 9,005 zero bytes
           fuller copy: backup/hall.dwg  (15,005 bytes)

Cause unknown: no pattern in the size
  suspect  jobs/newel.dwg  (5,001 bytes)
           longer copy: backup/newel.dwg  (10,005 bytes)

Surveyed 8 files of 2 kinds.
Likely truncated: 1. Suspect: 1.
```

- A **blank tail** is the whole run of zeros at a file's end, if it has 4,096 or more. It makes the
  file a suspect, even in a kind that's always one size. The file is likely if it also lacks the
  usual ending, or has a longer or a fuller copy. A **fuller copy** is at least as long, matches the
  file up to its tail, and has data where that tail lies.
- Any other file is a suspect if it lacks the usual ending or has a longer copy, and is likely if it
  shows both signs, unless its kind is always one size.
- The usual ending still clears a file.

### Surveying just some kinds

With `--only`, the survey covers the kinds that you name, and opens no other file. The option may be
repeated, and works with `--deep` too. A name may begin with a dot.

```sh
ceiling --only pdf,dxf jobs backup
```

```text
No files of this kind: dxf
Surveyed 4 files of 1 kind.
Left out by --only: 4 files.
None looks truncated.
```

Full disks are still worked out from the sizes and times of all the files, since a photo that was
saved whole shows that there was room.

## Limits

"None looks truncated" doesn't promise that every file is whole. These are the known limits.

**Some cuts leave nothing to go on.**

- Without --deep, a file that was cut at a size with no pattern is missed.
- A cut that leaves a file with data, but under 4 KiB, is always missed.
- --deep misses a cut that shows neither sign, as in a drawing whose format has no usual ending and
  whose whole copy isn't in the folders that you named.

**A suspicious size can pass for a normal one.**

- A kind with two or more files that all have one size isn't listed for it, so three scans that were
  all cut at 2 MiB are missed, even with --deep and a whole copy of each.
- So the only scan, cut at a limit, stops being a suspect once it's also saved as `site (1).e57`.
- A size that nearly all of a kind has passes for normal, so one whole scan can hide ten that were
  cut at a limit. If the whole one is shorter and ends at a block, it can hide three.
- Where nine in ten of a kind are multiples of a block, that passes for its format, so ten drawings
  cut at multiples of 64 KiB beside one whole one are only listed if their contents agree.
- Blank tails pass for padding if three or more files of a kind have them, and those are over half
  of its files of 4 KiB or more. So three blank scans among five are missed, unless they have fuller
  copies, and the report doesn't say that it took them for padded.

**An ending can't always be learned, and can mislead.**

- It takes three different neighbors to learn an ending, and three quarters of them have to share
  it. A cut file whose size raises no suspicion counts as one of them.
- A final line break has to be shared by nine in ten, so a text that was cut at an ordinary size is
  missed beside eight whole ones.
- Whole files whose sizes are all multiples of 4 KiB teach no ending, unless they're nearly all one
  size.
- A file whose first two bytes aren't those of most of its neighbors may pass for another format,
  and its ending then says nothing. That doesn't excuse a text among texts, or a file whose first
  4 KiB are zeros. UTF-16 usually counts as binary.
- A cut just after a row can pass for the usual ending, in a table or a log whose rows are hundreds
  of bytes long and all end alike.
- The usual ending clears a file even if it has a longer copy, as with a ZIP that was cut just after
  a ZIP that's stored in it.

**Some empty files are excused.**

- An empty file that no full disk explains is missed unless its kind has a usual ending, or has
  three or more files with data that are mostly binary. A whole copy of the same name doesn't help.
- A name that's empty in three folders passes for one that's meant to be. So an empty file with two
  backups is listed if you name the three folders, but not if you name their parent.
- A disk that fills within one tick of its clock, which is 2 seconds on a FAT stick, isn't named as
  the cause. Its empty files are judged like any others, and the file that it cut may be missed.

**Whole files can be listed.**

- A few neighbors may share an ending by chance, so that a whole file is listed for lacking it.
- Whole files that are made of pages can show limits that don't exist. Of 300 whole .doc files of 20
  to 60 KiB, 46 were suspects under ten different limits.
- A kind with just one file has no size that's normal for it, so the parts of a split archive, such
  as plans.z01 and plans.z02, may be suspects.
- All the files with no extension are one kind, so a format among them that's always one size may be
  listed.
- Five whole files of one size are five suspects, if a sixth of their kind was cut at an odd size.

**A copy may not be the one that you want.**

- Only the three longest copies are offered, and nothing says that there were more. So if a drawing
  was cut inside its template, other drawings can crowd out its own backup.
- A file that's all zeros may be offered an unrelated file that begins with zeros, such as an ISO
  image, with no warning.
- --deep adds no copy for a file with less than 4 KiB before its blank tail.

**The walk can pass over a file.**

- A file with several hard links only counts under the first of its names, so a cut z.pdf can be
  missed once it's also linked as a.part.
- A folder that's renamed during the survey, before the walk reaches it, may be skipped in silence.

**--only sees less.**

- It ignores case in ASCII letters alone, so `--only чрт` doesn't find a.ЧРТ.
- A space after a comma is part of the name, so write `--only dwg,e57` with none.
- A whole copy such as plan.bak is only found if its kind is named too, as in `--only dwg,bak`.
- Pileups and multiples of a block are worked out from the named kinds alone, so a limit that cut
  one drawing and two photos may be missed.

**Some surveys are slow.** These times are for a disk whose cache is warm.

- Half a million files take about 11 seconds and 400 MB. With --only, 5,000 drawings among them take
  about 2 seconds and 350 MB.
- With --deep, 100,000 small files take about 2 seconds and 160 MB, or 6 seconds if they're all from
  one template.
- Files from one template that are made of pages are far slower, with or without --deep, since each
  pair of them may cost a read. 20,000 took 55 seconds, and twice as many take four times as long.
- --deep reads each blank tail in full, even the holes of a sparse file, so a disk image of 20 GiB
  with almost no data took 27 seconds.
- A kind's only file is compared in full with its backups if its size is suspicious.
- If another program has a lease on a file, as a file server may, the survey waits up to 45 seconds
  for it.
- Very rarely, a program that opens a suspect for writing during the survey, and won't wait, is told
  to try again.

## What's proved, and what's only tested

The compiler proves the rules below for every input, apart from those that are said to be only
tested. The proofs are about the files that the survey is given, and know nothing of the rest of the
disk. These jobs around them are only tested:

- The program reads the command line, finds the files with their kinds, sizes and times, samples
  their contents, and hands all that to the survey.
- It looks below the right folder when it opens a file or looks it up again.
- It prints the report, with its counts and with each copy under the right file.

**Your files**

- The survey makes no call that changes a file.
- With --only, no file of another kind is opened, listed or offered as a copy. Without it, no kind
  is left out.

**Sizes**

- A kind with two or more files that all have one size is never listed, except for a blank tail. A
  file and its backups, which have its name and all its bytes, count as one. Telling a backup is
  only tested.
- In any other kind, each file with data whose size is a multiple of 4 KiB is looked at. A kind with
  one file has no usual size. That its file is listed if it's at a limit is only tested.
- A file that's listed under a limit is at it, or at most 1 KiB short. One that's listed under a
  block is a multiple of it. Deciding that a pileup or a multiple is unlikely is only tested.

**Verdicts**

- A file is only called likely if it was found to lack the usual ending, or has a longer or fuller
  copy. An empty file has to be blamed on a full disk as well.
- Which empty files are suspects is only tested.
- A file that's found to have the ending is never listed. One with a suspicious size that's found to
  lack it is always called likely, or mentioned as not judged.
- Learning an ending and matching a file to it are only tested, so it isn't proved that a missing
  ending is noticed. It isn't noticed in a file that passes for another format.

**Copies**

- A longer copy is longer than your file, and begins with all of its bytes. None is offered for an
  empty file.
- A fuller copy is at least as long, matches your file up to its blank tail for 4,096 bytes or more,
  and has data where that tail lies.
- Both hold if neither file changes while it's read. Before each offer, it's checked that their
  sizes and times haven't moved since they were found. A rewrite that moves none of those, such as
  one within a tick of the disk's clock, isn't noticed.
- Comparing two files never turns down a true copy. Choosing which to compare is only tested, so it
  isn't proved that every copy is found. Ranking them, and warning that one may be cut, are only
  tested too.

**Full disks**

- A full disk is only blamed for a period in which every file on that disk came out empty, going by
  modification times. That covers the folders that you named, with any files that --only left out.
  A file that was saved elsewhere on the disk isn't seen.
- The period has at least three files that differ in name or time, with one at each end, and no gap
  of more than 72 hours. Each file that's blamed is from the period, or is from the hour before and
  is empty or ends at a block.
- The search finds the empty files of every such period, not counting kinds that are always one
  size. That they reach the report, with the period's full length and the last files before it, is
  only tested.

**--deep**

- It keeps each file that the survey by size listed, with its cause, its ending and its copies. A
  verdict only changes to likely, and only if the file gains a copy. That the survey by size finds
  the same with and without --deep is only tested.
- Each file that it adds has 4 KiB or more. There are two signs: being found to lack the usual
  ending, and having a copy. Under a blank tail, a file is likely exactly when it shows either.
  Under an unknown cause, it shows at least one, and is likely exactly when it shows both.
- A tail that's measured is measured exactly. That every tail is measured, that padding is told
  apart, and that every file with a sign is added are only tested.

**Incomplete surveys**

- If a file or folder can't be read, the survey exits with 2. A file that's removed while the
  folders are being searched doesn't count. Each failure is printed, though for failures during that
  search, noting every one under the right name is only tested.
- Unless the survey is incomplete, each listed file was looked up a second time, and had the same
  size and times.
- A file is only "Not judged" if Linux said that it was open for writing, or it was gone or had
  another size or time. The survey then exits with 2. That a file that's open for writing is kept
  off the list is only tested.

The tests also compare the searches for copies and full disks, and what --deep lists, with slow,
plain versions. They compare --only with a survey from which the other kinds were removed, and files
that share a name with the same files named apart. They fail each of a small survey's calls to the
disk in turn. The scripts in test/ run the built program on a real disk, where one watches which
files --only opens and another runs the examples on this page.

## Finding your way in the code

src/main.stet reads the command line, and walk.stet finds and samples the files. survey.stet then
runs by_size.stet and, with --deep, deep.stet. Both fill in results.stet, which report.stet prints.
The comment at the top of each module says what it's for.

Most modules have their tests beside them. Those in src/command/ run the whole program on a
simulated machine, with a file for each subject. To check a change, run `stet prove --thorough` and
then `stet test --thorough --scripts`. NOTES.md has the rules that must always hold, and the finer
ones that this page leaves out.
