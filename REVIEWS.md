# Reviews

## 2027-01-09, at 5dc033e

### Bugs
1. **A cut file is missed, with no warning, if its first two bytes aren't its neighbors'.**
   - Input: one folder has eight whole DXF drawings, which begin `  0\nSECTION\n` and end
     `  0\nENDSEC\n  0\nEOF\n`. Two more are from a program that puts a comment first,
     `999\ndxfrw 0.6.3\n`, as DXF allows. a.dxf is cut at 28,672 bytes and b.dxf at 20,001.
   - Right answer: a.dxf is likely, and with --deep b.dxf is a suspect, since both lack the usual
     ending. That's what the program says if the comment is left out. README.md and NOTES.md make no
     exception for how a file begins, and nor does the list of what --deep misses.
   - It printed "None looks truncated." and exited with 0, with and without --deep.
   - A byte order mark does the same. So does a cut .xyz scan whose first coordinate is near 431000,
     beside twelve whole ones near 512000. And with --deep, a PDF of 50,001 zeros beside eight whole
     ones is only a suspect, though a blank file that lacks the usual ending is to be likely.
2. **Files from one template can take minutes.**
   - Input: whole .xls files in 200 folders. Each has the same first 4 KiB, and then 8 to 55 pages,
     each of 400 random bytes and 112 zeros. None begins another.
   - Right answer: seconds. README.md gives --deep 6 seconds for 100,000 small files from one
     template. It does warn that thousands of suspects that begin alike "add several seconds".
   - With a warm cache, 5,000 took 2 s, 20,000 took 44 s and 40,000 took 178 s (225 s with --deep).
     100,000 with --deep were stopped after 7 minutes. The last three runs shared the machine. With
     no zeros in the pages, 20,000 took 1.5 s.

### For the owner to decide
These follow the written rules, but could hurt. In all but the last, a damaged file gets "None looks
truncated." and exit 0, even with --deep.
- **One whole scan hides three cut ones.** Three different scans at exactly 25 MiB are suspects
  beside a whole one of 316,416 bytes, but not beside one of 315,392, which ends at a block. Ten
  scans at 2 MiB are hidden beside one whole one of 500,001 bytes. Should a customary limit ever
  count as a kind's usual size?
- **A kind that was all cut at one size is let off, whatever the evidence.** Three scans at 2 MiB
  aren't listed, though each has a whole .bak copy beside it. The only scan is a suspect until it's
  saved again as `site (1).e57`. Should --deep list a file of such a kind that has a longer copy?
- **Three blank scans among five pass for padding,** though each is over 98% zeros. Should the
  report say when it takes a kind for padded?
- **A final line break takes nine whole neighbors to learn,** if the cut file's size is ordinary. A
  cut .xyz scan is missed beside eight. README.md speaks only of three files, and three quarters.
- **Backups hide an empty file.** An empty plan.pdf in jobs and in two backups is listed if the three
  folders are named, but not if their parent is.
- **A hard link hides a cut file.** A cut z.pdf is likely until it's also linked as a.part. With
  `--only bak,dwg`, a drawing that's linked as a.bak gives "No files of this kind: dwg".
- **--only misses a limit** that cut one drawing and two photos, as README.md warns.
- **The usual ending clears a file even if it has a longer copy,** as with a ZIP that's cut just
  after a ZIP that's stored in it. That takes a cut at the very spot, so it should be rare.
- **Whole files that are made of pages show limits that don't exist.** Of 300 whole .doc files of 20
  to 60 KiB, in pages of 512 bytes, 46 were suspects under ten different "Upload limit" headings.

### Also tried, with no bug found
- 1,200 random folders of cut, blank and altered copies, with and without --deep and --only, against
  a separate check in Python. No copy was wrong or missing, and --deep lost no finding.
- Random cuts in DXF, STL, IFC, SVG, JSON and OBJ text beside five whole files: --deep listed 892 of
  900. On 57,000 whole system files, nothing was called likely.
- Odd lists for --only, names with control characters or invalid bytes, a path of 20,000 bytes,
  overlapping folders, two disks, extreme times, and odd time zones.
- Writing the report into a surveyed folder, piping the program into itself, and 309 surveys while
  another program kept opening the suspects for writing. Three of its 11 million non-blocking opens
  were told to try again.
- Not tried: mounts below a named folder, and files that the user may not read.

## 2027-01-09, second review, at 2afeaee

The code is the same as in the review above, so its two bugs are still open.

### Bugs
In the first three, the program printed "None looks truncated." and exited with 0.

1. **Two unrelated databases hide a scan that was cut at an upload limit.**
   - Input: one folder has site.e57, cut at exactly 25 MiB, a whole PDF of 50,001 bytes, and two
     whole SQLite databases of 40,960 and 81,920 bytes.
   - Right answer: site.e57 is a suspect under "Upload limit: cut at 25 MiB", as it is with one
     database, or with `--only e57`. NOTES.md says that one file at a customary limit is enough if
     it's the largest of its group. Its exception for sizes that mostly end at a block doesn't apply
     at a customary limit.
   - It's missed with and without --deep, and even if six whole scans and 200 PDFs are added in
     subfolders.
   - Likewise, two whole .rvt files whose sizes are multiples of 4 KiB hide a drawing at 10 MiB. If
     there are two such drawings and a whole one, they're blamed on an interrupted transfer.
2. **Some plain endings are never learned, such as a GIF's or that of any UTF-16 text.**
   - Input: twelve whole GIFs, which all end with the bytes `00 3B`. a.gif is cut at 28,672 bytes
     and b.gif at 20,001.
   - Right answer: a.gif is likely, and with --deep b.gif is a suspect. By NOTES.md, an ending is
     what three quarters of the neighbors share in their last 32 bytes, and seldom have in their
     middles. Both are listed if the whole files are made to end with `01 3B`.
   - Both are missed, with and without --deep. So are the same cuts in XML files that end with
     `</Staircase>`, if they're in UTF-16 and not UTF-8, and in one-line JSON that ends with `}}}`.
3. **With --deep, a table with long rows is cleared if it's cut after a row,** though its whole copy
   is there.
   - Input: twelve whole .csv files of 600 to 900 rows. Each row has 60 random numbers and then
     `,mm`, which makes about 480 bytes. jobs/cuts.csv is the first 300 rows of backup/cuts.csv.
   - Right answer: a suspect with a longer copy. Every row of every file ends that way, so it's not
     something that they "seldom have in their middles", and mustn't clear a file.
   - It was missed in 27 of 50 random folders. With three numbers to a row, it was listed in all 50.
4. **Minor: case matters in a kind that isn't ASCII.** Beside a.ЧРТ, `--only чрт` prints "No files
   of this kind: чрт" and leaves it out. It should be surveyed, since README.md says that case
   doesn't matter.

### For the owner to decide
These follow the written rules, or fall in a gap that they name, but could hurt.
- **A stick that fills within one tick of its clock is missed.** A FAT stick's tick is 2 seconds. I
  gave ten empty drawings the same time as one cut at 28,672 bytes, beside six whole ones. That got
  "None looks truncated.", even with --deep. With the empty ones 2 seconds later, all eleven are
  listed. A copy to a full stick fails at once, so this may be the usual case.
- **An empty drawing isn't listed if its kind has no usual ending,** even with --deep and a whole
  plan.dwg in the backup. Should an empty file be a suspect if the rest of its kind has data?
- **The right copy can be crowded out by wrong ones.** plan.dwg was cut at 8 KiB, inside a template
  of 12 KiB. Three longer, unrelated drawings were offered, and backup/plan.dwg wasn't. Nothing says
  that there were more. Should a copy with the same name come first?
- **A drawing that's all zeros is offered an ISO image as its longer copy,** with no warning. The
  drawing had 28,672 bytes, and such an image begins with 32 KiB of zeros.
- **A folder that's renamed before the walk reaches it is skipped in silence.** A cut PDF in it was
  missed, with exit 0. NOTES.md allows that for a file that's removed. Should it for a rename?
- **Whole files whose sizes are all multiples of 4 KiB teach no ending.** With --deep, a cut file
  was missed beside twelve that end with `ENDMODL`. README.md's list of misses doesn't say so.
- **Different files with one name can pass for backups, and be flagged for their fixed size,** which
  SPEC.md forbids. Five cutter.img files of 1 MiB, with one 4 KiB header, 9,000 bytes of their own
  and then zeros, were all suspects under "Upload limit".
- **--deep reads a sparse file's holes.** A disk image of 20 GiB with 9 KB of data took 27 s. I
  stopped one of 200 GiB after 100 s.

### Also tried, with no bug found
- Files and folders that may not be read or entered, with and without --deep and --only.
- Mounts below a named folder, named too or not, in either order. Also 3,000 named folders with a
  limit of 1,024 open files, and names with `//`, `..` or a link in them.
- A suspect or its copy that became a pipe, a link or a folder, or was finished or rewritten with
  its old time, during the survey. A named folder that was moved. Each gave exit 2.
- A file that another program has a lease on, as a file server does. The survey waits for it, for
  45 s if it's never given up.
- 200,000 kinds, 160,000 empty files, 100 backups of 300 files, 10,000 stages of one growing file,
  10,000 blank tails with one fuller copy, and 30 revisions of 45 MiB. None took over 7 s.
- Not tried: a real FAT stick or network share, a disk that really fills, and other users' files.
