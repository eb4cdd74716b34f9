# Reviews

## 2027-01-09, at 5dc033e

### Bugs
1. **A cut file is missed, with no warning, if its first two bytes aren't its neighbors'.**
   - Input: one folder has eight whole DXF drawings, which begin `  0\nSECTION\n` and end
     `  0\nENDSEC\n  0\nEOF\n`. Two more are from a program that puts a comment first,
     `999\ndxfrw 0.6.3\n`, as DXF allows. a.dxf is cut at 28,672 bytes and b.dxf at 20,001.
   - Right answer: a.dxf is likely, and with --deep b.dxf is a suspect, since both lack the usual
     ending. That's what the program says if the comment is left out. README.md and NOTES.md make no
     exception for how a file begins, and nor does the list of what --deep misses.
   - It printed "None looks truncated." and exited with 0, with and without --deep.
   - A byte order mark does the same. So does a cut .xyz scan whose first coordinate is near 431000,
     beside twelve whole ones near 512000. And with --deep, a PDF of 50,001 zeros beside eight whole
     ones is only a suspect, though a blank file that lacks the usual ending is to be likely.
2. **Files from one template can take minutes.**
   - Input: whole .xls files in 200 folders. Each has the same first 4 KiB, and then 8 to 55 pages,
     each of 400 random bytes and 112 zeros. None begins another.
   - Right answer: seconds. README.md gives --deep 6 seconds for 100,000 small files from one
     template. It does warn that thousands of suspects that begin alike "add several seconds".
   - With a warm cache, 5,000 took 2 s, 20,000 took 44 s and 40,000 took 178 s (225 s with --deep).
     100,000 with --deep were stopped after 7 minutes. The last three runs shared the machine. With
     no zeros in the pages, 20,000 took 1.5 s.

### For the owner to decide
These follow the written rules, but could hurt. In all but the last, a damaged file gets "None looks
truncated." and exit 0, even with --deep.
- **One whole scan hides three cut ones.** Three different scans at exactly 25 MiB are suspects
  beside a whole one of 316,416 bytes, but not beside one of 315,392, which ends at a block. Ten
  scans at 2 MiB are hidden beside one whole one of 500,001 bytes. Should a customary limit ever
  count as a kind's usual size?
- **A kind that was all cut at one size is let off, whatever the evidence.** Three scans at 2 MiB
  aren't listed, though each has a whole .bak copy beside it. The only scan is a suspect until it's
  saved again as `site (1).e57`. Should --deep list a file of such a kind that has a longer copy?
- **Three blank scans among five pass for padding,** though each is over 98% zeros. Should the
  report say when it takes a kind for padded?
- **A final line break takes nine whole neighbors to learn,** if the cut file's size is ordinary. A
  cut .xyz scan is missed beside eight. README.md speaks only of three files, and three quarters.
- **Backups hide an empty file.** An empty plan.pdf in jobs and in two backups is listed if the three
  folders are named, but not if their parent is.
- **A hard link hides a cut file.** A cut z.pdf is likely until it's also linked as a.part. With
  `--only bak,dwg`, a drawing that's linked as a.bak gives "No files of this kind: dwg".
- **--only misses a limit** that cut one drawing and two photos, as README.md warns.
- **The usual ending clears a file even if it has a longer copy,** as with a ZIP that's cut just
  after a ZIP that's stored in it. That takes a cut at the very spot, so it should be rare.
- **Whole files that are made of pages show limits that don't exist.** Of 300 whole .doc files of 20
  to 60 KiB, in pages of 512 bytes, 46 were suspects under ten different "Upload limit" headings.

### Also tried, with no bug found
- 1,200 random folders of cut, blank and altered copies, with and without --deep and --only, against
  a separate check in Python. No copy was wrong or missing, and --deep lost no finding.
- Random cuts in DXF, STL, IFC, SVG, JSON and OBJ text beside five whole files: --deep listed 892 of
  900. On 57,000 whole system files, nothing was called likely.
- Odd lists for --only, names with control characters or invalid bytes, a path of 20,000 bytes,
  overlapping folders, two disks, extreme times, and odd time zones.
- Writing the report into a surveyed folder, piping the program into itself, and 309 surveys while
  another program kept opening the suspects for writing. Three of its 11 million non-blocking opens
  were told to try again.
- Not tried: mounts below a named folder, and files that the user may not read.
