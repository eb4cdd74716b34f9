# Notes

## Rules that must always hold
1. The survey never changes, moves or removes any of my files.
2. A kind of file that is always the same size is never flagged for that size, whatever its files
   are called. It takes two files, of which one isn't the other's backup, to show that.
3. Size alone makes a file only a suspect. It's called likely truncated only if it lacks its
   neighbors' usual ending, or a longer or fuller copy was found. An empty file has to come from a
   full disk as well.
4. A longer copy is offered only when the suspect matches its beginning byte for byte.
5. A fuller copy is offered only when it matches my file byte for byte up to the blank tail, and has
   data where mine has none.
6. A full disk is blamed only for a period in which every new file on that disk came out empty.
7. Whatever couldn't be read is named. A survey that couldn't read something, or left a file
   unjudged, doesn't pass for complete.
8. With --deep, no file is dropped from the report, moved to another cause or lowered from likely to
   suspect.
9. With --only, no file of another kind is opened, listed or offered as a copy. Without it, every
   kind is surveyed.

## Other rules

### Which files count
- A name on the command line that's missing or isn't a folder is refused, and there's no report. A
  folder that's there but can't be read is named, and the other folders are surveyed.
- Only regular files count, once each however many hard links or named folders lead to them. A link
  is followed only if it's on the command line. Another disk that's mounted below a named folder is
  mentioned, and isn't entered unless it's named too.
- A kind is spelled with its ASCII letters in lower case. .jpeg is .jpg, and .tiff is .tif. The
  notes that a Mac leaves, whose names begin with `._`, are a kind of their own.
- A file is binary if it has a byte below 7 in its first 4 KiB, and is otherwise text.
- A backup has the same name and all the same bytes or, if it's empty, the same name and
  modification time. A file that can't be read or changes meanwhile isn't one. A file and its
  backups count as one toward a fixed size, a full disk and padding. Each counts toward a usual
  size, and toward a kind being mostly binary.
- A file that's removed during the walk is left out. One that's removed or changed after it isn't
  judged, and nor is one that a program has open for writing, though Linux only tells that to the
  file's owner or root, on a local disk. A file that isn't judged is mentioned if it would have been
  listed. One that's gone or changed is also named as unreadable if the search for copies or backups
  needs it.

### Sizes
- A ceiling is three or more different files at one size of at least 4 KiB, which outnumber the
  files of nearly that size, and are at the top of their group or at a round size. Copies of one
  file count once, going by their size, their first 4 KiB and a few bytes of their middle and end.
  Where most sizes end at a block, a pile at one is a weaker sign, unless it's at a customary limit.
- At a customary limit, such as 10 MB or 25 MiB, the files may be up to 1 KiB short of it. One file
  is enough if it's the largest of its group, and is at the limit or one byte under, however many
  others end at a block. But where most do, a lone file that's also an unlikely multiple of a block
  is listed under that block. Two different files at the limit aren't a lone file.
- A block is a power of two from 4 KiB to 1 MiB. Its multiples are suspects if there are far more of
  them than chance would give, allowing for kinds that are made of pages. A kind with one file may
  seem to be, so the only scan, cut at a multiple of 64 KiB on a stick whose photos were cut
  likewise, is only listed for its size if it has a longer copy.
- A size is usual if at least half of a kind's files with data have it, and more than nine in ten
  once shorter ones that end at a block are left out. A kind with just one file and its backups has
  none. So a scan at a limit and its backup are suspects, until an empty scan joins them and makes
  theirs the usual size. A usual size is always a weaker sign. Files of that size teach an ending if
  no others do, but it's never held against one of them.
- A weaker sign, such as one multiple of 4 KiB, lists a file only if its contents agree.
- An empty file that's blamed on a full disk is listed, and is likely if its kind has a usual
  ending. Any other is a suspect under "nothing arrived" if its kind has a usual ending, or if three
  or more files of its kind have data and at least three quarters of those are binary, which one
  that can't be read isn't. But it's excused if its name is empty in three folders or more below
  the same folder on the command line. A final line break isn't a usual ending here, and an empty
  file only gets a line about the ending if its kind has one.
- A file is listed under one cause. If several fit as well, a limit comes first and then a full
  disk.

### Endings
- An ending is what three quarters of the neighbors share in their last 32 bytes, and seldom have in
  their middles. The neighbors in the file's own folder are asked first. Final line breaks and
  spaces are skipped, in UTF-16 too.
- Zeros alone are no ending, and nor is another byte that's repeated nine times or more. If the
  neighbors share two different nonzero bytes side by side, zeros and repeats only add to that
  ending at the very end of the file.
- If the neighbors share nothing but a final line break, lacking one counts against a file, but
  having one doesn't clear it. It only counts against a binary file if three quarters of the
  neighbors are binary too, or if its first 4 KiB are all zeros.
- A text is among texts, and so is judged however it begins, if three quarters of its neighbors are
  text.

### Copies
- A copy may have any name. The three longest are offered, or for fuller copies the three with the
  most bytes before any blank tail of their own. Copies that tie come in the order of the walk.
- A copy has a warning if it's listed itself, or lacks the ending of its own neighbors or its
  suspect's. A copy whose size raises no suspicion counts as one of those neighbors.

### The report
- The last line counts the files that are mentioned as not judged, if there are any. It follows the
  count of what couldn't be read, and one file may be in both.
- Times are shown to the minute, in the user's zone, or in UTC if that's unknown. Control characters
  and invalid bytes in a name are shown as U+FFFD.

### With --deep
- The two added sections come last, blank tails first. The count of zeros is the first line under a
  file, and its fuller copies come last. "Cleared" only counts files with a suspicious size.
- A file that's listed for its size gains the lines of a tail that counts, and a fuller copy makes
  it likely. One of its longer copies only gains a warning if --deep lists that copy.
- In telling padding, a file that can't be read counts as having no tail. A padded file whose tail
  doesn't count is still judged by the two signs. So a padded archive that begins a longer one is a
  suspect under "Cause unknown", with no line about its zeros.

### With --only
- Each name in a list is spelled as a kind is, after one leading dot is dropped. If what's left is
  empty, or has a dot or a slash, the command line is refused. So neither the files with no
  extension nor a Mac's notes can be named. Every folder is entered, whatever it's called.
- Empty files of other kinds help to show a full disk, so one empty drawing between two empty photos
  is listed under "Full disk".
- A file of another kind that may not be read doesn't make the survey incomplete. One whose size and
  time can't be looked up does, and so does a folder that can't be read.
- A file with several hard links is surveyed under the first of its names that's of a named kind,
  and only counts for that kind. If it has no such name, it's left out, and counts once.
- "Surveyed" counts the named kinds' files. "Left out by --only" follows it if there were others.
  Just before it, "No files of this kind" gives each named kind that has none, once, in the order
  named. That doesn't change the exit code.
