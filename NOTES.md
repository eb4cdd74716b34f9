# Notes

## Open questions
None.

## Rules that must always hold
1. The survey never changes, moves or removes any of my files.
2. A kind of file that is always the same size is never flagged for that size, whatever its files
   are called. It takes two files, of which one isn't the other's backup, to show that.
3. Size alone makes a file only a suspect. It's called likely truncated only if it lacks its
   neighbors' usual ending, or a longer or fuller copy was found. An empty file has to come from a
   full disk as well.
4. A longer copy is offered only when the suspect matches its beginning byte for byte.
5. A full disk is blamed only for a period in which every new file on that disk came out empty.
6. Whatever couldn't be read is named, and the survey doesn't pass for complete.
7. A survey that left a file unjudged doesn't pass for complete.
8. A fuller copy is offered only when it matches my file byte for byte up to the blank tail, and has
   data where mine has none.
9. With --deep, no file is dropped from the report, moved to another cause or lowered from likely to
   suspect.
10. With --only, no file of another kind is opened, listed or offered as a copy.
11. Without --only, every kind is surveyed, and the report has none of that option's lines.

## Other rules
- A kind is the extension in lower case. .jpeg is .jpg, .tiff is .tif, and the files with no
  extension are one kind, so a format among them that's always one size, such as mouse cursors, may
  be listed as suspects. The notes that a Mac leaves, whose names begin with `._`, are a kind too.
- A kind with just one file is judged by the ordinary rules, and has no usual size. Here a file and
  its backups count as one. A backup has the same name and all the same bytes or, if it's empty, the
  same name and modification time. A file that can't be read or changes meanwhile isn't a backup.
- In any other kind, each backup counts toward the usual size. So a scan at a limit and its backup
  are suspects, until an empty scan joins them and makes theirs the usual size.
- Only regular files count, once each however many hard links or named folders lead to them.
- A name on the command line that's missing or isn't a folder is refused, and there's no report. A
  folder that's there but can't be read is named, and the other folders are surveyed.
- A link is followed only if it's on the command line. Another disk that's mounted below a named
  folder is mentioned, and isn't entered unless it's named too.
- A ceiling is three or more different files at one size of at least 4 KiB, which outnumber the
  files of nearly that size, and are at the top of their group or at a round size. Copies of one
  file count once, going by their size, their first 4 KiB and a few bytes of their middle and end.
  Where most sizes end at a block, a pile at one is a weaker sign, unless it's at a customary limit.
- At a customary limit, such as 10 MB or 25 MiB, the files may be up to 1 KiB short of it. One file
  is enough if it's the largest of its group, and is at the limit or one byte under, however many
  others end at a block. But where most do, a lone file that's also an unlikely multiple of a block
  is listed under that block. Two different files at the limit aren't a lone file.
- A block is a power of two from 4 KiB to 1 MiB. Its multiples are suspects if there are far more of
  them than chance would give, allowing for kinds that are made of pages.
- A size or a block that about nine in ten of a kind share is its format. So ten drawings cut at
  multiples of 64 KiB beside one whole one aren't listed unless their contents agree, and five whole
  files of one size beside one that was cut at an odd size are five suspects.
- That goes for the block of a kind with one file too. So the only scan, cut at a multiple of 64 KiB
  on a stick whose photos were cut likewise, is only listed for its size if it has a longer copy.
- A full disk is three or more empty files with no data written to that disk between them, and gaps
  of at most 72 hours, going by modification times. The last files written in the hour before are
  blamed on it too, if they're empty or end at a block. Empty files with the same name and time are
  backups of one file, and count once.
- A weaker sign, such as one multiple of 4 KiB, lists a file only if its contents agree.
- A kind's usual size is always a weaker sign. At least half of the kind's files with data have that
  size, and more than nine in ten if shorter ones that end at a block are left out. Files of that
  size teach an ending if no others do, but it's never held against one of them.
- Any other empty file is a suspect if its kind has a usual ending, or if three or more files of its
  kind have data and at least three quarters of those are binary. There each backup counts, and a
  file that can't be read isn't binary. It only gets a line about the ending if its kind has one.
- Such a file is excused if its name is empty in three folders or more below the same folder on the
  command line.
- A file is listed under one cause. If several fit as well, a limit comes first and then a full
  disk.
- An ending is what three quarters of the neighbors share in their last 32 bytes, and seldom have in
  their middles. The neighbors in the file's own folder are asked first. Final line breaks and
  spaces are skipped, in UTF-16 too.
- Zeros alone are no ending, and nor is another byte that's repeated nine times or more. If the
  neighbors share two different nonzero bytes side by side, zeros and repeats only add to that
  ending at the very end of the file.
- If nine in ten neighbors end with a line break and share nothing else, lacking one counts against
  a file, but having one doesn't clear it. It only counts against a binary file, which is one with a
  byte below 7 in its first 4 KiB, if three quarters of the neighbors are binary too, or if those
  4 KiB are all zeros.
- A copy may have any name. The three longest are offered, with a warning on one that's listed
  itself, or that lacks the ending of its own neighbors or its suspect's. A copy whose size raises
  no suspicion counts as one of those neighbors.
- An empty file has no longer copy, though it matches the beginning of every file.
- A file that would have been listed is mentioned as not judged if a program has it open for
  writing. Linux only tells the file's owner or root, on a local disk.
- A file that's removed during the walk is left out. One that's removed or changed after it isn't
  judged. It's mentioned if it would have been listed, and is named as unreadable if the search for
  copies or backups needs it.
- The report's last line counts the files that are mentioned as not judged, if there are any. It
  follows the count of what couldn't be read, and one file may be in both.
- Times are shown to the minute, in the user's zone, or in UTC if that's unknown. Control characters
  and invalid bytes in a name are shown as U+FFFD.

## Other rules, with --deep
- Each file of 4 KiB or more is also judged by its contents. Endings and longer copies are found as
  without it, so a file whose size raises no suspicion counts among its own neighbors. The usual
  ending still clears a file, but "Cleared" only counts those with a suspicious size.
- A blank tail is the whole run of zeros at a file's end, if it has 4,096 or more. Such a file is
  listed under "the end is blank", even if its kind is always one size. It's likely if it lacks the
  usual ending or has a longer or fuller copy, and is otherwise a suspect.
- A fuller copy has any name, is at least as long, begins with all the bytes before the tail, and
  has a nonzero byte where the tail lies. A file with fewer than 4,096 bytes before its tail gains
  no fuller or longer copy.
- A kind is padded if three or more of its files have blank tails, and they're over half of its
  files of 4 KiB or more. A file and its backups count as one, and a file that can't be read counts
  as having no tail. In a padded kind, a tail only counts where there's a fuller copy.
- A padded file whose tail doesn't count is still judged by the two signs. So a padded archive that
  begins a longer one is a suspect under "Cause unknown", with no line about its zeros.
- The count of zeros is the first line under a file, and its fuller copies come last. They're the
  three with the most bytes before any blank tail of their own, and are warned of like longer ones.
  Copies that tie, of either sort, come in the order of the walk.
- Any other file is listed under "Cause unknown" if it lacks the usual ending or has a longer copy,
  unless its kind is always one size. One sign makes it a suspect, and both make it likely.
- A file that's listed without --deep keeps its cause and its lines. It gains those of a tail that
  counts, and a fuller copy makes it likely. One of its longer copies only gains a warning if that
  copy is now listed itself.
- The two new sections come last, blank tails first. The summary says "Suspect:" in place of
  "Suspect by size alone:".

## Other rules, with --only
- Each name in a list is spelled as a kind is, after one leading dot is dropped. If what's left is
  empty, or has a dot or a slash, the command line is refused. So neither the files with no
  extension nor a Mac's notes can be named.
- Every folder is entered, whatever it's called. Pileups and multiples of a block are worked out
  from the named kinds alone.
- Full disks are still worked out from the sizes and times of all the files, which takes no opening.
  So a photo that was written between two empty drawings shows that there was room.
- Empty files of other kinds help to show a full disk. One empty drawing between two empty photos is
  listed under "Full disk", as it is without --only.
- A file of another kind that may not be read doesn't make the survey incomplete. One whose size and
  time can't be looked up still does, and so does a folder that can't be read.
- A file with several hard links is surveyed under the first of its names that's of a named kind,
  and only counts for that kind. If it has no such name, it's left out, and counts once.
- "Surveyed" counts the named kinds' files. "Left out by --only" follows it if there were others.
  Just before it, "No files of this kind" gives each named kind that has none, once, in the order
  named. That doesn't change the exit code.
