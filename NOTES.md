# Notes

## Open questions
- **Is a kind with just one file "always the same size"?** Here it is, so the only .e57 in a survey
  is never listed, even if it's empty or sits at a limit. So is a kind whose every file was cut at
  the same limit. Naming a folder that has a whole file of that kind lifts the exception.
- **Does an empty file have a longer copy?** It matches the beginning of every file, which says
  nothing, so none is offered.

## Rules that must always hold
1. The survey never changes, moves or removes any of my files.
2. A kind of file that is always the same size is never flagged for that size.
3. Size alone makes a file only a suspect. It's called likely truncated only if it lacks its
   neighbors' usual ending, or a longer copy was found.
4. A longer copy is offered only when the suspect matches its beginning byte for byte.
5. A full disk is blamed only for a period in which every new file on that disk came out empty.
6. Whatever couldn't be read is named, and the survey doesn't pass for complete.
