// What the proofs in full_disks know about the timeline.
part of full_disks

spec fn comes_before(a: File, b: File) -> Bool {
  a.disk < b.disk
    or (a.disk == b.disk
      and (a.modified < b.modified or (a.modified == b.modified and a.size > 0 and b.size == 0)))
}

// Whether the timeline has every file with data, has no file twice, and is in order.
spec fn is_timeline(files: [File], timeline: [FileId]) -> Bool {
  (every id in timeline { 0 <= id < files.size })
    and (every id, file in files {
      if file.size > 0 { timeline.has(id) }
    })
    and every j in 0..timeline.size {
      every i in 0..j {
        timeline[i] != timeline[j] and not comes_before(files[timeline[j]], files[timeline[i]])
      }
    }
}

// Whether these are empty files of one disk that begin a tick, and have no long gap between them.
spec fn is_run(files: [File], timeline: [FileId], start: Int, end: Int) -> Bool {
  if not (0 <= start < end <= timeline.size and every id in timeline { 0 <= id < files.size }) {
    return false
  }

  (first, last) = (files[timeline[start]], files[timeline[end - 1]])
  (start == 0 or tick(files[timeline[start - 1]]) != tick(first))
    and (every at in start..end {
      files[timeline[at]].size == 0 and files[timeline[at]].disk == first.disk
    })
    and has_no_long_gap(files, first.disk, Period { from: first.modified, to: last.modified })
}
