// What the proofs in full_disks know about the timeline.
part of full_disks

spec fn comes_before(a: File, b: File) -> Bool {
  a.disk < b.disk
    or (a.disk == b.disk
      and (a.modified < b.modified or (a.modified == b.modified and a.size > 0 and b.size == 0)))
}

// Whether the timeline has every file with data, has no file twice, and is in order.
spec fn is_timeline(files: [File], timeline: [FileId]) -> Bool {
  (every id in timeline { 0 <= id < files.size })
    and (every id, file in files {
      if file.size > 0 { timeline.has(id) }
    })
    and every j in 0..timeline.size {
      every i in 0..j {
        timeline[i] != timeline[j] and not comes_before(files[timeline[j]], files[timeline[i]])
      }
    }
}

// Whether these are empty files of one disk that begin a tick, and have no long gap between them.
spec fn is_run(files: [File], timeline: [FileId], start: Int, end: Int) -> Bool {
  if not (0 <= start < end <= timeline.size and every id in timeline { 0 <= id < files.size }) {
    return false
  }

  (first, last) = (files[timeline[start]], files[timeline[end - 1]])
  (start == 0 or tick(files[timeline[start - 1]]) != tick(first))
    and (every at in start..end {
      files[timeline[at]].size == 0 and files[timeline[at]].disk == first.disk
    })
    and has_no_long_gap(files, first.disk, Period { from: first.modified, to: last.modified })
}

spec fn holds_three(files: [File], timeline: [FileId], start: Int, end: Int) -> Bool {
  0 <= start
    and end <= timeline.size
    and (every id in timeline { 0 <= id < files.size })
    and any i in start..end {
      any j in start..end {
        any k in start..end {
          are_three_files(files[timeline[i]], files[timeline[j]], files[timeline[k]])
        }
      }
    }
}

spec fn has_just_candidates(files: [File], candidates: [FileId], timeline: [FileId]) -> Bool {
  every id, file in files {
    if file.size == 0 { timeline.has(id) == candidates.has(id) }
  }
}

spec fn shares_tick_with_data(files: [File], file: File) -> Bool {
  any other in files {
    other.size > 0 and other.disk == file.disk and other.modified == file.modified
  }
}

// Whether no period can go on from the file before `at` to the one at it.
spec fn is_break(files: [File], timeline: [FileId], at: Int) -> Bool {
  if not 0 < at < timeline.size { return true }
  last = files.get(timeline[at - 1]) else return true
  next = files.get(timeline[at]) else return true
  not continues_run(last, next) or shares_tick_with_data(files, last)
}

// A period that has to be blamed has no break between any two of its files.
proof fn period_is_unbroken(
  files: [File],
  candidates: [FileId],
  timeline: [FileId],
  disk: Int,
  period: Period,
  i: Int,
  at: Int,
  j: Int,
) {
  require is_timeline(files, timeline), has_just_candidates(files, candidates, timeline)
  require has_only_empty_files(files, disk, period),
    are_candidates_close(files, candidates, disk, period)
  require 0 <= i < at <= j < timeline.size
  require is_during(files[timeline[i]], disk, period), is_during(files[timeline[j]], disk, period)
  claim not is_break(files, timeline, at)
}

// So between two breaks, a file that has to be blamed comes with two more.
proof fn run_holds_period(
  files: [File],
  candidates: [FileId],
  timeline: [FileId],
  start: Int,
  end: Int,
  at: Int,
) {
  require is_timeline(files, timeline), has_just_candidates(files, candidates, timeline)
  require 0 <= start <= at < timeline.size, at < max(end, start + 1), start <= end <= timeline.size
  require is_break(files, timeline, start)
  require if end > start {
    is_break(files, timeline, end)
  } else {
    shares_tick_with_data(files, files[timeline[start]])
  }

  claim every period: Period {
    if must_blame(files, candidates, timeline[at], period) {
      holds_three(files, timeline, start, end)
    }
  }

  disk = files[timeline[at]].disk
  prove every period: Period {
    if must_blame(files, candidates, timeline[at], period) {
      holds_three(files, timeline, start, end)
    }
  } by {
    prove every i in 0..start { not is_during(files[timeline[i]], disk, period) } by {
      if is_during(files[timeline[i]], disk, period) {
        period_is_unbroken(files, candidates, timeline, disk, period, i, start, at)
      }
    }

    // Nor does the period go on past the run, so all three of its candidates are in it.
    prove every j in end..timeline.size { not is_during(files[timeline[j]], disk, period) } by {
      if is_during(files[timeline[j]], disk, period) {
        period_is_unbroken(files, candidates, timeline, disk, period, at, end, j)
      }
    }
  }
}
