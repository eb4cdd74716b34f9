// Finds the periods in which every new file on a disk came out empty.
part proofs/full_disks

import system { FileTime }
import ./blocks
import ./catalog { File, FileId }
import ./suspicion { Period, Suspicion }

// A disk may stay full over a weekend. Empty files that are further apart say nothing about the
// time between them.
const longest_gap = 72h

// How long before a period the file that filled the disk may have been written.
const longest_lead = 1h

// Only `candidates` are counted and suspected, but any file with data shows that there was room.
pub fn find(files: [File], candidates: [FileId]) -> Map<FileId, Suspicion> {
  claim blames_rightly(files, result)

  // No period is missed.
  claim every id in candidates {
    every period: Period {
      if must_blame(files, candidates, id, period) { result.has(id) }
    }
  }

  timeline = timeline_of(files, candidates)
  var found = Map<FileId, Suspicion>(), start = 0
  while start < timeline.size {
    // No period reaches across `start`, and those before it have all been blamed.
    invariant is_break(files, timeline, start)
    invariant every at in 0..min(start, timeline.size) {
      every period: Period {
        if must_blame(files, candidates, timeline[at], period) { found.has(timeline[at]) }
      }
    }

    end = end_of_run(files, timeline, start)
    prove every at in start..max(end, start + 1) {
      every period: Period {
        if must_blame(files, candidates, timeline[at], period) {
          holds_three(files, timeline, start, end)
        }
      }
    } by {
      run_holds_period(files, candidates, timeline, start, end, at)
    }

    if has_three_originals(files, timeline, start, end) {
      blame(edit found, files, timeline, start, end)
    }

    start = max(end, start + 1)
  }

  found
}

// A disk's clock ticks slowly, so several files can have the same time.
fn tick(file: File) -> (Int, FileTime) { (file.disk, file.modified) }

// Returns the files in the order that they were written, one disk after another. Within a tick,
// those with data come first.
fn timeline_of(files: [File], candidates: [FileId]) -> List<FileId> {
  claim is_timeline(files, result) and has_just_candidates(files, candidates, result)

  is_candidate = Set.of(candidates)
  var timeline = List.filled_by(files.size, id => id)
  timeline.retain(id => files[id].size > 0 or is_candidate.has(id))
  timeline.sort_by(id => (files[id].disk, files[id].modified, files[id].size == 0))
  timeline
}

// Returns where the run of empty files that begins at `start` ends, or `start` if none begins
// there.
fn end_of_run(files: [File], timeline: [FileId], start: Int) -> Int {
  proved require is_timeline(files, timeline) and 0 <= start < timeline.size
  claim start <= result <= timeline.size
  claim if result > start { is_run(files, timeline, start, result) }
  claim if result > start { is_break(files, timeline, result) }
  claim if result == start and is_break(files, timeline, start) {
    shares_tick_with_data(files, files[timeline[start]])
  }

  first = files[timeline[start]]
  if first.size > 0 { return start }

  // If one of a tick's files has data, the disk wasn't full for all of that tick.
  if start > 0 and tick(files[timeline[start - 1]]) == tick(first) { return start }

  var end = start + 1
  while end < timeline.size and continues_run(files[timeline[end - 1]], files[timeline[end]]) {
    end += 1
  }

  end
}

fn continues_run(last: File, next: File) -> Bool {
  next.size == 0 and next.disk == last.disk and follows_within(last, next, longest_gap)
}

// A disk can store times that are too far off for a Moment.
fn follows_within(earlier: File, later: File, most: Duration) -> Bool {
  seconds = i128(later.modified.seconds) - i128(earlier.modified.seconds)
  (seconds, later.modified.subsecond_nanos)
    <= (i128(most.seconds()), earlier.modified.subsecond_nanos)
}

// Whether the run has three files, counting a file and its backups as one.
fn has_three_originals(files: [File], timeline: [FileId], start: Int, end: Int) -> Bool {
  proved require is_timeline(files, timeline) and 0 <= start <= end <= timeline.size
  proved require every at in start..end { files[timeline[at]].size == 0 }
  claim result == holds_three(files, timeline, start, end)

  var second = start  // It stays there until a second original is found.
  for at in start..end {
    invariant start <= second <= at
      and (second == start or not files[timeline[second]].is_backup_of(files[timeline[start]]))
    invariant every earlier in start..at {
      files[timeline[earlier]].is_backup_of(files[timeline[start]])
        or files[timeline[earlier]].is_backup_of(files[timeline[second]])
    }

    file = files[timeline[at]]
    if file.is_backup_of(files[timeline[start]]) or file.is_backup_of(files[timeline[second]]) {
      continue
    }

    if second != start { return true }
    second = at
  }

  false
}

// Blames the run from `start` to `end` on a full disk, along with the files of the tick before it
// that were cut.
fn blame(
  edit found: Map<FileId, Suspicion>,
  files: [File],
  timeline: [FileId],
  start: Int,
  end: Int,
) {
  proved require is_timeline(files, timeline) and is_run(files, timeline, start, end)
  proved require holds_three(files, timeline, start, end)
  proved require blames_rightly(files, found)
  claim blames_rightly(files, found)
  claim every id, _ in old found { found.has(id) }
  claim every at in start..end { found.has(timeline[at]) }

  (first, last) = (files[timeline[start]], files[timeline[end - 1]])
  period = Period { from: first.modified, to: last.modified }
  prove was_full(files, first.disk, period)
  suspicion = Suspicion { cause: :disk_full(period), strength: :strong }
  for at in start..end { found[timeline[at]] = suspicion }
  for at in reverse 0..start {
    file = files[timeline[at]]
    if tick(file) != tick(files[timeline[start - 1]]) { break }
    if was_cut_before(file, first) { found[timeline[at]] = suspicion }
  }
}

// The file that was being written when the disk filled stops at the end of a block.
fn was_cut_before(file: File, first: File) -> Bool {
  file.disk == first.disk
    and blocks.ends_at_block(file.size)
    and follows_within(file, first, longest_lead)
}

// The rule, in terms of the files alone. It has its own numbers, so that it checks those above.

spec fn is_within(earlier: FileTime, later: FileTime, hours: Int) -> Bool {
  seconds = later.seconds - earlier.seconds
  seconds < hours * 3600
    or (seconds == hours * 3600 and later.subsecond_nanos <= earlier.subsecond_nanos)
}

spec fn is_during(file: File, disk: Int, period: Period) -> Bool {
  file.disk == disk and period.from <= file.modified <= period.to
}

// Whether every new file on the disk came out empty in this period. It has to hold three different
// files, with one at each end, and have no gap of more than 72 hours.
pub spec fn was_full(files: [File], disk: Int, period: Period) -> Bool {
  has_only_empty_files(files, disk, period)
    and has_three_files(files, disk, period)
    and has_file_at(files, disk, period.from)
    and has_file_at(files, disk, period.to)
    and has_no_long_gap(files, disk, period)
}

spec fn has_only_empty_files(files: [File], disk: Int, period: Period) -> Bool {
  every file in files {
    if is_during(file, disk, period) { file.size == 0 }
  }
}

spec fn has_file_at(files: [File], disk: Int, time: FileTime) -> Bool {
  any file in files { file.disk == disk and file.modified == time }
}

// A backup of a file has its name and its time, and isn't another new file.
spec fn are_three_files(a: File, b: File, c: File) -> Bool {
  (a.modified != b.modified or a.name() != b.name())
    and (b.modified != c.modified or b.name() != c.name())
    and (a.modified != c.modified or a.name() != c.name())
}

spec fn has_three_files(files: [File], disk: Int, period: Period) -> Bool {
  any a in files {
    any b in files {
      any c in files {
        are_three_files(a, b, c)
          and is_during(a, disk, period)
          and is_during(b, disk, period)
          and is_during(c, disk, period)
      }
    }
  }
}

spec fn has_no_long_gap(files: [File], disk: Int, period: Period) -> Bool {
  every time: FileTime {
    if period.from <= time < period.to {
      any earlier in files {
        any later in files {
          earlier.disk == disk
            and later.disk == disk
            and earlier.modified <= time < later.modified
            and is_within(earlier.modified, later.modified, hours: 72)
        }
      }
    }
  }
}

// Whether the file's own disk was full for this period, and the file is either from the period or
// one that was cut at a block in the hour before it.
pub spec fn can_blame(files: [File], id: FileId, period: Period) -> Bool {
  file = files.get(id) else return false
  was_full(files, file.disk, period)
    and (is_during(file, file.disk, period)
      or (file.modified < period.from
        and file.size % 4096 == 0
        and is_within(file.modified, period.from, hours: 1)))
}

spec fn blames_rightly(files: [File], found: Map<FileId, Suspicion>) -> Bool {
  every id, suspicion in found {
    suspicion.cause is :disk_full(period) and can_blame(files, id, period)
  }
}

// Whether the file is from a period in which its disk has only empty files, three or more of which
// are candidates, with at most 72 hours from each candidate to the next.
spec fn must_blame(files: [File], candidates: [FileId], id: FileId, period: Period) -> Bool {
  file = files.get(id) else return false
  is_counted(files, candidates, id, file.disk, period)
    and has_only_empty_files(files, file.disk, period)
    and has_three_candidates(files, candidates, file.disk, period)
    and are_candidates_close(files, candidates, file.disk, period)
}

spec fn is_counted(
  files: [File],
  candidates: [FileId],
  id: FileId,
  disk: Int,
  period: Period,
) -> Bool {
  0 <= id < files.size and candidates.has(id) and is_during(files[id], disk, period)
}

spec fn has_three_candidates(
  files: [File],
  candidates: [FileId],
  disk: Int,
  period: Period,
) -> Bool {
  any a in candidates {
    any b in candidates {
      any c in candidates {
        is_counted(files, candidates, a, disk, period)
          and is_counted(files, candidates, b, disk, period)
          and is_counted(files, candidates, c, disk, period)
          and are_three_files(files[a], files[b], files[c])
      }
    }
  }
}

spec fn are_candidates_close(
  files: [File],
  candidates: [FileId],
  disk: Int,
  period: Period,
) -> Bool {
  every a, earlier in files {
    every c, later in files {
      if is_counted(files, candidates, a, disk, period)
          and is_counted(files, candidates, c, disk, period)
          and earlier.modified < later.modified {
        is_within(earlier.modified, later.modified, hours: 72) or any b, between in files {
          is_counted(files, candidates, b, disk, period)
            and earlier.modified < between.modified < later.modified
        }
      }
    }
  }
}
