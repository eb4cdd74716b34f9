// Finds the periods in which every new file on a disk came out empty.
import system { FileTime }
import ./catalog { File, FileId }
import ./kinds { smallest_block }
import ./suspicion { Period, Suspicion }

const fewest_empty_files = 3

// A disk may stay full over a weekend. Empty files that are further apart say nothing about the
// time between them.
const longest_gap = 72h

// How long before a period the file that filled the disk may have been written.
const longest_lead = 1h

// Only `candidates` are counted and suspected, but any file with data shows that there was room.
pub fn find(files: [File], candidates: [FileId]) -> Map<FileId, Suspicion> {
  timeline = timeline_of(files, candidates)
  var found = Map<FileId, Suspicion>(), start = 0
  while start < timeline.size {
    end = end_of_run(files, timeline, start)
    if end - start >= fewest_empty_files { blame(edit found, files, timeline, start, end) }
    start = max(end, start + 1)
  }

  found
}

// A disk's clock ticks slowly, so several files can have the same time.
fn tick(file: File) -> (Int, FileTime) { (file.disk, file.modified) }

// Returns the files in the order that they were written, one disk after another. Within a tick,
// those with data come first.
fn timeline_of(files: [File], candidates: [FileId]) -> List<FileId> {
  is_candidate = Set.of(candidates)
  var timeline = List.filled_by(files.size, id => id)
  timeline.retain(id => files[id].size > 0 or is_candidate.has(id))
  timeline.sort_by(id => (files[id].disk, files[id].modified, files[id].size == 0))
  timeline
}

// Returns where the run of empty files that begins at `start` ends, or `start` if none begins
// there.
fn end_of_run(files: [File], timeline: [FileId], start: Int) -> Int {
  first = files[timeline[start]]
  if first.size > 0 { return start }

  // If one of a tick's files has data, the disk wasn't full for all of that tick.
  if start > 0 and tick(files[timeline[start - 1]]) == tick(first) { return start }

  var end = start + 1
  while end < timeline.size and continues_run(files[timeline[end - 1]], files[timeline[end]]) {
    end += 1
  }

  end
}

fn continues_run(last: File, next: File) -> Bool {
  next.size == 0 and next.disk == last.disk and gap(last, next) <= longest_gap
}

fn gap(earlier: File, later: File) -> Duration {
  later.modified.moment() - earlier.modified.moment()
}

// Blames the run from `start` to `end` on a full disk, along with the files of the tick before it
// that were cut.
fn blame(
  edit found: Map<FileId, Suspicion>,
  files: [File],
  timeline: [FileId],
  start: Int,
  end: Int,
) {
  (first, last) = (files[timeline[start]], files[timeline[end - 1]])
  period = Period { from: first.modified, to: last.modified }
  suspicion = Suspicion { cause: :disk_full(period), strength: :strong }
  for at in start..end { found[timeline[at]] = suspicion }
  for at in reverse 0..start {
    file = files[timeline[at]]
    if tick(file) != tick(files[timeline[start - 1]]) { break }
    if was_cut_before(file, first) { found[timeline[at]] = suspicion }
  }
}

// The file that was being written when the disk filled stops at the end of a block.
fn was_cut_before(file: File, first: File) -> Bool {
  file.disk == first.disk and file.size % smallest_block == 0 and gap(file, first) <= longest_lead
}
