// Finds the periods in which every new file on a disk came out empty.
import ./catalog { File, FileId }
import ./kinds { smallest_block }
import ./suspicion { Period, Suspicion }

const fewest_empty_files = 3

// A disk may stay full over a weekend. Empty files that are further apart say nothing about the
// time between them.
const longest_gap = 72h

// How long before a period the file that filled the disk may have been written.
const longest_lead = 1h

// Empty files that were written one after another.
type Run {
  before: List<FileId>,  // the last files that were written while there was room
  empty: List<FileId> = [],
}

// Only `candidates` are counted and suspected, but any file with data shows that there was room.
pub fn find(files: [File], candidates: [FileId]) -> Map<FileId, Suspicion> {
  is_candidate = Set.of(candidates)
  var timeline = List.filled_by(files.size, id => id)
  timeline.retain(id => files[id].size > 0 or is_candidate.has(id))
  timeline.sort_by(id => (files[id].disk, files[id].modified))

  var found = Map<FileId, Suspicion>()
  for on_disk in timeline.chunks_by(id => files[id].disk) {
    for run in runs(files, on_disk) {
      if run.empty.size < fewest_empty_files { continue }
      period = Period {
        from: files[run.empty[0]].modified,
        to: files[run.empty[run.empty.size - 1]].modified,
      }

      for id in run.before.filter(each => was_cut_at_start(files[each], period)) + run.empty {
        found[id] = Suspicion { cause: :disk_full(period), strength: :strong }
      }
    }
  }

  found
}

// A disk's clock ticks slowly, so several files can have the same time. If one of those has data,
// the disk wasn't full for all of that tick.
fn runs(files: [File], timeline: [FileId]) -> List<Run> {
  var found = List<Run>(), run = Run { before: [] }
  for tick in timeline.chunks_by(id => files[id].modified) {
    has_data = tick.any(id => files[id].size > 0)
    if has_data
        or (run.empty.last() is some(last) and gap(files[last], files[tick[0]]) > longest_gap) {
      ended = replace(edit run, Run { before: if has_data { copy tick } else { [] } })
      if not ended.empty.is_empty() { found.push(ended) }
    }

    if not has_data { run.empty.extend(tick) }
  }

  found + [run]
}

fn gap(earlier: File, later: File) -> Duration {
  later.modified.moment() - earlier.modified.moment()
}

// The file that was being written when the disk filled stops at the end of a block.
fn was_cut_at_start(file: File, period: Period) -> Bool {
  file.size % smallest_block == 0 and period.from.moment() - file.modified.moment() <= longest_lead
}
