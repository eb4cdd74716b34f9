// Searches all of the surveyed files, whatever their names, for longer copies of the suspects.
import io
import ./catalog { File, FileId }
import ./prefix { LongerCopy }
import ./samples
import ./walk { Inventory }

// Blank disk images, for one, are all copies of each other, and comparing each pair would take
// days.
const most_offers = 3

pub data Offer { file: FileId, verified: LongerCopy }

pub data Search {
  offers: Map<FileId, List<Offer>> = Map(),  // by suspect, with the longest first
  problems: List<io.Error> = [],
}

// Each suspect that isn't empty has to fill a sample's head, so that its copies' hashes match its
// own.
pub fn search(inventory: Inventory, suspects: [FileId]) -> Search {
  require suspects.all(id => not 0 < inventory.files[id].size < samples.head_size)

  files = inventory.files
  var by_head = Map<u64, List<FileId>>()
  for id in suspects.sorted_by(each => files[each].size) {
    if files[id].sample is some(sample) { by_head.get_or_insert(sample.head_hash, []).push(id) }
  }

  var found = Search {}
  for id in files.sorted_indexes((a, b) => a.size > b.size) {
    sample = files[id].sample else continue
    alike = by_head.get(sample.head_hash) else continue
    shorter = alike[..alike.partition_point(suspect => files[suspect].size < files[id].size)]
    if shorter.is_empty() { continue }
    found.try_candidate(inventory, id, shorter) catch e { found.problems.push(e) }
  }

  found
}

// `suspects` is in order of size. Files from one template may all begin alike, so this first reads
// a few bytes where each suspect ends.
fn Search.try_candidate(edit self, inventory: Inventory, candidate: FileId, suspects: [FileId]) {
  files = inventory.files
  other = inventory.open(files[candidate])
  for same_size in suspects.chunks_by(id => files[id].size) {
    tail = samples.read_tail(other, files[same_size[0]].size)
    for id in same_size {
      if files[id].sample?.tail != tail { continue }
      if @offers.get(id) is some(offers) and offers.size >= most_offers { continue }
      compared = compare_unchanged(inventory, id, candidate, other) catch e {
        @problems.push(e)
        continue
      }

      if compared is some(verified) {
        @offers.get_or_insert(id, []).push(Offer { file: candidate, verified })
      }
    }
  }
}

fn compare_unchanged(
  inventory: Inventory,
  id: FileId,
  candidate: FileId,
  other: io.File,
) -> LongerCopy? {
  suspect = inventory.open(inventory.files[id])
  compared = prefix.compare(suspect, other)
  check_unchanged(suspect, inventory.files[id])
  check_unchanged(other, inventory.files[candidate])
  compared
}

fn check_unchanged(opened: io.File, surveyed: File) {
  now = opened.stat()
  if now.size != surveyed.size or now.modified != surveyed.modified { fail opened.error(:changed) }
}
