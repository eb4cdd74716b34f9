// Searches for longer copies by trying each suspect against each longer file that begins like it.
// That reads little when the suspects are few, as they are in the survey by size.
import io
import ./catalog { FileId }
import ./copies { Search }
import ./digests { Digest, Digester }
import ./failures { names_every_failure }
import ./prefix
import ./samples
import ./thresholds { head_size }
import ./walk { Inventory }

// Each suspect that isn't empty has to fill a sample's head, so that its copies' hashes match its
// own.
pub fn find_copies(inventory: Inventory, suspects: [FileId]) -> Search {
  require suspects.all(id => not 0 < inventory.files[id].size < head_size)
  proved require every id in suspects {
    0 <= id < inventory.files.size and not 0 < inventory.files[id].size < head_size
  }

  claim names_every_failure(result.problems)
  claim result.offers_only_copies(inventory, :longer)

  // This saves survey.run's proof from reading the whole search.
  claim before io.Folder.open(_, path) { inventory.surveys(path) }

  // No comparison goes without the check for changes.
  claim never uses prefix.compare except [copies.compare_unchanged]

  files = inventory.files
  var by_head = Map<u64, List<FileId>>()
  for id in suspects.sorted_by(each => files[each].size) {
    if files[id].sample is some(sample) { by_head.get_or_insert(sample.head_hash, []).push(id) }
  }

  var found = Search {}, known = Map<FileId, Digest>()
  for id in files.sorted_indexes((a, b) => a.size > b.size) {
    invariant names_every_failure(found.problems)
    invariant found.offers_only_copies(inventory, :longer)

    sample = files[id].sample else continue
    alike = by_head.get(sample.head_hash) else continue
    shorter = alike[..alike.partition_point(suspect => files[suspect].size < files[id].size)]
    if shorter.is_empty() { continue }
    match_tails(edit found, inventory, id, shorter, edit known)
  }

  found
}

// Offers the candidate to each suspect that it's a copy of. `suspects` is in order of size. Files
// from one template may all begin alike, so this first reads a few bytes where each suspect ends.
fn match_tails(
  edit found: Search,
  inventory: Inventory,
  candidate: FileId,
  suspects: [FileId],
  edit known: Map<FileId, Digest>,
) {
  claim names_every_failure(found.problems)
  claim found.adds_only_copies(old found, inventory, :longer)
  claim every problem in old found.problems { found.problems.has(problem) }

  files = inventory.files
  other = inventory.open(files[candidate]) catch e {
    found.problems.add(e)
    return
  }

  var digester = Digester.new()
  for same_size in suspects.chunks_by(id => files[id].size) {
    invariant names_every_failure(found.problems)
    invariant found.adds_only_copies(old found, inventory, :longer)

    tail = samples.read_tail(other, files[same_size[0]].size) catch e {
      found.problems.add(e)
      return
    }

    for id in same_size {
      invariant names_every_failure(found.problems)
      invariant found.adds_only_copies(old found, inventory, :longer)

      if files[id].sample?.tail != tail or found.has_enough_for(id) { continue }
      match_digest(edit found, inventory, id, candidate, other, edit digester, edit known)
    }
  }
}

// Files may have blank tails too. So a suspect that fails a comparison gets a digest in `known`,
// which later candidates have to match before they're compared with it.
fn match_digest(
  edit found: Search,
  inventory: Inventory,
  id: FileId,
  candidate: FileId,
  other: io.File,
  edit digester: Digester,
  edit known: Map<FileId, Digest>,
) {
  proved require copies.can_compare(inventory, id, candidate, other)
  claim names_every_failure(found.problems)
  claim found.adds_only_copies(old found, inventory, :longer)
  claim every problem in old found.problems { found.problems.has(problem) }

  suspect = inventory.files[id]
  {
    if known.get(id) is some(digest) and not digester.matches(other, digest) { return }
    if not found.offer_if_copy(inventory, id, candidate, other, :longer) {
      known[id] = digests.lengthen(known.get(id), inventory.open(suspect), suspect.size)
    }
  } catch e {
    found.problems.add(e)
  }
}
