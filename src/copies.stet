// Searches all of the surveyed files, whatever their names, for copies of the suspects.
import file_details
import io
import ./catalog { File, FileId }
import ./digests { Digest, Digester }
import ./failures { check_unchanged, names_every_failure }
import ./lookalikes
import ./prefix { Gain, VerifiedCopy }
import ./samples
import ./walk { Inventory }

// Blank disk images, for one, are all copies of each other, and comparing each pair would take
// days.
const most_offers = 3

pub data Offer { file: FileId, verified: VerifiedCopy }

pub data Search {
  offers: Map<FileId, List<Offer>> = Map(),  // by suspect, with the best first
  problems: Set<io.Error> = Set(),
}

pub fn Search.offers_for(self, suspect: FileId) -> List<Offer> { @offers.get(suspect) else [] }

pub spec fn Search.has_offer(self, suspect: FileId, offer: Offer) -> Bool {
  @offers.get(suspect) is some(offers) and offers.has(offer)
}

// Whether the offer's own file was compared with this suspect, under the names that the report
// gives them, and is a longer or a fuller copy of it, as `gain` says. An empty file has no copies.
pub spec fn Offer.is_copy_of(self, inventory: Inventory, suspect: FileId, gain: Gain) -> Bool {
  files = inventory.files
  0 <= suspect < files.size
    and 0 <= @file < files.size
    and files[suspect].size > 0
    and @verified.suspect == inventory.name_of(files[suspect])
    and @verified.name == inventory.name_of(files[@file])
    and @verified.gain == gain
    and @verified.is_true_to_disk()
}

pub spec fn Search.offers_only_copies(self, inventory: Inventory, gain: Gain) -> Bool {
  every suspect, offers in @offers {
    every offer in offers { offer.is_copy_of(inventory, suspect, gain) }
  }
}

spec fn Search.adds_only_copies(self, earlier: Search, inventory: Inventory, gain: Gain) -> Bool {
  every suspect, offers in @offers {
    every offer in offers {
      offer.is_copy_of(inventory, suspect, gain)
        or (earlier.offers.get(suspect) is some(had) and had.has(offer))
    }
  }
}

// Whether the file has been seen to have the size and the times that the walk found.
spec fn is_seen_unchanged(name: Str, surveyed: File) -> Bool {
  any file_details.metadata_of<io.File>(opened) returned now {
    opened.name == name
      and now.size == surveyed.size
      and now.modified == surveyed.modified
      and now.changed == surveyed.changed
  }
}

// Each suspect that isn't empty has to fill a sample's head, so that its copies' hashes match its
// own.
pub fn search(inventory: Inventory, suspects: [FileId]) -> Search {
  require suspects.all(id => not 0 < inventory.files[id].size < samples.head_size)
  proved require every id in suspects {
    0 <= id < inventory.files.size and not 0 < inventory.files[id].size < samples.head_size
  }

  claim names_every_failure(result.problems)
  claim result.offers_only_copies(inventory, :longer)

  // No comparison goes without the check for changes.
  claim never uses prefix.compare except [compare_unchanged]

  files = inventory.files
  var by_head = Map<u64, List<FileId>>()
  for id in suspects.sorted_by(each => files[each].size) {
    if files[id].sample is some(sample) { by_head.get_or_insert(sample.head_hash, []).push(id) }
  }

  var found = Search {}, known = Map<FileId, Digest>()
  for id in files.sorted_indexes((a, b) => a.size > b.size) {
    invariant names_every_failure(found.problems)
    invariant found.offers_only_copies(inventory, :longer)

    sample = files[id].sample else continue
    alike = by_head.get(sample.head_hash) else continue
    shorter = alike[..alike.partition_point(suspect => files[suspect].size < files[id].size)]
    if shorter.is_empty() { continue }
    found.try_candidate(inventory, id, shorter, edit known)
  }

  found
}

// `suspects` is in order of size. Files from one template may all begin alike, so this first reads
// a few bytes where each suspect ends.
fn Search.try_candidate(
  edit self,
  inventory: Inventory,
  candidate: FileId,
  suspects: [FileId],
  edit known: Map<FileId, Digest>,
) {
  claim names_every_failure(@problems)
  claim @adds_only_copies(old self, inventory, :longer)
  claim every problem in old @problems { @problems.has(problem) }

  files = inventory.files
  other = inventory.open(files[candidate]) catch e {
    @problems.add(e)
    return
  }

  var digester = Digester.new()
  for same_size in suspects.chunks_by(id => files[id].size) {
    invariant names_every_failure(@problems)
    invariant @adds_only_copies(old self, inventory, :longer)

    tail = samples.read_tail(other, files[same_size[0]].size) catch e {
      @problems.add(e)
      return
    }

    for id in same_size {
      invariant names_every_failure(@problems)
      invariant @adds_only_copies(old self, inventory, :longer)

      if files[id].sample?.tail != tail { continue }
      if @offers.get(id) is some(offers) and offers.size >= most_offers { continue }
      @try_pair(inventory, id, candidate, other, edit digester, edit known)
    }
  }
}

// Files may have blank tails too. So a suspect that fails a comparison gets a digest in `known`,
// which later candidates have to match before they're compared with it.
fn Search.try_pair(
  edit self,
  inventory: Inventory,
  id: FileId,
  candidate: FileId,
  other: io.File,
  edit digester: Digester,
  edit known: Map<FileId, Digest>,
) {
  proved require 0 <= id < inventory.files.size and inventory.files[id].size > 0
  proved require 0 <= candidate < inventory.files.size
    and other.name == inventory.name_of(inventory.files[candidate])
  claim names_every_failure(@problems)
  claim @adds_only_copies(old self, inventory, :longer)
  claim every problem in old @problems { @problems.has(problem) }

  suspect = inventory.files[id]
  {
    if known.get(id) is some(digest) and not digester.matches(other, digest) { return }
    if compare_unchanged(inventory, id, candidate, other, :longer) is some(verified) {
      @offers.get_or_insert(id, []).push(Offer { file: candidate, verified })
    } else {
      known[id] = digests.lengthen(known.get(id), inventory.open(suspect), suspect.size)
    }
  } catch e {
    @problems.add(e)
  }
}

// Offers the same longer copies as `search`, or else fuller ones. It reads each file instead of
// trying each pair, which is quicker when most files are suspects.
pub fn search_widely(inventory: Inventory, suspects: [FileId], gain: Gain) -> Search {
  proved require every id in suspects {
    0 <= id < inventory.files.size and inventory.files[id].data_size() >= samples.head_size
  }

  claim names_every_failure(result.problems)
  claim result.offers_only_copies(inventory, gain)
  claim never uses prefix.compare except [compare_unchanged]

  // Once blank tails are left out, a fuller copy is a longer one, and is ranked like one.
  lengths = inventory.files.map(file => if gain is :fuller { file.data_size() } else { file.size })
  alike = lookalikes.find(inventory, Set.of(suspects), lengths)

  var found = Search { problems: alike.problems }
  for family in alike.families {
    invariant names_every_failure(found.problems)
    invariant found.offers_only_copies(inventory, gain)

    var members = copy family.members
    for same_length in family.suspects.chunks_by(id => lengths[id]) {
      invariant names_every_failure(found.problems)
      invariant found.offers_only_copies(inventory, gain)

      length = lengths[same_length[0]]
      members.retain(member => member.shared >= length and lengths[member.file] > length)
      found.try_candidates(inventory, same_length, members.map(member => member.file), gain)
    }
  }

  found
}

// The suspects only differ in their blank tails, and each candidate begins as they do. So one that
// has no data where the longest tail lies is no use to the rest.
fn Search.try_candidates(
  edit self,
  inventory: Inventory,
  suspects: [FileId],
  candidates: [FileId],
  gain: Gain,
) {
  require suspects.all(id => inventory.files[id].size > 0)
  claim names_every_failure(@problems)
  claim @adds_only_copies(old self, inventory, gain)
  claim every problem in old @problems { @problems.has(problem) }

  files = inventory.files
  var ruled_out = Set<FileId>()
  for id in suspects.sorted_by(each => -files[each].size) {
    invariant names_every_failure(@problems)
    invariant @adds_only_copies(old self, inventory, gain)

    for candidate in candidates {
      invariant names_every_failure(@problems)
      invariant @adds_only_copies(old self, inventory, gain)

      if files[candidate].size < files[id].size or ruled_out.has(candidate) { continue }
      if @offers.get(id) is some(offers) and offers.size >= most_offers { break }
      other = inventory.open(files[candidate]) catch e {
        @problems.add(e)
        continue
      }

      @try_offer(inventory, id, candidate, other, gain, edit ruled_out)
    }
  }
}

fn Search.try_offer(
  edit self,
  inventory: Inventory,
  id: FileId,
  candidate: FileId,
  other: io.File,
  gain: Gain,
  edit ruled_out: Set<FileId>,
) {
  proved require 0 <= id < inventory.files.size and inventory.files[id].size > 0
  proved require 0 <= candidate < inventory.files.size
    and other.name == inventory.name_of(inventory.files[candidate])
  claim names_every_failure(@problems)
  claim @adds_only_copies(old self, inventory, gain)
  claim every problem in old @problems { @problems.has(problem) }

  {
    if compare_unchanged(inventory, id, candidate, other, gain) is some(verified) {
      @offers.get_or_insert(id, []).push(Offer { file: candidate, verified })
    } else {
      ruled_out.add(candidate)
    }
  } catch e {
    @problems.add(e)
  }
}

fn compare_unchanged(
  inventory: Inventory,
  id: FileId,
  candidate: FileId,
  other: io.File,
  gain: Gain,
) -> VerifiedCopy? {
  proved require 0 <= id < inventory.files.size and inventory.files[id].size > 0
  proved require 0 <= candidate < inventory.files.size
    and other.name == inventory.name_of(inventory.files[candidate])
  claim if succeeds and result is some(verified) {
    Offer { file: candidate, verified }.is_copy_of(inventory, id, gain)
  }

  // Neither file has changed by the time that the comparison ends.
  claim if succeeds and result is some(verified) {
    after prefix.compare returned _ {
      is_seen_unchanged(verified.suspect, inventory.files[id])
        and is_seen_unchanged(verified.name, inventory.files[candidate])
    }
  }

  // It hides no failure, and has none of its own.
  claim succeeds == names_every_failure(Set())
  claim every problem: io.Error {
    if fails problem { names_every_failure(Set.of([problem])) }
  }

  suspect = inventory.open(inventory.files[id])
  compared = prefix.compare(suspect, other, gain)
  check_unchanged(suspect, inventory.files[id])
  check_unchanged(other, inventory.files[candidate])
  compared
}
