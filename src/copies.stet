// The copies that a search offers, and the comparison that each has to pass. Any surveyed file may
// be one, whatever its name. pair_search and wide_search choose which files to compare. They only
// try files whose samples have the same head, which backups.may_have_fixed_size relies on.
import file_details
import io
import ./catalog { File, FileId }
import ./failures { check_unchanged, names_every_failure }
import ./prefix { Gain, VerifiedCopy }
import ./walk { Inventory }

// Blank disk images, for one, are all copies of each other, and comparing each pair would take
// days.
const most_offers = 3

pub data Offer { file: FileId, verified: VerifiedCopy }

pub data Search {
  offers: Map<FileId, List<Offer>> = Map(),  // by suspect, with the best first
  problems: Set<io.Error> = Set(),
}

pub fn Search.offers_for(self, suspect: FileId) -> List<Offer> { @offers.get(suspect) else [] }

pub fn Search.has_enough_for(self, suspect: FileId) -> Bool {
  @offers.get(suspect) is some(offers) and offers.size >= most_offers
}

pub spec fn Search.has_offer(self, suspect: FileId, offer: Offer) -> Bool {
  @offers.get(suspect) is some(offers) and offers.has(offer)
}

// Whether the offer's own file was compared with this suspect, under the names that the report
// gives them, and is a longer or a fuller copy of it, as `gain` says. An empty file has no copies.
pub spec fn Offer.is_copy_of(self, inventory: Inventory, suspect: FileId, gain: Gain) -> Bool {
  files = inventory.files
  0 <= suspect < files.size
    and 0 <= @file < files.size
    and files[suspect].size > 0
    and @verified.suspect == inventory.name_of(files[suspect])
    and @verified.name == inventory.name_of(files[@file])
    and @verified.gain == gain
    and @verified.is_true_to_disk()
}

pub spec fn Search.offers_only_copies(self, inventory: Inventory, gain: Gain) -> Bool {
  every suspect, offers in @offers {
    every offer in offers { offer.is_copy_of(inventory, suspect, gain) }
  }
}

pub spec fn Search.adds_only_copies(
  self,
  earlier: Search,
  inventory: Inventory,
  gain: Gain,
) -> Bool {
  every suspect, offers in @offers {
    every offer in offers {
      offer.is_copy_of(inventory, suspect, gain)
        or (earlier.offers.get(suspect) is some(had) and had.has(offer))
    }
  }
}

// Whether the file has been seen to have the size and the times that the walk found.
spec fn is_seen_unchanged(name: Str, surveyed: File) -> Bool {
  any file_details.metadata_of<io.File>(opened) returned now {
    opened.name == name
      and now.size == surveyed.size
      and now.modified == surveyed.modified
      and now.changed == surveyed.changed
  }
}

// Whether `id` is a suspect with data, and `other` is the candidate's own file.
pub spec fn can_compare(
  inventory: Inventory,
  id: FileId,
  candidate: FileId,
  other: io.File,
) -> Bool {
  0 <= id < inventory.files.size
    and inventory.files[id].size > 0
    and 0 <= candidate < inventory.files.size
    and other.name == inventory.name_of(inventory.files[candidate])
}

// Offers the candidate, which is open as `other`, if it's a copy of the suspect. Returns whether it
// is.
pub fn Search.offer_if_copy(
  edit self,
  inventory: Inventory,
  id: FileId,
  candidate: FileId,
  other: io.File,
  gain: Gain,
) -> Bool {
  proved require can_compare(inventory, id, candidate, other)
  claim @adds_only_copies(old self, inventory, gain)

  verified = compare_unchanged(inventory, id, candidate, other, gain) else return false
  @offers.get_or_insert(id, []).push(Offer { file: candidate, verified })
  true
}

fn compare_unchanged(
  inventory: Inventory,
  id: FileId,
  candidate: FileId,
  other: io.File,
  gain: Gain,
) -> VerifiedCopy? {
  proved require can_compare(inventory, id, candidate, other)
  claim if succeeds and result is some(verified) {
    Offer { file: candidate, verified }.is_copy_of(inventory, id, gain)
  }

  // Neither file has changed by the time that the comparison ends.
  claim if succeeds and result is some(verified) {
    after prefix.compare returned _ {
      is_seen_unchanged(verified.suspect, inventory.files[id])
        and is_seen_unchanged(verified.name, inventory.files[candidate])
    }
  }

  // It hides no failure, and has none of its own.
  claim succeeds == names_every_failure(Set())
  claim every problem: io.Error {
    if fails problem { names_every_failure(Set.of([problem])) }
  }

  suspect = inventory.open(inventory.files[id])
  compared = prefix.compare(suspect, other, gain)
  check_unchanged(suspect, inventory.files[id])
  check_unchanged(other, inventory.files[candidate])
  compared
}
