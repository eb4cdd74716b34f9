// Searches for longer or fuller copies by sorting files into families that begin alike. It reads
// each file instead of trying each pair, which is quicker when most files are suspects, as they are
// with --deep. Its longer copies are the same as pair_search's.
import io
import ./catalog { FileId }
import ./copies { Search }
import ./failures { names_every_failure }
import ./lookalikes
import ./prefix { Gain }
import ./thresholds { head_size }
import ./walk { Inventory }

pub fn find_copies(inventory: Inventory, suspects: [FileId], gain: Gain) -> Search {
  proved require every id in suspects {
    0 <= id < inventory.files.size and inventory.files[id].data_size() >= head_size
  }

  claim names_every_failure(result.problems)
  claim result.offers_only_copies(inventory, gain)

  // This saves survey.run's proof from reading the whole search.
  claim before io.Folder.open(_, path) { inventory.surveys(path) }

  // No comparison goes without the check for changes.
  claim never uses prefix.compare except [copies.compare_unchanged]

  // Once blank tails are left out, a fuller copy is a longer one, and is ranked like one.
  lengths = inventory.files.map(file => if gain is :fuller { file.data_size() } else { file.size })
  alike = lookalikes.find(inventory, Set.of(suspects), lengths)

  var found = Search { problems: alike.problems }
  for family in alike.families {
    invariant names_every_failure(found.problems)
    invariant found.offers_only_copies(inventory, gain)

    var members = copy family.members
    for same_length in family.suspects.chunks_by(id => lengths[id]) {
      invariant names_every_failure(found.problems)
      invariant found.offers_only_copies(inventory, gain)

      length = lengths[same_length[0]]
      members.retain(member => member.shared >= length and lengths[member.file] > length)
      verify_members(edit found, inventory, same_length, members.map(member => member.file), gain)
    }
  }

  found
}

// The suspects only differ in their blank tails, and each candidate begins as they do. So one that
// has no data where the longest tail lies is no use to the rest.
fn verify_members(
  edit found: Search,
  inventory: Inventory,
  suspects: [FileId],
  candidates: [FileId],
  gain: Gain,
) {
  require suspects.all(id => inventory.files[id].size > 0)
  claim names_every_failure(found.problems)
  claim found.adds_only_copies(old found, inventory, gain)
  claim every problem in old found.problems { found.problems.has(problem) }

  files = inventory.files
  var ruled_out = Set<FileId>()
  for id in suspects.sorted_by(each => -files[each].size) {
    invariant names_every_failure(found.problems)
    invariant found.adds_only_copies(old found, inventory, gain)

    for candidate in candidates {
      invariant names_every_failure(found.problems)
      invariant found.adds_only_copies(old found, inventory, gain)

      if files[candidate].size < files[id].size or ruled_out.has(candidate) { continue }
      if found.has_enough_for(id) { break }
      {
        other = inventory.open(files[candidate])
        if not found.offer_if_copy(inventory, id, candidate, other, gain) {
          ruled_out.add(candidate)
        }
      } catch e {
        found.problems.add(e)
      }
    }
  }
}
